// Keeps tallies beside the tables, so that a change needn't read every row. Changes are saved one
// at a time, and one may be sent for every host or guest at once.
part of state

// `pool` has the admitted hosts, and `promises` has the running guests and the held models.
pub type Tallies { pool: Frozen<Tally<Text>>, promises: Frozen<Tally<Promise>> }
type Promise = to_guest(Text) | to_model(Text)

// A table is the only part of a State that can go unsaved, so they have one to themselves.
const only_row = 0

spec fn Tallies.are_of(self, state: State) -> Bool {
  tallies_pool(@pool, state) and tallies_promises(@promises, state)
}

spec fn tallies_pool(pool: Tally<Text>, state: State) -> Bool {
  pool.adds_up() and every name: Text { identical(pool.members.get(name), state.cpu_in_pool(name)) }
}

spec fn tallies_promises(promises: Tally<Promise>, state: State) -> Bool {
  promises.adds_up()
    and (every name: Text {
      identical(promises.members.get(:to_guest(name)), state.guests.row(name)?.cpu)
    })
    and every name: Text {
      identical(promises.members.get(:to_model(name)), state.models.row(name)?.held_cpu())
    }
}

// This is true at each start, when there are no tallies, and `State.rules` keeps it so.
pub spec fn State.is_tallied(self) -> Bool {
  if @tallies.row(only_row) is some(kept) { kept.are_of(self) }
}

fn State.current_tallies(self) -> Tallies {
  claim if @is_tallied() { result.are_of(self) }

  Tallies { pool: @pool_tally(), promises: @promise_tally() }
}

fn State.pool_tally(self) -> Frozen<Tally<Text>> {
  claim if @is_tallied() { tallies_pool(result, self) }

  @tallies.get(only_row)?.pool else Frozen.of(@count_pool())
}

fn State.promise_tally(self) -> Frozen<Tally<Promise>> {
  claim if @is_tallied() { tallies_promises(result, self) }

  @tallies.get(only_row)?.promises else Frozen.of(@count_promises())
}

fn State.count_pool(self) -> Tally<Text> {
  claim tallies_pool(result, self)

  var pool = Tally.new<Text>()
  for row in @hosts.all() {
    invariant pool.adds_up() and every name: Text {
      identical(
        pool.members.get(name),
        if _rest.rows_left().has(name) { none } else { @cpu_in_pool(name) },
      )
    }

    if row.value().admitted_cpu() is some(host) { pool.add(row.key(), host) }
  }

  pool
}

fn State.count_promises(self) -> Tally<Promise> {
  claim tallies_promises(result, self)

  var promises = Tally.new<Promise>()
  for row in @guests.all() {
    invariant promises.adds_up()
      and every name: Text { promises.members.get(:to_model(name)) is none }
    invariant every name: Text {
      identical(
        promises.members.get(:to_guest(name)),
        if _rest.rows_left().has(name) { none } else { @guests.row(name)?.cpu },
      )
    }

    promises.add(:to_guest(row.key()), row.value().cpu)
  }

  for row in @models.all() {
    invariant promises.adds_up() and every name: Text {
      identical(promises.members.get(:to_guest(name)), @guests.row(name)?.cpu)
    }

    invariant every name: Text {
      identical(
        promises.members.get(:to_model(name)),
        if _rest.rows_left().has(name) { none } else { @models.row(name)?.held_cpu() },
      )
    }

    if row.value().held_cpu() is some(held) { promises.add(:to_model(row.key()), held) }
  }

  promises
}

// The first change after a start would otherwise have to count every row, within a request's
// limits.
pub fn State.start_tallies(edit self) {
  claim identical(self, State { ..old self, tallies: @tallies })
  claim if (old self).is_tallied() { @is_tallied() }

  @tallies.put(only_row, @current_tallies())
}

pub spec fn changes_only_host(before: State, after: State, name: Text) -> Bool {
  identical(after, State { ..before, hosts: after.hosts, tallies: after.tallies })
    and after.hosts.differs_only_at(before.hosts, name)
    and if before.is_tallied() { after.is_tallied() }
}

pub spec fn changes_only_guest(before: State, after: State, name: Text) -> Bool {
  identical(after, State { ..before, guests: after.guests, tallies: after.tallies })
    and after.guests.differs_only_at(before.guests, name)
    and if before.is_tallied() { after.is_tallied() }
}

pub spec fn changes_only_model(before: State, after: State, name: Text) -> Bool {
  identical(after, State { ..before, models: after.models, tallies: after.tallies })
    and after.models.differs_only_at(before.models, name)
    and if before.is_tallied() { after.is_tallied() }
}

// This and the next two save a row, or with none remove it, and keep the tallies in step.
pub fn State.set_host(edit self, name: Str, host: Host?) {
  claim identical(@hosts.row(name), host) and changes_only_host(old self, self, name)

  var tallies = @current_tallies()
  replace_in(
    edit tallies.pool,
    name,
    @hosts.get(name)?.admitted_cpu()?.value,
    host?.admitted_cpu()?.value,
  )
  if host is some(saved) { @hosts.put(name, saved) } else { @hosts.remove(name) }
  @tallies.put(only_row, tallies)
}

pub fn State.set_guest(edit self, name: Str, guest: Guest?) {
  claim identical(@guests.row(name), guest) and changes_only_guest(old self, self, name)

  var tallies = @current_tallies()
  replace_in(edit tallies.promises, :to_guest(name), @guests.get(name)?.cpu, guest?.cpu)
  if guest is some(saved) { @guests.put(name, saved) } else { @guests.remove(name) }
  @tallies.put(only_row, tallies)
}

pub fn State.set_model(edit self, name: Str, model: CpuModel?) {
  claim identical(@models.row(name), model) and changes_only_model(old self, self, name)

  var tallies = @current_tallies()
  replace_in(
    edit tallies.promises,
    :to_model(name),
    @models.get(name)?.held_cpu(),
    model?.held_cpu(),
  )
  if model is some(saved) { @models.put(name, saved) } else { @models.remove(name) }
  @tallies.put(only_row, tallies)
}

fn replace_in<K: Key + Copy + Owned>(
  edit tally: Frozen<Tally<K>>,
  key: K,
  before: Cpu?,
  after: Cpu?,
) {
  claim if (old tally).adds_up() and identical((old tally).members.get(key), before) {
    tally.adds_up() and every other: K {
      identical(
        tally.members.get(other),
        if other == key { after } else { (old tally).members.get(other) },
      )
    }
  }

  if before is some(member) { tally.edit_value(counts => counts.remove(key, member)) }
  if after is some(member) { tally.edit_value(counts => counts.add(key, member)) }
}

// The least that has all that the running guests and the held models use.
fn State.promised(self) -> Cpu {
  claim if @is_tallied() {
    every offered: Cpu { is_within(result, offered) == @promises_fit_in(offered) }
  }

  claim if @is_tallied() {
    every feature: Feature {
      result.features.has(feature) != @every_promise(used => not used.features.has(feature))
    }
  }

  @promise_tally().combined()
}

// The baseline that the pool would have under a catalog, if these hosts were in it too.
pub fn State.baseline_with(self, configured: Catalog, others: [Cpu]) -> Cpu {
  claim if @is_tallied() {
    baseline.is_baseline(result, configured, @admitted_cpus() + others)
  }

  var hosts = List<Cpu>()
  if @pool_tally().shared() is some(common) { hosts.push(common) }
  spec brief = hosts
  hosts.extend(others)
  found = baseline.of(configured, hosts)
  proof {
    if @is_tallied() {
      baseline.what_is_shared_decides(found, configured, brief, @admitted_cpus(), others)
    }
  }

  found
}
