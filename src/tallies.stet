// Keeps tallies beside the tables, so that a change needn't read every row. Changes are saved one
// at a time, and one may be sent for every host or guest at once.
part of state

// `pool` has the admitted hosts.
pub type Tallies { pool: Frozen<Tally<Text>> }

// A table is the only part of a State that can go unsaved, so they have one to themselves.
const only_row = 0

spec fn Tallies.are_of(self, state: State) -> Bool {
  @pool.adds_up()
    and every name: Text { identical(@pool.members.get(name), state.cpu_in_pool(name)) }
}

// This is true at each start, when there are no tallies, and `State.rules` keeps it so.
pub spec fn State.is_tallied(self) -> Bool {
  if @tallies.row(only_row) is some(kept) { kept.are_of(self) }
}

fn State.current_tallies(self) -> Tallies {
  claim if @is_tallied() { result.are_of(self) }

  @tallies.get(only_row) else Tallies { pool: Frozen.of(@tally_pool()) }
}

fn State.tally_pool(self) -> Tally<Text> {
  claim result.adds_up()
    and every name: Text { identical(result.members.get(name), @cpu_in_pool(name)) }

  var pool = Tally.new<Text>()
  for row in @hosts.all() {
    invariant pool.adds_up() and every name: Text {
      identical(
        pool.members.get(name),
        if _rest.rows_left().has(name) { none } else { @cpu_in_pool(name) },
      )
    }

    if row.value().admitted_cpu() is some(host) { pool.add(row.key(), host) }
  }

  pool
}

// The first change after a start would otherwise have to count every row, within a request's
// limits.
pub fn State.start_tallies(edit self) {
  claim identical(self, State { ..old self, tallies: @tallies })
  claim if (old self).is_tallied() { @is_tallied() }

  @tallies.put(only_row, @current_tallies())
}

pub spec fn changes_only_host(before: State, after: State, name: Text) -> Bool {
  identical(after, State { ..before, hosts: after.hosts, tallies: after.tallies })
    and after.hosts.differs_only_at(before.hosts, name)
    and if before.is_tallied() { after.is_tallied() }
}

// Saves a host, or with none removes it.
pub fn State.set_host(edit self, name: Str, host: Host?) {
  claim identical(@hosts.row(name), host) and changes_only_host(old self, self, name)

  var tallies = @current_tallies()
  if @hosts.get(name)?.admitted_cpu() is some(known) {
    tallies.pool.edit_value(pool => pool.remove(name, known))
  }

  if host?.admitted_cpu() is some(reported) {
    tallies.pool.edit_value(pool => pool.add(name, reported))
  }

  if host is some(saved) { @hosts.put(name, saved) } else { @hosts.remove(name) }
  @tallies.put(only_row, tallies)
}

// The baseline that the pool would have under a catalog, if these hosts were in it too.
pub fn State.baseline_with(self, configured: Catalog, others: [Cpu]) -> Cpu {
  claim if @is_tallied() {
    baseline.is_baseline(result, configured, @admitted_cpus() + others)
  }

  var hosts = List<Cpu>()
  if @current_tallies().pool.shared() is some(common) { hosts.push(common) }
  prove if @is_tallied() { baseline.share_the_same(hosts, @admitted_cpus()) }
  spec brief = hosts
  hosts.extend(others)
  found = baseline.of(configured, hosts)
  proof {
    if @is_tallied() {
      baseline.what_is_shared_decides(found, configured, brief, @admitted_cpus(), others)
    }
  }

  found
}
