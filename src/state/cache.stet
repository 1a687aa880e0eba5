// Caches tallies beside the tables, so that a change needn't read every row. Changes are saved one
// at a time, and one may be sent for every host or guest at once.
part of state

// `pool` has the admitted hosts, and `promises` has the running guests and the held models.
pub type Tallies { pool: Frozen<Tally<Text>>, promises: Frozen<Tally<Promise>> }
type Promise = to_guest(Text) | to_model(Text)

// A table is the only part of a State that can go unsaved, so they have one to themselves.
const only_row = 0

spec fn Tallies.are_of(self, state: State) -> Bool {
  tallies_pool(@pool, state) and tallies_promises(@promises, state)
}

spec fn tallies_pool(pool: Tally<Text>, state: State) -> Bool {
  pool.adds_up() and every name: Text { identical(pool.members.get(name), state.cpu_in_pool(name)) }
}

spec fn tallies_promises(promises: Tally<Promise>, state: State) -> Bool {
  promises.adds_up()
    and (every name: Text {
      identical(promises.members.get(:to_guest(name)), state.guests.row(name)?.cpu)
    })
    and every name: Text {
      identical(promises.members.get(:to_model(name)), state.models.row(name)?.held_cpu())
    }
}

// This is true at each start, when there are no tallies, and `State.rules` keeps it so.
pub spec fn State.has_no_stale_tally(self) -> Bool {
  if @tallies.row(only_row) is some(kept) { kept.are_of(self) }
}

fn State.current_tallies(self) -> Tallies {
  claim if @has_no_stale_tally() { result.are_of(self) }

  Tallies { pool: @pool_tally(), promises: @promise_tally() }
}

fn State.pool_tally(self) -> Frozen<Tally<Text>> {
  claim if @has_no_stale_tally() { tallies_pool(result, self) }

  @tallies.get(only_row)?.pool else Frozen.of(@count_pool())
}

fn State.promise_tally(self) -> Frozen<Tally<Promise>> {
  claim if @has_no_stale_tally() { tallies_promises(result, self) }

  @tallies.get(only_row)?.promises else Frozen.of(@count_promises())
}

fn State.count_pool(self) -> Tally<Text> {
  claim tallies_pool(result, self)

  var pool = Tally.new<Text>()
  for row in @hosts.all() {
    invariant pool.adds_up() and every name: Text {
      identical(
        pool.members.get(name),
        if _rest.rows_left().has(name) { none } else { @cpu_in_pool(name) },
      )
    }

    if row.value().admitted_cpu() is some(host) { pool.add(row.key(), host) }
  }

  pool
}

fn State.count_promises(self) -> Tally<Promise> {
  claim tallies_promises(result, self)

  var promises = Tally.new<Promise>()
  for row in @guests.all() {
    invariant promises.adds_up()
      and every name: Text { promises.members.get(:to_model(name)) is none }
    invariant every name: Text {
      identical(
        promises.members.get(:to_guest(name)),
        if _rest.rows_left().has(name) { none } else { @guests.row(name)?.cpu },
      )
    }

    promises.add(:to_guest(row.key()), row.value().cpu)
  }

  for row in @models.all() {
    invariant promises.adds_up() and every name: Text {
      identical(promises.members.get(:to_guest(name)), @guests.row(name)?.cpu)
    }

    invariant every name: Text {
      identical(
        promises.members.get(:to_model(name)),
        if _rest.rows_left().has(name) { none } else { @models.row(name)?.held_cpu() },
      )
    }

    if row.value().held_cpu() is some(held) { promises.add(:to_model(row.key()), held) }
  }

  promises
}

// The first change after a start would otherwise have to count every row, within a request's
// limits.
pub fn State.start_tallies(edit self) {
  claim identical(self, State { ..old self, tallies: @tallies })
  claim if (old self).has_no_stale_tally() { @has_no_stale_tally() }

  @tallies.put(only_row, @current_tallies())
}
