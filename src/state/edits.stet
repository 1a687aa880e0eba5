// Each of these saves a row, or with none removes it, and keeps the cached tallies in step.
part of state

pub fn State.set_host(edit self, name: Str, host: Host?) {
  claim identical(@hosts.row(name), host) and changes_only_host(old self, self, name)

  var tallies = @current_tallies()
  replace_in(
    edit tallies.pool,
    name,
    @hosts.get(name)?.admitted_cpu()?.value,
    host?.admitted_cpu()?.value,
  )
  if host is some(saved) { @hosts.put(name, saved) } else { @hosts.remove(name) }
  @tallies.put(only_row, tallies)
}

pub fn State.set_guest(edit self, name: Str, guest: Guest?) {
  claim identical(@guests.row(name), guest) and changes_only_guest(old self, self, name)

  var tallies = @current_tallies()
  replace_in(edit tallies.promises, :to_guest(name), @guests.get(name)?.cpu, guest?.cpu)
  if guest is some(saved) { @guests.put(name, saved) } else { @guests.remove(name) }
  @tallies.put(only_row, tallies)
}

pub fn State.set_model(edit self, name: Str, model: CpuModel?) {
  claim identical(@models.row(name), model) and changes_only_model(old self, self, name)

  var tallies = @current_tallies()
  replace_in(
    edit tallies.promises,
    :to_model(name),
    @models.get(name)?.held_cpu(),
    model?.held_cpu(),
  )
  if model is some(saved) { @models.put(name, saved) } else { @models.remove(name) }
  @tallies.put(only_row, tallies)
}

fn replace_in<K: Key + Copy + Owned>(
  edit tally: Frozen<Tally<K>>,
  key: K,
  before: Cpu?,
  after: Cpu?,
) {
  claim if (old tally).adds_up() and identical((old tally).members.get(key), before) {
    tally.adds_up() and every other: K {
      identical(
        tally.members.get(other),
        if other == key { after } else { (old tally).members.get(other) },
      )
    }
  }

  if before is some(member) { tally.edit_value(counts => counts.remove(key, member)) }
  if after is some(member) { tally.edit_value(counts => counts.add(key, member)) }
}

pub spec fn changes_only_host(before: State, after: State, name: Text) -> Bool {
  identical(after, State { ..before, hosts: after.hosts, tallies: after.tallies })
    and after.hosts.differs_only_at(before.hosts, name)
    and if before.has_no_stale_tally() { after.has_no_stale_tally() }
}

pub spec fn changes_only_guest(before: State, after: State, name: Text) -> Bool {
  identical(after, State { ..before, guests: after.guests, tallies: after.tallies })
    and after.guests.differs_only_at(before.guests, name)
    and if before.has_no_stale_tally() { after.has_no_stale_tally() }
}

pub spec fn changes_only_model(before: State, after: State, name: Text) -> Bool {
  identical(after, State { ..before, models: after.models, tallies: after.tallies })
    and after.models.differs_only_at(before.models, name)
    and if before.has_no_stale_tally() { after.has_no_stale_tally() }
}
