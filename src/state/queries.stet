// Works out what the pool offers, and whom a change would hurt.
part of state

pub fn State.has_admitted_host(self) -> Bool {
  claim result == not @pool_is_empty()

  @hosts.all().any(row => row.value().status is :admitted)
}

pub fn State.has_guest_on(self, model: Text) -> Bool {
  claim result == any name: Text { @guests.row(name) is some(guest) and guest.model == model }

  @guests.all().any(row => row.read(guest => guest.model == model))
}

pub fn State.baseline(self) -> Cpu {
  claim if @has_no_stale_tally() {
    baseline.is_baseline(result, @catalog, @admitted_cpus())
      and @baseline_keeps_promises() == (@pool_is_empty() or @promises_fit_in(result))
  }

  common = @baseline_with(@catalog, [])
  proof {
    if @has_no_stale_tally() { baseline_decides(self, @catalog, @admitted_cpus(), common) }
  }

  common
}

// The baseline that the pool would have under a catalog, if these hosts were in it too.
pub fn State.baseline_with(self, configured: Catalog, others: [Cpu]) -> Cpu {
  claim if @has_no_stale_tally() {
    baseline.is_baseline(result, configured, @admitted_cpus() + others)
  }

  var hosts = List<Cpu>()
  if @pool_tally().shared() is some(common) { hosts.push(common) }
  spec brief = hosts
  hosts.extend(others)
  found = baseline.of(configured, hosts)
  proof {
    if @has_no_stale_tally() {
      baseline.what_is_shared_decides(found, configured, brief, @admitted_cpus(), others)
    }
  }

  found
}

// What's on offer under a catalog: the baseline if the best possible host joined the pool. An empty
// pool has no other host to judge by, and in any other the saved reports may have limits that no
// host could report now.
pub fn State.offer(self, configured: Catalog) -> Cpu {
  claim if @has_no_stale_tally() {
    baseline.is_baseline(result, configured, @admitted_cpus() + [reports.best_possible(configured)])
      and (every used: Cpu {
        is_within(used, result) == @could_grow_with(used, configured)
      })
      and @pool_supports(result, configured)
      and any host: Cpu {
        reports.is_reportable(host, configured) and baseline.supports(host, result, configured)
      }
  }

  best = reports.best_possible(configured)
  spec joining = best
  common = @baseline_with(configured, [best])
  proof {
    if @has_no_stale_tally() { joined_baseline_decides(self, configured, joining, common) }
  }

  prove every host: Cpu, offered: Cpu {
    if reports.is_reportable(host, configured) and baseline.supports(host, offered, configured) {
      baseline.supports(joining, offered, configured)
    }
  }

  common
}

// The names of the admitted hosts whose own baseline would fall short of this processor, in order.
pub fn State.hosts_blocking(self, used: Cpu) -> List<Text> {
  claim every name: Text {
    result.has(name)
      == (@cpu_in_pool(name) is some(host) and not baseline.can_run(host, used, @catalog))
  }

  needs = baseline.needs_of(used, @catalog)
  var blocking = List<Text>()
  for row in @hosts.all() {
    if row.value().admitted_cpu() is some(host)
        and not baseline.meets_needs(host, needs, @catalog) {
      blocking.push(row.key())
    }
  }

  blocking
}

// The least that has all that the running guests and the held models use.
fn State.promised(self) -> Cpu {
  claim if @has_no_stale_tally() {
    (every offered: Cpu { is_within(result, offered) == @promises_fit_in(offered) })
      and every feature: Feature {
        result.features.has(feature) != @every_promise(used => not used.features.has(feature))
      }
  }

  @promise_tally().combined()
}

// Whether a promise would be broken if a host in the pool went from `known` to `reported`.
pub fn State.change_breaks_promise(self, known: Cpu, reported: Cpu) -> Bool {
  claim if result and @has_no_stale_tally() { not @promises_run_on(reported, @catalog) }
  claim if not result
      and @has_no_stale_tally()
      and @baseline_keeps_promises()
      and @has_in_pool(known) {
    not @would_strand_with(reported)
  }

  if known.fits_in(reported) {
    prove every offered: Cpu {
      if @has_in_pool(known) and @pool_supports(offered, @catalog) {
        baseline.supports(reported, offered, @catalog)
      }
    }

    return false
  }

  alone = baseline.of(@catalog, [reported])
  proof host_decides(self, reported, alone)
  not @promised().fits_in(alone)
}

// The names of some running guests and held models.
pub data Users { guests: List<Text>, models: List<Text> }

pub fn Users.is_empty(self) -> Bool { @guests.is_empty() and @models.is_empty() }

// This reads every guest, so call it only when some of them may pass the test.
fn State.users_where(self, test: pure fn(Cpu) -> Bool) -> Users {
  claim result.are_those(self, test)
  claim result.is_empty() == @every_promise(used => not test(used))

  Users { guests: @guests_where(test), models: @held_models_where(test) }
}

fn State.guests_where(self, test: pure fn(Cpu) -> Bool) -> List<Text> {
  claim every name: Text {
    result.has(name) == (@guests.row(name) is some(guest) and test(guest.cpu))
  }

  var names = List<Text>()
  for row in @guests.all() {
    if row.read(guest => test(guest.cpu)) { names.push(row.key()) }
  }

  names
}

fn State.held_models_where(self, test: pure fn(Cpu) -> Bool) -> List<Text> {
  claim every name: Text {
    result.has(name) == (@models.row(name) is some(model) and model.held and test(model.cpu))
  }

  var names = List<Text>()
  for row in @models.all() {
    if row.read(model => model.held and test(model.cpu)) { names.push(row.key()) }
  }

  names
}

// The running guests and the held models that have more than `offered`.
pub fn State.stranded_by(self, offered: Cpu) -> Users {
  claim if @has_no_stale_tally() {
    result.are_those(self, used => not is_within(used, offered))
      and result.is_empty() == @promises_fit_in(offered)
  }

  promised = @promised()
  lost = promised.shortfall_in(offered)
  prove every used: Cpu {
    if is_within(used, promised) { misses_some(used, lost, offered) != is_within(used, offered) }
  }

  if lost.features.is_empty() and lost.limits.is_empty() { return Users { guests: [], models: [] } }
  @users_where(used => used.misses(lost, offered))
}

// The running guests and the held models that wouldn't be within what's on offer under this
// catalog.
pub fn State.stranded_under(self, configured: Catalog) -> Users {
  claim if @has_no_stale_tally() {
    result.are_those(self, used => not @could_grow_with(used, configured))
      and if result.is_empty() { @has_possible_host(configured) }
  }

  @stranded_by(@offer(configured))
}

// The names that a catalog would move away from bits in use, and who has those bits.
pub data InUse { names: List<Text>, users: Users }

// Returns none unless this catalog would move the name of a bit that's in use.
pub fn State.in_use_under(self, configured: Catalog) -> InUse? {
  claim (result is none) == @every_promise(used => @keeps_names(used, configured))
  claim if result is some(in_use) { not in_use.users.is_empty() }
  claim if @has_no_stale_tally() and result is some(in_use) { in_use.is_true_of(self, configured) }

  moves = @catalog.moves_to(configured)
  old_bits = Features.of(moves.map(move => move.feature))
  prove every used: Cpu {
    @keeps_names(used, configured)
      != any bit: Feature { old_bits.has(bit) and used.features.has(bit) }
  }

  if old_bits.is_empty() { return none }
  users = @users_where(used => used.features.overlaps(old_bits))
  if users.is_empty() { return none }

  in_use = @promised().features
  names = moves.filter(move => in_use.has(move.feature)).map(move => move.name).sorted()

  // These make the proof quicker and steadier.
  prove users.are_those(self, used => not @keeps_names(used, configured))
  prove every move: Move {
    if move.is_between(@catalog, configured) and in_use.has(move.feature) { names.has(move.name) }
  }

  prove every name in names {
    any move: Move {
      move.name == name and move.is_between(@catalog, configured) and in_use.has(move.feature)
    }
  }

  InUse { names, users }
}
