// Works out what the pool offers, and whom a change would hurt.
part of state

pub fn State.has_admitted_host(self) -> Bool {
  claim result == not @pool_is_empty()

  @hosts.all().any(row => row.value().status is :admitted)
}

pub fn State.has_guest_on(self, model: Text) -> Bool {
  claim result == any name: Text { @guests.row(name) is some(guest) and guest.model == model }

  @guests.all().any(row => row.read(guest => guest.model == model))
}

pub fn State.baseline(self) -> Cpu {
  claim if @is_tallied() { baseline.is_baseline(result, @catalog, @admitted_cpus()) }
  claim if @is_tallied() {
    @baseline_keeps_promises() == (@pool_is_empty() or @promises_fit_in(result))
  }

  common = @baseline_with(@catalog, [])
  proof {
    if @is_tallied() { baseline_decides(self, @catalog, @admitted_cpus(), common) }
  }

  common
}

// The baseline that the pool would have under a catalog, if these hosts were in it too.
pub fn State.baseline_with(self, configured: Catalog, others: [Cpu]) -> Cpu {
  claim if @is_tallied() {
    baseline.is_baseline(result, configured, @admitted_cpus() + others)
  }

  var hosts = List<Cpu>()
  if @pool_tally().shared() is some(common) { hosts.push(common) }
  spec brief = hosts
  hosts.extend(others)
  found = baseline.of(configured, hosts)
  proof {
    if @is_tallied() {
      baseline.what_is_shared_decides(found, configured, brief, @admitted_cpus(), others)
    }
  }

  found
}

// What's on offer under a catalog: the baseline if the best possible host joined the pool. An empty
// pool has no other host to judge by, and in any other the saved reports may have limits that no
// host could report now.
pub fn State.offer(self, configured: Catalog) -> Cpu {
  claim if @is_tallied() {
    baseline.is_baseline(result, configured, @admitted_cpus() + [reports.best_possible(configured)])
  }

  claim if @is_tallied() {
    every used: Cpu {
      is_within(used, result) == @could_grow_with(used, configured)
    }
  }

  claim if @is_tallied() {
    @pool_supports(result, configured) and any host: Cpu {
      reports.is_reportable(host, configured) and baseline.supports(host, result, configured)
    }
  }

  best = reports.best_possible(configured)
  spec joining = best
  common = @baseline_with(configured, [best])
  proof {
    if @is_tallied() { joined_baseline_decides(self, configured, joining, common) }
  }

  prove every host: Cpu, offered: Cpu {
    if reports.is_reportable(host, configured) and baseline.supports(host, offered, configured) {
      baseline.supports(joining, offered, configured)
    }
  }

  common
}

// The names of the admitted hosts whose own baseline would fall short of this processor, in order.
pub fn State.hosts_blocking(self, used: Cpu) -> List<Text> {
  claim every name: Text {
    result.has(name)
      == (@cpu_in_pool(name) is some(host) and not baseline.can_run(host, used, @catalog))
  }

  needs = baseline.needs_of(used, @catalog)
  var blocking = List<Text>()
  for row in @hosts.all() {
    if row.value().admitted_cpu() is some(host)
        and not baseline.meets_needs(host, needs, @catalog) {
      blocking.push(row.key())
    }
  }

  blocking
}

// The least that has all that the running guests and the held models use.
fn State.promised(self) -> Cpu {
  claim if @is_tallied() {
    every offered: Cpu { is_within(result, offered) == @promises_fit_in(offered) }
  }

  claim if @is_tallied() {
    every feature: Feature {
      result.features.has(feature) != @every_promise(used => not used.features.has(feature))
    }
  }

  @promise_tally().combined()
}

// Whether a promise would be broken if a host in the pool went from `known` to `reported`.
pub fn State.change_breaks_promise(self, known: Cpu, reported: Cpu) -> Bool {
  claim if result and @is_tallied() { not @promises_run_on(reported, @catalog) }
  claim if not result and @is_tallied() and @baseline_keeps_promises() and @has_in_pool(known) {
    not @would_strand_with(reported)
  }

  if known.fits_in(reported) {
    prove every offered: Cpu {
      if @has_in_pool(known) and @pool_supports(offered, @catalog) {
        baseline.supports(reported, offered, @catalog)
      }
    }

    return false
  }

  alone = baseline.of(@catalog, [reported])
  proof host_decides(self, reported, alone)
  not @promised().fits_in(alone)
}

// The names of the running guests and the held models that a change would strand.
pub data Stranded { guests: List<Text>, models: List<Text> }

pub fn Stranded.is_empty(self) -> Bool { @guests.is_empty() and @models.is_empty() }

// The running guests and the held models that have more than `offered`.
pub fn State.stranded_by(self, offered: Cpu) -> Stranded {
  claim if @is_tallied() { result.lists(self, used => is_within(used, offered)) }
  claim if @is_tallied() { result.is_empty() == @promises_fit_in(offered) }

  promised = @promised()
  lost = promised.shortfall_in(offered)
  prove every used: Cpu {
    if is_within(used, promised) { misses_some(used, lost, offered) != is_within(used, offered) }
  }

  @promises_missing(lost, offered)
}

// The running guests and the held models that wouldn't be within what's on offer under this
// catalog.
pub fn State.stranded_under(self, configured: Catalog) -> Stranded {
  claim if @is_tallied() {
    result.lists(self, used => @could_grow_with(used, configured))
  }

  claim if @is_tallied() and result.is_empty() {
    any host: Cpu {
      reports.is_reportable(host, configured) and @promises_run_on(host, configured)
    }
  }

  @stranded_by(@offer(configured))
}

// The running guests and the held models that would miss some of `lost`. This reads them only if
// there's something to miss, and then looks up only that.
fn State.promises_missing(self, lost: Shortfall, offered: Cpu) -> Stranded {
  claim result.lists(self, used => not misses_some(used, lost, offered))
  claim result.is_empty() == @every_promise(used => not misses_some(used, lost, offered))

  if lost.features.is_empty() and lost.limits.is_empty() {
    return Stranded { guests: [], models: [] }
  }

  Stranded { guests: @guests_missing(lost, offered), models: @held_models_missing(lost, offered) }
}

fn State.guests_missing(self, lost: Shortfall, offered: Cpu) -> List<Text> {
  claim every name: Text {
    result.has(name) == (@guests.row(name) is some(guest) and misses_some(guest.cpu, lost, offered))
  }

  var names = List<Text>()
  for row in @guests.all() {
    if row.read(guest => guest.cpu.misses(lost, offered)) { names.push(row.key()) }
  }

  names
}

fn State.held_models_missing(self, lost: Shortfall, offered: Cpu) -> List<Text> {
  claim every name: Text {
    result.has(name)
      == (@models.row(name) is some(model) and model.held and misses_some(model.cpu, lost, offered))
  }

  var names = List<Text>()
  for row in @models.all() {
    if row.read(model => model.held and model.cpu.misses(lost, offered)) { names.push(row.key()) }
  }

  names
}

// The names that a catalog would move away from bits in use, and who has those bits.
pub data InUse { names: List<Text>, users: Stranded }

// Returns none unless this catalog would move the name of a bit that's in use.
pub fn State.in_use_under(self, configured: Catalog) -> InUse? {
  claim (result is none) == @every_promise(used => @keeps_names(used, configured))
  claim if result is some(in_use) { not in_use.users.is_empty() }
  claim if @is_tallied() and result is some(in_use) { in_use.is_true_of(self, configured) }

  moves = @catalog.moves_to(configured)
  old_bits = Shortfall { features: Features.of(moves.map(move => move.feature)), limits: [] }
  prove every used: Cpu {
    @keeps_names(used, configured) != misses_some(used, old_bits, Cpu {})
  }

  users = @promises_missing(old_bits, Cpu {})
  if users.is_empty() { return none }

  in_use = @promised().features
  names = moves.filter(move => in_use.has(move.feature)).map(move => move.name).sorted()

  // These make the proof quicker and steadier.
  prove users.lists(self, used => @keeps_names(used, configured))
  prove every move: Move {
    if move.is_between(@catalog, configured) and in_use.has(move.feature) { names.has(move.name) }
  }

  prove every name in names {
    any move: Move {
      move.name == name and move.is_between(@catalog, configured) and in_use.has(move.feature)
    }
  }

  InUse { names, users }
}
