// The stored data, and the rules that every change to it has to pass.
part state/cache, state/edits, state/rows, state/rules

import json { Json }
import server/saved_state { Tx }
import server/store
import ./baseline
import ./catalog { Catalog, Move }
import ./cpu { Cpu, Feature, Features, Shortfall, is_within, misses_some }
import ./reports { Rejection }
import ./tally { Tally }

pub const operator_role = 1
pub const max_guests = 20_000

// The names of the running guests and the held models that a change would strand.
pub data Stranded { guests: List<Text>, models: List<Text> }

pub fn Stranded.is_empty(self) -> Bool { @guests.is_empty() and @models.is_empty() }

// Whether these are exactly the running guests and the held models that don't fit.
pub spec fn Stranded.lists(self, state: State, fits: fn(Cpu) -> Bool) -> Bool {
  (every name: Text {
    @guests.has(name) == (state.guests.row(name) is some(guest) and not fits(guest.cpu))
  })
    and every name: Text {
      @models.has(name)
        == (state.models.row(name) is some(model) and model.held and not fits(model.cpu))
    }
}

// The names that a catalog would move away from bits in use, and who has those bits.
pub data InUse { names: List<Text>, users: Stranded }

pub spec fn InUse.is_true_of(self, state: State, configured: Catalog) -> Bool {
  @users.lists(state, used => state.keeps_names(used, configured)) and every name: Text {
    @names.has(name) == any move: Move {
      move.name == name
        and move.is_between(state.catalog, configured)
        and not state.every_promise(used => not used.features.has(move.feature))
    }
  }
}

pub type State {
  pub catalog: Frozen<Catalog> = Frozen.of(Catalog {}),
  pub hosts: store.Table<Text, Host> = store.Table(),
  pub guests: store.Table<Text, Guest> = store.Table(),
  pub models: store.Table<Text, CpuModel> = store.Table(),
  pub tallies: store.Table<Int, Tallies, store.Unsaved> = store.Table(),
}

pub State is store.Tables

pub const database = saved_state.Database<State>.new()

// The processor that this host last reported, if the host is in the pool.
pub spec fn State.cpu_in_pool(self, name: Text) -> Cpu? {
  if @hosts.row(name) is some(host) and host.status is :admitted and host.report is some(report) {
    report.cpu.value
  } else {
    none
  }
}

pub spec fn State.is_in_maintenance(self, name: Text) -> Bool {
  @hosts.row(name) is some(host) and host.status is :maintenance
}

// The pool *promises* each running guest its processor, and each held model its own.
pub spec fn State.every_promise(self, is_kept: fn(Cpu) -> Bool) -> Bool {
  (every name: Text {
    if @guests.row(name) is some(guest) { is_kept(guest.cpu) }
  })
    and every name: Text {
      if @models.row(name) is some(model) and model.held { is_kept(model.cpu) }
    }
}

// This is the harm to prevent, stated without the baseline.
pub spec fn State.hosts_keep_promises(self) -> Bool {
  every name: Text {
    if @cpu_in_pool(name) is some(host) { @promises_fit_in(host) }
  }
}

// Whether this host's latest well-formed report was accepted, and still would be.
pub spec fn State.is_up_to_date(self, name: Text) -> Bool {
  @hosts.row(name) is some(host)
    and host.rejected is none
    and host.report is some(report)
    and reports.is_reportable(report.cpu.value, @catalog)
}

pub spec fn State.pool_is_empty(self) -> Bool {
  every name: Text { @cpu_in_pool(name) is none }
}

pub spec fn State.pool_supports(self, offered: Cpu, configured: Catalog) -> Bool {
  every name: Text {
    if @cpu_in_pool(name) is some(host) { baseline.supports(host, offered, configured) }
  }
}

// Whether every host in the pool has this processor's features and limits, with the features'
// prerequisites and the limits that their leaves need. An empty pool passes, since no guest can be
// moved in it.
pub spec fn State.can_run(self, used: Cpu, configured: Catalog) -> Bool {
  any offered: Cpu {
    is_within(used, offered) and @pool_supports(offered, configured)
  }
}

// Whether the pool could run this processor along with some host whose report would be accepted.
pub spec fn State.could_grow_with(self, used: Cpu, configured: Catalog) -> Bool {
  any host: Cpu, offered: Cpu {
    reports.is_reportable(host, configured)
      and is_within(used, offered)
      and @pool_supports(offered, configured)
      and baseline.supports(host, offered, configured)
  }
}

pub spec fn State.baseline_keeps_promises(self) -> Bool {
  @every_promise(used => @can_run(used, @catalog))
}

pub spec fn State.could_run_with(self, used: Cpu, host: Cpu) -> Bool {
  any offered: Cpu {
    is_within(used, offered)
      and @pool_supports(offered, @catalog)
      and baseline.supports(host, offered, @catalog)
  }
}

// Whether a running guest or a held model would be stranded if this processor were in the pool too.
pub spec fn State.would_strand_with(self, host: Cpu) -> Bool {
  not @every_promise(used => @could_run_with(used, host))
}

pub spec fn State.has_in_pool(self, host: Cpu) -> Bool {
  any name: Text { @cpu_in_pool(name) is some(found) and identical(found, host) }
}

// Whether this processor could run every guest and held model, whatever else is in the pool.
pub spec fn State.promises_run_on(self, host: Cpu, configured: Catalog) -> Bool {
  @every_promise(used => baseline.can_run(host, used, configured))
}

// Whether each name that a guest's or a held model's bit has in `earlier` still means that bit, if
// it means any.
spec fn State.names_mean_the_same(self, earlier: Catalog) -> Bool {
  @every_promise(used => every name: Text, was: Feature, now: Feature {
    if used.features.has(was) and earlier.gives_name(name, was) and @catalog.gives_name(name, now) {
      now == was
    }
  })
}

// Whether this catalog would move no name away from a bit of this processor.
pub spec fn State.keeps_names(self, used: Cpu, configured: Catalog) -> Bool {
  every move: Move {
    if move.is_between(@catalog, configured) { not used.features.has(move.feature) }
  }
}

pub spec fn State.guests_match_models(self) -> Bool {
  every name: Text {
    if @guests.row(name) is some(guest) and guest.model is some(model_name) {
      @models.row(model_name) is some(model) and model.cpu == guest.cpu
    }
  }
}

pub proof fn rules_hold_at_first() {
  claim State {}.is_tallied()
  claim State {}.guests_match_models()
  claim State {}.hosts_keep_promises()
  claim State {}.baseline_keeps_promises()
}

pub spec fn State.promises_fit_in(self, offered: Cpu) -> Bool {
  @every_promise(used => is_within(used, offered))
}

pub spec fn State.has_pool(self, hosts: [Cpu]) -> Bool {
  (every name: Text {
    if @cpu_in_pool(name) is some(host) {
      any found in hosts { identical(found, host) }
    }
  })
    and every found in hosts {
      any name: Text { @cpu_in_pool(name) is some(host) and identical(found, host) }
    }
}

// The processors of the hosts in the pool.
pub spec fn State.admitted_cpus(self) -> [Cpu] {
  claim @has_pool(result)

  @hosts.entries().filter_map(entry => @cpu_in_pool(entry.0))
}

pub fn State.has_admitted_host(self) -> Bool {
  claim result == not @pool_is_empty()

  @hosts.all().any(row => row.value().status is :admitted)
}

pub fn State.has_guest_on(self, model: Text) -> Bool {
  claim result == any name: Text { @guests.row(name) is some(guest) and guest.model == model }

  @guests.all().any(row => row.read(guest => guest.model == model))
}

// A pool can run just what fits in its baseline.
pub proof fn baseline_decides(state: State, configured: Catalog, hosts: [Cpu], common: Cpu) {
  require state.has_pool(hosts) and baseline.is_baseline(common, configured, hosts)
  claim every used: Cpu {
    state.can_run(used, configured) == (hosts.size == 0 or is_within(used, common))
  }

  if hosts.size > 0 { baseline.is_most_that_all_support(common, configured, hosts) }
}

pub fn State.baseline(self) -> Cpu {
  claim if @is_tallied() { baseline.is_baseline(result, @catalog, @admitted_cpus()) }
  claim if @is_tallied() {
    @baseline_keeps_promises() == (@pool_is_empty() or @promises_fit_in(result))
  }

  common = @baseline_with(@catalog, [])
  proof {
    if @is_tallied() { baseline_decides(self, @catalog, @admitted_cpus(), common) }
  }

  common
}

// The running guests and the held models that have more than `offered`.
pub fn State.stranded_by(self, offered: Cpu) -> Stranded {
  claim if @is_tallied() { result.lists(self, used => is_within(used, offered)) }
  claim if @is_tallied() { result.is_empty() == @promises_fit_in(offered) }

  promised = @promised()
  lost = promised.shortfall_in(offered)
  prove every used: Cpu {
    if is_within(used, promised) { misses_some(used, lost, offered) != is_within(used, offered) }
  }

  @promises_missing(lost, offered)
}

// The running guests and the held models that would miss some of `lost`. This reads them only if
// there's something to miss, and then looks up only that.
fn State.promises_missing(self, lost: Shortfall, offered: Cpu) -> Stranded {
  claim result.lists(self, used => not misses_some(used, lost, offered))
  claim result.is_empty() == @every_promise(used => not misses_some(used, lost, offered))

  if lost.features.is_empty() and lost.limits.is_empty() {
    return Stranded { guests: [], models: [] }
  }

  Stranded { guests: @guests_missing(lost, offered), models: @held_models_missing(lost, offered) }
}

fn State.guests_missing(self, lost: Shortfall, offered: Cpu) -> List<Text> {
  claim every name: Text {
    result.has(name) == (@guests.row(name) is some(guest) and misses_some(guest.cpu, lost, offered))
  }

  var names = List<Text>()
  for row in @guests.all() {
    if row.read(guest => guest.cpu.misses(lost, offered)) { names.push(row.key()) }
  }

  names
}

fn State.held_models_missing(self, lost: Shortfall, offered: Cpu) -> List<Text> {
  claim every name: Text {
    result.has(name)
      == (@models.row(name) is some(model) and model.held and misses_some(model.cpu, lost, offered))
  }

  var names = List<Text>()
  for row in @models.all() {
    if row.read(model => model.held and model.cpu.misses(lost, offered)) { names.push(row.key()) }
  }

  names
}

// Returns none unless this catalog would move the name of a bit that's in use.
pub fn State.in_use_under(self, configured: Catalog) -> InUse? {
  claim (result is none) == @every_promise(used => @keeps_names(used, configured))
  claim if result is some(in_use) { not in_use.users.is_empty() }
  claim if @is_tallied() and result is some(in_use) { in_use.is_true_of(self, configured) }

  moves = @catalog.moves_to(configured)
  old_bits = Shortfall { features: Features.of(moves.map(move => move.feature)), limits: [] }
  prove every used: Cpu {
    @keeps_names(used, configured) != misses_some(used, old_bits, Cpu {})
  }

  users = @promises_missing(old_bits, Cpu {})
  if users.is_empty() { return none }

  in_use = @promised().features
  names = moves.filter(move => in_use.has(move.feature)).map(move => move.name).sorted()

  // These make the proof quicker and steadier.
  prove users.lists(self, used => @keeps_names(used, configured))
  prove every move: Move {
    if move.is_between(@catalog, configured) and in_use.has(move.feature) { names.has(move.name) }
  }

  prove every name in names {
    any move: Move {
      move.name == name and move.is_between(@catalog, configured) and in_use.has(move.feature)
    }
  }

  InUse { names, users }
}

// What's on offer under a catalog: the baseline if the best possible host joined the pool. An empty
// pool has no other host to judge by, and in any other the saved reports may have limits that no
// host could report now.
pub fn State.offer(self, configured: Catalog) -> Cpu {
  claim if @is_tallied() {
    baseline.is_baseline(result, configured, @admitted_cpus() + [reports.best_possible(configured)])
  }

  claim if @is_tallied() {
    every used: Cpu {
      is_within(used, result) == @could_grow_with(used, configured)
    }
  }

  claim if @is_tallied() {
    @pool_supports(result, configured) and any host: Cpu {
      reports.is_reportable(host, configured) and baseline.supports(host, result, configured)
    }
  }

  best = reports.best_possible(configured)
  spec joining = best
  common = @baseline_with(configured, [best])
  proof {
    if @is_tallied() { joined_baseline_decides(self, configured, joining, common) }
  }

  prove every host: Cpu, offered: Cpu {
    if reports.is_reportable(host, configured) and baseline.supports(host, offered, configured) {
      baseline.supports(joining, offered, configured)
    }
  }

  common
}

// The baseline with one more host is the most that both it and the pool support.
pub proof fn joined_baseline_decides(state: State, configured: Catalog, host: Cpu, common: Cpu) {
  require baseline.is_baseline(common, configured, state.admitted_cpus() + [host])
  claim state.pool_supports(common, configured) and baseline.supports(host, common, configured)
  claim every offered: Cpu {
    if state.pool_supports(offered, configured) and baseline.supports(host, offered, configured) {
      is_within(offered, common)
    }
  }

  baseline.is_most_that_all_support(common, configured, state.admitted_cpus() + [host])
}

// The running guests and the held models that wouldn't be within what's on offer under this
// catalog.
pub fn State.stranded_under(self, configured: Catalog) -> Stranded {
  claim if @is_tallied() {
    result.lists(self, used => @could_grow_with(used, configured))
  }

  claim if @is_tallied() and result.is_empty() {
    any host: Cpu {
      reports.is_reportable(host, configured) and @promises_run_on(host, configured)
    }
  }

  @stranded_by(@offer(configured))
}

// The names of the admitted hosts whose own baseline would fall short of this processor, in order.
pub fn State.hosts_blocking(self, used: Cpu) -> List<Text> {
  claim every name: Text {
    result.has(name)
      == (@cpu_in_pool(name) is some(host) and not baseline.can_run(host, used, @catalog))
  }

  needs = baseline.needs_of(used, @catalog)
  var blocking = List<Text>()
  for row in @hosts.all() {
    if row.value().admitted_cpu() is some(host)
        and not baseline.meets_needs(host, needs, @catalog) {
      blocking.push(row.key())
    }
  }

  blocking
}

// Whether a promise would be broken if a host in the pool went from `known` to `reported`.
pub fn State.change_breaks_promise(self, known: Cpu, reported: Cpu) -> Bool {
  claim if result and @is_tallied() { not @promises_run_on(reported, @catalog) }
  claim if not result and @is_tallied() and @baseline_keeps_promises() and @has_in_pool(known) {
    not @would_strand_with(reported)
  }

  if known.fits_in(reported) {
    prove every offered: Cpu {
      if @has_in_pool(known) and @pool_supports(offered, @catalog) {
        baseline.supports(reported, offered, @catalog)
      }
    }

    return false
  }

  alone = baseline.of(@catalog, [reported])
  proof host_decides(self, reported, alone)
  not @promised().fits_in(alone)
}

// Promises that fit the pool's baseline still do with another host, if they fit that host's own.
proof fn host_decides(state: State, host: Cpu, alone: Cpu) {
  require baseline.is_baseline(alone, state.catalog, [host])
  claim state.promises_run_on(host, state.catalog) == state.promises_fit_in(alone)
  claim if not state.pool_is_empty()
      and state.baseline_keeps_promises()
      and state.promises_fit_in(alone) {
    not state.would_strand_with(host)
  }

  baseline.own_baseline_decides(host, alone, state.catalog)
  prove every used: Cpu {
    if not state.pool_is_empty() and state.can_run(used, state.catalog) and is_within(used, alone) {
      state.could_run_with(used, host)
    }
  } by {
    runs_on_both(state, host, alone, used)
  }
}

proof fn runs_on_both(state: State, host: Cpu, alone: Cpu, used: Cpu) {
  require baseline.is_baseline(alone, state.catalog, [host])
  require not state.pool_is_empty()
    and state.can_run(used, state.catalog)
    and is_within(used, alone)
  claim state.could_run_with(used, host)

  prove every offered: Cpu {
    if is_within(used, offered) and state.pool_supports(offered, state.catalog) {
      only_offered = offered.features.without(alone.features)
      both = Cpu { features: offered.features.without(only_offered), limits: used.limits }
      is_within(used, both)
        and state.pool_supports(both, state.catalog)
        and baseline.supports(host, both, state.catalog)
    }
  }
}

proof fn hosts_have_the_baseline(state: State) {
  claim if state.baseline_keeps_promises() { state.hosts_keep_promises() }
}
