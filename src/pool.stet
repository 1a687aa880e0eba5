// The decisions that change the pool. Each runs inside one change to the store.
import error
import ./baseline
import ./catalog { Catalog }
import ./cpu { Cpu, Shortfall, are_alike, is_within }
import ./reports { Submission }
import ./state {
  CpuModel, Guest, Host, InUse, SavedRejection, SavedReport, State, Status, Users,
  changes_only_guest, changes_only_host, changes_only_model, joined_baseline_decides,
  keeps_promises,
}

// What admitting a host would do.
pub data Outlook { host: Cpu, before: Cpu, after: Cpu, stranded: Users, is_first_host: Bool }

pub spec fn Outlook.is_true_of(self, state: State, name: Text) -> Bool {
  state.hosts.row(name)?.report is some(report)
    and identical(@host, report.cpu.value)
    and @is_first_host == state.pool_is_empty()
    and baseline.is_baseline(@before, state.catalog, state.admitted_cpus())
    and baseline.is_baseline(@after, state.catalog, state.admitted_cpus() + [@host])
    and @stranded.are_those(state, used => not is_within(used, @after))
}

// Whether a host can be compared with the baseline.
pub spec fn has_outlook(state: State, name: Text) -> Bool {
  state.cpu_in_pool(name) is not none or state.is_up_to_date(name)
}

pub fn outlook(state: State, name: Str) -> Outlook {
  claim succeeds == has_outlook(state, name)
  claim if succeeds and state.has_no_stale_tally() {
    result.is_true_of(state, name)
      and result.stranded.is_empty() != state.would_strand_with(result.host)
  }

  host = error.found(state.hosts.get(name))
  report =
    host.report else fail error.conflict("The host's agent hasn't reported yet.", code: "no_report")
  is_outdated = host.rejected is not none or not reports.would_accept(report.cpu, state.catalog)
  if is_outdated and host.status is not :admitted {
    fail error.conflict("The host's agent has to report again.", code: "report_outdated")
  }

  after = state.baseline_with(state.catalog, [report.cpu.value])
  proof {
    if state.has_no_stale_tally() {
      joined_baseline_decides(state, state.catalog, report.cpu.value, after)
    }
  }

  // The new baseline has just what the pool could still run with this host in it.
  prove if state.has_no_stale_tally() {
    every used: Cpu {
      is_within(used, after) == state.could_run_with(used, report.cpu.value)
    }
  }

  Outlook {
    host: report.cpu.value,
    before: state.baseline(),
    after,
    stranded: state.stranded_by(after),
    is_first_host: not state.has_admitted_host(),
  }
}

pub spec fn can_be_admitted(state: State, name: Text) -> Bool {
  has_outlook(state, name) and not state.is_in_maintenance(name)
}

// Whether the host was judged rightly, and has joined the pool unless it would strand a guest or a
// held model.
spec fn joins_unless_it_strands(before: State, after: State, name: Text, judged: Outlook) -> Bool {
  keeps_promises(before, after)
    and changes_only_host(before, after, name)
    and if before.has_no_stale_tally() {
      judged.is_true_of(before, name)
        and judged.stranded.is_empty() != before.would_strand_with(judged.host)
        and if judged.stranded.is_empty() {
          after.cpu_in_pool(name) is some(host)
            and identical(host, judged.host)
            and sets_status(before, after, name, :admitted)
            // The pool is now the hosts that `judged.after` is the baseline of.
            and after.has_pool(before.admitted_cpus() + [judged.host])
        } else {
          identical(after, before)
        }
    }
}

// Whether the host now has this status, and is otherwise as it was.
pub spec fn sets_status(before: State, after: State, name: Text, status: Status) -> Bool {
  before.hosts.row(name) is some(known)
    and known.report is not none
    and after.hosts.row(name) is some(saved)
    and identical(saved, Host { ..known, status })
}

// This is the only way into the pool, for a new host or for one that returns.
fn join(edit state: State, name: Str) -> Outlook {
  claim succeeds == has_outlook(old state, name)
  claim if succeeds { joins_unless_it_strands(old state, state, name, result) }
  claim if fails { identical(state, old state) }

  expected = outlook(state, name)
  if expected.stranded.is_empty() {
    state.set_host(name, Host { ..error.found(state.hosts.get(name)), status: :admitted })

    // These make the proof quicker and steadier.
    prove state.has_pool((old state).admitted_cpus() + [expected.host])
    prove if (old state).has_no_stale_tally() {
      state.pool_supports(expected.after, state.catalog) and state.promises_fit_in(expected.after)
    }
  }

  expected
}

// Admits the host, unless the result lists a stranded guest or model.
pub fn admit(edit state: State, name: Str) -> Outlook {
  claim succeeds == can_be_admitted(old state, name)
  claim if succeeds { joins_unless_it_strands(old state, state, name, result) }
  claim if fails { identical(state, old state) }

  if error.found(state.hosts.get(name)).status is :maintenance {
    fail error.conflict("The host is in maintenance.", code: "in_maintenance")
  }

  join(edit state, name)
}

pub spec fn can_be_put_back(state: State, name: Text) -> Bool {
  state.is_in_maintenance(name) and state.is_up_to_date(name)
}

// The host, the guests and the catalog may all have changed while it was out, so it's judged as any
// host that joins is. If the result lists a stranded guest or model, it stays in maintenance.
pub fn end_maintenance(edit state: State, name: Str) -> Outlook {
  claim succeeds == can_be_put_back(old state, name)
  claim if succeeds { joins_unless_it_strands(old state, state, name, result) }
  claim if fails { identical(state, old state) }

  if error.found(state.hosts.get(name)).status is not :maintenance {
    fail error.conflict("The host isn't in maintenance.", code: "not_in_maintenance")
  }

  join(edit state, name)
}

// A report that fits the catalog is a fact about the host, so it's saved even if it would strand a
// guest or a held model. The host leaves the pool instead, so that no guest is moved to it. One
// that doesn't fit can't be saved, so the host leaves for any loss that it shows, and the result
// has a `rejected`.
pub fn record_report(edit state: State, name: Str, sent: Submission, now: Moment) -> Host {
  claim keeps_promises(old state, state)

  // Whatever becomes of the report, the pool doesn't count on anything that it shows has gone.
  claim if state.cpu_in_pool(name) is some(counted) {
    not reports.shows_loss(sent.report, counted, state.catalog)
  }

  claim state.is_in_maintenance(name) == (old state).is_in_maintenance(name)
  claim succeeds == (old state).hosts.has(name)
  claim if fails { identical(state, old state) }
  claim changes_only_host(old state, state, name)
  claim if succeeds {
    state.hosts.row(name) is some(saved)
      and identical(saved, result)
      and (result.rejected is none) == reports.is_acceptable(sent, state.catalog)
  }

  claim if succeeds and result.rejected is none {
    (old state).hosts.row(name) is some(known)
      and identical(result, Host {
        ..known,
        status: result.status,
        report: result.report,
        rejected: none,
      })
      and result.report is some(saved)
      and reports.describes(sent.report, saved.cpu.value)
      and saved.at == now
  }

  // An accepted report only suspends its host, and does so exactly when it breaks a promise.
  claim if succeeds
      and (old state).has_no_stale_tally()
      and result.rejected is none
      and (old state).hosts.row(name) is some(known)
      and result.report is some(saved) {
    if known.status is not :admitted {
      result.status == known.status
    } else if state.would_strand_with(saved.cpu.value) {
      if (old state).baseline_keeps_promises() { result.status is :suspended }
    } else {
      result.status is :admitted
    }
  }

  // None of a rejected report is saved, and it suspends its host exactly when it shows a loss.
  claim if succeeds and result.rejected is some(rejected) {
    (old state).hosts.row(name) is some(known)
      and identical(result, Host { ..known, status: result.status, rejected })
      and rejected.at == now
      and if (old state).cpu_in_pool(name) is some(counted)
          and reports.shows_loss(sent.report, counted, state.catalog) {
            result.status is :suspended
          } else {
            result.status == known.status
          }
  }

  var host = error.found(state.hosts.get(name))
  reported = sent.to_cpu(state.catalog) catch reason {
    if host.admitted_cpu() is some(known) and sent.report.shows_less_than(known, state.catalog) {
      host.status = :suspended
    }

    host.rejected = SavedRejection { reason, at: now }
    state.set_host(name, host)
    return host
  }

  if host.admitted_cpu() is some(known) and state.change_breaks_promise(known, reported) {
    host.status = :suspended
  }

  host.report = SavedReport { cpu: Frozen.of(reported), at: now }
  host.rejected = none
  state.set_host(name, host)
  host
}

// Whether guests are running, and this is the only host in the pool.
spec fn is_needed(state: State, name: Text) -> Bool {
  state.guests.size() > 0
    and every other: Text { (state.cpu_in_pool(other) is not none) == (other == name) }
}

fn check_can_leave(state: State, name: Str) {
  claim succeeds == (state.hosts.has(name) and not is_needed(state, name))

  host = error.found(state.hosts.get(name))
  has_others = state.hosts.all().any(row => row.key() != name and row.value().status is :admitted)
  if host.status is :admitted and state.guests.size() > 0 and not has_others {
    fail error.conflict("The pool's last host can't leave while guests run.", code: "last_host")
  }
}

pub fn remove_host(edit state: State, name: Str) {
  claim keeps_promises(old state, state)
  claim succeeds == ((old state).hosts.has(name) and not is_needed(old state, name))
  claim if succeeds {
    state.hosts.row(name) is none and changes_only_host(old state, state, name)
  } else {
    identical(state, old state)
  }

  check_can_leave(state, name)
  state.set_host(name, none)
}

pub fn start_maintenance(edit state: State, name: Str) {
  claim keeps_promises(old state, state)
  claim succeeds
    == ((old state).is_in_maintenance(name)
      or ((old state).cpu_in_pool(name) is not none and not is_needed(old state, name)))
  claim if succeeds and not (old state).is_in_maintenance(name) {
    sets_status(old state, state, name, :maintenance) and changes_only_host(old state, state, name)
  } else {
    identical(state, old state)
  }

  host = error.found(state.hosts.get(name))
  if host.status is :maintenance { return }
  if host.status is not :admitted {
    fail error.conflict("Only an admitted host can be taken out.", code: "not_admitted")
  }

  check_can_leave(state, name)
  state.set_host(name, Host { ..host, status: :maintenance })
}

// The baseline, and what's on offer, are what they'd be if a host in maintenance were removed.
pub proof fn maintenance_counts_as_removal(state: State, removed: State, name: Text) {
  require state.has_no_stale_tally() and state.is_in_maintenance(name)
  require removed.hosts.row(name) is none and changes_only_host(state, removed, name)
  claim are_alike(state.baseline(), removed.baseline())
  claim are_alike(state.offer(state.catalog), removed.offer(removed.catalog))

  (kept, left) = (state.admitted_cpus(), removed.admitted_cpus())
  prove every other: Text {
    identical(state.cpu_in_pool(other), removed.cpu_in_pool(other))
  }

  baseline.same_hosts_agree(state.catalog, kept, left, state.baseline(), removed.baseline())

  best = reports.best_possible(state.catalog)
  baseline.same_hosts_agree(
    state.catalog,
    kept + [best],
    left + [best],
    state.offer(state.catalog),
    removed.offer(removed.catalog),
  )
}

pub type CatalogRefusal = would_strand(Users) | feature_in_use(InUse)

spec fn is_right_verdict(refusal: CatalogRefusal?, state: State, new_catalog: Catalog) -> Bool {
  all_could_run = state.every_promise(used => state.could_grow_with(used, new_catalog))
  match refusal {
    none => all_could_run and state.has_possible_host(new_catalog)
    some(:would_strand(stranded)) => {
      not all_could_run
        and stranded.are_those(state, used => not state.could_grow_with(used, new_catalog))
    }
    some(:feature_in_use(in_use)) => {
      all_could_run and not in_use.users.is_empty() and in_use.is_true_of(state, new_catalog)
    }
  }
}

// Saves the catalog, or else returns why not.
pub fn configure(edit state: State, new_catalog: Catalog) -> CatalogRefusal? {
  claim keeps_promises(old state, state)
  claim if (old state).has_no_stale_tally() { is_right_verdict(result, old state, new_catalog) }
  claim if result is none {
    (old state).every_promise(used => (old state).keeps_names(used, new_catalog))
  }

  claim identical(state, State { ..old state, catalog: state.catalog })
  claim identical(
    state.catalog.value,
    if result is none { new_catalog } else { (old state).catalog.value },
  )

  stranded = state.stranded_under(new_catalog)
  if not stranded.is_empty() { return :would_strand(stranded) }
  if state.in_use_under(new_catalog) is some(in_use) { return :feature_in_use(in_use) }
  state.catalog = Frozen.of(new_catalog)
  none
}

// An empty pool has something on offer, but nowhere to run it.
fn offer_to_guests(state: State) -> Cpu {
  if not state.has_admitted_host() {
    fail error.conflict("No host has been admitted.", code: "empty_pool")
  }

  state.offer(state.catalog)
}

// If what's on offer falls short of the guest, this returns by what, and doesn't start it.
pub fn start_guest(edit state: State, name: Str, guest: Guest) -> Shortfall? {
  claim keeps_promises(old state, state)
  claim fails == ((old state).guests.has(name) or (old state).pool_is_empty())
  claim if succeeds and (old state).has_no_stale_tally() {
    (result is none) == (old state).could_grow_with(guest.cpu, (old state).catalog)
  }

  claim if succeeds and result is some(missing) {
    missing.is_between(guest.cpu, (old state).offer((old state).catalog))
  }

  claim if succeeds and result is none {
    state.guests.row(name) is some(saved)
      and identical(saved, guest)
      and changes_only_guest(old state, state, name)
  } else {
    identical(state, old state)
  }

  if state.guests.has(name) {
    fail error.conflict("A running guest has that name.", code: "taken")
  }

  offered = offer_to_guests(state)
  if not guest.cpu.fits_in(offered) { return guest.cpu.shortfall_in(offered) }
  state.set_guest(name, guest)
  none
}

pub fn stop_guest(edit state: State, name: Str) {
  claim succeeds == (old state).guests.has(name)
  claim state.guests.row(name) is none and changes_only_guest(old state, state, name)

  if not state.guests.has(name) { fail error.not_found() }
  state.set_guest(name, none)
}

// If `wanted` is none, the model is a copy of what's on offer.
pub fn add_model(edit state: State, name: Str, wanted: Cpu?) -> CpuModel {
  claim fails == ((old state).models.has(name) or (wanted is none and (old state).pool_is_empty()))
  claim if succeeds {
    identical(result, CpuModel { cpu: wanted else (old state).offer((old state).catalog) })
      and state.models.row(name) is some(saved)
      and identical(saved, result)
      and changes_only_model(old state, state, name)
  } else {
    identical(state, old state)
  }

  if state.models.has(name) { fail error.conflict("A model has that name.", code: "taken") }
  model = CpuModel { cpu: wanted else offer_to_guests(state) }
  state.set_model(name, model)
  model
}

// If a model that's to be held isn't within what's on offer, this returns by what, and leaves it.
pub fn set_held(edit state: State, name: Str, held: Bool) -> Shortfall? {
  claim keeps_promises(old state, state)
  claim succeeds == (old state).models.has(name)
  claim if succeeds
      and (old state).has_no_stale_tally()
      and (old state).models.row(name) is some(known) {
    (result is none) == (not held or (old state).could_grow_with(known.cpu, (old state).catalog))
      and if result is some(missing) {
        missing.is_between(known.cpu, (old state).offer((old state).catalog))
      }
  }

  claim if succeeds and result is none {
    (old state).models.row(name) is some(known)
      and state.models.row(name) is some(saved)
      and identical(saved, CpuModel { ..known, held })
      and changes_only_model(old state, state, name)
  } else {
    identical(state, old state)
  }

  model = error.found(state.models.get(name))
  if held {
    offered = state.offer(state.catalog)
    if not model.cpu.fits_in(offered) { return model.cpu.shortfall_in(offered) }
  }

  state.set_model(name, CpuModel { ..model, held })
  none
}

pub fn remove_model(edit state: State, name: Str) {
  claim succeeds == ((old state).models.has(name) and not (old state).has_guest_on(name))
  claim if succeeds {
    state.models.row(name) is none and changes_only_model(old state, state, name)
  } else {
    identical(state, old state)
  }

  if not state.models.has(name) { fail error.not_found() }
  if state.has_guest_on(name) {
    fail error.conflict("A guest that was started on the model is running.", code: "in_use")
  }

  state.set_model(name, none)
}
