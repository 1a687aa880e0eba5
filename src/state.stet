// The stored data, and the rules that every change to it has to pass.
import json { Json }
import server/saved_state { Tx }
import server/store
import ./baseline
import ./catalog { Catalog }
import ./cpu { Cpu, Features, is_subset }

pub const operator_role = 1

// Only an admitted host counts toward the baseline. A suspended one was admitted, until it reported
// a processor that would strand a guest.
pub type Status is Json = candidate | admitted | suspended

pub data Host {
  status: Status = :candidate,
  report: SavedReport? = none,
  key_id: Text? = none,     // the key that its agent sends reports with
  agent_url: Text? = none,  // where its agent can be asked for one
} where status is :candidate or report is not none

// Returns none unless the host is in the pool.
pub fn Host.admitted_cpu(self) -> Frozen<Cpu>? {
  if @status is :admitted { @report?.cpu } else { none }
}

pub data SavedReport { cpu: Frozen<Cpu>, at: Moment }

// A guest has a row for as long as it's running.
pub data Guest { features: Features, started_at: Moment }

pub type State {
  pub catalog: Frozen<Catalog> = Frozen.of(Catalog {}),
  pub hosts: store.Table<Text, Host> = store.Table(),
  pub guests: store.Table<Text, Guest> = store.Table(),
}

pub State is store.Tables

pub const database = saved_state.Database<State>.new()

// The processor that this host last reported, if the host is in the pool.
pub spec fn State.cpu_in_pool(self, name: Text) -> Cpu? {
  if @hosts.row(name) is some(host) and host.status is :admitted and host.report is some(report) {
    report.cpu.value
  } else {
    none
  }
}

// This is the harm to prevent, stated without the baseline.
pub spec fn State.guests_can_move(self) -> Bool {
  every host_name: Text, guest_name: Text {
    if @cpu_in_pool(host_name) is some(host) and @guests.row(guest_name) is some(guest) {
      is_subset(guest.features, host.features)
    }
  }
}

pub proof fn guests_can_move_at_first() { claim State {}.guests_can_move() }

pub spec fn State.guests_fit_in(self, offered: Features) -> Bool {
  every name: Text {
    if @guests.row(name) is some(guest) { is_subset(guest.features, offered) }
  }
}

// The processors of the hosts in the pool.
pub fn State.admitted_cpus(self) -> List<Cpu> {
  claim every name: Text {
    if @cpu_in_pool(name) is some(host) {
      any found in result { identical(found, host) }
    }
  }

  claim every found in result {
    any name: Text { @cpu_in_pool(name) is some(host) and identical(found, host) }
  }

  @hosts.all().values().filter_map(host => host.admitted_cpu()?.value)
}

// It's worked out whenever it's needed, so it can't be stale.
pub fn State.baseline(self) -> Cpu {
  claim baseline.is_baseline(result, @catalog, @admitted_cpus())

  baseline.of(@catalog, @admitted_cpus())
}

// The names of the running guests that use a feature outside `offered`.
pub fn State.guests_stranded_by(self, offered: Features) -> List<Text> {
  claim every name: Text {
    result.has(name)
      == (@guests.row(name) is some(guest) and not is_subset(guest.features, offered))
  }

  claim result.is_empty() == @guests_fit_in(offered)

  var stranded = List<Text>()
  for row in @guests.all() {
    if not row.value().features.fits_in(offered) { stranded.push(row.key()) }
  }

  stranded
}

// The names of the guests that would be stranded if the pool were these hosts, under this catalog.
// A pool with no hosts strands nobody, since no guest can be moved in it.
pub fn State.guests_stranded_in(self, configured: Catalog, pool: [Cpu]) -> List<Text> {
  if pool.is_empty() { [] } else { @guests_stranded_by(baseline.of(configured, pool).features) }
}

pub State is saved_state.Stored {
  keeps_members = true

  fn rules(before: State, after: State, edit tx: Tx) {
    State { catalog, hosts, guests } = after  // A new table won't compile until it's listed here.

    tx.guard_rule("no running guest is stranded", guests_still_fit(before, after))
    if not tx.skips_proof {
      proved require if before.guests_can_move() { after.guests_can_move() }
    }

    by_operator = tx.role >= operator_role
    tx.guard_rule("only operators change the catalog", by_operator or catalog == before.catalog)
    tx.guard_rule(
      "only operators change guests",
      guests.all_changes(before.guests, (_, _, _) => by_operator),
    )

    only_own_report = hosts.all_changes(before.hosts, (_, old_host, new_host) => {
      by_operator or is_own_report(tx.user_id, old_host, new_host)
    })

    tx.guard_rule("an agent can only report for its own host", only_own_report)
    tx.guard_rule(
      "at most 1,000 hosts",
      hosts.size() <= 1_000,
      message: "There are too many hosts.",
    )
    tx.guard_rule(
      "at most 20,000 guests",
      guests.size() <= 20_000,
      message: "There are too many guests.",
    )
  }
}

// Only a change to the pool or the catalog has to look at every guest.
fn guests_still_fit(before: State, after: State) -> Bool {
  has_same_baseline = after.catalog == before.catalog
    and after.hosts.all_changes(before.hosts, (_, old_host, new_host) => {
      old_host?.admitted_cpu() == new_host?.admitted_cpu()
    })

  if not has_same_baseline {
    return after.guests_stranded_in(after.catalog, after.admitted_cpus()).is_empty()
  }

  after.guests.all_new_values(
    before.guests,
    guest => guest.features,
    used => used.fits_in(after.baseline().features),
  )
}

fn is_own_report(caller_id: Str, old_host: Host?, new_host: Host?) -> Bool {
  (some(before), some(after)) = (old_host, new_host) else return false
  key_id = before.key_id else return false
  caller_id == "key:{key_id}"
    and after == Host { ..before, report: after.report, status: after.status }
    and (after.status == before.status or (before.status, after.status) is (:admitted, :suspended))
}
