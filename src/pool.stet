// The decisions that change the pool. Each runs inside one change to the store.
import error
import ./baseline
import ./cpu { Cpu, Features }
import ./state { Guest, Host, SavedReport, State }

pub fn admit(edit state: State, name: Str) {
  host = error.found(state.hosts.get(name))
  if host.report is none {
    fail error.conflict("The host's agent hasn't reported yet.", code: "no_report")
  }

  state.hosts.put(name, Host { ..host, status: :admitted })
}

pub fn record_report(edit state: State, name: Str, reported: Cpu, now: Moment) -> Host {
  var host = error.found(state.hosts.get(name))
  host.report = SavedReport { cpu: Frozen.of(reported), at: now }
  state.hosts.put(name, host)
  host
}

pub fn remove_host(edit state: State, name: Str) {
  if not state.hosts.has(name) { fail error.not_found() }
  state.hosts.remove(name)
}

// If the baseline lacks some of the guest's features, this returns those and doesn't start it.
pub fn start_guest(edit state: State, name: Str, guest: Guest) -> Features? {
  if state.guests.has(name) {
    fail error.conflict("A running guest has that name.", code: "taken")
  }

  hosts = state.admitted_cpus()
  if hosts.is_empty() {
    fail error.conflict("No host has been admitted.", code: "empty_pool")
  }

  offered = baseline.of(state.catalog, hosts).features
  if not guest.features.fits_in(offered) { return guest.features.without(offered) }
  state.guests.insert(name, guest)
  none
}
