// The decisions that change the pool. Each runs inside one change to the store.
import error
import ./cpu { Cpu }
import ./state { Host, SavedReport, State }

pub fn admit(edit state: State, name: Str) {
  host = error.found(state.hosts.get(name))
  if host.report is none {
    fail error.conflict("The host's agent hasn't reported yet.", code: "no_report")
  }

  state.hosts.put(name, Host { ..host, status: :admitted })
}

pub fn record_report(edit state: State, name: Str, reported: Cpu, now: Moment) -> Host {
  var host = error.found(state.hosts.get(name))
  host.report = SavedReport { cpu: Frozen.of(reported), at: now }
  state.hosts.put(name, host)
  host
}

pub fn remove_host(edit state: State, name: Str) {
  if not state.hosts.has(name) { fail error.not_found() }
  state.hosts.remove(name)
}
