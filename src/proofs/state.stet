// Lemmas about what a pool can run.
part of state

pub proof fn rules_hold_at_first() {
  claim State {}.has_no_stale_tally()
  claim State {}.guests_match_models()
  claim State {}.hosts_keep_promises()
  claim State {}.baseline_keeps_promises()
}

// A pool can run just what fits in its baseline.
pub proof fn baseline_decides(state: State, configured: Catalog, hosts: [Cpu], common: Cpu) {
  require state.has_pool(hosts) and baseline.is_baseline(common, configured, hosts)
  claim every used: Cpu {
    state.can_run(used, configured) == (hosts.size == 0 or is_within(used, common))
  }

  if hosts.size > 0 { baseline.is_most_that_all_support(common, configured, hosts) }
}

// The baseline with one more host is the most that both it and the pool support.
pub proof fn joined_baseline_decides(state: State, configured: Catalog, host: Cpu, common: Cpu) {
  require baseline.is_baseline(common, configured, state.admitted_cpus() + [host])
  claim state.pool_supports(common, configured) and baseline.supports(host, common, configured)
  claim every offered: Cpu {
    if state.pool_supports(offered, configured) and baseline.supports(host, offered, configured) {
      is_within(offered, common)
    }
  }

  baseline.is_most_that_all_support(common, configured, state.admitted_cpus() + [host])
}

// Promises that fit the pool's baseline still do with another host, if they fit that host's own.
proof fn host_decides(state: State, host: Cpu, alone: Cpu) {
  require baseline.is_baseline(alone, state.catalog, [host])
  claim state.promises_run_on(host, state.catalog) == state.promises_fit_in(alone)
  claim if not state.pool_is_empty()
      and state.baseline_keeps_promises()
      and state.promises_fit_in(alone) {
    not state.would_strand_with(host)
  }

  baseline.own_baseline_decides(host, alone, state.catalog)
  prove every used: Cpu {
    if not state.pool_is_empty() and state.can_run(used, state.catalog) and is_within(used, alone) {
      state.could_run_with(used, host)
    }
  } by {
    runs_on_both(state, host, alone, used)
  }
}

proof fn runs_on_both(state: State, host: Cpu, alone: Cpu, used: Cpu) {
  require baseline.is_baseline(alone, state.catalog, [host])
  require not state.pool_is_empty()
    and state.can_run(used, state.catalog)
    and is_within(used, alone)
  claim state.could_run_with(used, host)

  prove every offered: Cpu {
    if is_within(used, offered) and state.pool_supports(offered, state.catalog) {
      only_offered = offered.features.without(alone.features)
      both = Cpu { features: offered.features.without(only_offered), limits: used.limits }
      is_within(used, both)
        and state.pool_supports(both, state.catalog)
        and baseline.supports(host, both, state.catalog)
    }
  }
}

proof fn hosts_have_the_baseline(state: State) {
  claim if state.baseline_keeps_promises() { state.hosts_keep_promises() }
}
