// The terms that claims about the pool are stated in. None of this runs.
part of state

// The processor that this host last reported, if the host is in the pool.
pub spec fn State.cpu_in_pool(self, name: Text) -> Cpu? {
  if @hosts.row(name) is some(host) and host.status is :admitted and host.report is some(report) {
    report.cpu.value
  } else {
    none
  }
}

pub spec fn State.is_in_maintenance(self, name: Text) -> Bool {
  @hosts.row(name) is some(host) and host.status is :maintenance
}

// The pool *promises* each running guest its processor, and each held model its own.
pub spec fn State.every_promise(self, is_kept: fn(Cpu) -> Bool) -> Bool {
  (every name: Text {
    if @guests.row(name) is some(guest) { is_kept(guest.cpu) }
  })
    and every name: Text {
      if @models.row(name) is some(model) and model.held { is_kept(model.cpu) }
    }
}

// This is the harm to prevent, stated without the baseline.
pub spec fn State.hosts_keep_promises(self) -> Bool {
  every name: Text {
    if @cpu_in_pool(name) is some(host) { @promises_fit_in(host) }
  }
}

// Whether this host's latest well-formed report was accepted, and still would be.
pub spec fn State.is_up_to_date(self, name: Text) -> Bool {
  @hosts.row(name) is some(host)
    and host.rejected is none
    and host.report is some(report)
    and reports.is_reportable(report.cpu.value, @catalog)
}

pub spec fn State.pool_is_empty(self) -> Bool {
  every name: Text { @cpu_in_pool(name) is none }
}

pub spec fn State.pool_supports(self, offered: Cpu, configured: Catalog) -> Bool {
  every name: Text {
    if @cpu_in_pool(name) is some(host) { baseline.supports(host, offered, configured) }
  }
}

// Whether every host in the pool has this processor's features and limits, with the features'
// prerequisites and the limits that their leaves need. An empty pool passes, since no guest can be
// moved in it.
pub spec fn State.can_run(self, used: Cpu, configured: Catalog) -> Bool {
  any offered: Cpu {
    is_within(used, offered) and @pool_supports(offered, configured)
  }
}

// Whether the pool could run this processor along with some host whose report would be accepted.
pub spec fn State.could_grow_with(self, used: Cpu, configured: Catalog) -> Bool {
  any host: Cpu, offered: Cpu {
    reports.is_reportable(host, configured)
      and is_within(used, offered)
      and @pool_supports(offered, configured)
      and baseline.supports(host, offered, configured)
  }
}

pub spec fn State.baseline_keeps_promises(self) -> Bool {
  @every_promise(used => @can_run(used, @catalog))
}

// Whether a change strands nothing. `hosts_have_the_baseline` then says the same of each host.
pub spec fn keeps_promises(before: State, after: State) -> Bool {
  if before.has_no_stale_tally() and before.baseline_keeps_promises() {
    after.baseline_keeps_promises()
  }
}

pub spec fn State.could_run_with(self, used: Cpu, host: Cpu) -> Bool {
  any offered: Cpu {
    is_within(used, offered)
      and @pool_supports(offered, @catalog)
      and baseline.supports(host, offered, @catalog)
  }
}

// Whether a running guest or a held model would be stranded if this processor were in the pool too.
pub spec fn State.would_strand_with(self, host: Cpu) -> Bool {
  not @every_promise(used => @could_run_with(used, host))
}

pub spec fn State.has_in_pool(self, host: Cpu) -> Bool {
  any name: Text { @cpu_in_pool(name) is some(found) and identical(found, host) }
}

// Whether this processor could run every guest and held model, whatever else is in the pool.
pub spec fn State.promises_run_on(self, host: Cpu, configured: Catalog) -> Bool {
  @every_promise(used => baseline.can_run(host, used, configured))
}

// Whether some host whose report this catalog would accept could run every guest and held model.
pub spec fn State.has_possible_host(self, configured: Catalog) -> Bool {
  any host: Cpu {
    reports.is_reportable(host, configured) and @promises_run_on(host, configured)
  }
}

// Whether each name that a guest's or a held model's bit has in `earlier` still means that bit, if
// it means any.
spec fn State.names_mean_the_same(self, earlier: Catalog) -> Bool {
  @every_promise(used => every name: Text, was: Feature, now: Feature {
    if used.features.has(was) and earlier.gives_name(name, was) and @catalog.gives_name(name, now) {
      now == was
    }
  })
}

// Whether this catalog would move no name away from a bit of this processor.
pub spec fn State.keeps_names(self, used: Cpu, configured: Catalog) -> Bool {
  every move: Move {
    if move.is_between(@catalog, configured) { not used.features.has(move.feature) }
  }
}

pub spec fn State.guests_match_models(self) -> Bool {
  every name: Text {
    if @guests.row(name) is some(guest) and guest.model is some(model_name) {
      @models.row(model_name) is some(model) and model.cpu == guest.cpu
    }
  }
}

pub spec fn State.promises_fit_in(self, offered: Cpu) -> Bool {
  @every_promise(used => is_within(used, offered))
}

pub spec fn State.has_pool(self, hosts: [Cpu]) -> Bool {
  (every name: Text {
    if @cpu_in_pool(name) is some(host) {
      any found in hosts { identical(found, host) }
    }
  })
    and every found in hosts {
      any name: Text { @cpu_in_pool(name) is some(host) and identical(found, host) }
    }
}

// The processors of the hosts in the pool.
pub spec fn State.admitted_cpus(self) -> [Cpu] {
  claim @has_pool(result)

  @hosts.entries().filter_map(entry => @cpu_in_pool(entry.0))
}

// Whether these are exactly the running guests and the held models whose processors pass the test.
pub spec fn Users.are_those(self, state: State, test: fn(Cpu) -> Bool) -> Bool {
  (every name: Text {
    @guests.has(name) == (state.guests.row(name) is some(guest) and test(guest.cpu))
  })
    and every name: Text {
      @models.has(name)
        == (state.models.row(name) is some(model) and model.held and test(model.cpu))
    }
}

pub spec fn InUse.is_true_of(self, state: State, configured: Catalog) -> Bool {
  @users.are_those(state, used => not state.keeps_names(used, configured)) and every name: Text {
    @names.has(name) == any move: Move {
      move.name == name
        and move.is_between(state.catalog, configured)
        and not state.every_promise(used => not used.features.has(move.feature))
    }
  }
}
