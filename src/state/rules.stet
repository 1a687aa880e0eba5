// The rules that every change to the store has to pass.
part of state

const max_hosts = 1_000
pub const max_guests = 20_000
const max_models = 100

pub State is saved_state.Stored {
  keeps_members = true

  fn rules(before: State, after: State, edit tx: Tx) {
    // A new table won't compile until it's listed here.
    State { catalog: _, hosts: _, guests: _, models: _, tallies: _ } = after

    pool_rules(before, after, edit tx)
    guest_and_model_rules(before, after, edit tx)
    operator_rules(before, after, edit tx)
    agent_rules(before, after, edit tx)
    quota_rules(after, edit tx)
  }
}

// A group of rules is inline so that each `proved require` in it is proved for every route.
inline fn pool_rules(before: State, after: State, edit tx: Tx) {
  tx.guard_rule("no running guest or held model is stranded", promises_still_fit(before, after))
  if not tx.skips_proof {
    proved require if before.has_no_stale_tally() { after.has_no_stale_tally() }
    proved require keeps_promises(before, after)
    proof hosts_have_the_baseline(after)
    proved require if before.has_no_stale_tally() and before.baseline_keeps_promises() {
      after.hosts_keep_promises()
    }

    // No host joins the pool on a report that's known to be out of date.
    proved require every name: Text {
      if before.cpu_in_pool(name) is none and after.cpu_in_pool(name) is not none {
        before.is_up_to_date(name) and after.is_up_to_date(name)
      }
    }

    // No new catalog locks every host out.
    proved require if before.has_no_stale_tally() and after.catalog != before.catalog {
      any host: Cpu {
        reports.is_reportable(host, after.catalog) and after.promises_run_on(host, after.catalog)
      }
    }

    // No new catalog leaves a guest or a held model with the wrong bit for a feature's name.
    proved require after.catalog == before.catalog or after.names_mean_the_same(before.catalog)
  }
}

inline fn guest_and_model_rules(before: State, after: State, edit tx: Tx) {
  tx.guard_rule("a guest has its model's features and limits", guests_still_match(before, after))
  if not tx.skips_proof {
    proved require if before.guests_match_models() { after.guests_match_models() }
  }

  same_guest = after.guests.all_changes(before.guests, (_, old_guest, new_guest) => {
    old_guest is none or new_guest is none or old_guest == new_guest
  })

  kept_guest = tx.keeps_rule("a running guest doesn't change", same_guest)
  proved require kept_guest

  same_model = after.models.all_changes(before.models, (_, old_model, new_model) => {
    old_model is none or new_model is none or old_model?.cpu == new_model?.cpu
  })

  kept_model = tx.keeps_rule("a model's features and limits don't change", same_model)
  proved require kept_model
}

inline fn operator_rules(before: State, after: State, edit tx: Tx) {
  by_operator = tx.role >= operator_role
  kept_catalog = tx.keeps_rule(
    "only operators change the catalog",
    by_operator or after.catalog == before.catalog,
  )
  proved require kept_catalog

  may_change_guests = after.guests.all_changes(before.guests, (_, _, _) => by_operator)
  kept_guests = tx.keeps_rule("only operators change guests", may_change_guests)
  proved require kept_guests

  may_change_models = after.models.all_changes(before.models, (_, _, _) => by_operator)
  kept_models = tx.keeps_rule("only operators change models", may_change_models)
  proved require kept_models

  // An operator may also ask for a report or change the catalog, and neither of those may do it.
  only_when_asked = after.hosts.all_changes(before.hosts, (_, old_host, new_host) => {
    (old_host?.status == :maintenance) == (new_host?.status == :maintenance)
      or (by_operator
        and after.catalog == before.catalog
        and only_leaves_or_returns(old_host, new_host))
  })

  kept_maintenance = tx.keeps_rule("only operators start or end maintenance", only_when_asked)
  proved require kept_maintenance
}

// This is only guarded, since a proof can't see that a host's key is the one in its row.
fn agent_rules(before: State, after: State, edit tx: Tx) {
  only_own_report = after.hosts.all_changes(before.hosts, (_, old_host, new_host) => {
    tx.role >= operator_role or is_own_report(tx.user_id, old_host, new_host)
  })

  tx.guard_rule("an agent can only report for its own host", only_own_report)
}

fn quota_rules(after: State, edit tx: Tx) {
  (hosts, guests, models) = (after.hosts.size(), after.guests.size(), after.models.size())
  tx.guard_rule("at most 1,000 hosts", hosts <= max_hosts, "There are too many hosts.")
  tx.guard_rule("at most 20,000 guests", guests <= max_guests, "There are too many guests.")
  tx.guard_rule("at most 100 models", models <= max_models, "There are too many models.")
}

// Only a new catalog, a host that joins or a report that breaks a promise needs the whole check.
fn promises_still_fit(before: State, after: State) -> Bool {
  takes_nothing_in_use = after.catalog == before.catalog
    and after.hosts.all_changes(before.hosts, (_, old_host, new_host) => {
      reported = new_host?.admitted_cpu() else return true
      old_host?.admitted_cpu() is some(known) and not before.change_breaks_promise(known, reported)
    })

  if not takes_nothing_in_use { return after.stranded_under(after.catalog).is_empty() }

  after.guests.all_new_values(
    before.guests,
    guest => guest.cpu,
    used => used.fits_in(after.baseline()),
  )
    and after.models.all_changes(before.models, (_, _, new_model) => {
      model = new_model else return true
      not model.held or model.cpu.fits_in(after.offer(after.catalog))
    })
}

// Neither a guest nor a model can change, so only a start or a deletion could set them apart.
fn guests_still_match(before: State, after: State) -> Bool {
  after.guests.all_changes(before.guests, (_, _, new_guest) => {
    guest = new_guest else return true
    model = guest.model else return true
    after.models.get(model)?.cpu == guest.cpu
  })
    and after.models.all_changes(before.models, (name, _, new_model) => {
      new_model is not none or not after.has_guest_on(name)
    })
}

// Whether the host was removed, taken out of the pool or put back, with no other change to it.
fn only_leaves_or_returns(old_host: Host?, new_host: Host?) -> Bool {
  before = old_host else return false
  after = new_host else return true
  (before.status, after.status) is (:admitted, :maintenance) | (:maintenance, :admitted)
    and after == Host { ..before, status: after.status }
}

fn is_own_report(caller_id: Str, old_host: Host?, new_host: Host?) -> Bool {
  (some(before), some(after)) = (old_host, new_host) else return false
  key_id = before.key_id else return false
  caller_id == "key:{key_id}"
    and after
      == Host { ..before, report: after.report, rejected: after.rejected, status: after.status }
    and (after.status == before.status or (before.status, after.status) is (:admitted, :suspended))
}
