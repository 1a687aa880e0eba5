// The rules that every change to the store has to pass.
part of state

const max_hosts = 1_000
pub const max_guests = 20_000
const max_models = 100

pub State is saved_state.Stored {
  keeps_members = true

  fn rules(before: State, after: State, edit tx: Tx) {
    // A new table won't compile until it's listed here.
    State { catalog, hosts: _, guests, models, tallies: _ } = after

    tx.guard_rule("no running guest or held model is stranded", promises_still_fit(before, after))
    tx.guard_rule("a guest has its model's features and limits", guests_still_match(before, after))
    if not tx.skips_proof {
      proof hosts_have_the_baseline(after)
      proved require if before.has_no_stale_tally() { after.has_no_stale_tally() }
      proved require if before.guests_match_models() { after.guests_match_models() }
      proved require strands_nothing(before, after)
      proved require joiners_are_up_to_date(before, after)
      proved require after.catalog == before.catalog or leaves_a_possible_host(before, after)
      proved require after.catalog == before.catalog or after.names_mean_the_same(before.catalog)
    }

    kept_guest = tx.keeps_rule("a running guest doesn't change", edits_no_guest(before, after))
    proved require kept_guest
    kept_model =
      tx.keeps_rule("a model's features and limits don't change", edits_no_model_cpu(before, after))
    proved require kept_model

    by_operator = tx.role >= operator_role
    kept_catalog =
      tx.keeps_rule("only operators change the catalog", by_operator or catalog == before.catalog)
    proved require kept_catalog
    kept_guests = tx.keeps_rule(
      "only operators change guests",
      guests.all_changes(before.guests, (_, _, _) => by_operator),
    )
    proved require kept_guests
    kept_models = tx.keeps_rule(
      "only operators change models",
      models.all_changes(before.models, (_, _, _) => by_operator),
    )
    proved require kept_models
    only_when_asked = maintenance_was_asked_for(before, after, by_operator)
    kept_maintenance = tx.keeps_rule("only operators start or end maintenance", only_when_asked)
    proved require kept_maintenance

    guard_agents(before, after, edit tx)
    guard_quotas(after, edit tx)
  }
}

// This is only guarded, since a proof can't see that a host's key is the one in its row.
fn guard_agents(before: State, after: State, edit tx: Tx) {
  only_own_report = after.hosts.all_changes(before.hosts, (_, old_host, new_host) => {
    tx.role >= operator_role or is_own_report(tx.user_id, old_host, new_host)
  })

  tx.guard_rule("an agent can only report for its own host", only_own_report)
}

fn guard_quotas(after: State, edit tx: Tx) {
  (hosts, guests, models) = (after.hosts.size(), after.guests.size(), after.models.size())
  tx.guard_rule("at most 1,000 hosts", hosts <= max_hosts, "There are too many hosts.")
  tx.guard_rule("at most 20,000 guests", guests <= max_guests, "There are too many guests.")
  tx.guard_rule("at most 100 models", models <= max_models, "There are too many models.")
}

spec fn strands_nothing(before: State, after: State) -> Bool {
  if before.has_no_stale_tally() and before.baseline_keeps_promises() {
    after.baseline_keeps_promises() and after.hosts_keep_promises()
  }
}

// No host joins the pool on a report that's known to be out of date.
spec fn joiners_are_up_to_date(before: State, after: State) -> Bool {
  every name: Text {
    if before.cpu_in_pool(name) is none and after.cpu_in_pool(name) is not none {
      before.is_up_to_date(name) and after.is_up_to_date(name)
    }
  }
}

// No new catalog locks every host out.
spec fn leaves_a_possible_host(before: State, after: State) -> Bool {
  if before.has_no_stale_tally() { after.has_possible_host(after.catalog) }
}

// Only a new catalog, a host that joins or a report that breaks a promise needs the whole check.
fn promises_still_fit(before: State, after: State) -> Bool {
  takes_nothing_in_use = after.catalog == before.catalog
    and after.hosts.all_changes(before.hosts, (_, old_host, new_host) => {
      reported = new_host?.admitted_cpu() else return true
      old_host?.admitted_cpu() is some(known) and not before.change_breaks_promise(known, reported)
    })

  if not takes_nothing_in_use { return after.stranded_under(after.catalog).is_empty() }

  after.guests.all_new_values(
    before.guests,
    guest => guest.cpu,
    used => used.fits_in(after.baseline()),
  )
    and after.models.all_changes(before.models, (_, _, new_model) => {
      model = new_model else return true
      not model.held or model.cpu.fits_in(after.offer(after.catalog))
    })
}

// Neither a guest nor a model can change, so only a start or a deletion could set them apart.
fn guests_still_match(before: State, after: State) -> Bool {
  after.guests.all_changes(before.guests, (_, _, new_guest) => {
    guest = new_guest else return true
    model = guest.model else return true
    after.models.get(model)?.cpu == guest.cpu
  })
    and after.models.all_changes(before.models, (name, _, new_model) => {
      new_model is not none or not after.has_guest_on(name)
    })
}

fn edits_no_guest(before: State, after: State) -> Bool {
  after.guests.all_changes(before.guests, (_, old_guest, new_guest) => {
    old_guest is none or new_guest is none or old_guest == new_guest
  })
}

fn edits_no_model_cpu(before: State, after: State) -> Bool {
  after.models.all_changes(before.models, (_, old_model, new_model) => {
    old_model is none or new_model is none or old_model?.cpu == new_model?.cpu
  })
}

// An operator may also ask for a report or change the catalog, and neither of those may start or
// end a host's maintenance.
fn maintenance_was_asked_for(before: State, after: State, by_operator: Bool) -> Bool {
  after.hosts.all_changes(before.hosts, (_, old_host, new_host) => {
    (old_host?.status == :maintenance) == (new_host?.status == :maintenance)
      or (by_operator
        and after.catalog == before.catalog
        and only_leaves_or_returns(old_host, new_host))
  })
}

// Whether the host was removed, taken out of the pool or put back, with no other change to it.
fn only_leaves_or_returns(old_host: Host?, new_host: Host?) -> Bool {
  before = old_host else return false
  after = new_host else return true
  (before.status, after.status) is (:admitted, :maintenance) | (:maintenance, :admitted)
    and after == Host { ..before, status: after.status }
}

fn is_own_report(caller_id: Str, old_host: Host?, new_host: Host?) -> Bool {
  (some(before), some(after)) = (old_host, new_host) else return false
  key_id = before.key_id else return false
  caller_id == "key:{key_id}"
    and after
      == Host { ..before, report: after.report, rejected: after.rejected, status: after.status }
    and (after.status == before.status or (before.status, after.status) is (:admitted, :suspended))
}
