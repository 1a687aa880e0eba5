// These tests break each rule in `State.rules` on purpose. The routes never do, so nothing else
// would notice if a rule were weakened or removed.
import ./catalog { Leaf }

fn features_of(mask: u32) -> Features { Features { masks: Map.of_pairs([("basic", mask)]) } }

fn guest_using(mask: u32) -> Guest {
  Guest { cpu: Cpu { features: features_of(mask) }, started_at: Moment.epoch() }
}

fn model_with(mask: u32) -> CpuModel { CpuModel { cpu: Cpu { features: features_of(mask) } } }

fn put_host(edit state: State, name: Str, status: Status, mask: u32) {
  report = SavedReport { cpu: Frozen.of(Cpu { features: features_of(mask) }), at: Moment.epoch() }
  state.hosts.put(name, Host { status, report, key_id: name })
}

// Whether the rules let `caller` make this edit, when host "a" is admitted, "b" is a candidate, and
// a guest uses a feature that only "a" has. Their keys have their names as ids. Another guest
// runs on the model v0, and none on v1. The host "out" is in maintenance.
fn is_allowed(caller: Str, make_edit: fn(edit State)) -> Bool {
  var before = State { catalog: Frozen.of(Catalog { leaves: Map.of_pairs([("basic", Leaf {})]) }) }
  put_host(edit before, "a", :admitted, 0b11)
  put_host(edit before, "b", :candidate, 0b01)
  put_host(edit before, "out", :maintenance, 0b11)
  before.hosts.put("keyless", Host {})
  before.guests.put("web", guest_using(0b10))
  before.guests.put("mail", Guest { ..guest_using(0), model: "v0" })
  before.models.put("v0", model_with(0))
  before.models.put("v1", model_with(0b01))

  role = if caller == "operator" { operator_role } else { 0 }
  var after = copy before, tx = saved_state.fake_tx(caller, Moment.epoch(), role)
  make_edit(edit after)
  saved_state.run_rules(before, after, edit tx)
  tx.broken_rule is none
}

test "no running guest is stranded" {
  expect is_allowed("operator", state => put_host(edit state, "b", :admitted, 0b10))
  expect not is_allowed("operator", state => put_host(edit state, "b", :admitted, 0b01))
  expect not is_allowed("operator", state => put_host(edit state, "a", :admitted, 0b01))
  expect not is_allowed("operator", state => { state.catalog = Frozen.of(Catalog {}) })
  expect not is_allowed("operator", state => {
    put_host(edit state, "a", :suspended, 0b11)
    state.catalog = Frozen.of(Catalog {})
  })

  expect is_allowed("operator", state => state.guests.put("db", guest_using(0b011)))
  expect not is_allowed("operator", state => state.guests.put("db", guest_using(0b100)))
}

test "no held model is stranded" {
  held = each(true, false)
  expect is_allowed("operator", state => state.models.put("v2", CpuModel {
    ..model_with(0b100),
    held,
  })) == not held

  expect is_allowed("operator", state => {
    state.models.put("v1", CpuModel { ..model_with(0b01), held })
    put_host(edit state, "b", :admitted, 0b10)
  }) == not held
}

fn guest_with_limit(mask: u32, top: u32) -> Guest {
  var guest = guest_using(mask)
  guest.cpu.limits["top"] = top
  guest
}

test "no guest starts with a limit that the pool doesn't reach" {
  expect is_allowed("operator", state => state.guests.put("db", guest_with_limit(0, 0)))
  expect not is_allowed("operator", state => state.guests.put("db", guest_with_limit(0, 1)))
}

test "a running guest's features and limits don't change" {
  expect not is_allowed("operator", state => state.guests.put("web", guest_with_limit(0b10, 0)))
  expect not is_allowed("operator", state => state.guests.put("web", guest_using(each(0b00, 0b11))))
  expect is_allowed("operator", state => state.guests.remove("web"))
}

test "a model's features and limits don't change" {
  expect not is_allowed("operator", state => state.models.put("v1", model_with(each(0b00, 0b11))))
  expect not is_allowed("operator", state => {
    state.models.put("v1", CpuModel { cpu: guest_with_limit(0b01, 0).cpu })
  })
}

test "a guest has its model's features and limits" {
  on_v1 = Guest { ..guest_using(0b01), model: "v1" }
  expect is_allowed("operator", state => state.guests.put("db", on_v1))
  expect not is_allowed("operator", state => state.guests.put("db", Guest { ..on_v1, cpu: Cpu {} }))
  expect not is_allowed("operator", state => state.guests.put("db", Guest { ..on_v1, model: "v2" }))
  expect not is_allowed("operator", state => state.models.remove("v0"))
}

test "an agent can only report for its own host" {
  expect is_allowed("key:b", state => put_host(edit state, "b", :candidate, 0b11))
  expect is_allowed("key:a", state => put_host(edit state, "a", :suspended, 0b01))
  expect not is_allowed("key:a", state => put_host(edit state, "b", :candidate, 0b11))
  expect not is_allowed("key:b", state => put_host(edit state, "b", :admitted, 0b11))
  expect not is_allowed("key:c", state => put_host(edit state, "c", :candidate, 0b11))
  expect not is_allowed("key:b", state => state.hosts.remove("b"))
  expect not is_allowed("key:", state => {
    state.hosts.put("keyless", Host { report: state.hosts.get("a")?.report })
  })
}

test "only operators change guests, models and the catalog" {
  caller = each("operator", "key:a", "")
  wider = Catalog { leaves: Map.of_pairs([("basic", Leaf {}), ("more", Leaf {})]) }
  expect is_allowed(caller, state => state.guests.remove("web")) == (caller == "operator")
  expect is_allowed(caller, state => state.models.remove("v1")) == (caller == "operator")
  expect is_allowed(caller, state => { state.catalog = Frozen.of(wider) }) == (caller == "operator")
}

test "only operators start or end maintenance" {
  caller = each("operator", "key:a", "key:out", "")
  by_operator = caller == "operator"
  expect is_allowed(caller, state => put_host(edit state, "a", :maintenance, 0b11)) == by_operator
  expect is_allowed(caller, state => put_host(edit state, "out", :admitted, 0b11)) == by_operator
  expect is_allowed(caller, state => state.hosts.remove("out")) == by_operator
}

test "no report or catalog starts or ends maintenance, even in an operator's request" {
  wider = Catalog { leaves: Map.of_pairs([("basic", Leaf {}), ("more", Leaf {})]) }
  expect is_allowed("operator", state => put_host(edit state, "out", :maintenance, 0b01))
  expect not is_allowed("operator", state => put_host(edit state, "out", :admitted, 0b10))
  expect not is_allowed("operator", state => put_host(edit state, "out", :suspended, 0b11))
  expect not is_allowed("operator", state => put_host(edit state, "a", :maintenance, 0b10))
  expect not is_allowed("operator", state => put_host(edit state, "b", :maintenance, 0b01))
  expect not is_allowed("operator", state => {
    put_host(edit state, "out", :admitted, 0b11)
    state.catalog = Frozen.of(wider)
  })
}

test "there are at most 1,000 hosts and 20,000 guests" {
  over = each(0, 1)
  expect is_allowed(
    "operator",
    state => for i in 4..1_000 + over { state.hosts.put("{i}", Host {}) },
  ) == (over == 0)
  expect is_allowed(
    "operator",
    state => for i in 2..20_000 + over { state.guests.put("{i}", guest_using(0)) },
  ) == (over == 0)
}

test "a guest that was saved with only features keeps them, and has no limits" {
  saved = GuestV1 { features: features_of(0b101), started_at: Moment.epoch() }
  expect Guest.upgrade(saved) == guest_using(0b101)
}
