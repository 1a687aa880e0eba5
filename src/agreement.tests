// Takes generated steps on the server and on the plain model, and compares all that an operator can
// read.
import csv
import json { Json }
import server/scenarios { Peers, Reply, TestClient, power_loss, start }
import ./fake_agent { FakeAgent, collect_report }
import ./plain_model { Level, Model, Number, Processor, Setup, Slot, leaf_of, numbers }
import ./scenes {
  add_host, admit_host, expect_shortfall, log_in, put_back, send, set_held, take_out, with_server,
}

// Each leaf has a feature in its lowest bit, and one in its highest.
fn bit_of(number: Int) -> Int { number % 2 * 31 }

fn position_of(number: Int) -> Text { "leaf{leaf_of(number)}:{bit_of(number)}" }

fn name_of(number: Int, setup: Setup) -> Text { setup.name_of(number) else position_of(number) }

fn names_of(features: [Int], setup: Setup) -> List<Text> { features.map(n => name_of(n, setup)) }

fn mask_of(processor: Processor, leaf: Int) -> Text {
  bits = processor.features.filter(n => leaf_of(n) == leaf).sum(n => 1 << bit_of(n))
  "0x{bits.hex(8)}"
}

data SentCatalog is Json {
  leaves: Map<Text, SentLeaf>,
  limits: Map<Text, SentLimit>,
  dependencies: List<SentRule>,
}

data SentLeaf { features: Map<Text, Int>, needs: SentNeed? }
data SentNeed { limit: Text, at_least: Int }
data SentLimit { max: Int? }
data SentRule { feature: Text, requires: Text }

fn catalog_json(setup: Setup) -> Text {
  leaves = Map.of(setup.leaves(), leaf => {
    named = [0, 1, 2].filter(n => leaf_of(n) == leaf)
    needs = if leaf == 1 {
      setup.leaf_1_needs.map(top => SentNeed { limit: "top", at_least: top })
    } else {
      none
    }

    ("leaf{leaf}", SentLeaf { features: Map.of(named, n => (name_of(n, setup), bit_of(n))), needs })
  })

  limits = Map.of(
    setup.limits(),
    name => (
      name,
      SentLimit { max: if name == "top" { setup.max_top.map(most => Int(most)) } else { none } },
    ),
  )
  dependencies = setup.rules.map(((feature, required)) => SentRule {
    feature: name_of(feature, setup),
    requires: name_of(required, setup),
  })

  json.encode(SentCatalog { leaves, limits, dependencies })
}

data Shown is Json { leaves: Map<Text, Text>, limits: Map<Text, Int>, features: List<Text>? = none }

fn as_report(processor: Processor) -> Shown {
  leaves = Map.of(processor.leaves, leaf => ("leaf{leaf}", mask_of(processor, leaf)))
  Shown { leaves, limits: processor.limits }
}

fn with_names(processor: Processor, setup: Setup) -> Shown {
  Shown { ..as_report(processor), features: names_of(processor.features, setup) }
}

data Stranded { name: Text, lost_features: List<Text>, lost_count: Int, lost_limits: List<Text> }

fn stranded_by(lost: Processor, name: Str, setup: Setup) -> Stranded {
  Stranded {
    name,
    lost_features: names_of(lost.features, setup),
    lost_count: lost.features.size,
    lost_limits: lost.limits.keys(),
  }
}

data Comparison is Json {
  admissible: Bool,
  host: Shown,
  baseline: Shown,
  new_baseline: Shown,
  lost_features: List<Text>,
  stranded_guests: List<Stranded>,
  stranded_models: List<Stranded>,
}

fn expected_comparison(model: Model, host: Int) -> Comparison {
  joined = model.with_admitted(host)
  (before, after) = (model.baseline(), joined.baseline())
  Comparison {
    admissible: joined.stranded().is_empty(),
    host: with_names(model.reports[host], model.setup),
    baseline: with_names(before, model.setup),
    new_baseline: with_names(after, model.setup),
    lost_features: names_of(before.features.filter(n => not after.features.has(n)), model.setup),
    stranded_guests: joined.stranded().guests.map(guest => {
      stranded_by(model.guests[guest].beyond(after), "g{guest}", model.setup)
    }),
    stranded_models: joined.stranded().cpu_models.map(held => {
      stranded_by(model.cpu_models[held].beyond(after), "m{held}", model.setup)
    }),
  }
}

fn expected_sheet(model: Model, host: Int) -> List<Text> {
  comparison = expected_comparison(model, host)
  sides = [model.baseline(), model.reports[host], model.with_admitted(host).baseline()]
  has_pool = not model.pool().is_empty()
  var rows: List<Text> = [
    "kind|name|baseline|host|new_baseline|change|lost_features|lost_limits",
    "host|h{host}||||{if comparison.admissible { "admissible" } else { "refused" }}||",
  ]

  for name in model.setup.limits() {
    rows.push(row_of("limit|{name}", sides.map(side => "{side.limit(name)}"), has_pool, "lowered"))
  }

  for leaf in model.setup.leaves() {
    rows.push(
      row_of("leaf|leaf{leaf}", sides.map(side => mask_of(side, leaf)), has_pool, "reduced")
    )
  }

  for n in numbers {
    cells = sides.map(side => Text(if side.features.has(n) { "yes" } else { "no" }))
    if model.setup.knows(n) and cells.has("yes") {
      rows.push(row_of("feature|{name_of(n, model.setup)}", cells, has_pool, "lost"))
    }
  }

  rows
    + comparison.stranded_guests.map(guest => guest.row("guest"))
    + comparison.stranded_models.map(cpu_model => cpu_model.row("model"))
}

fn Stranded.row(self, kind: Str) -> Text {
  "{kind}|{@name}||||stranded|{@lost_features.join(" ")}|{@lost_limits.join(" ")}"
}

fn row_of(label: Str, cells: [Text], has_pool: Bool, loss: Str) -> Text {
  if not has_pool { return "{label}||{cells[1]}|{cells[2]}|||" }
  "{label}|{cells.join("|")}|{if cells[0] == cells[2] { "" } else { loss }}||"
}

data ShownCpuModel is Json {
  name: Text,
  features: List<Text>,
  limits: Map<Text, Int>,
  held: Bool,
  available: Bool,
  blocked_by: List<Text>? = none,
}

fn expected_cpu_model(model: Model, cpu_model: Int) -> ShownCpuModel {
  wanted = model.cpu_models[cpu_model]
  ShownCpuModel {
    name: "m{cpu_model}",
    features: names_of(wanted.features, model.setup),
    limits: wanted.limits,
    held: model.held.has(cpu_model),
    available: model.is_available(wanted),
  }
}

fn expect_same_cpu_models(ann: TestClient, model: Model) {
  listed = model.cpu_models.keys().sorted().map(cpu_model => expected_cpu_model(model, cpu_model))
  expect ann.get("/models").json_at("models") == json.encode(listed)
  for cpu_model, wanted in model.cpu_models {
    blocked_by = model.hosts_blocking(wanted).map(host => "h{host}")
    expect ann.get("/models/m{cpu_model}").body
      == json.encode(ShownCpuModel { ..expected_cpu_model(model, cpu_model), blocked_by })
  }
}

fn expect_agreement(ann: TestClient, model: Model) {
  expect ann.get("/catalog").body == catalog_json(model.setup)
  expect ann.get("/baseline").body == json.encode(with_names(model.baseline(), model.setup))

  guests = ann.get("/guests")
  expect guests.int_at("guests.size") == model.guests.size
  for at, guest in model.guests.keys().sorted() {
    expect guests.text_at("guests.{at}.name") == "g{guest}"
    expect guests.json_at("guests.{at}.features")
      == json.encode(names_of(model.guests[guest].features, model.setup))
    expect guests.json_at("guests.{at}.limits") == json.encode(model.guests[guest].limits)
    expect guests.json_at("guests.{at}.model")
      == json.encode(model.started_on.get(guest).map(cpu_model => "m{cpu_model}"))
  }

  expect_same_cpu_models(ann, model)

  hosts = ann.get("/hosts")
  for host, status in model.statuses {
    expect hosts.text_at("hosts.{host}.status") == status
    expect hosts.json_at("hosts.{host}.report")
      == json.encode(model.reports.get(host).map(as_report))
    if model.rejections.get(host) is some((code, field)) {
      expect hosts.text_at("hosts.{host}.rejected.error") == code
      expect hosts.text_at("hosts.{host}.rejected.field") == field
    } else {
      expect hosts.json_at("hosts.{host}.rejected") == "null"
    }

    if model.obstacle(host) is some(code) {
      for page in ["comparison", "comparison.csv"] {
        refusal = ann.get("/hosts/h{host}/{page}")
        expect refusal.status() == 409 and refusal.text_at("error") == code
      }

      continue
    }

    expect ann.get("/hosts/h{host}/comparison").body
      == json.encode(expected_comparison(model, host))
    sheet = ann.get("/hosts/h{host}/comparison.csv").body.trim_prefix("\u{feff}")
    expect csv.rows(sheet, ',').map(row => row.join("|")) == expected_sheet(model, host)
  }
}

// What a processor lacks. Its limits are 2, less the shortfall.
data Offer {
  lacks: Number? = none,
  also_lacks: Number? = none,
  top_shortfall: Level = 0,
  width_shortfall: Level = 0,
}

// What a guest or a CPU model asks for.
data Wish { one: Number? = none, other: Number? = none, top: Level? = none, width: Level? = none }

fn Wish.processor(self) -> Processor {
  var limits = Map<Text, Int>()
  if @top is some(top) { limits["top"] = top }
  if @width is some(width) { limits["width"] = width }
  Processor { features: numbers.filter(n => @one == n or @other == n), limits }
}

fn body_for(name: Str, wanted: Processor, setup: Setup) -> Text {
  features = names_of(wanted.features, setup)
  json.object().put("name", name).put("features", features).put("limits", wanted.limits).finish()
}

// Whether these are rejected depends on the catalog, apart from the first.
type Quirk = unknown_leaf | only_leaf_0 | both_leaves | only_top | both_limits

type Step =
  | report(host: Slot, offer: Offer)
  | odd_report(host: Slot, quirk: Quirk, offer: Offer)
  | extended_report(host: Slot, quirk: Quirk?, offer: Offer)
  | admit(Slot)
  | take_out(Slot)
  | put_back(Slot)
  | replace_host(Slot)
  | start(guest: Slot, wish: Wish)
  | start_on(guest: Slot, cpu_model: Slot)
  | stop(Slot)
  | add_cpu_model(cpu_model: Slot, wish: Wish?)
  | set_held(cpu_model: Slot, held: Bool)
  | delete_cpu_model(Slot)
  | configure(Setup)
  | crash

fn processor_of(offer: Offer, quirk: Quirk?, setup: Setup) -> Processor {
  leaves: List<Int> = match quirk {
    some(:unknown_leaf) => [0, 2]
    some(:only_leaf_0) => [0]
    some(:both_leaves) => [0, 1]
    else => setup.leaves()
  }

  var limits = Map.of_pairs([(Text("top"), 2 - offer.top_shortfall)])
  if quirk == :both_limits or (setup.has_width and quirk != :only_top) {
    limits["width"] = 2 - offer.width_shortfall
  }

  features =
    numbers.filter(n => leaves.has(leaf_of(n)) and offer.lacks != n and offer.also_lacks != n)
  Processor { leaves, features, limits }
}

// The last host's agent is asked for its reports, and the others send theirs.
const asked_host = 2

with scenarios, Peers = FakeAgent {}

type Run { ann: TestClient, agents: Map<Int, TestClient> = Map(), model: Model = Model {} }

fn Run.register(edit self, host: Int) { @agents[host] = add_host(@ann, "h{host}") }

fn Run.report(edit self, host: Int, sent: Processor, extra_field: Text? = none) {
  var body = json.encode(as_report(sent))
  if extra_field is some(name) { body.insert(1, "\"{name}\":1,") }
  reply = if host == asked_host {
    collect_report(@ann, "h{host}", body)
  } else {
    send(@agents[host], body)
  }

  expect reply.status() == @model.report(host, sent, extra_field)
  if reply.status() == 200 { expect reply.text_at("status") == @model.statuses[host] }
}

fn Run.expect_refused_join(self, reply: Reply, host: Int) {
  if @model.obstacle(host) is some(code) {
    expect reply.text_at("error") == code
  } else {
    expect reply.json_at("comparison") == json.encode(expected_comparison(@model, host))
    expect reply.text_at("error") == @model.with_admitted(host).stranded().code()
  }
}

fn Run.admit(edit self, host: Int) {
  reply = admit_host(@ann, "h{host}")
  if reply.status() == 200 {
    expect reply.body == json.encode(expected_comparison(@model, host))
  } else if @model.statuses[host] == "maintenance" {
    expect reply.text_at("error") == "in_maintenance"
  } else {
    @expect_refused_join(reply, host)
  }

  expect reply.status() == @model.admit(host)
}

fn Run.take_out(edit self, host: Int) {
  reply = take_out(@ann, "h{host}")
  expect reply.status() == @model.take_out(host)
  if reply.status() == 200 {
    expect reply.body == @ann.get("/hosts/h{host}").body
  } else {
    expect reply.text_at("error")
      == if @model.statuses[host] == "admitted" { "last_host" } else { "not_admitted" }
  }
}

fn Run.put_back(edit self, host: Int) {
  reply = put_back(@ann, "h{host}")
  expect reply.status() == @model.put_back(host)
  if reply.status() == 200 {
    expect reply.body == @ann.get("/hosts/h{host}").body
  } else if @model.statuses[host] == "maintenance" {
    @expect_refused_join(reply, host)
  } else {
    expect reply.text_at("error") == "not_in_maintenance"
  }
}

fn Run.expect_shortfall(self, reply: Reply, wanted: Processor) {
  missing = wanted.beyond(@model.offer())
  expect reply.text_at("error") == "not_in_baseline"
  expect reply.json_at("features") == json.encode(names_of(missing.features, @model.setup))
  expect reply.json_at("limits") == json.encode(missing.limits.keys())
}

fn Run.expect_refused_start(self, reply: Reply, guest: Int, used: Processor) {
  if @model.guests.has(guest) {
    expect reply.text_at("error") == "taken"
  } else if @model.pool().is_empty() {
    expect reply.text_at("error") == "empty_pool"
  } else {
    @expect_shortfall(reply, used)
  }
}

fn Run.start_guest(edit self, guest: Int, used: Processor) {
  reply = @ann.post("/guests", body_for("g{guest}", used, @model.setup))
  expect reply.status() == @model.start(guest, used)
  if reply.status() == 409 { @expect_refused_start(reply, guest, used) }
}

fn Run.start_on(edit self, guest: Int, cpu_model: Int) {
  body = json.object().put("name", "g{guest}").put("model", "m{cpu_model}").finish()
  reply = @ann.post("/guests", body)
  expect reply.status() == @model.start_on(guest, cpu_model)
  if reply.status() == 409 {
    @expect_refused_start(reply, guest, @model.cpu_models[cpu_model])
  }
}

fn Run.add_cpu_model(edit self, cpu_model: Int, wanted: Processor?) {
  body = wanted.map(given => body_for("m{cpu_model}", given, @model.setup))
    else json.object().put("name", "m{cpu_model}").put("from_baseline", true).finish()
  reply = @ann.post("/models", body)
  expect reply.status() == @model.add_cpu_model(cpu_model, wanted)
  if reply.status() == 201 {
    expect reply.body == json.encode(expected_cpu_model(@model, cpu_model))
  }
}

fn Run.set_held(edit self, cpu_model: Int, held: Bool) {
  reply = set_held(@ann, "m{cpu_model}", held)
  expect reply.status() == @model.set_held(cpu_model, held)
  if reply.status() == 200 {
    expect reply.body == json.encode(expected_cpu_model(@model, cpu_model))
  }

  if reply.status() == 409 { @expect_shortfall(reply, @model.cpu_models[cpu_model]) }
}

fn Run.configure(edit self, setup: Setup) {
  reply = @ann.put("/catalog", catalog_json(setup))
  expect reply.status() == @model.configure(setup)
  if reply.status() != 409 { return }

  var victims = @model.stranded_under(setup)
  if victims.is_empty() {
    victims = @model.misnamed_under(setup)
    expect reply.text_at("error") == "feature_in_use"
    expect reply.json_at("features") == json.encode(@model.moved_names_in_use(setup))
  } else {
    expect reply.text_at("error") == victims.code()
  }

  expect reply.json_at("guests") == json.encode(victims.guests.map(guest => "g{guest}"))
  expect reply.json_at("models") == json.encode(victims.cpu_models.map(held => "m{held}"))
}

fn Run.take_step(edit self, step: Step) {
  match step {
    :report(host, offer) => @report(host, processor_of(offer, none, @model.setup))
    :odd_report(host, quirk, offer) => @report(host, processor_of(offer, quirk, @model.setup))
    :extended_report(host, quirk, offer) => {
      @report(host, processor_of(offer, quirk, @model.setup), extra_field: "vendor")
    }
    :admit(host) => @admit(host)
    :take_out(host) => @take_out(host)
    :put_back(host) => @put_back(host)
    :replace_host(host) => {
      status = @model.remove(host)
      expect @ann.delete("/hosts/h{host}").status() == status
      if status == 204 { @register(host) }
    }
    :start(guest, wish) => @start_guest(guest, wish.processor())
    :stop(guest) => expect @ann.delete("/guests/g{guest}").status() == @model.stop(guest)
    :start_on(guest, cpu_model) => @start_on(guest, cpu_model)
    :add_cpu_model(cpu_model, wish) => @add_cpu_model(cpu_model, wish.map(it => it.processor()))
    :set_held(cpu_model, held) => @set_held(cpu_model, held)
    :delete_cpu_model(cpu_model) => {
      expect @ann.delete("/models/m{cpu_model}").status() == @model.delete_cpu_model(cpu_model)
    }
    :configure(setup) => @configure(setup)
    :crash => {
      power_loss()
      start([])
    }
  }
}

// After this, a guest runs, one candidate would strand it by a prerequisite, and another by a
// limit. There are two CPU models, and neither is held.
const opening: List<Step> = [
  :configure(Setup { rules: [(2, 0)], leaf_1_needs: 2, has_width: true }),
  :report(0, Offer {}),
  :report(1, Offer { lacks: 0, width_shortfall: 1 }),
  :report(2, Offer { top_shortfall: 1 }),
  :admit(0),
  :start(0, Wish { one: 1, other: 2 }),
  :add_cpu_model(0, none),
  :add_cpu_model(1, Wish { one: 2, width: 1 }),
]

fn expect_agreement_after_each(steps: [Step]) {
  with_server(() => {
    var run = Run { ann: log_in() }
    for host in 0..3 { run.register(host) }
    for step in opening { run.take_step(step) }
    expect_agreement(run.ann, run.model)
    for step in steps {
      run.take_step(step)
      expect_agreement(run.ann, run.model)
    }
  })
}

type Steps = List<Step> where it.size <= 40

test "the server agrees with a plain model" (steps: Steps) {
  set_time_limit(2m)
  expect_agreement_after_each(steps)
}

// Generated steps seldom get this far.
test "the server agrees with the model when a guest outlasts its pool" {
  expect_agreement_after_each([
    :report(0, Offer { top_shortfall: 1 }),
    :start(1, Wish {}),
    :configure(Setup { lacks_leaf_1: true, is_renamed: true }),
    :configure(Setup { leaf_1_needs: 2, max_top: 1 }),
    :configure(Setup { leaf_1_needs: 2, max_top: 2, is_renamed: true }),
    :odd_report(1, :both_leaves, Offer {}),
    :report(1, Offer {}),
    :admit(1),
    :crash,
    :configure(Setup {}),
    :admit(1),
    :admit(2),
  ])
}

test "the server agrees with the model on what each odd report shows of an admitted host" {
  set_time_limit(2m)
  offer = each(Offer {}, Offer { lacks: 3 }, Offer { width_shortfall: 1 })
  quirk = each(Quirk.all)
  expect_agreement_after_each([
    :stop(0),
    :configure(each(Setup { has_width: true, max_top: 1 }, Setup { lacks_leaf_1: true })),
    each(Step.odd_report(0, quirk, offer), :extended_report(0, quirk, offer)),
  ])
}

test "the server agrees with the model on what each change does to a guest or a held CPU model" {
  set_time_limit(2m)
  promise = each(Step.set_held(0, true), :set_held(1, true), :start_on(1, 0), :start_on(1, 1))
  change = each(
    Step.report(0, Offer { lacks: 0 }),
    :report(0, Offer { top_shortfall: 1 }),
    :report(0, Offer { width_shortfall: 1 }),
    :report(0, Offer { width_shortfall: 2 }),
    :replace_host(0),
    :configure(Setup { has_width: true, max_top: 1 }),
    :configure(Setup { has_width: true, lacks_leaf_1: true }),
    :configure(Setup { has_width: true, is_rotated: true }),
    :configure(Setup { has_width: true, is_rotated: true, lacks_leaf_1: true }),
    :configure(Setup { has_width: true, is_rotated: true, is_renamed: true }),
    :configure(Setup {}),
  )

  expect_agreement_after_each([:stop(0), promise, change, :admit(1), :admit(2), promise])
}

test "the server agrees with the model on what each change does to a host in maintenance" {
  set_time_limit(2m)
  host = each(Slot(1), 2)
  change = each(
    Step.report(host, Offer {}),
    :report(host, Offer { lacks: 1 }),
    :odd_report(host, :unknown_leaf, Offer { lacks: 1 }),
    :extended_report(host, none, Offer { lacks: 1 }),
    :start(1, Wish { one: 2 }),
    :set_held(0, true),
    :configure(Setup {}),
    :report(0, Offer { lacks: 1 }),
    :take_out(0),
    :replace_host(host),
    :crash,
  )

  expect_agreement_after_each([
    :stop(0),
    :admit(host),
    :start(0, Wish { one: 1 }),
    :take_out(host),
    change,
    :admit(host),
    :put_back(host),
  ])
}
