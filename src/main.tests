// Tests of the whole server: who may call it, and what survives a failure.
import json
import tasks
import server/access_test { Customer }
import server/request_search
import server/scenarios { Peers, Reply, TestClient, anonymous, as_user }
import ./fake_agent { FakeAgent, collect_report }
import ./scenes {
  add_admitted, add_candidate, add_guest, add_operator, admit_host, put_back, report_of, send,
  set_held, set_up, take_out, with_server,
}

with scenarios, Peers = FakeAgent {}

// Every route but those for logging in, reporting and checking the server's health.
const operator_routes: [(Str, Str)] = [
  ("GET", "/catalog"),
  ("PUT", "/catalog"),
  ("GET", "/baseline"),
  ("GET", "/hosts"),
  ("POST", "/hosts"),
  ("GET", "/hosts/a"),
  ("PATCH", "/hosts/a"),
  ("DELETE", "/hosts/a"),
  ("POST", "/hosts/a/key"),
  ("DELETE", "/hosts/a/key"),
  ("POST", "/hosts/a/collect"),
  ("GET", "/hosts/a/comparison"),
  ("GET", "/hosts/a/comparison.csv"),
  ("POST", "/hosts/a/admit"),
  ("POST", "/hosts/a/maintenance"),
  ("DELETE", "/hosts/a/maintenance"),
  ("GET", "/guests"),
  ("POST", "/guests"),
  ("GET", "/guests/web"),
  ("DELETE", "/guests/web"),
  ("GET", "/models"),
  ("POST", "/models"),
  ("GET", "/models/v3"),
  ("PATCH", "/models/v3"),
  ("DELETE", "/models/v3"),
  ("GET", "/operators"),
  ("POST", "/operators"),
  ("DELETE", "/operators/ann"),
  ("POST", "/password"),
  ("POST", "/logout"),
]

test "neither an agent nor a stranger can use an operator's route" {
  with_server(() => {
    agent = add_candidate(set_up(), "a", report_of(1))
    for (method, path) in operator_routes {
      for caller in [agent, anonymous()] { expect caller.call(method, path, "").status() == 401 }
    }
  })
}

// Leaves the pool a few requests away from each kind of refusal.
fn set_up_pool(name: Str) -> Customer {
  ann = set_up()
  agent = add_admitted(ann, "{name}-new", report_of(0b1111, 0b11))
  _ = add_candidate(ann, "{name}-old", report_of(0b0001, 0b00, 6))
  _ = add_admitted(ann, "{name}-back", report_of(0b1111, 0b11))
  expect take_out(ann, "{name}-back").status() == 200
  expect put_back(ann, "{name}-back").status() == 200
  absent = add_admitted(ann, "{name}-out", report_of(0b1111, 0b11))
  expect take_out(ann, "{name}-out").status() == 200
  expect send(absent, report_of(0b0111, 0b10)).status() == 200
  expect add_guest(ann, "{name}-web", ["sse", "avx2"]).status() == 201
  expect admit_host(ann, "{name}-old").status() == 409
  expect put_back(ann, "{name}-out").status() == 409
  model = json.object().put("name", "{name}-v3").put("from_baseline", true).finish()
  expect ann.post("/models", model).status() == 201
  expect set_held(ann, "{name}-v3", true).status() == 200

  expect collect_report(ann, "{name}-old", report_of(0b0011)).status() == 200
  (_, former_id) = add_operator(ann, "{name}-former")
  expect ann.delete("/operators/{former_id}").status() == 204
  renewal = ann.post("/password", `{"password":"ann password","new_password":"ann password"}`)
  Customer { people: [as_user("ann").with_login(renewal), agent] }
}

// This sends thousands of generated requests, and fails if one breaks one of `State.rules`, causes
// a panic or gets a 500.
test "no sequence of requests breaks a rule" (seed: request_search.Seed) {
  set_time_limit(5m)
  request_search.run(with_server, seed, set_up_pool)
}

// Operators share everything, so this only lists who is refused. Its requests show the access test
// how to make each route work.
fn set_up_callers(name: Str) -> Customer {
  operator = set_up()
  (former, former_id) = add_operator(operator, "{name}-former")
  expect operator.delete("/operators/{former_id}").status() == 204
  (spare, _) = add_operator(operator, "{name}-spare")
  password = "{name}-spare password"
  renewal = json.object().put("password", password).put("new_password", password).finish()
  renewed = as_user("{name}-spare").with_login(spare.post("/password", renewal))

  agent = add_admitted(operator, "{name}-new", report_of(0b1111))
  revoked = add_candidate(operator, "{name}-old", report_of(0b0011))
  expect take_out(operator, "{name}-new").status() == 200
  expect put_back(operator, "{name}-new").status() == 200
  expect operator.delete("/hosts/{name}-old/key").status() == 204
  _ = add_candidate(operator, "{name}-gone", report_of(0))
  expect operator.delete("/hosts/{name}-gone").status() == 204
  expect add_guest(operator, "{name}-web", ["sse"]).status() == 201

  expect collect_report(operator, "{name}-old", report_of(0b0011)).status() == 200

  // The access test only sees a `needs` that's on the first leaf.
  wider = scenes.sample_catalog
    .replace(`"limits": {`, `"limits": {"width": {}, `)
    .replace(`"basic": {`, `"basic": {"needs": {"limit": "max_leaf", "at_least": 1}, `)
  expect operator.put("/catalog", wider).status() == 200
  limited = `{"name":"NAME-db","features":["sse"],"limits":{"max_leaf":1,"width":0}}`
  expect operator.post("/guests", limited.replace("NAME", name)).status() == 201
  expect operator.post("/models", limited.replace("NAME", name)).status() == 201
  on_model = json.object().put("name", "{name}-mail").put("model", "{name}-db").finish()
  expect operator.post("/guests", on_model).status() == 201
  expect operator.put("/catalog", scenes.sample_catalog).status() == 200

  Customer {
    people: [operator, renewed],
    refused: [
      (agent, "/* except /agent/report /login /healthz"),
      (operator, "/agent/report"),
      (former, "/* except /login /healthz"),
      (revoked, "/* except /login /healthz"),
      (anonymous(), "/* except /login /healthz"),
    ],
  }
}

// This finds the routes for itself, so it also covers those that are added later.
test "each route refuses those who may not call it" {
  set_time_limit(5m)
  access_test.run(with_server, set_up_callers, [:shared("/*")])
}

// Each of these is fine alone, but the guest needs the aes that the other two take away.
fn conflicting_request(operator: TestClient, agent: TestClient, i: Int) -> Reply {
  match i {
    0 => add_guest(operator, "web", ["aes"])
    1 => admit_host(operator, "b")
    else => send(agent, report_of(0b0001))
  }
}

test "whatever fails, an acknowledged change is kept and no guest is stranded" {
  set_time_limit(2m)
  with_server(() => {
    ann = set_up()
    agent = add_admitted(ann, "a", report_of(0b1001))
    _ = add_candidate(ann, "b", report_of(0b0001))
    replies = simulate(() => tasks.map_index(3, i => conflicting_request(ann, agent, i)))

    is_running = ann.get("/guests/web").status() == 200
    (a, b) = (ann.get("/hosts/a"), ann.get("/hosts/b"))
    if replies[0].end is :status(201) { expect is_running }
    if replies[1].end is :status(200) { expect b.text_at("status") == "admitted" }
    if replies[2].end is :status(200) { expect a.text_at("report.leaves.basic") == "0x00000001" }

    for host in [a, b] {
      if is_running and host.text_at("status") == "admitted" {
        expect host.text_at("report.leaves.basic") == "0x00000009"
      }
    }
  })
}
