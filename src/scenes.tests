// Helpers for the tests that run the real server on a simulated network, disk and clock.
import json
import server/scenarios { Reply, TestClient, anonymous, as_user }
import ./main

pub fn with_server(scene: fn()) {
  settings: [Str] = ["ADMIN_NAME=ann", "ADMIN_PASSWORD=ann password", "AGENT_HOSTS=127.0.0.1"]
  scenarios.run(main.main, settings: settings, scene)
}

pub fn log_in(name: Str = "ann") -> TestClient {
  as_user(name)
    .with_login(anonymous().post("/login", "name={name}&password={name}+password", :form))
}

// Has Ann add an operator with a session of their own, and returns them and their id.
pub fn add_operator(ann: TestClient, name: Str) -> (TestClient, Text) {
  body = json.object().put("name", name).put("password", "{name} password")
  id = ann.post("/operators", body.put("current_password", "ann password").finish()).text_at("id")
  (log_in(name), id)
}

// In "basic", sse is 0x1, xsave 0x2, avx 0x4 and aes 0x8. In "extended", avx2 is 0x1 and sha 0x2.
pub const sample_catalog = """
  \{
    "leaves": \{
      "basic": \{"features": \{"sse": 0, "xsave": 1, "avx": 2, "aes": 3}},
      "extended": \{"features": \{"avx2": 0, "sha": 1}, "needs": \{"limit": "max_leaf", "at_least": 7}}
    },
    "limits": \{"max_leaf": \{"max": 64}},
    "dependencies": [\{"feature": "avx2", "requires": "avx"}, \{"feature": "avx", "requires": "xsave"}]
  }
  """

// Returns an operator who has configured this catalog.
pub fn set_up(catalog: Str = sample_catalog) -> TestClient {
  ann = log_in()
  expect ann.put("/catalog", catalog).status() == 200
  ann
}

// Registers a host, and returns its agent.
pub fn add_host(operator: TestClient, name: Str) -> TestClient {
  expect operator.post("/hosts", json.object().put("name", name).finish()).status() == 201
  new_agent(operator, name)
}

pub fn new_agent(operator: TestClient, name: Str) -> TestClient {
  key = operator.post("/hosts/{name}/key", "").text_at("key")
  as_user("agent of {name}").with_header("authorization", "Bearer {key}")
}

// A report that fits the sample catalog.
pub fn report_of(basic: u32, extended: u32 = 0, max_leaf: Int = 13) -> Text {
  leaves = json.object().put("basic", "0x{basic.hex(1)}").put("extended", "0x{extended.hex(1)}")
  json
    .object()
    .object("leaves", leaves)
    .object("limits", json.object().put("max_leaf", max_leaf))
    .finish()
}

pub fn send(agent: TestClient, report: Str) -> Reply { agent.put("/agent/report", report) }

pub fn admit_host(caller: TestClient, host: Str) -> Reply { caller.post("/hosts/{host}/admit", "") }

pub fn take_out(caller: TestClient, host: Str) -> Reply {
  caller.post("/hosts/{host}/maintenance", "")
}

pub fn put_back(caller: TestClient, host: Str) -> Reply {
  caller.delete("/hosts/{host}/maintenance")
}

pub fn status_of(operator: TestClient, host: Str) -> Text {
  operator.get("/hosts/{host}").text_at("status")
}

// Registers a host whose agent then sends this report, and returns the agent.
pub fn add_candidate(operator: TestClient, name: Str, report: Str) -> TestClient {
  agent = add_host(operator, name)
  expect send(agent, report).status() == 200
  agent
}

pub fn add_admitted(operator: TestClient, name: Str, report: Str) -> TestClient {
  agent = add_candidate(operator, name, report)
  expect admit_host(operator, name).status() == 200
  agent
}

pub fn baseline_features(operator: TestClient) -> Text {
  operator.get("/baseline").json_at("features")
}

pub fn add_guest(operator: TestClient, name: Str, features: List<Text>) -> Reply {
  operator.post("/guests", json.object().put("name", name).put("features", features).finish())
}

pub fn set_held(operator: TestClient, model: Str, held: Bool) -> Reply {
  operator.patch("/models/{model}", json.object().put("held", held).finish())
}

// Has a guest use 33 features, none of which the candidate "b" has.
pub fn lose_many_features(operator: TestClient) {
  _ = add_admitted(operator, "a", report_of(0xffff_ffff, 0b10))
  expect add_guest(operator, "web", List.filled_by(32, bit => "basic:{bit}") + ["sha"]).status()
    == 201
  _ = add_candidate(operator, "b", report_of(0))
}

pub fn expect_status(reply: Reply, status: Str) {
  expect reply.status() == 200 and reply.text_at("status") == status
}

pub fn expect_refusal(reply: Reply, status: Int, code: Str) {
  expect reply.status() == status and reply.text_at("error") == code
}

// `features` and `limits` are JSON.
pub fn expect_shortfall(reply: Reply, features: Str, limits: Str) {
  expect_refusal(reply, 409, "not_in_baseline")
  expect reply.json_at("features") == features and reply.json_at("limits") == limits
}

// Expects that the host can't be compared until it reports again, nor `join` the pool.
pub fn expect_outdated(operator: TestClient, host: Str, join: fn(TestClient, Str) -> Reply) {
  before = operator.get("/hosts").body
  expect_refusal(join(operator, host), 409, "report_outdated")
  for page in ["comparison", "comparison.csv"] {
    expect_refusal(operator.get("/hosts/{host}/{page}"), 409, "report_outdated")
  }

  expect operator.get("/hosts").body == before
}
