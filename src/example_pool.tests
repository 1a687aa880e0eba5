// The pool in README.md's example, which most scenes start from.
import json
import server/scenarios { Reply, TestClient }
import ./scenes { add_admitted, add_candidate, set_up, with_server }

pub const catalog = """
  \{
    "leaves": \{
      "1.ecx": \{"features": \{"aes": 25, "xsave": 26, "avx": 28}},
      "7.0.ebx": \{"features": \{"avx2": 5}, "needs": \{"limit": "max_leaf", "at_least": 7}}
    },
    "limits": \{"max_leaf": \{"max": 255}},
    "dependencies": [\{"feature": "avx", "requires": "xsave"}, \{"feature": "avx2", "requires": "avx"}]
  }
  """

pub const usual = `{"leaves":{"1.ecx":"0x16000000","7.0.ebx":"0x20"},"limits":{"max_leaf":13}}`

pub fn without_xsave(report: Str) -> Text { report.replace("0x16000000", "0x12000000") }

pub fn without_aes(report: Str) -> Text { report.replace("0x16000000", "0x14000000") }

// An operator, and the agent of each host.
pub data Cluster { ann: TestClient, agents: Map<Text, TestClient> = Map() }

pub fn Cluster.add_candidate(edit self, host: Str, report: Str) {
  @agents[host] = add_candidate(@ann, host, report)
}

pub fn Cluster.add_admitted(edit self, host: Str, report: Str) {
  @agents[host] = add_admitted(@ann, host, report)
}

// Hosts a and b are admitted, and have sent the usual report.
pub fn with_pair(scene: fn(edit Cluster)) { with_pair_under(catalog, usual, scene) }

fn with_pair_under(configured: Str, report: Str, scene: fn(edit Cluster)) {
  with_server(() => {
    var cluster = Cluster { ann: set_up(configured) }
    for host in ["a", "b"] { cluster.add_admitted(host, report) }
    scene(edit cluster)
  })
}

// The tests of limits and models need a second limit.
pub const phys_catalog = catalog.replace(`{"max": 255}`, `{"max": 255}, "phys": {"max": 52}`)

// This has no dependencies either.
pub const without_avx2_leaf =
  `{"leaves":{"1.ecx":{}},"limits":{"max_leaf":{"max":255},"phys":{"max":52}}}`

// The usual report, with this much phys.
pub fn with_phys(bits: Int) -> Text { usual.replace("13", "13,\"phys\":{bits}") }

// Hosts a and b are admitted, with a phys of 46. The candidate c has a lower one, and the candidate
// d lacks xsave.
pub fn with_phys_cluster(scene: fn(Cluster)) {
  with_pair_under(phys_catalog, with_phys(46), cluster => {
    cluster.add_candidate("c", with_phys(36))
    cluster.add_candidate("d", without_xsave(with_phys(46)))
    scene(cluster)
  })
}

// The body for a guest or a model that has aes and this much phys.
pub fn aes_and_phys(name: Str, bits: Int) -> Text {
  limits = json.object().put("phys", bits)
  json.object().put("name", name).put("features", ["aes"]).object("limits", limits).finish()
}

pub fn add_v3(operator: TestClient) -> Reply {
  operator.post("/models", `{"name":"v3","from_baseline":true}`)
}

pub fn add_vec(operator: TestClient) {
  expect operator.post("/models", `{"name":"vec","features":["avx2"]}`).status() == 201
}

pub fn start_on(operator: TestClient, model: Str) -> Reply {
  operator.post("/guests", json.object().put("name", "web").put("model", model).finish())
}
