// The pool in README.md's example, with one more limit. The tests of limits and models start here.
import json
import server/scenarios { Reply, TestClient }
import ./scenes { add_admitted, add_candidate, log_in, with_server }

pub const catalog = """
  \{
    "leaves": \{
      "1.ecx": \{"features": \{"aes": 25, "xsave": 26, "avx": 28}},
      "7.0.ebx": \{"features": \{"avx2": 5}, "needs": \{"limit": "max_leaf", "at_least": 7}}
    },
    "limits": \{"max_leaf": \{"max": 255}, "phys": \{"max": 52}},
    "dependencies": [\{"feature": "avx", "requires": "xsave"}, \{"feature": "avx2", "requires": "avx"}]
  }
  """

pub const without_phys = catalog.replace(`, "phys": {"max": 52}`, "")

// This has no dependencies either.
pub const without_avx2_leaf =
  `{"leaves":{"1.ecx":{}},"limits":{"max_leaf":{"max":255},"phys":{"max":52}}}`

pub const usual =
  `{"leaves":{"1.ecx":"0x16000000","7.0.ebx":"0x20"},"limits":{"max_leaf":13,"phys":46}}`

pub const without_xsave = usual.replace("0x16000000", "0x12000000")

pub fn with_phys(bits: Int) -> Text { usual.replace("46", "{bits}") }

// An operator, and the agents of the admitted hosts.
pub data Cluster { ann: TestClient, a: TestClient, b: TestClient }

// Hosts a and b are admitted. The candidate c has a lower phys, and the candidate d lacks xsave.
pub fn with_cluster(scene: fn(Cluster)) {
  with_server(() => {
    ann = log_in()
    expect ann.put("/catalog", catalog).status() == 200
    (a, b) = (add_admitted(ann, "a", usual), add_admitted(ann, "b", usual))
    _ = add_candidate(ann, "c", with_phys(36))
    _ = add_candidate(ann, "d", without_xsave)
    scene(Cluster { ann, a, b })
  })
}

// The body for a guest or a model that has aes and this much phys.
pub fn aes_and_phys(name: Str, bits: Int) -> Text {
  limits = json.object().put("phys", bits)
  json.object().put("name", name).put("features", ["aes"]).object("limits", limits).finish()
}

pub fn add_v3(operator: TestClient) -> Reply {
  operator.post("/models", `{"name":"v3","from_baseline":true}`)
}

pub fn add_vec(operator: TestClient) {
  expect operator.post("/models", `{"name":"vec","features":["avx2"]}`).status() == 201
}

pub fn start_on(operator: TestClient, model: Str) -> Reply {
  operator.post("/guests", json.object().put("name", "web").put("model", model).finish())
}
