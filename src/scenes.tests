// Helpers for the tests that run the real server on a simulated network, disk and clock.
import server/scenarios { TestClient, anonymous, as_user }
import ./main

pub fn with_server(scene: fn()) {
  scenarios.run(main.main, settings: ["ADMIN_NAME=ann", "ADMIN_PASSWORD=ann password"], scene)
}

pub fn log_in(name: Str = "ann") -> TestClient {
  as_user(name)
    .with_login(anonymous().post("/login", "name={name}&password={name}+password", :form))
}

// In "basic", sse is 0x1, xsave 0x2, avx 0x4 and aes 0x8. In "extended", avx2 is 0x1 and sha 0x2.
pub const sample_catalog = """
  \{
    "leaves": \{
      "basic": \{"features": \{"sse": 0, "xsave": 1, "avx": 2, "aes": 3}},
      "extended": \{"features": \{"avx2": 0, "sha": 1}, "needs": \{"limit": "max_leaf", "at_least": 7}}
    },
    "limits": \{"max_leaf": \{"max": 64}},
    "dependencies": [\{"feature": "avx2", "requires": "avx"}, \{"feature": "avx", "requires": "xsave"}]
  }
  """

// Returns an operator who has configured the sample catalog.
pub fn set_up() -> TestClient {
  ann = log_in()
  expect ann.put("/catalog", sample_catalog).status() == 200
  ann
}
