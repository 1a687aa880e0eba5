// The catalog in README.md, and a pool that uses it.
import server/scenarios { TestClient }
import ./scenes { add_admitted, log_in, with_server }

pub const catalog = """
  \{
    "leaves": \{
      "1.ecx": \{"features": \{"aes": 25, "xsave": 26, "avx": 28}},
      "7.0.ebx": \{"features": \{"avx2": 5}, "needs": \{"limit": "max_leaf", "at_least": 7}}
    },
    "limits": \{"max_leaf": \{"max": 255}},
    "dependencies": [\{"feature": "avx", "requires": "xsave"}, \{"feature": "avx2", "requires": "avx"}]
  }
  """

pub const usual = `{"leaves":{"1.ecx":"0x16000000","7.0.ebx":"0x20"},"limits":{"max_leaf":13}}`

// An operator, and the agents of the admitted hosts a and b.
pub data Pair { ann: TestClient, a: TestClient, b: TestClient }

pub fn with_pair(scene: fn(Pair)) {
  with_server(() => {
    ann = log_in()
    expect ann.put("/catalog", catalog).status() == 200
    scene(Pair { ann, a: add_admitted(ann, "a", usual), b: add_admitted(ann, "b", usual) })
  })
}
