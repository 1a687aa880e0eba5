import server/scenarios { kill, start }
import ./example_pool { usual, with_pair, without_xsave }
import ./scenes { baseline_features, log_in, send, set_up, with_server }

test "the catalog reads back, can be sent again as it is, and survives a crash" with scenarios {
  with_server(() => {
    expect log_in().get("/catalog").body == `{"leaves":{},"limits":{},"dependencies":[]}`
    ann = set_up()
    saved = ann.get("/catalog")
    expect saved.int_at("leaves.basic.features.aes") == 3
    expect saved.json_at("dependencies.1") == `{"feature":"avx","requires":"xsave"}`
    expect ann.put("/catalog", saved.body).body == saved.body

    kill()
    start([])
    expect ann.get("/catalog").body == saved.body
  })
}

test "a dependency may name a bit by its position" with scenarios {
  with_server(() => {
    reply = log_in().put(
      "/catalog",
      `{"leaves":{"a":{"features":{"x":0}}},"dependencies":[{"feature":"a:31","requires":"a:0"}]}`,
    )
    expect reply.json_at("dependencies.0") == `{"feature":"a:31","requires":"x"}`
  })
}

const faulty_catalogs: [(Str, Str)] = [
  (`{}`, "leaves"),
  (`{"leaves":{"a b":{}}}`, "leaves.a b"),
  (`{"leaves":{"a":{"features":{"x":32}}}}`, "leaves.a.features.x"),
  (`{"leaves":{"a":{"features":{"x":1,"y":1}}}}`, "leaves.a.features.y"),
  (`{"leaves":{"a":{"features":{"x":1}},"b":{"features":{"x":2}}}}`, "leaves.b.features.x"),
  (`{"leaves":{"a":{"needs":{"limit":"top","at_least":1}}}}`, "leaves.a.needs.limit"),
  (
    `{"leaves":{"a":{}},"dependencies":[{"feature":"a:32","requires":"a:0"}]}`,
    "dependencies[0].feature",
  ),
  (
    `{"leaves":{"a":{}},"dependencies":[{"feature":"a:1","requires":"b:0"}]}`,
    "dependencies[0].requires",
  ),
]

test "a faulty catalog is refused with the field at fault, and changes nothing" with scenarios {
  with_server(() => {
    ann = set_up()
    saved = ann.get("/catalog").body
    for (body, field) in faulty_catalogs {
      reply = ann.put("/catalog", body)
      expect reply.status() == 400 and reply.text_at("field") == field
    }

    expect ann.get("/catalog").body == saved
  })
}

fn catalog_of_size(leaves: Int, limits: Int, dependencies: Int) -> Text {
  entries = [leaves, limits].map(size => List.filled_by(size, n => "\"n{n}\":\{}").join(","))
  rules = List.filled(dependencies, `{"feature":"n0:1","requires":"n0:0"}`).join(",")
  "\{\"leaves\":\{{entries[0]}},\"limits\":\{{entries[1]}},\"dependencies\":[{rules}]}"
}

test "a catalog has at most 64 leaves, 64 limits and 1,000 dependencies" with scenarios {
  with_server(() => {
    ann = log_in()
    expect ann.put("/catalog", catalog_of_size(64, 64, 1_000)).status() == 200
    expect ann.put("/catalog", catalog_of_size(65, 64, 1_000)).text_at("field") == "leaves"
    expect ann.put("/catalog", catalog_of_size(64, 65, 1_000)).text_at("field") == "limits"
    expect ann.put("/catalog", catalog_of_size(64, 64, 1_001)).text_at("field") == "dependencies"
  })
}

test "a request can be 1 MiB" with scenarios {
  with_server(() => {
    ann = log_in()
    expect ann.put("/catalog", `{"leaves":{}}`.pad_end(1 << 20)).status() == 200
    expect ann.put("/catalog", `{"leaves":{}}`.pad_end((1 << 20) + 1)).status() == 413
  })
}

test "a catalog that leaves out its dependencies removes them" with scenarios {
  with_pair(cluster => {
    ann = cluster.ann
    expect send(cluster.agents["a"], without_xsave(usual)).status() == 200
    expect baseline_features(ann) == `["aes"]`

    saved = ann.get("/catalog")
    rest =
      json.object().raw("leaves", saved.json_at("leaves")).raw("limits", saved.json_at("limits"))
    reply = ann.put("/catalog", rest.finish())
    expect reply.status() == 200 and reply.json_at("dependencies") == "[]"
    expect baseline_features(ann) == `["aes","avx","avx2"]`
  })
}
