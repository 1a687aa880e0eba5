import tasks
import server/scenarios
import ./example_pool {
  add_v3, add_vec, aes_and_phys, catalog, phys_catalog, start_on, with_pair, with_phys,
  with_phys_cluster, without_avx2_leaf,
}
import ./scenes { admit_host, expect_refusal, expect_shortfall, send }
import ./state { Guest, Host, SavedReport }

with scenarios

test "a model can be a copy of what's on offer, and stays as it is until it's deleted" {
  with_phys_cluster(cluster => {
    ann = cluster.ann
    made = add_v3(ann)
    expect made.status() == 201
    expect made.json_at("features") == `["aes","xsave","avx","avx2"]`
    expect made.json_at("limits") == `{"max_leaf":13,"phys":46}`
    expect made.json_at("held") == "false" and made.json_at("available") == "true"
    expect_refusal(add_v3(ann), 409, "taken")

    expect admit_host(ann, "d").status() == 200
    expect ann.get("/models").json_at("models")
      == "[{made.body.replace(`"available":true`, `"available":false`)}]"

    expect ann.delete("/models/v3").status() == 204
    for reply in [ann.get("/models/v3"), ann.delete("/models/v3")] { expect reply.status() == 404 }
  })
}

test "a copy leaves out what no host could report any more, and needs a host" {
  with_phys_cluster(cluster => {
    ann = cluster.ann
    expect ann.put("/catalog", phys_catalog.replace("255", "6")).status() == 200
    made = add_v3(ann)
    expect made.json_at("features") == `["aes","xsave","avx"]`
    expect made.json_at("limits") == `{"max_leaf":6,"phys":46}`

    for host in ["a", "b"] { expect ann.delete("/hosts/{host}").status() == 204 }
    expect ann.get("/models/v3").json_at("available") == "false"
    expect_refusal(ann.post("/models", `{"name":"v4","from_baseline":true}`), 409, "empty_pool")
  })
}

const faulty_models: [(Str, Str, Str)] = [
  (`{"name":"a/b","features":[]}`, "bad_request", "name"),
  (`{"name":"m"}`, "bad_request", "features"),
  (`{"name":"m","limits":{}}`, "bad_request", "features"),
  (`{"name":"m","from_baseline":false}`, "bad_request", "features"),
  (`{"name":"m","from_baseline":true,"features":[]}`, "bad_request", "from_baseline"),
  (`{"name":"m","from_baseline":true,"limits":{}}`, "bad_request", "from_baseline"),
  (`{"name":"m","features":["aes","mmx"]}`, "unknown_feature", "features[1]"),
  (`{"name":"m","features":[],"limits":{"zz":0}}`, "unknown_limit", "limits.zz"),
]

test "a faulty model is refused with the field at fault" {
  with_phys_cluster(cluster => {
    for (body, code, field) in faulty_models {
      reply = cluster.ann.post("/models", body)
      expect_refusal(reply, 400, code)
      expect reply.text_at("field") == field
    }

    expect cluster.ann.get("/models").body == `{"models":[]}`
  })
}

test "in a new model or guest, a null counts as left out, and so does a false from_baseline" {
  with_pair(cluster => {
    ann = cluster.ann
    model =
      ann.post("/models", `{"name":"m","features":["aes"],"limits":null,"from_baseline":false}`)
    web = ann.post("/guests", `{"name":"web","model":"m","features":null,"limits":null}`)
    db = ann.post("/guests", `{"name":"db","model":null,"features":[]}`)
    for reply in [model, web, db] { expect reply.status() == 201 }
    expect model.json_at("features") == `["aes"]` and model.json_at("limits") == `{}`
    expect web.json_at("features") == `["aes"]` and web.text_at("model") == "m"
    expect db.json_at("features") == "[]" and db.json_at("model") == "null"
  })
}

test "a model keeps its bits while its leaf is out of the catalog" {
  with_phys_cluster(cluster => {
    ann = cluster.ann
    add_vec(ann)
    expect ann.put("/catalog", without_avx2_leaf).status() == 200
    dropped = ann.get("/models/vec")
    expect dropped.json_at("features") == `["7.0.ebx:5"]`
      and dropped.json_at("available") == "false"
    expect dropped.json_at("blocked_by") == `["a","b"]`

    expect ann.put("/catalog", phys_catalog).status() == 200
    restored = ann.get("/models/vec")
    expect restored.json_at("features") == `["avx2"]` and restored.json_at("available") == "true"
  })
}

test "there can be 100 models, which may ask for more than is on offer" {
  with_phys_cluster(cluster => {
    for n in 0..100 {
      made = cluster.ann.post("/models", aes_and_phys("m{n}", 52))
      expect made.status() == 201 and made.json_at("available") == "false"
    }

    expect cluster.ann.post("/models", aes_and_phys("extra", 52)).status() == 409
    expect cluster.ann.get("/models").int_at("models.size") == 100
  })
}

test "no model is available while the guests' quota is full" {
  var state = State {}
  report = SavedReport { cpu: Frozen.of(Cpu {}), at: Moment.epoch() }
  state.hosts.put("a", Host { status: :admitted, report })
  guest = Guest { cpu: Cpu {}, started_at: Moment.epoch() }
  running = each(19_999, 20_000)
  for n in 0..running { state.guests.put("{n}", guest) }
  expect Viewer(state).view_of("m", CpuModel { cpu: Cpu {} }).available == (running < 20_000)
}

test "a guest takes its model's features and limits, and keeps the model from being deleted" {
  with_phys_cluster(cluster => {
    ann = cluster.ann
    model = add_v3(ann)
    add_vec(ann)
    expect ann.post("/guests", aes_and_phys("db", 46)).json_at("model") == "null"
    expect start_on(ann, "v3").status() == 201
    guest = ann.get("/guests/web")
    expect guest.text_at("model") == "v3"
    for field in ["features", "limits"] { expect guest.json_at(field) == model.json_at(field) }

    expect_refusal(ann.delete("/models/v3"), 409, "in_use")
    expect ann.delete("/models/vec").status() == 204
    expect ann.delete("/guests/web").status() == 204
    expect ann.delete("/models/v3").status() == 204
  })
}

test "a guest can't start on a model that's unknown or unavailable, or add to one" {
  with_phys_cluster(cluster => {
    ann = cluster.ann
    _ = add_v3(ann)
    for body in [
      `{"name":"web","model":"v3","features":[]}`,
      `{"name":"web","model":"v3","limits":{}}`,
    ] {
      expect_refusal(ann.post("/guests", body), 400, "bad_request")
    }

    for name in [Text("zz"), "", "z".repeat(500_000)] {
      expect_refusal(start_on(ann, name), 400, "unknown_model")
    }

    expect ann.put("/catalog", catalog).status() == 200
    expect_shortfall(start_on(ann, "v3"), "[]", `["phys"]`)
  })
}

test "when a guest starts on a model as it's deleted, exactly one of them succeeds" {
  with_phys_cluster(cluster => {
    ann = cluster.ann
    _ = add_v3(ann)
    statuses = simulate(
      only: [],
      () => tasks.all(() => start_on(ann, "v3").status(), () => ann.delete("/models/v3").status()),
    )

    expect statuses is (201, 409) | (400, 204)
  })
}

test "a model is blocked by each admitted host that lacks a feature, a prerequisite or a limit" {
  with_phys_cluster(cluster => {
    ann = cluster.ann
    _ = add_v3(ann)
    add_vec(ann)
    expect ann.get("/models/v3").json_at("blocked_by") == "[]"

    for host in ["d", "c"] { expect admit_host(ann, "{host}").status() == 200 }
    expect ann.get("/models/v3").json_at("blocked_by") == `["c","d"]`
    expect ann.get("/models/vec").json_at("blocked_by") == `["d"]`

    expect send(cluster.agents["a"], with_phys(46).replace("13", "6")).status() == 200
    expect ann.get("/models/vec").json_at("blocked_by") == `["a","d"]`
  })
}
