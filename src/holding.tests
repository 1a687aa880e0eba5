// What a held model refuses, and what it doesn't.
import tasks
import server/scenarios { power_loss, start }
import ./example_pool {
  add_v3, add_vec, aes_and_phys, catalog, phys_catalog, start_on, with_phys, with_phys_cluster,
  without_avx2_leaf, without_xsave,
}
import ./scenes { add_candidate, admit_host, expect_refusal, expect_shortfall, send, set_held }

with scenarios

test "a held model refuses a host, until it's released" {
  with_phys_cluster(cluster => {
    ann = cluster.ann
    _ = add_v3(ann)
    expect set_held(ann, "v3", true).json_at("held") == "true"
    for _ in 0..2 {
      refusal = admit_host(ann, "d")
      expect_refusal(refusal, 409, "would_strand_models")
      expect refusal.json_at("comparison.admissible") == "false"
      expect refusal.json_at("comparison.stranded_guests") == "[]"
      expect refusal.json_at("comparison.stranded_models")
        == `[{"name":"v3","lost_features":["xsave","avx","avx2"],"lost_count":3,"lost_limits":[]}]`
      sheet = ann.get("/hosts/d/comparison.csv").body.lines()
      expect sheet[1] == "host,d,,,,refused,,"
      expect sheet.last() == "model,v3,,,,stranded,xsave avx avx2,"

      power_loss()
      start([])
    }

    expect set_held(ann, "v3", false).json_at("held") == "false"
    expect admit_host(ann, "d").status() == 200
    blocked = ann.get("/models/v3")
    expect blocked.json_at("available") == "false" and blocked.json_at("blocked_by") == `["d"]`
    for reply in [set_held(ann, "v3", true), start_on(ann, "v3")] {
      expect_shortfall(reply, `["xsave","avx","avx2"]`, "[]")
    }

    expect ann.get("/models/v3").body == blocked.body
    expect ann.delete("/hosts/d").status() == 204
    expect ann.get("/models/v3").json_at("available") == "true"
  })
}

test "a held model suspends hosts, and still counts in the empty pool" {
  with_phys_cluster(cluster => {
    ann = cluster.ann
    add_vec(ann)
    expect set_held(ann, "vec", true).status() == 200
    for host in ["a", "b"] {
      expect send(cluster.agents[host], without_xsave(with_phys(46))).text_at("status")
        == "suspended"
    }

    expect ann.get("/models/vec").body
      == `{"name":"vec","features":["avx2"],"limits":{},"held":true,"available":false,"blocked_by":[]}`
    expect_refusal(add_v3(ann), 409, "empty_pool")
    expect_refusal(start_on(ann, "vec"), 409, "empty_pool")
    refusal = ann.put("/catalog", without_avx2_leaf)
    expect_refusal(refusal, 409, "would_strand_models")
    expect refusal.json_at("guests") == "[]" and refusal.json_at("models") == `["vec"]`

    for held in [false, true] { expect set_held(ann, "vec", held).status() == 200 }
    expect admit_host(ann, "d").status() == 409
    expect admit_host(ann, "c").status() == 200
    expect ann.delete("/hosts/c").status() == 204
  })
}

test "a held model's limits count as a guest's do, until it's deleted" {
  with_phys_cluster(cluster => {
    ann = cluster.ann
    expect ann.post("/models", aes_and_phys("wide", 46)).status() == 201
    expect set_held(ann, "wide", true).status() == 200
    expect_refusal(admit_host(ann, "c"), 409, "would_strand_models")
    for refused in [Text(catalog), phys_catalog.replace("52", "45")] {
      expect_refusal(ann.put("/catalog", refused), 409, "would_strand_models")
    }

    expect send(cluster.agents["a"], with_phys(45)).text_at("status") == "suspended"
    expect ann.delete("/models/wide").status() == 204
    expect admit_host(ann, "c").status() == 200
  })
}

test "an empty pool can't hold what no host could report" {
  with_phys_cluster(cluster => {
    ann = cluster.ann
    for host in ["a", "b"] { expect ann.delete("/hosts/{host}").status() == 204 }
    for bits in [52, 53] {
      expect ann.post("/models", aes_and_phys("m{bits}", bits)).status() == 201
    }

    expect set_held(ann, "m52", true).status() == 200
    expect_shortfall(set_held(ann, "m53", true), "[]", `["phys"]`)
    expect set_held(ann, "m53", false).status() == 200
  })
}

test "a refusal's code names guests if it has any" {
  with_phys_cluster(cluster => {
    ann = cluster.ann
    _ = add_v3(ann)
    expect set_held(ann, "v3", true).status() == 200
    expect start_on(ann, "v3").status() == 201
    expect_refusal(admit_host(ann, "d"), 409, "would_strand_guests")
    refusal = ann.put("/catalog", catalog)
    expect_refusal(refusal, 409, "would_strand_guests")
    expect refusal.json_at("guests") == `["web"]` and refusal.json_at("models") == `["v3"]`
  })
}

test "the sheet lists the stranded models after the guests, with every limit that's too low" {
  with_phys_cluster(cluster => {
    ann = cluster.ann
    _ = add_v3(ann)
    add_vec(ann)
    expect set_held(ann, "v3", true).status() == 200
    expect start_on(ann, "v3").status() == 201
    _ = add_candidate(ann, "e", with_phys(36).replace("13", "6"))
    expect ann.get("/hosts/e/comparison.csv").body.lines().last_items(2)
      == ["guest,web,,,,stranded,avx2,max_leaf phys", "model,v3,,,,stranded,avx2,max_leaf phys"]
  })
}

test "only `held` can be changed, and only for a model that exists" {
  with_phys_cluster(cluster => {
    ann = cluster.ann
    add_vec(ann)
    expect set_held(ann, "zz", true).status() == 404
    for body in [
      `{}`,
      `{"held":null}`,
      `{"held":true,"features":[]}`,
      `{"held":true,"limits":{}}`,
    ] {
      expect ann.patch("/models/vec", body).status() == 400
    }
  })
}

test "whatever fails, a hold that was acknowledged is kept, and no weaker host is in the pool" {
  set_time_limit(2m)
  with_phys_cluster(cluster => {
    ann = cluster.ann
    _ = add_v3(ann)
    replies = simulate(() => tasks.map_index(3, i => match i {
      0 => set_held(ann, "v3", true)
      1 => admit_host(ann, "d")
      else => send(cluster.agents["a"], with_phys(45))
    }))

    is_held = ann.get("/models/v3").json_at("held") == "true"
    (a, d) = (ann.get("/hosts/a"), ann.get("/hosts/d"))
    if replies[0].end is :status(200) { expect is_held }
    if replies[1].end is :status(200) { expect d.text_at("status") == "admitted" }
    if is_held { expect d.text_at("status") == "candidate" }
    expect (a.text_at("status") == "suspended")
      == (is_held and a.int_at("report.limits.phys") == 45)
  })
}
