// A guest's limits, and what they refuse.
import server/scenarios
import ./example_pool { aes_and_phys, catalog, phys_catalog, with_phys, with_phys_cluster }
import ./scenes { add_guest, admit_host, baseline_features, expect_refusal, expect_shortfall, send }

with scenarios

test "a guest starts only with limits that are configured, and that the pool reaches" {
  with_phys_cluster(cluster => {
    ann = cluster.ann
    expect_shortfall(ann.post("/guests", aes_and_phys("db", 47)), "[]", `["phys"]`)
    for name in [Text("zz"), "z".repeat(500_000)] {
      unknown = ann.post("/guests", aes_and_phys("db", 0).replace("phys", name))
      expect_refusal(unknown, 400, "unknown_limit")
      expect unknown.text_at("field") == "limits.{name.first_bytes(64)}"
    }

    for bits in [-1, 1 << 32] {
      expect ann.post("/guests", aes_and_phys("db", bits)).status() == 400
    }

    expect ann.post("/guests", aes_and_phys("db", 46)).status() == 201
    expect ann.get("/guests/db").json_at("limits") == `{"phys":46}`
    expect add_guest(ann, "web", ["aes"]).json_at("limits") == `{}`
  })
}

test "a host is refused while a guest has a higher limit" {
  with_phys_cluster(cluster => {
    ann = cluster.ann
    expect ann.post("/guests", aes_and_phys("db", 46)).status() == 201
    refusal = admit_host(ann, "c")
    expect_refusal(refusal, 409, "would_strand_guests")
    expect refusal.json_at("comparison.stranded_guests")
      == `[{"name":"db","lost_features":[],"lost_count":0,"lost_limits":["phys"]}]`
    expect ann.get("/hosts/c/comparison.csv").body.lines().has("guest,db,,,,stranded,,phys")

    expect ann.delete("/guests/db").status() == 204
    expect ann.post("/guests", aes_and_phys("db", 36)).status() == 201
    expect admit_host(ann, "c").status() == 200
  })
}

test "a catalog or a report can't take a guest's limit away" {
  with_phys_cluster(cluster => {
    ann = cluster.ann
    expect ann.post("/guests", aes_and_phys("db", 46)).status() == 201
    for refused in [Text(catalog), phys_catalog.replace("52", "45")] {
      reply = ann.put("/catalog", refused)
      expect_refusal(reply, 409, "would_strand_guests")
      expect reply.json_at("guests") == `["db"]` and reply.json_at("models") == "[]"
    }

    expect ann.put("/catalog", phys_catalog.replace("52", "46")).status() == 200
    receipt = send(cluster.agents["a"], with_phys(45))
    expect receipt.status() == 200 and receipt.text_at("status") == "suspended"
    expect ann.get("/baseline").int_at("limits.phys") == 46
  })
}

test "a host may lower a limit as far as a guest's own, even after another host has" {
  with_phys_cluster(cluster => {
    expect cluster.ann.post("/guests", aes_and_phys("db", 40)).status() == 201
    for host in ["a", "b"] {
      expect send(cluster.agents[host], with_phys(40)).text_at("status") == "admitted"
    }

    expect send(cluster.agents["b"], with_phys(39)).text_at("status") == "suspended"
  })
}

test "a limit can be dropped from the catalog if guests have it at 0" {
  with_phys_cluster(cluster => {
    expect cluster.ann.post("/guests", aes_and_phys("db", 0)).status() == 201
    expect cluster.ann.put("/catalog", catalog).status() == 200
  })
}

test "a guest can't start with what no host could report any more" {
  with_phys_cluster(cluster => {
    ann = cluster.ann
    expect ann.put("/catalog", phys_catalog.replace("255", "6").replace("52", "40")).status() == 200
    expect baseline_features(ann) == `["aes","xsave","avx","avx2"]`
    expect ann.get("/baseline").json_at("limits") == `{"max_leaf":13,"phys":46}`

    expect_shortfall(add_guest(ann, "web", ["avx2"]), `["avx2"]`, "[]")
    expect_shortfall(ann.post("/guests", aes_and_phys("db", 41)), "[]", `["phys"]`)
    expect ann.post("/guests", aes_and_phys("db", 40)).status() == 201
  })
}
