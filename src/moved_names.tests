// What happens when a new catalog gives a feature's name to another bit.
import server/scenarios { TestClient }
import ./example_pool { Cluster, add_vec, catalog, usual, with_pair }
import ./scenes { add_guest, expect_refusal, expect_status, send, set_held }

with scenarios

const with_avx2_at_4 = catalog.replace(`"avx2": 5`, `"avx2": 4`)

// The hosts have bits 4 and 5, and the catalog calls the wrong one avx2.
fn make_mistake(cluster: Cluster) {
  for host in ["a", "b"] {
    expect send(cluster.agents[host], usual.replace("0x20", "0x30")).status() == 200
  }

  expect cluster.ann.put("/catalog", with_avx2_at_4).status() == 200
}

// `features`, `guests` and `models` are JSON.
fn expect_in_use(operator: TestClient, new_catalog: Str, features: Str, guests: Str, models: Str) {
  saved = operator.get("/catalog").body
  reply = operator.put("/catalog", new_catalog)
  expect_refusal(reply, 409, "feature_in_use")
  expect reply.json_at("features") == features
  expect reply.json_at("guests") == guests and reply.json_at("models") == models
  expect operator.get("/catalog").body == saved
}

test "a feature's bit can't be corrected while a guest or a held model has the old one" {
  with_pair(cluster => {
    ann = cluster.ann
    make_mistake(cluster)
    expect add_guest(ann, "web", ["avx2"]).status() == 201
    add_vec(ann)
    expect set_held(ann, "vec", true).status() == 200
    expect_in_use(ann, catalog, `["avx2"]`, `["web"]`, `["vec"]`)

    expect ann.delete("/guests/web").status() == 204
    expect_in_use(ann, catalog, `["avx2"]`, `[]`, `["vec"]`)

    expect set_held(ann, "vec", false).status() == 200
    expect ann.put("/catalog", catalog).status() == 200
    expect ann.get("/models/vec").json_at("features") == `["7.0.ebx:4"]`
  })
}

test "an unused name can move, a bit can be renamed, and stranding counts before a move" {
  with_pair(cluster => {
    ann = cluster.ann
    expect add_guest(ann, "web", ["avx2"]).status() == 201
    with_aes_at_1 = catalog.replace(`"aes": 25`, `"aes": 1`)
    expect ann.put("/catalog", with_aes_at_1).status() == 200

    one_leaf = `{"leaves":{"1.ecx":{"features":{"aes":1,"xsave":26,"avx":28,"avx2":5}}}}`
    expect_refusal(ann.put("/catalog", one_leaf), 409, "would_strand_guests")

    expect ann.put("/catalog", with_aes_at_1.replace("avx2", "vec2")).status() == 200
    expect ann.get("/guests/web").json_at("features") == `["vec2"]`
  })
}

test "a name can be moved in two steps, and a guest then keeps the old bit" {
  with_pair(cluster => {
    ann = cluster.ann
    make_mistake(cluster)
    expect add_guest(ann, "web", ["avx2"]).status() == 201
    expect ann.put("/catalog", with_avx2_at_4.replace("avx2", "bit4")).status() == 200
    expect ann.put("/catalog", catalog).status() == 200
    expect ann.get("/guests/web").json_at("features") == `["7.0.ebx:4"]`
  })
}

test "a refusal lists just the moved names that are in use, and who has their bits, in order" {
  with_pair(cluster => {
    ann = cluster.ann
    guests: [(Str, Text)] = [("web", "xsave"), ("mail", "avx"), ("db", "7.0.ebx:5")]
    for (name, feature) in guests { expect add_guest(ann, name, [feature]).status() == 201 }

    // aes and xsave swap bits, and avx2 goes to the same bit of another leaf.
    leaves = `{"1.ecx":{"features":{"xsave":25,"aes":26,"avx":28,"avx2":5}},"7.0.ebx":{}}`
    expect_in_use(ann, "\{\"leaves\":{leaves}}", `["avx2","xsave"]`, `["db","web"]`, `[]`)
  })
}

test "a prerequisite's name can move, and hosts are then judged by its new bit" {
  with_pair(cluster => {
    expect add_guest(cluster.ann, "web", ["avx2"]).status() == 201
    swapped = catalog.replace(`"aes": 25, "xsave": 26`, `"aes": 26, "xsave": 25`)
    expect cluster.ann.put("/catalog", swapped).status() == 200
    expect_status(send(cluster.agents["a"], usual.replace("0x16", "0x12")), "admitted")
    expect_status(send(cluster.agents["b"], usual.replace("0x16", "0x14")), "suspended")
  })
}
