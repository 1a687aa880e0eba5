import server/scenarios
import ./example_pool { with_pair }
import ./scenes { add_admitted, add_guest, report_of, set_up, with_server }

with scenarios

test "a guest starts only with features that the baseline has" {
  with_server(() => {
    ann = set_up()
    expect add_guest(ann, "web", []).text_at("error") == "empty_pool"

    // The host has avx, but not the xsave that it requires.
    _ = add_admitted(ann, "a", report_of(0b1_0101))
    refused = add_guest(ann, "web", ["sse", "avx", "sha"])
    expect refused.status() == 409 and refused.json_at("features") == `["avx","sha"]`
    expect add_guest(ann, "web", ["sse", "mmx"]).text_at("field") == "features[1]"
    expect ann.post("/guests", `{"name":"web"}`).status() == 400
    expect add_guest(ann, "a/b", []).text_at("field") == "name"
    expect ann.get("/guests/web").status() == 404

    expect add_guest(ann, "web", ["basic:4", "sse", "basic:0"]).status() == 201
    expect add_guest(ann, "web", []).text_at("error") == "taken"
    expect ann.get("/guests/web").json_at("features") == `["sse","basic:4"]`
  })
}

test "running guests are listed in pages, until they stop" {
  with_server(() => {
    ann = set_up()
    _ = add_admitted(ann, "a", report_of(1))
    for name in ["d", "c", "b", "a"] { expect add_guest(ann, name, ["sse"]).status() == 201 }
    expect ann.delete("/guests/b").status() == 204
    expect ann.delete("/guests/b").status() == 404

    first = ann.get("/guests?limit=2")
    expect first.text_at("guests.0.name") == "a" and first.text_at("guests.1.name") == "c"
    second = ann.get("/guests?limit=2&from={first.text_at("next")}")
    expect second.text_at("guests.0.name") == "d" and second.json_at("next") == "null"
  })
}

test "a page has 50 guests, unless its limit is another number from 1 to 200" {
  with_pair(cluster => {
    ann = cluster.ann
    for limit in [0, 201] { expect ann.get("/guests?limit={limit}").status() == 400 }
    for n in 0..=50 {
      expect add_guest(ann, "g{n.zero_pad(2)}", []).status() == 201
    }

    first = ann.get("/guests")
    expect first.int_at("guests.size") == 50
    for n in 0..50 {
      expect first.text_at("guests.{n}.name") == "g{n.zero_pad(2)}"
    }

    second = ann.get("/guests?from={first.text_at("next")}")
    expect second.int_at("guests.size") == 1 and second.text_at("guests.0.name") == "g50"
    expect second.json_at("next") == "null"
  })
}
