import server/scenarios
import ./example_pool { usual, with_pair, without_xsave }
import ./scenes {
  add_admitted, add_candidate, add_guest, add_host, admit_host, baseline_features,
  lose_many_features, report_of, send, set_up, with_server,
}

with scenarios

test "the baseline follows the admitted hosts, and no others" {
  with_server(() => {
    ann = set_up()
    _ = add_candidate(ann, "waiting", report_of(0, 0, 0))
    expect ann.get("/baseline").body == `{"leaves":{},"limits":{},"features":[]}`

    _ = add_admitted(ann, "a", report_of(0x8000_000f, 0b11, 13))
    expect baseline_features(ann) == `["sse","xsave","avx","aes","basic:31","avx2","sha"]`

    // Without xsave, avx goes, and then avx2.
    agent = add_admitted(ann, "b", report_of(0b1101, 0b11, 11))
    shown = ann.get("/baseline")
    expect shown.json_at("leaves") == `{"basic":"0x00000009","extended":"0x00000002"}`
    expect shown.json_at("limits") == `{"max_leaf":11}`

    expect send(agent, report_of(0b1111, 0b11, 6)).text_at("status") == "admitted"
    expect baseline_features(ann) == `["sse","xsave","avx","aes"]`
  })
}

test "a leaf or a limit that's configured later counts as 0 until a host reports it" {
  with_server(() => {
    ann = set_up()
    _ = add_admitted(ann, "a", report_of(0b1, 0b10))
    expect ann.put("/catalog", `{"leaves":{"basic":{},"new":{}},"limits":{"width":{}}}`).status()
      == 200
    expect ann.get("/baseline").body
      == `{"leaves":{"basic":"0x00000001","new":"0x00000000"},"limits":{"width":0},"features":["basic:0"]}`
  })
}

test "a host can't be compared or admitted before it has reported" {
  with_server(() => {
    ann = set_up()
    _ = add_host(ann, "a")
    expect admit_host(ann, "a").text_at("error") == "no_report"
    expect ann.get("/hosts/a/comparison").text_at("error") == "no_report"
    expect admit_host(ann, "b").status() == 404
    expect ann.get("/hosts/b/comparison").status() == 404
  })
}

test "a comparison shows the new baseline, and which guests would lose what" {
  with_server(() => {
    ann = set_up()
    _ = add_admitted(ann, "a", report_of(0b1111, 0b11, 13))
    expect add_guest(ann, "db", ["sse", "aes"]).status() == 201
    expect add_guest(ann, "web", ["sse", "avx", "avx2"]).status() == 201
    _ = add_candidate(ann, "b", report_of(0b1_1101, 0b01, 11))

    shown = ann.get("/hosts/b/comparison")
    expect shown.json_at("admissible") == "false"
    expect shown.json_at("host.features") == `["sse","avx","aes","basic:4","avx2"]`
    expect shown.json_at("baseline") == ann.get("/baseline").body
    expect shown.json_at("new_baseline.features") == `["sse","aes"]`
    expect shown.int_at("new_baseline.limits.max_leaf") == 11
    expect shown.json_at("lost_features") == `["xsave","avx","avx2","sha"]`
    expect shown.json_at("stranded_guests")
      == `[{"name":"web","lost_features":["avx","avx2"],"lost_count":2,"lost_limits":[]}]`
    expect admit_host(ann, "b").json_at("comparison") == shown.body

    expect ann.delete("/guests/web").status() == 204
    expect admit_host(ann, "b").json_at("admissible") == "true"
    expect ann.get("/baseline").body == shown.json_at("new_baseline")

    // Admitting it again changes nothing.
    again = admit_host(ann, "b")
    expect again.status() == 200 and again.json_at("baseline") == again.json_at("new_baseline")
  })
}

test "a guest's lost features are all counted, and the first 32 are named" {
  with_server(() => {
    ann = set_up()
    lose_many_features(ann)
    shown = ann.get("/hosts/b/comparison")
    expect shown.int_at("lost_features.size") == 33
    expect shown.int_at("stranded_guests.0.lost_features.size") == 32
    expect shown.int_at("stranded_guests.0.lost_count") == 33
  })
}

test "the baseline still lists a leaf that has lost its last feature to a dependency" {
  with_pair(cluster => {
    expect send(cluster.agents["a"], without_xsave(usual)).status() == 200
    expect cluster.ann.get("/baseline").json_at("leaves")
      == `{"1.ecx":"0x02000000","7.0.ebx":"0x00000000"}`
  })
}
