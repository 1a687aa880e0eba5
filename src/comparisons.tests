import server/scenarios
import ./scenes {
  add_admitted, add_candidate, add_host, baseline_features, report_of, set_up, with_server,
}

with scenarios

test "the baseline follows the admitted hosts, and no others" {
  with_server(() => {
    ann = set_up()
    _ = add_candidate(ann, "waiting", report_of(0, 0, 0))
    expect ann.get("/baseline").body == `{"leaves":{},"limits":{},"features":[]}`

    _ = add_admitted(ann, "a", report_of(0x8000_000f, 0b11, 13))
    expect baseline_features(ann) == `["sse","xsave","avx","aes","basic:31","avx2","sha"]`

    // Without xsave, avx goes, and then avx2.
    agent = add_admitted(ann, "b", report_of(0b1101, 0b11, 11))
    shown = ann.get("/baseline")
    expect shown.json_at("leaves") == `{"basic":"0x00000009","extended":"0x00000002"}`
    expect shown.json_at("limits") == `{"max_leaf":11}`

    expect agent.put("/agent/report", report_of(0b1111, 0b11, 6)).text_at("status") == "admitted"
    expect baseline_features(ann) == `["sse","xsave","avx","aes"]`
  })
}

test "a leaf or a limit that's configured later counts as 0 until a host reports it" {
  with_server(() => {
    ann = set_up()
    _ = add_admitted(ann, "a", report_of(0b1, 0b10))
    expect ann.put("/catalog", `{"leaves":{"basic":{},"new":{}},"limits":{"width":{}}}`).status()
      == 200
    expect ann.get("/baseline").body
      == `{"leaves":{"basic":"0x00000001","new":"0x00000000"},"limits":{"width":0},"features":["basic:0"]}`
  })
}

test "a host can't be admitted before it has reported" {
  with_server(() => {
    ann = set_up()
    _ = add_host(ann, "a")
    expect ann.post("/hosts/a/admit", "").text_at("error") == "no_report"
    expect ann.post("/hosts/b/admit", "").status() == 404
  })
}
