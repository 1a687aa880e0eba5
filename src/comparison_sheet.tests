import server/scenarios { Reply }
import ./scenes {
  add_admitted, add_candidate, add_guest, lose_many_features, report_of, set_up, with_server,
}

with scenarios

fn rows_of(reply: Reply) -> List<Text> {
  csv.rows(reply.body.trim_prefix("\u{feff}"), ',').map(row => row.join("|"))
}

test "the sheet compares every limit, leaf and feature, and lists the stranded guests" {
  with_server(() => {
    ann = set_up()
    _ = add_admitted(ann, "a", report_of(0b0111, 0b01, 13))
    expect add_guest(ann, "db", ["sse"]).status() == 201
    expect add_guest(ann, "007", ["sse", "avx", "avx2"]).status() == 201
    _ = add_candidate(ann, "b", report_of(0b1101, 0b01, 11))

    reply = ann.get("/hosts/b/comparison.csv")
    expect reply.header("content-type") == "text/csv; charset=utf-8"
    expect reply.header("content-disposition").contains(`attachment; filename="b-comparison.csv"`)
    expect rows_of(reply).join("\n") == """
      kind|name|baseline|host|new_baseline|change|lost_features|lost_limits
      host|b||||refused||
      limit|max_leaf|13|11|11|lowered||
      leaf|basic|0x00000007|0x0000000d|0x00000001|reduced||
      leaf|extended|0x00000001|0x00000001|0x00000000|reduced||
      feature|sse|yes|yes|yes|||
      feature|xsave|yes|no|no|lost||
      feature|avx|yes|yes|no|lost||
      feature|aes|no|yes|no|||
      feature|avx2|yes|yes|no|lost||
      guest|'007||||stranded|avx avx2|
      """
  })
}

test "the first host has no baseline to be compared with" {
  with_server(() => {
    ann = set_up()
    _ = add_candidate(ann, "a", report_of(1))
    rows = rows_of(ann.get("/hosts/a/comparison.csv"))
    expect rows[1..3] == ["host|a||||admissible||", "limit|max_leaf||13|13|||"]
    expect ann.get("/hosts/b/comparison.csv").status() == 404
  })
}

test "the sheet says when a guest loses more features than it names" {
  with_server(() => {
    ann = set_up()
    lose_many_features(ann)
    expect ann.get("/hosts/b/comparison.csv").body.contains("basic:31 (and 1 more)")
  })
}
