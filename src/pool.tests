import tasks
import server/scenarios
import ./scenes {
  add_admitted, add_candidate, add_guest, admit_host, baseline_features, report_of, sample_catalog,
  send, set_up, status_of, with_server,
}

with scenarios

test "a host is refused while a guest uses a feature that it would remove" {
  with_server(() => {
    ann = set_up()
    _ = add_admitted(ann, "a", report_of(0b1111, 0b11))
    expect add_guest(ann, "web", ["avx2"]).status() == 201
    before = ann.get("/baseline").body

    // It lacks avx2 itself, or a prerequisite of its prerequisite, or the limit that its leaf
    // needs.
    _ = add_candidate(
      ann,
      "b",
      each(report_of(0b1111, 0b10), report_of(0b1101, 0b11), report_of(0b1111, 0b11, 6)),
    )
    refusal = admit_host(ann, "b")
    expect refusal.status() == 409 and refusal.text_at("error") == "would_strand_guests"
    expect status_of(ann, "b") == "candidate" and ann.get("/baseline").body == before

    expect ann.delete("/guests/web").status() == 204
    expect admit_host(ann, "b").status() == 200
  })
}

test "a host may remove features that no guest uses, and lower a limit" {
  with_server(() => {
    ann = set_up()
    _ = add_admitted(ann, "a", report_of(0b1111, 0b11, 13))
    expect add_guest(ann, "web", ["sse", "sha"]).status() == 201
    _ = add_admitted(ann, "b", report_of(0b0001, 0b10, 7))
    expect baseline_features(ann) == `["sse","sha"]`
  })
}

test "an admitted host that loses a feature in use is suspended, until it's admitted again" {
  with_server(() => {
    ann = set_up()
    _ = add_admitted(ann, "a", report_of(0b1111))
    agent = add_admitted(ann, "b", report_of(0b1111))
    expect add_guest(ann, "web", ["avx"]).status() == 201

    expect send(agent, report_of(0b0111)).text_at("status") == "admitted"
    expect send(agent, report_of(0b0101)).text_at("status") == "suspended"
    expect ann.get("/hosts/b").text_at("report.leaves.basic") == "0x00000005"
    expect baseline_features(ann) == `["sse","xsave","avx","aes"]`
    expect admit_host(ann, "b").status() == 409

    expect send(agent, report_of(0b0111)).text_at("status") == "suspended"
    expect admit_host(ann, "b").status() == 200
    expect status_of(ann, "b") == "admitted"
  })
}

test "guests still count when suspension has emptied the pool" {
  with_server(() => {
    ann = set_up()
    agent = add_admitted(ann, "a", report_of(0b1001))
    expect add_guest(ann, "web", ["aes"]).status() == 201
    expect send(agent, report_of(0b0001)).text_at("status") == "suspended"

    expect admit_host(ann, "a").status() == 409
    expect ann.put("/catalog", sample_catalog.replace("64", "65")).status() == 200
    _ = add_admitted(ann, "b", report_of(0b1000))
  })
}

test "the last admitted host can't be removed while a guest runs" {
  with_server(() => {
    ann = set_up()
    for name in ["a", "b"] { _ = add_admitted(ann, name, report_of(1)) }
    _ = add_candidate(ann, "c", report_of(1))
    expect add_guest(ann, "web", []).status() == 201
    expect ann.delete("/hosts/a").status() == 204
    expect ann.delete("/hosts/b").text_at("error") == "last_host"
    expect ann.delete("/hosts/c").status() == 204

    expect ann.delete("/guests/web").status() == 204
    expect ann.delete("/hosts/b").status() == 204
  })
}

test "a catalog that would strand a guest is refused" {
  with_server(() => {
    ann = set_up()
    _ = add_admitted(ann, "a", report_of(0b0001, 0b10, 13))
    expect add_guest(ann, "db", ["sse"]).status() == 201
    expect add_guest(ann, "web", ["sha"]).status() == 201
    saved = ann.get("/catalog").body

    without_leaf = `{"leaves":{"basic":{}}}`
    with_dependency = sample_catalog.replace(`"feature": "avx2"`, `"feature": "sha"`)
    with_higher_need = sample_catalog.replace(`"at_least": 7`, `"at_least": 14`)
    for body in [Text(without_leaf), with_dependency, with_higher_need] {
      refusal = ann.put("/catalog", body)
      expect refusal.status() == 409 and refusal.json_at("guests") == `["web"]`
    }

    expect ann.get("/catalog").body == saved
  })
}

test "when a guest starts as a weaker host joins, exactly one of them succeeds" {
  with_server(() => {
    ann = set_up()
    _ = add_admitted(ann, "a", report_of(0b1001))
    _ = add_candidate(ann, "b", report_of(0b0001))
    statuses = simulate(only: [], () => tasks.map_index(2, i => {
      if i == 0 { add_guest(ann, "web", ["aes"]).status() } else { admit_host(ann, "b").status() }
    }))

    expect statuses == [201, 409] or statuses == [409, 200]
  })
}
