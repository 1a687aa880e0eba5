// The tallies aren't saved, so these check that answers still follow the rows when a change fails.
import tasks
import server/scenarios { kill, set_disk_fault, start }
import ./example_pool { usual, with_pair, without_aes }
import ./scenes {
  add_admitted, add_candidate, add_guest, admit_host, baseline_features, expect_status, report_of,
  send, set_held, set_up, status_of, take_out, with_server,
}

with scenarios

test "whatever fails, the baseline is that of the hosts that are admitted" {
  set_time_limit(2m)
  with_server(() => {
    ann = set_up()
    _ = add_admitted(ann, "a", report_of(0b1011))
    _ = add_admitted(ann, "leaving", report_of(0b0011, max_leaf: 12))
    _ = add_candidate(ann, "joining", report_of(0b1010, max_leaf: 11))
    _ = simulate(() => tasks.all(() => take_out(ann, "leaving"), () => admit_host(ann, "joining")))

    has_left = status_of(ann, "leaving") != "admitted"
    has_joined = status_of(ann, "joining") == "admitted"
    expect baseline_features(ann).contains("aes") == has_left
    expect baseline_features(ann).contains("sse") != has_joined
    expect ann.get("/baseline").int_at("limits.max_leaf")
      == if has_joined { 11 } else if has_left { 13 } else { 12 }
  })
}

test "whatever fails, a host is judged by the guests that run and the models that are held" {
  set_time_limit(2m)
  with_server(() => {
    ann = set_up()
    _ = add_admitted(ann, "a", report_of(0b1011))
    agents = ["b", "c", "d"].map(name => add_admitted(ann, name, report_of(0b1011)))
    expect add_guest(ann, "stopping", ["sse"]).status() == 201
    expect ann.post("/models", `{"name":"v1","features":["aes"]}`).status() == 201
    _ = simulate(() => tasks.map_index(3, i => match i {
      0 => ann.delete("/guests/stopping")
      1 => add_guest(ann, "starting", ["xsave"])
      else => set_held(ann, "v1", true)
    }))

    are_needed = [
      ann.get("/guests/stopping").status() == 200,
      ann.get("/guests/starting").status() == 200,
      ann.get("/models/v1").json_at("held") == "true",
    ]

    for at, mask in [0b1010, 0b1001, 0b0011] {
      expect send(agents[at], report_of(u32(mask))).text_at("status")
        == if are_needed[at] { "suspended" } else { "admitted" }
    }
  })
}

test "the server starts on a full disk, and still knows its pool" {
  with_server(() => {
    ann = set_up()
    _ = add_admitted(ann, "a", report_of(0b1001))
    _ = add_candidate(ann, "b", report_of(0b0001))
    expect add_guest(ann, "web", ["aes"]).status() == 201
    before = ann.get("/hosts/b/comparison").body

    kill()
    set_disk_fault(:full)
    start([])
    expect ann.get("/hosts/b/comparison").body == before
  })
}

test "after a crash, a limit counts until the last guest that has it stops" {
  with_pair(cluster => {
    ann = cluster.ann
    for guest in [
      `{"name":"web","features":[],"limits":{"max_leaf":13}}`,
      `{"name":"db","features":[],"limits":{"max_leaf":13}}`,
      `{"name":"mail","features":[],"limits":{"max_leaf":10}}`,
    ] {
      expect ann.post("/guests", guest).status() == 201
    }

    kill()
    start([])
    expect ann.delete("/guests/web").status() == 204
    expect_status(send(cluster.agents["a"], usual.replace("13", "10")), "suspended")

    expect ann.delete("/guests/db").status() == 204
    expect admit_host(ann, "a").status() == 200
    expect ann.get("/baseline").int_at("limits.max_leaf") == 10
  })
}

test "a host whose report meets a full disk still counts by its old one" {
  with_pair(cluster => {
    ann = cluster.ann
    expect add_guest(ann, "web", ["aes"]).status() == 201
    before = (ann.get("/hosts/a").body, ann.get("/baseline").body)

    set_disk_fault(:full)
    expect send(cluster.agents["a"], without_aes(usual)).status() == 507
    set_disk_fault(:ok)
    expect (ann.get("/hosts/a").body, ann.get("/baseline").body) == before
  })
}
