// Taking a host out for maintenance, and putting it back.
import tasks
import server/scenarios { Peers, Reply, TestClient, power_loss, start }
import ./example_pool { Cluster, add_vec, phys_catalog, usual, with_pair, with_phys, without_xsave }
import ./fake_agent { FakeAgent, collect_report, give_address }
import ./scenes {
  add_guest, admit_host, expect_outdated, expect_refusal, expect_status, put_back, send, set_held,
  status_of, take_out,
}

const older = without_xsave(usual).replace("13", "11")
const rejected_loss = `{"leaves":{"1.ecx":"0x0","zz":"0x1"},"limits":{"max_leaf":13}}`

const all_features = `["aes","xsave","avx","avx2"]`

with scenarios, Peers = FakeAgent {}

// Hosts a, b and old are admitted, and c is a candidate. Only old lacks xsave.
fn with_old_host(scene: fn(Cluster)) {
  with_pair(cluster => {
    cluster.add_admitted("old", older)
    cluster.add_candidate("c", usual)
    expect_baseline(cluster.ann, `["aes"]`, 11)
    scene(cluster)
  })
}

// `features` is JSON.
fn expect_baseline(operator: TestClient, features: Str, max_leaf: Int) {
  shown = operator.get("/baseline")
  expect shown.json_at("features") == features and shown.int_at("limits.max_leaf") == max_leaf
}

// Expects that putting the host back is refused and changes nothing, and returns the refusal.
fn expect_kept_out(operator: TestClient, host: Str, code: Str) -> Reply {
  before = operator.get("/hosts").body
  refusal = put_back(operator, host)
  expect_refusal(refusal, 409, code)
  expect operator.get("/hosts").body == before
  refusal
}

test "a host in maintenance keeps all that it had, but doesn't count, even after a crash" {
  with_old_host(cluster => {
    ann = cluster.ann
    give_address(ann, "old")
    admitted = ann.get("/hosts/old").body
    out = take_out(ann, "old")
    expect_status(out, "maintenance")
    expect out.json_at("has_key") == "true"
    expect out.body == admitted.replace("admitted", "maintenance")
    expect_baseline(ann, all_features, 13)

    again = take_out(ann, "old")
    expect again.status() == 200 and again.body == out.body

    power_loss()
    start([])
    expect ann.get("/hosts/old").body == out.body
    expect_baseline(ann, all_features, 13)

    back = put_back(ann, "old")
    expect back.status() == 200 and back.body == admitted
    expect_baseline(ann, `["aes"]`, 11)
  })
}

test "the last admitted host can't be taken out while a guest runs" {
  with_old_host(cluster => {
    ann = cluster.ann
    expect add_guest(ann, "web", ["aes"]).status() == 201
    for host in ["a", "b", "b"] { expect_status(take_out(ann, host), "maintenance") }
    expect_refusal(take_out(ann, "old"), 409, "last_host")
    expect_refusal(ann.delete("/hosts/old"), 409, "last_host")

    expect ann.delete("/guests/web").status() == 204
    expect_status(take_out(ann, "old"), "maintenance")
    expect ann.get("/baseline").body == `{"leaves":{},"limits":{},"features":[]}`
    expect_refusal(add_guest(ann, "web", ["aes"]), 409, "empty_pool")

    expect_status(put_back(ann, "a"), "admitted")
    expect_baseline(ann, all_features, 13)
  })
}

test "a report is saved during maintenance, and counts once the host is back" {
  with_old_host(cluster => {
    ann = cluster.ann
    _ = take_out(ann, "old")
    expect_status(send(cluster.agents["old"], usual), "maintenance")
    expect ann.get("/hosts/old").json_at("report") == ann.get("/hosts/a").json_at("report")
    expect_status(put_back(ann, "old"), "admitted")
    expect_baseline(ann, all_features, 13)
  })
}

test "a rejected report that shows a loss doesn't end maintenance, but holds up the return" {
  with_old_host(cluster => {
    ann = cluster.ann
    _ = take_out(ann, "a")
    expect send(cluster.agents["a"], rejected_loss).status() == 422
    expect_status(ann.get("/hosts/a"), "maintenance")
    expect ann.get("/hosts/a").text_at("rejected.error") == "unknown_leaf"
    expect_refusal(admit_host(ann, "a"), 409, "in_maintenance")
    expect_outdated(ann, "a", put_back)

    expect_status(send(cluster.agents["a"], usual), "maintenance")
    expect ann.get("/hosts/a").json_at("rejected") == "null"
    expect_status(put_back(ann, "a"), "admitted")
  })
}

test "a rejection from before its maintenance holds up a host's return" {
  with_pair(cluster => {
    ann = cluster.ann
    expect send(cluster.agents["a"], usual.replace("}}", `},"model":"x"}`)).status() == 422
    expect_status(take_out(ann, "a"), "maintenance")
    expect_outdated(ann, "a", put_back)

    expect_status(send(cluster.agents["a"], usual), "maintenance")
    expect_status(put_back(ann, "a"), "admitted")
  })
}

test "a report that would strand a guest doesn't end maintenance, whether it's sent or collected" {
  with_old_host(cluster => {
    ann = cluster.ann
    for host in ["a", "old"] { _ = take_out(ann, host) }
    expect add_guest(ann, "web", ["avx2"]).status() == 201
    reply = if each(true, false) {
      send(cluster.agents["a"], older)
    } else {
      collect_report(ann, "a", older)
    }

    expect_status(reply, "maintenance")
    expect ann.get("/hosts/a").json_at("report") == ann.get("/hosts/old").json_at("report")
    expect_baseline(ann, all_features, 13)
    expect_refusal(admit_host(ann, "a"), 409, "in_maintenance")
    _ = expect_kept_out(ann, "a", "would_strand_guests")
  })
}

test "a host in maintenance blocks no model, and can be compared or removed but not admitted" {
  with_old_host(cluster => {
    ann = cluster.ann
    add_vec(ann)
    blocked = ann.get("/models/vec")
    expect blocked.json_at("available") == "false" and blocked.json_at("blocked_by") == `["old"]`

    _ = take_out(ann, "old")
    free = ann.get("/models/vec")
    expect free.json_at("available") == "true" and free.json_at("blocked_by") == "[]"
    comparison = ann.get("/hosts/old/comparison")
    expect comparison.json_at("admissible") == "true"
    expect comparison.json_at("lost_features") == `["xsave","avx","avx2"]`
    expect_refusal(admit_host(ann, "old"), 409, "in_maintenance")

    during = ann.get("/baseline").body
    expect ann.delete("/hosts/old").status() == 204
    expect ann.get("/baseline").body == during
  })
}

test "only an admitted host can be taken out, and not by its agent" {
  with_old_host(cluster => {
    ann = cluster.ann
    expect send(cluster.agents["old"], rejected_loss).status() == 422
    expect_status(ann.get("/hosts/old"), "suspended")
    before = ann.get("/hosts").body
    for host in ["c", "old"] { expect_refusal(take_out(ann, host), 409, "not_admitted") }
    expect take_out(ann, "zz").status() == 404
    expect take_out(cluster.agents["a"], "a").status() == 401
    expect ann.get("/hosts").body == before
  })
}

test "only a host in maintenance can be put back, and not by its agent" {
  with_old_host(cluster => {
    ann = cluster.ann
    for host in ["c", "a"] { _ = expect_kept_out(ann, host, "not_in_maintenance") }
    expect put_back(ann, "zz").status() == 404
    expect send(cluster.agents["old"], rejected_loss).status() == 422
    expect_status(send(cluster.agents["old"], older), "suspended")
    _ = expect_kept_out(ann, "old", "not_in_maintenance")

    _ = take_out(ann, "a")
    expect put_back(cluster.agents["a"], "a").status() == 401
    expect_status(ann.get("/hosts/a"), "maintenance")
  })
}

test "a host stays out while a guest that started meanwhile needs what it lacks" {
  with_old_host(cluster => {
    ann = cluster.ann
    _ = take_out(ann, "old")
    guest = each(
      `{"name":"web","features":["avx2"]}`,
      `{"name":"web","features":[],"limits":{"max_leaf":12}}`,
    )

    expect ann.post("/guests", guest).status() == 201
    refusal = expect_kept_out(ann, "old", "would_strand_guests")
    expect refusal.text_at("comparison.stranded_guests.0.name") == "web"
    expect refusal.json_at("comparison") == ann.get("/hosts/old/comparison").body

    expect ann.delete("/guests/web").status() == 204
    expect_status(put_back(ann, "old"), "admitted")
  })
}

test "a host stays out while a held model needs what it lacks, even if the pool is empty" {
  with_old_host(cluster => {
    ann = cluster.ann
    _ = take_out(ann, "old")
    add_vec(ann)
    expect set_held(ann, "vec", true).status() == 200
    for host in ["a", "b"] {
      expect_status(take_out(ann, host), "maintenance")
      _ = expect_kept_out(ann, "old", "would_strand_models")
    }

    expect set_held(ann, "vec", false).status() == 200
    expect_status(put_back(ann, "old"), "admitted")
  })
}

test "a host that's behind the catalog has to report again before it's put back" {
  with_old_host(cluster => {
    ann = cluster.ann
    if each(true, false) { _ = take_out(ann, "a") }
    expect ann.put("/catalog", phys_catalog).status() == 200
    expect_status(take_out(ann, "a"), "maintenance")
    expect_outdated(ann, "a", put_back)

    expect_status(send(cluster.agents["a"], with_phys(46)), "maintenance")
    expect_status(put_back(ann, "a"), "admitted")
  })
}

test "when the last two hosts are taken out at once under a guest, exactly one of them stays" {
  with_old_host(cluster => {
    ann = cluster.ann
    _ = take_out(ann, "old")
    expect add_guest(ann, "web", ["aes"]).status() == 201
    statuses = simulate(
      only: [],
      () => tasks.all(() => take_out(ann, "a").status(), () => take_out(ann, "b").status()),
    )

    expect statuses == (200, 409) or statuses == (409, 200)
  })
}

test "whatever fails, an acknowledged start or end of maintenance is kept, and strands no guest" {
  set_time_limit(2m)
  with_old_host(cluster => {
    ann = cluster.ann
    _ = take_out(ann, "old")
    replies = simulate(() => tasks.map_index(4, i => match i {
      0 => add_guest(ann, "web", ["avx2"])
      1 => put_back(ann, "old")
      2 => take_out(ann, "a")
      else => send(cluster.agents["a"], rejected_loss)
    }))

    is_running = ann.get("/guests/web").status() == 200
    if replies[0].end is :status(201) { expect is_running }
    if is_running { expect_status(ann.get("/hosts/old"), "maintenance") }
    if replies[1].end is :status(200) { expect_status(ann.get("/hosts/old"), "admitted") }
    if replies[2].end is :status(200) { expect_status(ann.get("/hosts/a"), "maintenance") }
    if replies[3].end is :status(422) { expect status_of(ann, "a") != "admitted" }
  })
}
