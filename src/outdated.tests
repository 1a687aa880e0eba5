// What happens when a host's report and the catalog no longer fit each other.
import tasks
import server/scenarios { Peers, TestClient, power_loss, start, wait }
import ./example_pool { Cluster, catalog, phys_catalog, usual, with_pair, with_phys, without_aes }
import ./fake_agent { FakeAgent, collect_report }
import ./scenes { add_guest, add_host, admit_host, expect_outdated, send, status_of }

fn with_leaf(report: Str, leaf: Str) -> Text {
  report.replace(`"leaves":{`, "\"leaves\":\{\"{leaf}\":\"0x1\",")
}

with scenarios, Peers = FakeAgent {}

// Hosts a and b are admitted, c is a candidate, and a guest uses aes.
fn with_aes_guest(scene: fn(Cluster)) {
  with_pair(cluster => {
    cluster.add_candidate("c", usual)
    expect add_guest(cluster.ann, "web", ["aes"]).status() == 201
    scene(cluster)
  })
}

fn add_phys(operator: TestClient) {
  expect operator.put("/catalog", phys_catalog).status() == 200
}

test "a host that loses a feature is suspended, though its report is rejected" {
  with_aes_guest(cluster => {
    ann = cluster.ann
    before = ann.get("/hosts/a")
    add_phys(ann)
    wait(1h)
    reply = if each(true, false) {
      send(cluster.agents["a"], without_aes(usual))
    } else {
      collect_report(ann, "a", without_aes(usual))
    }

    expect reply.status() == 422 and reply.text_at("error") == "missing_limit"

    host = ann.get("/hosts/a")
    expect host.text_at("status") == "suspended"
    for kept in ["report", "reported_at"] { expect host.json_at(kept) == before.json_at(kept) }
    expect host.text_at("rejected.error") == "missing_limit"
    expect host.text_at("rejected.field") == "limits.phys"
    expect host.text_at("rejected.at").starts_with("2027-03-01T10:00:")

    power_loss()
    start([])
    expect ann.get("/hosts/a").body == host.body
  })
}

test "a host that's only behind the catalog stays admitted, and an accepted report clears it" {
  with_aes_guest(cluster => {
    ann = cluster.ann
    add_phys(ann)
    expect send(cluster.agents["a"], without_aes(usual)).status() == 422
    expect send(cluster.agents["b"], usual).status() == 422
    expect status_of(ann, "b") == "admitted"
    expect ann.get("/hosts/b").text_at("rejected.error") == "missing_limit"

    expect send(cluster.agents["b"], with_phys(46)).status() == 200
    expect ann.get("/hosts/b").json_at("rejected") == "null"
    expect ann.get("/baseline").int_at("limits.phys") == 46
  })
}

test "a rejected report with a lower limit suspends its host, though no guest would lose anything" {
  with_aes_guest(cluster => {
    ann = cluster.ann
    lower = usual.replace("13", "11")
    reply = send(cluster.agents["a"], with_leaf(lower, "zz"))
    expect reply.status() == 422 and reply.text_at("error") == "unknown_leaf"
    expect status_of(ann, "a") == "suspended"
    expect_outdated(ann, "a", admit_host)

    expect send(cluster.agents["a"], lower).body == `{"host":"a","status":"suspended"}`
    expect admit_host(ann, "a").status() == 200
    expect ann.get("/baseline").int_at("limits.max_leaf") == 11
  })
}

test "a malformed report isn't a rejection, and a rejection keeps only the start of a name" {
  with_aes_guest(cluster => {
    expect send(cluster.agents["b"], usual.replace("0x16000000", "junk")).status() == 400
    unchanged = cluster.ann.get("/hosts/b")
    expect unchanged.text_at("status") == "admitted" and unchanged.json_at("rejected") == "null"

    reply = send(cluster.agents["b"], with_leaf(usual, "x".repeat(500_000)))
    expect reply.status() == 422 and reply.body.size < 1_000
    host = cluster.ann.get("/hosts/b")
    expect host.text_at("status") == "admitted"
    expect host.text_at("rejected.field") == "leaves.{"x".repeat(64)}"
  })
}

test "a host that last reported before a limit was configured has to report again" {
  with_aes_guest(cluster => {
    ann = cluster.ann
    add_phys(ann)
    expect send(cluster.agents["a"], without_aes(usual)).status() == 422
    expect send(cluster.agents["b"], with_phys(46)).status() == 200

    expect_outdated(ann, "c", admit_host)
    expect ann.get("/baseline").int_at("limits.phys") == 46
    expect send(cluster.agents["c"], with_phys(46)).status() == 200
    expect admit_host(ann, "c").status() == 200
  })
}

test "an outdated report counts before guests do, but not for a host that's admitted or has none" {
  with_aes_guest(cluster => {
    ann = cluster.ann
    expect send(cluster.agents["c"], without_aes(usual)).status() == 200
    add_phys(ann)
    expect_outdated(ann, "c", admit_host)

    expect send(cluster.agents["b"], usual).status() == 422
    admitted = ann.get("/hosts/b").body
    expect admit_host(ann, "b").status() == 200
    for page in ["comparison", "comparison.csv"] {
      expect ann.get("/hosts/b/{page}").status() == 200
    }

    expect ann.get("/hosts/b").body == admitted

    expect send(add_host(ann, "d"), usual).status() == 422
    expect admit_host(ann, "d").text_at("error") == "no_report"
  })
}

fn expect_stranding(operator: TestClient, new_catalog: Str) {
  saved = operator.get("/catalog").body
  reply = operator.put("/catalog", new_catalog)
  expect reply.status() == 409 and reply.text_at("error") == "would_strand_guests"
  expect reply.json_at("guests") == `["web"]` and operator.get("/catalog").body == saved
}

fn with_aes_needing(max_leaf: Int) -> Text {
  catalog.replace("28}", "28}, \"needs\": \{\"limit\": \"max_leaf\", \"at_least\": {max_leaf}}")
}

test "an empty pool refuses a catalog under which even the best host would strand a guest" {
  with_aes_guest(cluster => {
    ann = cluster.ann
    for host in ["a", "b"] {
      expect send(cluster.agents[host], without_aes(usual)).text_at("status") == "suspended"
    }

    expect_stranding(ann, `{"leaves":{"7.0.ebx":{}},"limits":{"max_leaf":{"max":255}}}`)
    expect_stranding(ann, with_aes_needing(256))
    expect ann.put("/catalog", with_aes_needing(255)).status() == 200

    without_max = with_aes_needing(0xffff_ffff).replace(`{"max": 255}`, `{}`)
    expect ann.put("/catalog", without_max).status() == 200
  })
}

// The pool's hosts reported 13, but none could report that again, and no other host could join.
test "a pool with hosts refuses a max that's below what a guest needs" {
  with_aes_guest(cluster => {
    expect_stranding(cluster.ann, with_aes_needing(7).replace("255", "6"))
    expect cluster.ann.put("/catalog", with_aes_needing(7).replace("255", "7")).status() == 200
  })
}

test "whatever fails, a host whose loss was answered with 422 is out of the pool" {
  set_time_limit(2m)
  with_aes_guest(cluster => {
    ann = cluster.ann
    add_phys(ann)
    (reply, _) = simulate(
      () => tasks.all(
        () => send(cluster.agents["a"], without_aes(usual)),
        () => ann.put("/catalog", catalog),
      )
    )

    // The report is rejected or accepted, depending on which catalog it meets.
    host = ann.get("/hosts/a")
    is_rejected = host.json_at("rejected") != "null"
    is_saved = host.json_at("report").contains("0x14000000")
    expect (host.text_at("status") == "suspended") == (is_rejected or is_saved)
    if reply.end is :status(422) { expect is_rejected and not is_saved }
    if reply.end is :status(200) { expect is_saved and not is_rejected }
  })
}
