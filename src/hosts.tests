import tasks
import server/scenarios { Peers, anonymous, kill, set_peer, start, wait }
import ./fake_agent { FakeAgent, agent_peer, collect_report, give_address }
import ./scenes {
  add_admitted, add_guest, baseline_features, log_in, report_of, send, set_up, with_server,
}

with scenarios, Peers = FakeAgent {}

test "an operator registers a host once, and it survives a crash" {
  with_server(() => {
    ann = log_in()
    expect anonymous().post("/hosts", `{"name":"a"}`).status() == 401
    expect ann.post("/hosts", `{"name":"a/b"}`).status() == 400
    expect ann.post("/hosts", `{"name":"a"}`).text_at("status") == "candidate"

    kill()
    start([])
    expect ann.post("/hosts", `{"name":"a"}`).text_at("error") == "taken"
  })
}

test "a removed host stops counting, and its key doesn't work for another of that name" {
  with_server(() => {
    ann = set_up()
    _ = add_admitted(ann, "a", report_of(0b1001))
    agent = add_admitted(ann, "b", report_of(0b0001))
    expect ann.delete("/hosts/b").status() == 204
    expect ann.delete("/hosts/b").status() == 404
    expect baseline_features(ann) == `["sse","aes"]`

    expect ann.post("/hosts", `{"name":"b"}`).status() == 201
    expect send(agent, report_of(1)).status() == 401
  })
}

test "a collected report is treated as one that the agent sent" {
  with_server(() => {
    ann = set_up()
    _ = add_admitted(ann, "a", report_of(0b1001))
    expect add_guest(ann, "web", ["aes"]).status() == 201
    expect collect_report(ann, "a", report_of(0b1011)).text_at("report.leaves.basic")
      == "0x0000000b"

    with_other_leaf = `{"leaves":{"basic":"0xf","other":"0x1"},"limits":{"max_leaf":13}}`
    rejection = collect_report(ann, "a", with_other_leaf)
    expect rejection.status() == 422 and rejection.text_at("field") == "leaves.other"
    expect baseline_features(ann) == `["sse","xsave","aes"]`

    expect collect_report(ann, "a", report_of(0b0001)).text_at("status") == "suspended"
  })
}

// Python writes a number as 13.0 after a division, and Go writes an empty map as null.
const odd_reports: List<(Text, Int)> = [
  (`{"leaves":{"basic":"0x1"},"limits":{"max_leaf":13.0}}`, 200),
  (`{"leaves":{"b\u0061sic":"0xF"},"limits":{"max_leaf":-0}}`, 200),
  (`{"leaves":{},"limits":{"max_leaf":13.5}}`, 400),
  (`{"leaves":{},"limits":{"max_leaf":1e1}}`, 400),
  (`{"leaves":{},"limits":{"max_leaf":"13"}}`, 400),
  (`{"leaves":{},"limits":null}`, 400),
  (`{"leaves":{},"limits":{"max_leaf":13},"more_leaves":{"other":"0x1"}}`, 422),
  (`{"leaves":{"other":"0x1"},"leaves":{},"limits":{"max_leaf":13}}`, 400),
]

test "a report's JSON is read alike whether it's sent or collected" {
  with_server(() => {
    ann = set_up()
    _ = add_admitted(ann, "a", report_of(0b1001))
    sender = add_admitted(ann, "b", report_of(0b1001))
    for (body, status) in odd_reports {
      expect send(sender, body).status() == status
      expect collect_report(ann, "a", body).status() == if status == 400 { 502 } else { status }
      expect ann.get("/hosts/a").json_at("report") == ann.get("/hosts/b").json_at("report")
    }
  })
}

test "a host keeps its report when its agent fails" {
  with_server(() => {
    ann = set_up()
    _ = add_admitted(ann, "a", report_of(0b1001))
    give_address(ann, "a")
    saved = ann.get("/hosts/a").body
    set_peer(agent_peer, each(:down, :stall, :status(500)))
    expect ann.post("/hosts/a/collect", "").status() == 502
    expect ann.get("/hosts/a").body == saved
  })
}

test "collecting waits 10 s for the agent" {
  with_server(() => {
    ann = set_up()
    _ = add_admitted(ann, "a", report_of(0b1001))
    delay = each(9s, 11s)
    set_peer(agent_peer, :slow(delay))
    expect collect_report(ann, "a", report_of(1)).status() == if delay < 10s { 200 } else { 502 }
  })
}

test "a slow answer isn't saved after a newer report or a new address" {
  with_server(() => {
    ann = set_up()
    agent = add_admitted(ann, "a", report_of(0b1001))
    sends_report = each(true, false)
    set_peer(agent_peer, :slow(5s))
    (collected, _) = tasks.all(
      () => collect_report(ann, "a", report_of(0b1111)),
      () => {
        wait(2s)
        if sends_report {
          expect send(agent, report_of(0b1001)).status() == 200
        } else {
          give_address(ann, "a", peer: "other")
        }
      },
    )

    expect collected.text_at("error") == "changed"
    expect baseline_features(ann) == `["sse","aes"]`
  })
}

test "a slow answer doesn't clear a newer rejection" {
  with_server(() => {
    ann = set_up()
    agent = add_admitted(ann, "a", report_of(0b1001))
    set_peer(agent_peer, :slow(5s))
    (collected, meanwhile) = tasks.all(
      () => collect_report(ann, "a", report_of(0b1001)),
      () => {
        wait(2s)
        send(agent, report_of(0b0001, max_leaf: 65))
      },
    )

    expect meanwhile.status() == 422 and collected.text_at("error") == "changed"
    expect ann.get("/hosts/a").text_at("rejected.error") == "limit_too_high"
  })
}

test "an agent's address has to be at a listed host, when it's saved and when it's used" {
  with_server(() => {
    ann = set_up()
    expect ann.post("/hosts", `{"name":"a","agent_url":"http://10.0.0.1/"}`).text_at("error")
      == "address_not_allowed"
    expect ann.post("/hosts", `{"name":"a","agent_url":"http://127.0.0.1:9/"}`).text_at("agent_url")
      == "http://127.0.0.1:9/"
    expect ann.patch("/hosts/a", `{"agent_url":"http://10.0.0.1/"}`).text_at("error")
      == "address_not_allowed"

    kill()
    start(["AGENT_HOSTS=10.0.0.1"])
    expect ann.post("/hosts/a/collect", "").text_at("error") == "address_not_allowed"
    expect ann.patch("/hosts/a", `{}`).status() == 400
    expect ann.patch("/hosts/a", `{"agent_url":null}`).status() == 200
    expect ann.post("/hosts/a/collect", "").text_at("error") == "no_agent_url"
  })
}
