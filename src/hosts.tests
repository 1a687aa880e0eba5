import tasks
import server/scenarios {
  FakeResponse, PeerRequest, Peers, TestClient, anonymous, kill, peer_address, set_peer, start,
  wait,
}
import ./scenes {
  add_admitted, add_guest, baseline_features, log_in, report_of, set_up, with_server,
}

with scenarios

test "an operator registers a host once, and it survives a crash" {
  with_server(() => {
    ann = log_in()
    expect anonymous().post("/hosts", `{"name":"a"}`).status() == 401
    expect ann.post("/hosts", `{"name":"a/b"}`).status() == 400
    expect ann.post("/hosts", `{"name":"a"}`).text_at("status") == "candidate"

    kill()
    start([])
    expect ann.post("/hosts", `{"name":"a"}`).text_at("error") == "taken"
  })
}

test "a removed host stops counting, and its key doesn't work for another of that name" {
  with_server(() => {
    ann = set_up()
    _ = add_admitted(ann, "a", report_of(0b1001))
    agent = add_admitted(ann, "b", report_of(0b0001))
    expect ann.delete("/hosts/b").status() == 204
    expect ann.delete("/hosts/b").status() == 404
    expect baseline_features(ann) == `["sse","aes"]`

    expect ann.post("/hosts", `{"name":"b"}`).status() == 201
    expect agent.put("/agent/report", report_of(1)).status() == 401
  })
}

// An agent that answers each call with the next report of its script.
shared type ScriptedAgent { script: List<Text> = [] }

ScriptedAgent is Peers {
  fn respond(edit self, request: PeerRequest) -> FakeResponse {
    expect request.route == ["GET", "cpu"]
    expect request.header("authorization") is none and request.header("cookie") is none
    FakeResponse { body: @script.remove(0) }
  }
}

fn agent_at(peer: Str) -> Text {
  json.object().put("agent_url", "{peer_address(peer)}/cpu").finish()
}

// Admits host "a" with sse and aes, and gives it the address of the scripted agent.
fn add_callable_host(operator: TestClient) -> TestClient {
  agent = add_admitted(operator, "a", report_of(0b1001))
  expect operator.patch("/hosts/a", agent_at("agent")).status() == 200
  agent
}

test "a collected report is treated as one that the agent sent"
    with Peers = ScriptedAgent {
      script: [
        report_of(0b1011),
        `{"leaves":{"basic":"0xf","other":"0x1"},"limits":{"max_leaf":13}}`,
        report_of(0b0001),
      ],
    } {
  with_server(() => {
    ann = set_up()
    _ = add_callable_host(ann)
    expect add_guest(ann, "web", ["aes"]).status() == 201
    expect ann.post("/hosts/a/collect", "").text_at("report.leaves.basic") == "0x0000000b"

    rejection = ann.post("/hosts/a/collect", "")
    expect rejection.status() == 422 and rejection.text_at("field") == "leaves.other"
    expect baseline_features(ann) == `["sse","xsave","aes"]`

    expect ann.post("/hosts/a/collect", "").text_at("status") == "suspended"
  })
}

// Python writes a number as 13.0 after a division, and Go writes an empty map as null.
const odd_reports: List<(Text, Int)> = [
  (`{"leaves":{"basic":"0x1"},"limits":{"max_leaf":13.0}}`, 200),
  (`{"leaves":{"b\u0061sic":"0xF"},"limits":{"max_leaf":-0}}`, 200),
  (`{"leaves":{},"limits":{"max_leaf":13.5}}`, 400),
  (`{"leaves":{},"limits":{"max_leaf":1e1}}`, 400),
  (`{"leaves":{},"limits":{"max_leaf":"13"}}`, 400),
  (`{"leaves":{},"limits":null}`, 400),
  (`{"leaves":{},"limits":{"max_leaf":13},"more_leaves":{"other":"0x1"}}`, 422),
  (`{"leaves":{"other":"0x1"},"leaves":{},"limits":{"max_leaf":13}}`, 400),
]

test "a report's JSON is read alike whether it's sent or collected"
    with Peers = ScriptedAgent { script: odd_reports.map(((body, _)) => body) } {
  with_server(() => {
    ann = set_up()
    _ = add_callable_host(ann)
    sender = add_admitted(ann, "b", report_of(0b1001))
    for (body, status) in odd_reports {
      expect sender.put("/agent/report", body).status() == status
      expect ann.post("/hosts/a/collect", "").status() == if status == 400 { 502 } else { status }
      expect ann.get("/hosts/a").json_at("report") == ann.get("/hosts/b").json_at("report")
    }
  })
}

test "a host keeps its report when its agent fails" {
  with_server(() => {
    ann = set_up()
    _ = add_callable_host(ann)
    saved = ann.get("/hosts/a").body
    set_peer("agent", each(:down, :stall, :status(500)))
    expect ann.post("/hosts/a/collect", "").status() == 502
    expect ann.get("/hosts/a").body == saved
  })
}

test "collecting waits 10 s for the agent" with Peers = ScriptedAgent { script: [report_of(1)] } {
  with_server(() => {
    ann = set_up()
    _ = add_callable_host(ann)
    delay = each(9s, 11s)
    set_peer("agent", :slow(delay))
    expect ann.post("/hosts/a/collect", "").status() == if delay < 10s { 200 } else { 502 }
  })
}

test "a slow answer isn't saved after a newer report or a new address"
    with Peers = ScriptedAgent { script: [report_of(0b1111)] } {
  with_server(() => {
    ann = set_up()
    agent = add_callable_host(ann)
    sends_report = each(true, false)
    set_peer("agent", :slow(5s))
    (collected, meanwhile) = tasks.all(
      () => ann.post("/hosts/a/collect", ""),
      () => {
        wait(2s)
        if sends_report {
          agent.put("/agent/report", report_of(0b1001))
        } else {
          ann.patch("/hosts/a", agent_at("other"))
        }
      },
    )

    expect meanwhile.status() == 200 and collected.text_at("error") == "changed"
    expect baseline_features(ann) == `["sse","aes"]`
  })
}

test "a slow answer doesn't clear a newer rejection"
    with Peers = ScriptedAgent { script: [report_of(0b1001)] } {
  with_server(() => {
    ann = set_up()
    agent = add_callable_host(ann)
    set_peer("agent", :slow(5s))
    (collected, meanwhile) = tasks.all(
      () => ann.post("/hosts/a/collect", ""),
      () => {
        wait(2s)
        agent.put("/agent/report", report_of(0b0001, max_leaf: 65))
      },
    )

    expect meanwhile.status() == 422 and collected.text_at("error") == "changed"
    expect ann.get("/hosts/a").text_at("rejected.error") == "limit_too_high"
  })
}

test "an agent's address has to be at a listed host, when it's saved and when it's used" {
  with_server(() => {
    ann = set_up()
    expect ann.post("/hosts", `{"name":"a","agent_url":"http://10.0.0.1/"}`).text_at("error")
      == "address_not_allowed"
    expect ann.post("/hosts", `{"name":"a","agent_url":"http://127.0.0.1:9/"}`).text_at("agent_url")
      == "http://127.0.0.1:9/"
    expect ann.patch("/hosts/a", `{"agent_url":"http://10.0.0.1/"}`).text_at("error")
      == "address_not_allowed"

    kill()
    start(["AGENT_HOSTS=10.0.0.1"])
    expect ann.post("/hosts/a/collect", "").text_at("error") == "address_not_allowed"
    expect ann.patch("/hosts/a", `{}`).status() == 400
    expect ann.patch("/hosts/a", `{"agent_url":null}`).status() == 200
    expect ann.post("/hosts/a/collect", "").text_at("error") == "no_agent_url"
  })
}
