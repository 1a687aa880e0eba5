// What happens to a report that has a field which the service doesn't know.
import json
import server/scenarios {
  FakeResponse, PeerRequest, Peers, Reply, TestClient, peer_address, power_loss, start,
}
import ./example_pool { expect_refusal }
import ./readme_pool { usual, with_pair }
import ./scenes { add_guest }

shared type AskedAgent { answer: Text = "" }

fn AskedAgent.will_answer(edit self, answer: Str) { @answer = answer }

AskedAgent is Peers {
  fn respond(edit self, _request: PeerRequest) -> FakeResponse { FakeResponse { body: @answer } }
}

with scenarios, Peers = AskedAgent {}

const weakened = usual.replace("0x16000000", "0x0")

fn with_member(report: Str, member: Str) -> Text { "{report.trim_suffix("}")},{member}}" }

fn collect(operator: TestClient, host: Str, answer: Str) -> Reply {
  Peers.will_answer(answer)
  address = json.object().put("agent_url", peer_address("agent")).finish()
  expect operator.patch("/hosts/{host}", address).status() == 200
  operator.post("/hosts/{host}/collect", "")
}

fn expect_unknown(reply: Reply, field: Str) {
  expect_refusal(reply, 422, "unknown_field")
  expect reply.text_at("field") == field
}

fn expect_rejected(host: Reply, status: Str, field: Str) {
  expect host.text_at("status") == status
  expect host.text_at("rejected.error") == "unknown_field"
  expect host.text_at("rejected.field") == field
}

test "a host that loses a feature is suspended, though its report has an unknown field" {
  with_pair(pair => {
    ann = pair.ann
    expect add_guest(ann, "web", ["avx2"]).status() == 201
    saved = ann.get("/hosts/a").json_at("report")
    report = with_member(weakened, `"model":"x"`)
    expect_unknown(pair.a.put("/agent/report", report), "model")

    host = ann.get("/hosts/a")
    expect_rejected(host, "suspended", "model")
    expect host.json_at("report") == saved

    power_loss()
    start([])
    expect ann.get("/hosts/a").body == host.body
    expect_refusal(ann.post("/hosts/a/admit", ""), 409, "report_outdated")

    expect_unknown(collect(ann, "b", report), "model")
    expect_rejected(ann.get("/hosts/b"), "suspended", "model")
  })
}

test "an unknown field counts before an unknown leaf, and suspends no host that has lost nothing" {
  with_pair(pair => {
    report = with_member(usual, `"agent":{"version":[2,1]}`)
    for body in [report, report.replace(`"leaves":{`, `"leaves":{"zz":"0x1",`)] {
      expect_unknown(pair.a.put("/agent/report", body), "agent")
      expect_rejected(pair.ann.get("/hosts/a"), "admitted", "agent")
    }

    expect pair.a.put("/agent/report", usual).status() == 200
    expect pair.ann.get("/hosts/a").json_at("rejected") == "null"
  })
}

test "a report that's malformed in another way too changes nothing" {
  with_pair(pair => {
    body = each(
      with_member(usual.replace("0x16000000", "zz"), `"model":"x"`),
      `{"model":"x"}`,
      with_member(weakened, `"model":tru`),
      with_member(weakened, `"model":"x","leaves":{}`),
      with_member(weakened.replace("13", `"13"`), `"model":"x"`),
      `{"leaves":{},"limits":null,"model":"x"}`,
    )

    expect pair.a.put("/agent/report", body).status() == 400
    expect collect(pair.ann, "a", body).status() == 502
    host = pair.ann.get("/hosts/a")
    expect host.text_at("status") == "admitted" and host.json_at("rejected") == "null"
  })
}
