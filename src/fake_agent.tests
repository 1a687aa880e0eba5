// The agent that the server calls in a scene, to collect a host's report.
import json
import server/scenarios { FakeResponse, PeerRequest, Peers, Reply, TestClient, peer_address }

// `calls` has the method and the path of each call since the answer was set.
pub shared type FakeAgent { pub answer: Text = "", pub calls: List<Text> = [] }

fn FakeAgent.will_answer(edit self, answer: Str) {
  @answer = answer
  @calls.clear()
}

pub FakeAgent is Peers {
  fn respond(edit self, request: PeerRequest) -> FakeResponse {
    expect request.header("authorization") is none and request.header("cookie") is none
    @calls.push(request.route.join(" /"))
    FakeResponse { body: @answer }
  }
}

// A file that collects reports needs this line too.
with scenarios, Peers = FakeAgent {}

// The agent's name for `set_peer`. Every scene starts with a peer of this name.
pub const agent_peer = "peer"

pub fn give_address(operator: TestClient, host: Str, peer: Str = agent_peer) {
  address = json.object().put("agent_url", "{peer_address(peer)}/cpu").finish()
  expect operator.patch("/hosts/{host}", address).status() == 200
}

// Gives the host the fake agent's address, and has the server collect this answer from it.
pub fn collect_report(operator: TestClient, host: Str, answer: Str) -> Reply {
  Peers.will_answer(answer)
  give_address(operator, host)
  reply = operator.post("/hosts/{host}/collect", "")

  // A slow agent doesn't see the call until after the server has given up.
  if not reply.contains("agent_unreachable") { expect Peers.calls == ["GET /cpu"] }
  reply
}
