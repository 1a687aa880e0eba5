// These tests call a fake agent, which answers one connection with a scripted reply.
import fake_net { FakeNet, Network }
import json
import tasks
import server/fakes

with Network = fake_net.new_fake_network(fake_net.no_faults), Net, Dns = FakeNet {}

const address = "http://127.0.0.1:9100/cpu"

fn agents() -> Agents { Agents { allowed: ["http://127.0.0.1:9100"] } }

fn reply_with(body: Str, status: Str = "200 OK") -> Text {
  "HTTP/1.1 {status}\r\ncontent-length: {body.size}\r\nconnection: close\r\n\r\n{body}"
}

// Returns the report that's fetched, as JSON, or else the code of the failure.
fn fetch_from_agent(reply: Str) -> Text {
  (request, fetched) = tasks.all(
    () => fakes.serve_once(9100, reply),
    () => {
      _ = tasks.sleep(10ms)  // Let the agent start listening.
      json.encode(agents().fetch_report(address).report) catch e { Text(e.client_code()) }
    },
  )

  expect request.starts_with("GET /cpu HTTP/1.1\r\n")
  fetched
}

const report = `{"leaves":{"basic":"0x0000000f"},"limits":{"max_leaf":13}}`

test "an agent's leaves are fetched" { expect fetch_from_agent(reply_with(report)) == report }

test "an answer may start with a byte-order mark" {
  expect fetch_from_agent(reply_with("\u{feff}{report}")) == report
}

test "an answer that isn't a report is refused" {
  reply = each(
    reply_with(report, "500 Oops"),
    reply_with(report, "302 Found\r\nlocation: /elsewhere"),
    reply_with("<html>"),
    reply_with("\u{feff}\u{feff}{report}"),
    reply_with(`{"leaves":{"basic":"f"}}`),
    reply_with(`{"leaves":{"basic":"0x1","basic":"0x3"}}`),
    reply_with(`{"more_leaves":{"other":"0x1"}}`),
    reply_with(report + " ".repeat(1 << 20)),
  )

  expect fetch_from_agent(reply) == "bad_agent_answer"
}

test "an agent that hangs up early has not answered" {
  whole = reply_with(report)
  expect fetch_from_agent(whole.first_bytes(each(0, whole.size - 1))) == "agent_unreachable"
}

test "an address that isn't listed is never called" {
  other = each("http://127.0.0.1:22/", "http://10.0.0.1:9100/", "file:///cpu", "")
  expect agents().fetch_report(other) fails e and e.client_code() == "address_not_allowed"
}
