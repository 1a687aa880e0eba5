// What happens to a report that has a field which the service doesn't know.
import json
import server/scenarios { Peers, Reply, power_loss, start }
import ./example_pool { usual, with_pair }
import ./fake_agent { FakeAgent, collect_report }
import ./scenes { add_guest, admit_host, expect_refusal, send }

with scenarios, Peers = FakeAgent {}

const weakened = usual.replace("0x16000000", "0x0")

fn with_member(report: Str, member: Str) -> Text { "{report.trim_suffix("}")},{member}}" }

fn expect_unknown(reply: Reply, field: Str) {
  expect_refusal(reply, 422, "unknown_field")
  expect reply.text_at("field") == field
}

fn expect_rejected(host: Reply, status: Str, field: Str) {
  expect host.text_at("status") == status
  expect host.text_at("rejected.error") == "unknown_field"
  expect host.text_at("rejected.field") == field
}

test "a host that loses a feature is suspended, though its report has an unknown field" {
  with_pair(cluster => {
    ann = cluster.ann
    expect add_guest(ann, "web", ["avx2"]).status() == 201
    saved = ann.get("/hosts/a").json_at("report")
    report = with_member(weakened, `"model":"x"`)
    expect_unknown(send(cluster.agents["a"], report), "model")

    host = ann.get("/hosts/a")
    expect_rejected(host, "suspended", "model")
    expect host.json_at("report") == saved

    power_loss()
    start([])
    expect ann.get("/hosts/a").body == host.body
    expect_refusal(admit_host(ann, "a"), 409, "report_outdated")

    expect_unknown(collect_report(ann, "b", report), "model")
    expect_rejected(ann.get("/hosts/b"), "suspended", "model")
  })
}

test "an unknown field counts before an unknown leaf, and suspends no host that has lost nothing" {
  with_pair(cluster => {
    report = with_member(usual, `"agent":{"version":[2,1]}`)
    for body in [report, report.replace(`"leaves":{`, `"leaves":{"zz":"0x1",`)] {
      expect_unknown(send(cluster.agents["a"], body), "agent")
      expect_rejected(cluster.ann.get("/hosts/a"), "admitted", "agent")
    }

    expect send(cluster.agents["a"], usual).status() == 200
    expect cluster.ann.get("/hosts/a").json_at("rejected") == "null"
  })
}

test "a rejection names the first unknown field that was sent" {
  with_pair(cluster => {
    ann = cluster.ann
    report = with_member(usual, `"alpha":2`).replace(`{"leaves"`, `{"zeta":1,"leaves"`)
    expect_unknown(send(cluster.agents["a"], report), "zeta")
    expect_unknown(collect_report(ann, "b", report), "zeta")
    for host in ["a", "b"] {
      expect_rejected(ann.get("/hosts/{host}"), "admitted", "zeta")
    }
  })
}

test "an unknown field is found among spaces, and a known one may be escaped" {
  with_pair(cluster => {
    escaped = usual.replace("leaves", `le\u0061ves`)
    expect send(cluster.agents["a"], escaped).status() == 200

    report = " \n{with_member(escaped, `"model" : "x"`)}"
    expect_unknown(send(cluster.agents["a"], report), "model")
    expect_unknown(collect_report(cluster.ann, "b", report), "model")
  })
}

test "only a collected report may start with a byte-order mark, with an unknown field or without" {
  with_pair(cluster => {
    (report, status) = each((usual, 200), (with_member(usual, `"model":"x"`), 422))
    expect send(cluster.agents["a"], "\u{feff}{report}").status() == 400
    expect collect_report(cluster.ann, "b", "\u{feff}{report}").status() == status
  })
}

test "a report that's malformed in another way too changes nothing" {
  with_pair(cluster => {
    body = each(
      with_member(usual.replace("0x16000000", "zz"), `"model":"x"`),
      `{"model":"x"}`,
      with_member(weakened, `"model":tru`),
      with_member(weakened, `"model":"x","leaves":{}`),
      with_member(weakened.replace("13", `"13"`), `"model":"x"`),
      `{"leaves":{},"limits":null,"model":"x"}`,
    )

    expect send(cluster.agents["a"], body).status() == 400
    expect collect_report(cluster.ann, "a", body).status() == 502
    host = cluster.ann.get("/hosts/a")
    expect host.text_at("status") == "admitted" and host.json_at("rejected") == "null"
  })
}

// A name or a value that JSON allows, but that a reader of reports might choke on.
const odd_names: [Str] = ["", "Leaves", "leaves.zz", "unknown_field", "é\u{0}\"", "ü".repeat(65)]

const odd_values: [Str] = [
  `null`,
  `1e999`,
  `"\ud800"`,
  `{"a":1,"a":2}`,
  `{"leaves":{"1.ecx":"0xffffffff"}}`,
  "[".repeat(5_000) + "]".repeat(5_000),
]

type Value =
  | flag(Bool?)
  | text(Text)
  | number(Int)
  | list(List<Text>)
  | object(Map<Text, List<Int>>)

fn Value.json(self) -> Text {
  match self {
    :flag(flag) => json.encode(flag)
    :text(text) => json.encode(text)
    :number(number) => json.encode(number)
    :list(list) => json.encode(list)
    :object(object) => json.encode(object)
  }
}

data Extra { name: Text, value: Value, comes_first: Bool }

// Whatever else it has, a report's own leaves and limits decide whether its host stays.
fn expect_judged_by_its_leaves(report: Str, names: [Text], is_collected: Bool, shows_loss: Bool) {
  with_pair(cluster => {
    saved = cluster.ann.get("/hosts/a").json_at("report")
    reply = if is_collected {
      collect_report(cluster.ann, "a", report)
    } else {
      send(cluster.agents["a"], report)
    }

    host = cluster.ann.get("/hosts/a")
    expect host.text_at("status") == if shows_loss { "suspended" } else { "admitted" }
    expect host.json_at("report") == saved

    expect_refusal(reply, 422, "unknown_field")
    field = reply.text_at("field")
    expect names.any(name => name.char_list().first_items(64) == field.char_list())
    expect host.text_at("rejected.field") == field
  })
}

test "no extra fields hide a loss" (
  first: Extra,
  others: List<Extra>,
  mask: u32,
  max_leaf: u32,
  is_collected: Bool,
) {
  set_time_limit(2m)
  var report = usual.replace("13", "{max_leaf}").replace("16000000", (~mask).hex(8))
  extras = ([first] + others).map(extra => {
    if extra.name is "leaves" | "limits" {
      Extra { ..extra, name: "more_{extra.name}" }
    } else {
      extra
    }
  })

  for extra in extras {
    member = "{json.quote(extra.name)}:{extra.value.json()}"
    report = if extra.comes_first {
      "\{{member},{report[1..]}"
    } else {
      with_member(report, member)
    }
  }

  shows_loss = mask & 0x1600_0000 != 0 or max_leaf < 13
  expect_judged_by_its_leaves(report, extras.map(extra => extra.name), is_collected, shows_loss)
}

test "no odd name or value hides a loss, even if it's repeated" {
  (name, value) = if each(true, false) { (each(odd_names), "1") } else { ("x", each(odd_values)) }
  member = "{json.quote(name)}:{value}"
  report = with_member(with_member(weakened, member), member)
  expect_judged_by_its_leaves(report, [name], is_collected: each(true, false), shows_loss: true)
}
