import server/scenarios { anonymous, power_loss, start, wait }
import server/two_worlds
import ./example_pool { with_pair }
import ./scenes {
  add_admitted, add_candidate, add_guest, add_host, expect_refusal, new_agent, report_of, send,
  set_held, set_up, status_of, with_server,
}

with scenarios

test "a report is saved for the key's host, and replaces the one before it" {
  with_server(() => {
    ann = set_up()
    (agent, _) = (add_host(ann, "a"), add_host(ann, "b"))
    expect send(agent, report_of(0xf, 0x3)).body == `{"host":"a","status":"candidate"}`
    expect send(agent, `{"leaves":{"basic":"0x1"},"limits":{"max_leaf":64}}`).status() == 200

    listed = ann.get("/hosts")
    expect listed.json_at("hosts.0.report")
      == `{"leaves":{"basic":"0x00000001"},"limits":{"max_leaf":64}}`
    expect listed.json_at("hosts.1.report") == "null"
  })
}

const unfit_reports: [(Str, Str, Str)] = [
  (
    `{"leaves":{"basic":"0x1","other":"0x1"},"limits":{"max_leaf":7}}`,
    "unknown_leaf",
    "leaves.other",
  ),
  (`{"leaves":{"other":"0x0"},"limits":{"max_leaf":7}}`, "unknown_leaf", "leaves.other"),
  (`{"leaves":{"BASIC":"0x1"},"limits":{"max_leaf":7}}`, "unknown_leaf", "leaves.BASIC"),
  (`{"leaves":{},"limits":{"max_leaf":7,"other":1}}`, "unknown_limit", "limits.other"),
  (`{"leaves":{},"limits":{"max_leaf":65}}`, "limit_too_high", "limits.max_leaf"),
  (`{"leaves":{"basic":"0x1"}}`, "missing_limit", "limits.max_leaf"),
  (`{"leaves":{},"limits":{"max_leaf":7},"host":"b"}`, "unknown_field", "host"),
]

const malformed_reports: [Str] = [
  `{"limits":{"max_leaf":7}}`,
  `{"leaves":{"basic":1},"limits":{"max_leaf":7}}`,
  `{"leaves":{"basic":"0x100000000"},"limits":{"max_leaf":7}}`,
  `{"leaves":{"basic":"0x1","basic":"0x3"},"limits":{"max_leaf":7}}`,
  `{"leaves":{},"limits":{"max_leaf":-1}}`,
]

test "a report that doesn't fit the catalog is rejected whole" {
  with_server(() => {
    ann = set_up()
    agent = add_host(ann, "a")
    expect send(agent, report_of(0xf)).status() == 200
    accepted = ann.get("/hosts/a").body
    for (body, code, field) in unfit_reports {
      reply = send(agent, body)
      expect reply.status() == 422
      expect reply.text_at("error") == code and reply.text_at("field") == field

      host = ann.get("/hosts/a")
      expect host.text_at("rejected.error") == code and host.text_at("rejected.field") == field
      expect host.body.replace(host.json_at("rejected"), "null") == accepted
    }

    saved = ann.get("/hosts/a").body
    for body in malformed_reports { expect send(agent, body).status() == 400 }
    expect ann.get("/hosts/a").body == saved
  })
}

test "an unknown leaf counts before an unknown limit, and that before a missing one" {
  with_pair(cluster => {
    report = `{"limits":{"yy":1},"leaves":{"1.ecx":"0x16000000","7.0.ebx":"0x20","zz":"0x1"}}`
    for_leaf = send(cluster.agents["a"], report)
    expect_refusal(for_leaf, 422, "unknown_leaf")
    expect for_leaf.text_at("field") == "leaves.zz"

    for_limit = send(cluster.agents["a"], report.replace(`,"zz":"0x1"`, ""))
    expect_refusal(for_limit, 422, "unknown_limit")
    expect for_limit.text_at("field") == "limits.yy"
    expect status_of(cluster.ann, "a") == "admitted"
  })
}

test "a rejected report leaves its idempotency key unused, and an accepted one uses it" {
  with_server(() => {
    ann = set_up()
    agent = add_host(ann, "a")
    retrying = agent.with_header("idempotency-key", "one key for every try")
    expect send(retrying, report_of(1, max_leaf: 65)).status() == 422
    expect send(retrying, report_of(1)).status() == 200

    // A late repeat of the accepted report mustn't clear a newer rejection.
    expect send(agent, report_of(0, max_leaf: 65)).status() == 422
    expect send(retrying, report_of(1)).status() == 200
    expect ann.get("/hosts/a").text_at("rejected.error") == "limit_too_high"
  })
}

test "a rejection doesn't repeat a long name whole" {
  with_server(() => {
    agent = add_host(set_up(), "a")
    reply = send(agent, report_of(1).replace("extended", "x".repeat(500_000)))
    expect reply.status() == 422 and reply.body.size < 1_000
    expect reply.text_at("field") == "leaves.{"x".repeat(64)}"
  })
}

test "only a host's latest key can report, until it's revoked" {
  with_server(() => {
    ann = set_up()
    first = add_host(ann, "a")
    second = new_agent(ann, "a")
    for stranger in [first, ann, anonymous()] {
      expect send(stranger, report_of(1)).status() == 401
    }

    expect send(second, report_of(1)).status() == 200
    expect ann.delete("/hosts/a/key").status() == 204
    expect send(second, report_of(1)).status() == 401
    expect ann.get("/hosts/a").json_at("has_key") == "false"
  })
}

test "a key that was replaced or revoked stays that way after a power failure" {
  with_server(() => {
    ann = set_up()
    (replaced, revoked) = (add_host(ann, "a"), add_host(ann, "b"))
    current = new_agent(ann, "a")
    expect ann.delete("/hosts/b/key").status() == 204

    power_loss()
    start([])
    for agent in [replaced, revoked] { expect send(agent, report_of(1)).status() == 401 }

    expect send(current, report_of(1)).status() == 200
  })
}

test "a key needs a host, and in an old session the password" {
  with_server(() => {
    ann = set_up()
    _ = add_host(ann, "a")
    expect ann.post("/hosts/b/key", "").status() == 404
    expect ann.delete("/hosts/b/key").status() == 404
    wait(11m)
    expect ann.post("/hosts/a/key", "").status() == 403
    expect ann.post("/hosts/a/key", `{"password":"ann password"}`).status() == 201
  })
}

// A suspension does tell an agent that some guest or held model needs something that its host has
// lost.
test "an agent learns its host's status, and nothing else about guests or models" {
  two_worlds.run(with_server, worlds => {
    ann = set_up()
    _ = add_admitted(ann, "a", report_of(0b1001))
    member = add_admitted(ann, "b", report_of(0b1001))
    candidate = add_candidate(ann, "c", report_of(0b1001))
    _ = worlds.secretly_either(
      owner: ann,
      outsiders: [member, candidate, anonymous()],
      () => add_guest(ann, "web", ["aes"]),
      () => {
        _ = add_guest(ann, "db", ["sse"])
        _ = ann.post("/models", `{"name":"v1","features":["sse"]}`)
        _ = set_held(ann, "v1", true)
        add_guest(ann, "mail", ["sse"])
      },
    )

    expect send(candidate, report_of(0b0001)).text_at("status") == "candidate"
    expect send(member, report_of(0)).text_at("status") == "suspended"
    expect send(member, `{"leaves":{"other":"0x1"}}`).status() == 422
    ann_id = ann.get("/operators").text_at("operators.0.id")
    for outsider in [member, candidate, anonymous()] {
      expect outsider.patch("/hosts/b", `{"agent_url":null}`).status() == 401
      expect outsider.post("/hosts/b/collect", "").status() == 401
      expect outsider.delete("/operators/{ann_id}").status() == 401
    }
  })
}
