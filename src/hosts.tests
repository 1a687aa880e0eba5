import server/scenarios { anonymous, kill, start }
import ./scenes { add_admitted, baseline_features, log_in, report_of, set_up, with_server }

with scenarios

test "an operator registers a host once, and it survives a crash" {
  with_server(() => {
    ann = log_in()
    expect anonymous().post("/hosts", `{"name":"a"}`).status() == 401
    expect ann.post("/hosts", `{"name":"a/b"}`).status() == 400
    expect ann.post("/hosts", `{"name":"a"}`).text_at("status") == "candidate"

    kill()
    start([])
    expect ann.post("/hosts", `{"name":"a"}`).text_at("error") == "taken"
  })
}

test "a removed host stops counting, and its key doesn't work for another of that name" {
  with_server(() => {
    ann = set_up()
    _ = add_admitted(ann, "a", report_of(0b1001))
    agent = add_admitted(ann, "b", report_of(0b0001))
    expect ann.delete("/hosts/b").status() == 204
    expect ann.delete("/hosts/b").status() == 404
    expect baseline_features(ann) == `["sse","aes"]`

    expect ann.post("/hosts", `{"name":"b"}`).status() == 201
    expect agent.put("/agent/report", report_of(1)).status() == 401
  })
}
