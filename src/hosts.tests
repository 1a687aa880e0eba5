import server/scenarios { anonymous, kill, start }
import ./scenes { log_in, with_server }

with scenarios

test "an operator registers a host once, and it survives a crash" {
  with_server(() => {
    ann = log_in()
    expect anonymous().post("/hosts", `{"name":"a"}`).status() == 401
    expect ann.post("/hosts", `{"name":"a/b"}`).status() == 400
    expect ann.post("/hosts", `{"name":"a"}`).text_at("status") == "candidate"

    kill()
    start([])
    expect ann.post("/hosts", `{"name":"a"}`).text_at("error") == "taken"
  })
}
