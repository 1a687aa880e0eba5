import json
import tasks
import server/scenarios { TestClient, anonymous }
import ./scenes { add_host, add_operator, report_of, send, set_up, with_server }

with scenarios

test "a removed operator loses access, but the agents that they set up keep theirs" {
  with_server(() => {
    ann = set_up()
    (bo, bo_id) = add_operator(ann, "bo")
    agent = add_host(bo, "a")
    expect ann.get("/operators").int_at("operators.size") == 2
    expect bo.delete("/operators/{bo_id}").text_at("error") == "own_account"

    expect ann.delete("/operators/{bo_id}").status() == 204
    expect ann.delete("/operators/{bo_id}").status() == 404
    expect bo.get("/baseline").status() == 401
    expect send(agent, report_of(1)).status() == 200
  })
}

const bob = `{"name":"bob","password":"bob password"}`

fn bob_with(current_password: Str) -> Text {
  bob.replace("}", ",\"current_password\":\"{current_password}\"}")
}

fn guess_by_changing(operator: TestClient, password: Str) -> scenarios.Reply {
  change = json.object().put("password", password).put("new_password", "a thief's password")
  operator.post("/password", change.finish())
}

test "adding an operator needs the caller's own password, even in a new session" {
  with_server(() => {
    ann = set_up()
    expect ann.post("/operators", bob).status() == 400
    for wrong in ["", "bob password"] {
      refusal = ann.post("/operators", bob_with(wrong))
      expect refusal.status() == 403 and refusal.body == guess_by_changing(ann, wrong).body
    }

    expect ann.get("/operators").int_at("operators.size") == 1
    expect anonymous().post("/login", bob).status() == 401
    expect ann.post("/operators", bob_with("ann password")).status() == 201
    expect anonymous().post("/login", bob).status() == 200
  })
}

fn time_of_wrong_guess(operator: TestClient, is_adding: Bool) -> Duration {
  began = Clock.now()
  reply = if is_adding {
    operator.post("/operators", bob_with("a guess"))
  } else {
    guess_by_changing(operator, "a guess")
  }

  expect reply.status() == 403
  Clock.now() - began
}

test "five wrong guesses by adding an operator or changing the password slow both down" {
  with_server(() => {
    ann = set_up()
    is_adding = each(true, false)
    for _ in 0..5 { expect time_of_wrong_guess(ann, is_adding) < 1s }
    expect time_of_wrong_guess(ann, each(true, false)) > 1s
  })
}

test "when two operators remove each other, one remains" {
  with_server(() => {
    ann = set_up()
    ann_id = ann.get("/operators").text_at("operators.0.id")
    (bo, bo_id) = add_operator(ann, "bo")
    _ = simulate(
      only: [],
      () => tasks.all(
        () => ann.delete("/operators/{bo_id}"),
        () => bo.delete("/operators/{ann_id}"),
      ),
    )
    expect [ann, bo].count(operator => operator.get("/baseline").status() == 200) == 1
  })
}

test "a new password ends the old one and its sessions, and logging out ends a session" {
  with_server(() => {
    ann = set_up()
    reply = ann.post("/password", `{"password":"ann password","new_password":"a better password"}`)
    expect ann.get("/baseline").status() == 401
    expect anonymous().post("/login", `{"name":"ann","password":"ann password"}`).status() == 401

    again = anonymous().with_login(reply)
    expect again.post("/logout", "").status() == 204
    expect again.get("/baseline").status() == 401
  })
}
