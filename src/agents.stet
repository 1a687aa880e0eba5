// The routes for a host's agent, and for the key that it signs in with.
import error
import json { Json }
import server/account
import server/api_keys
import server/http { Created, Reply, Request, Response, SignedIn, Staff }
import server/members
import server/verbs { Verbs }
import ./intake
import ./reports { Report }
import ./state { database, Host, Status }

pub fn add_routes(edit router: http.Router<Text>) {
  router.with(members.slow, group => group.write("POST /hosts/:name/key", create_key))
  router.write("DELETE /hosts/:name/key", revoke_key)
  router.with(http.Options { caller_kinds: ["team_key"] }, group => {
    group.write("PUT /agent/report", receive_report)
  })
}

// A host has one key, so this ends the one before it. Ten minutes after logging in, an operator has
// to send their password too, since the key will outlast their session.
fn create_key(caller: Staff<Text>, request: Request, name: Str) -> Response {
  password = account.password_if_sent(request)
  api_keys.create(
    request,
    http.caller_of_staff(caller),
    password,
    "agent",
    database,
    password_grace: 10m,
    (state, tx, key) => {
      host = error.found(state.hosts.get(name))
      if host.key_id is some(old_id) { api_keys.revoke(edit tx, :team(name), old_id) }
      state.hosts.put(name, Host { ..host, key_id: key.id })
      Created(key).respond()
    },
    rights: :team(name),
  )
}

fn revoke_key(caller: Staff<Text>, request: Request, name: Str) -> Response {
  database.write(request, caller, (state, tx) => {
    if not state.hosts.update(name, host => { host.key_id = none }) { fail error.not_found() }
    api_keys.revoke_team_keys(edit tx, name)
    http.empty(204)
  })
}

// An agent only learns where its own host stands.
data Receipt is Json { host: Text, status: Status }

fn receive_report(
  caller: SignedIn<Text>,
  request: Request,
  strict: http.Later<Report>,
  body: http.Body,
) -> Response {
  intake.record(
    request,
    caller,
    intake.read_sent(strict, body),
    find_host: (_, tx) => api_keys.team_of(tx.members, caller) else fail error.forbidden(),
    accepted: (name, host) => http.json_of(200, Receipt { host: name, status: host.status }),
  )
}
