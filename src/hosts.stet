// The routes by which operators manage hosts.
import error
import json { Json }
import server/api_keys
import server/http { Created, Reply, Request, Response, Staff }
import server/verbs { Verbs }
import ./names { Name }
import ./pool
import ./reports { Report }
import ./state { database, Host, Status }

pub fn add_routes(edit router: http.Router<Text>) {
  router.read("GET /hosts", list)
  router.read("GET /hosts/:name", show)
  router.write("POST /hosts", register)
  router.write("DELETE /hosts/:name", remove)
}

data HostView { name: Text, status: Status, has_key: Bool, report: Report?, reported_at: Moment? }
HostView is Json { writes_null = true }

fn view_of(name: Str, host: Host) -> HostView {
  HostView {
    name,
    status: host.status,
    has_key: host.key_id is not none,
    report: host.report.map(saved => reports.of(saved.cpu)),
    reported_at: host.report?.at,
  }
}

data HostList is Json { hosts: List<HostView> }

fn list(_: Staff<Text>, request: Request) -> HostList {
  database.read(request, state => HostList {
    hosts: state.hosts.all().map(row => view_of(row.key(), row.value())),
  })
}

fn show(_: Staff<Text>, request: Request, name: Str) -> HostView {
  database.read(request, state => view_of(name, error.found(state.hosts.get(name))))
}

data NewHost is Json { name: Name }

fn register(caller: Staff<Text>, request: Request, new: NewHost) -> Response {
  database.write(request, caller, (state, _) => {
    if state.hosts.has(new.name) { fail error.conflict("A host has that name.", code: "taken") }
    host = Host {}
    state.hosts.insert(new.name, host)
    Created(view_of(new.name, host)).respond()
  })
}

fn remove(caller: Staff<Text>, request: Request, name: Str) -> Response {
  database.write(request, caller, (state, tx) => {
    pool.remove_host(edit state, name)
    api_keys.revoke_team_keys(edit tx, name)
    http.empty(204)
  })
}
