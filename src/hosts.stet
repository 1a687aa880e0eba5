// The routes by which operators manage hosts.
import error
import json { Json }
import server/http { Created, Reply, Request, Response, Staff }
import server/verbs { Verbs }
import ./names { Name }
import ./state { database, Host, Status }

pub fn add_routes(edit router: http.Router<Text>) { router.write("POST /hosts", register) }

data NewHost is Json { name: Name }
data HostView is Json { name: Text, status: Status }

fn register(caller: Staff<Text>, request: Request, new: NewHost) -> Response {
  database.write(request, caller, (state, _) => {
    if state.hosts.has(new.name) { fail error.conflict("A host has that name.", code: "taken") }
    host = Host {}
    state.hosts.insert(new.name, host)
    Created(HostView { name: new.name, status: host.status }).respond()
  })
}
