// The routes by which operators manage hosts.
import error
import json { Json }
import settings
import server/api_keys
import server/http { Created, Reply, Request, Response, Staff }
import server/verbs { Verbs }
import ./agent_client { Agents }
import ./comparisons { Refusal }
import ./intake
import ./names { Name }
import ./pool
import ./reports { Report }
import ./state { database, Host, SavedRejection, State, Status }

pub fn add_routes(edit router: http.Router<Text>) {
  router.read("GET /hosts", list)
  router.read("GET /hosts/:name", show)
  router.write("POST /hosts", register)
  router.write("PATCH /hosts/:name", edit_host)
  router.write("POST /hosts/:name/collect", collect)
  router.write("DELETE /hosts/:name", remove)
  router.write("POST /hosts/:name/maintenance", take_out)
  router.with(comparisons.route_options, group => {
    group.write("DELETE /hosts/:name/maintenance", put_back)
  })
}

data HostView {
  name: Text,
  status: Status,
  agent_url: Text?,
  has_key: Bool,
  report: Report?,
  reported_at: Moment?,
  rejected: RejectionView?,
}

HostView is Json { writes_null = true }

data RejectionView { error: Text, field: Text, at: Moment }

fn view_of(name: Str, host: Host) -> HostView {
  HostView {
    name,
    status: host.status,
    agent_url: host.agent_url,
    has_key: host.key_id is not none,
    report: host.report.map(saved => reports.of(saved.cpu)),
    reported_at: host.report?.at,
    rejected: host.rejected.map(view_of_rejection),
  }
}

fn view_of_rejection(saved: SavedRejection) -> RejectionView {
  failure = saved.reason.to_error()
  RejectionView { error: failure.client_code(), field: error.field_of(failure), at: saved.at }
}

data HostList is Json { hosts: List<HostView> }

fn list(_: Staff<Text>, request: Request) -> HostList {
  database.read(request, state => HostList {
    hosts: state.hosts.all().map(row => view_of(row.key(), row.value())),
  })
}

fn show(_: Staff<Text>, request: Request, name: Str) -> HostView {
  database.read(request, state => view_of(name, error.found(state.hosts.get(name))))
}

type AgentUrl = Text where it.size <= 2_048
data NewHost is Json { name: Name, agent_url: AgentUrl? = none }

fn register(caller: Staff<Text>, request: Request, new: NewHost) -> Response {
  if new.agent_url is some(address) { settings.Given<Agents>.get().check_address(address) }
  database.write(request, caller, (state, _) => {
    if state.hosts.has(new.name) { fail error.conflict("A host has that name.", code: "taken") }
    host = Host { agent_url: new.agent_url }
    state.hosts.insert(new.name, host)
    Created(view_of(new.name, host)).respond()
  })
}

// A null clears the address.
data HostChanges is Json { agent_url: AgentUrl?? }

fn edit_host(caller: Staff<Text>, request: Request, name: Str, changes: HostChanges) -> Response {
  agent_url = error.check_field("agent_url", changes.agent_url, "is needed")
  if agent_url is some(address) { settings.Given<Agents>.get().check_address(address) }
  database.write(request, caller, (state, _) => {
    host = Host { ..error.found(state.hosts.get(name)), agent_url }
    state.hosts.put(name, host)
    http.json_of(200, view_of(name, host))
  })
}

// Asks the host's agent for a report, and saves it as if the agent had sent it.
fn collect(caller: Staff<Text>, request: Request, name: Str) -> Response {
  asked = error.found(database.state().hosts.get(name))
  address =
    asked.agent_url else fail error.conflict("The host has no agent_url.", code: "no_agent_url")
  intake.record(
    request,
    caller,
    settings.Given<Agents>.get().fetch_report(address),
    find_host: (state, _) => {
      check_unchanged(asked, error.found(state.hosts.get(name)))
      name
    },
    accepted: (_, host) => http.json_of(200, view_of(name, host)),
  )
}

// A slow answer mustn't replace a newer report or rejection, or be saved for another machine.
fn check_unchanged(asked: Host, current: Host) {
  if current.report != asked.report
      or current.rejected != asked.rejected
      or current.agent_url != asked.agent_url {
    fail error.conflict("The host changed while its agent was being asked.", code: "changed")
  }
}

fn remove(caller: Staff<Text>, request: Request, name: Str) -> Response {
  database.write(request, caller, (state, tx) => {
    pool.remove_host(edit state, name)
    api_keys.revoke_team_keys(edit tx, name)
    http.empty(204)
  })
}

fn take_out(caller: Staff<Text>, request: Request, name: Str) -> Response {
  database.write(request, caller, (state, _) => {
    pool.start_maintenance(edit state, name)
    http.json_of(200, view_of(name, error.found(state.hosts.get(name))))
  })
}

fn put_back(caller: Staff<Text>, request: Request, name: Str) -> Response {
  database.write(request, caller, (state, _) => answer_return(edit state, name))
}

fn answer_return(edit state: State, name: Str) -> Response {
  claim succeeds == pool.can_be_put_back(old state, name)
  claim if succeeds { comparisons.answers_joining(old state, state, name, result) }
  claim if fails { identical(state, old state) }
  claim before json.encode<Refusal>(sent) {
    if (old state).has_no_stale_tally() { sent.is_true_of(old state, name) }
  }

  outlook = pool.end_maintenance(edit state, name)
  if not outlook.stranded.is_empty() { return comparisons.refusal_of(state, outlook) }
  http.json_of(200, view_of(name, error.found(state.hosts.get(name))))
}
