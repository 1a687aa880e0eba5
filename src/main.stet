// Keeps the CPU baseline of a pool of hosts, so that any running guest can move to any of them.

import client
import cores
import settings
import system
import web { Http }
import server/auth
import server/config
import server/http
import server/members
import server/rules
import server/saved_state
import ./agent_client
import ./agents
import ./comparison_sheet
import ./comparisons
import ./configuration
import ./guests
import ./hosts
import ./models
import ./operators
import ./state { database, operator_role }

// A stolen session isn't enough to make an account, which would outlast it.
claim before members.add_account(_, _, _, _) inside http.run_route {
  members.confirm_password returned _
}

fn add_routes(edit router: http.Router<Text>) {
  // A new route is for operators, unless it's listed here.
  claim before http.Router.adds(_, route, _) {
    route.entry is :staff
      or route.text is "POST /login" | "GET /healthz"
      or (route.entry is :credential
        and route.text is "PUT /agent/report" | "POST /logout" | "POST /password")
  }

  operators.add_routes(edit router)
  configuration.add_routes(edit router)
  hosts.add_routes(edit router)
  agents.add_routes(edit router)
  guests.add_routes(edit router)
  models.add_routes(edit router)
  comparisons.add_routes(edit router)
  comparison_sheet.add_routes(edit router)
  router.health("/healthz", () => true)
}

fn sign_in(request: http.SignInRequest) -> auth.SignIn<Text> {
  members.identify_caller(request, database.members())
}

// The store may be too full for this. Reads then count for themselves, until a change has done it.
fn count_rows() {
  database.change(rules.no_caller(), (state, tx) => {
    tx.allow_when_full()
    state.start_tallies()
  }) catch e {
    Log.line("couldn't keep the pool's tallies: {e}")
  }
}

pub fn main() {
  system.private_file_modes()
  host = settings.host("HOST") else "127.0.0.1"
  port = settings.port("PORT") else 8080
  allowed_agents = agent_client.from_settings()
  http_config = http.Config {
    max_body: 1 << 20,
    staff_role: operator_role,
    logged_params: ["name", "id"],
  }

  // Check the settings first, since opening the data may upgrade it, and that can't be undone.
  http_config.validate(host)
  with saved_state.Store = database.open(), settings.Given = settings.give(allowed_agents) {
    members.add_admin_from_env("ADMIN_NAME", "ADMIN_PASSWORD", database, role: operator_role)
    count_rows()
    cores.each(config.core_count(port), _ => {
      with Http = client.new_pool() {
        http.serve(
          host,
          port,
          http_config,
          sign_in,
          http.coded_errors,
          add_routes,
          store: database.upkeep(),
        )
      }
    })
  }
}
