// Asks a host's agent for its report.
import error
import net
import settings
import web
import ./intake
import ./reports { Submission }

// The agents that this server may call. Whoever deploys it lists them, so that an operator's
// account can't be used to reach anything else on the network.
pub type Agents { allowed: List<Url> }

pub fn from_settings() -> Agents { Agents { allowed: settings.hosts("AGENT_HOSTS") else [] } }

pub fn Agents.check_address(self, address: Str) {
  _ = net.check_allowed_url(@allowed, address) catch _ { fail not_allowed() }
}

pub fn Agents.fetch_report(self, address: Str) -> Submission {
  call = web.Request { timeout: 10s, max_body: 1 << 20 }
  outcome = web.send_listed(@allowed, web.full_url(address), call) catch _ { fail not_allowed() }
  response = match outcome {
    :response(response) if response.status == 200 => response
    :response(_) | :too_large(_, _) => fail bad_answer()
    else => fail error.with_client_message(
      error.new(502, code: "agent_unreachable"),
      "The agent didn't answer.",
    )
  }

  intake.read_collected(response.body) else fail bad_answer()
}

fn not_allowed() -> error.Error {
  error.with_field(
    error.bad_request(
      "An agent's address must be an http or https URL at a host in AGENT_HOSTS.",
      code: "address_not_allowed",
    ),
    "agent_url",
  )
}

fn bad_answer() -> error.Error {
  error.with_client_message(
    error.new(502, code: "bad_agent_answer"),
    "The agent's answer isn't a report.",
  )
}
