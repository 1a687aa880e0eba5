// Reads an agent's report, whether it was sent or collected, and records it.
import error
import json
import server/http { Request, Response }
import server/saved_state { Author, Edit, Tx }
import ./pool
import ./refusals
import ./reports { Report, Submission }
import ./state { database, Host, State }

// Returns none if the report is malformed. An unknown field doesn't make it so, since the rest may
// still show a loss. Otherwise, this is as strict as the server library is with a request's body.
fn read(text: Str) -> Submission? {
  report = json.decode_known<Report>(
    text,
    :ignoring,
    accepts_quoted_numbers: false,
    accepts_null_as_empty: false,
  ) catch _ {
    return none
  }

  Submission { report, unknown_field: first_unknown_field(text) }
}

fn first_unknown_field(text: Str) -> Text? {
  var fields = json.Parts.of(text)
  while fields.next_member() is some((name, _)) {
    if name is not "leaves" | "limits" { return name }
  }

  none
}

// A file that an agent serves as it is may start with a byte-order mark.
pub fn read_collected(body: [u8]) -> Submission? { read((try body.utf8()).trim_prefix("\u{feff}")) }

// One lenient reading won't do here, since only the library's tells the agent what's malformed.
// Having the route ignore unknown names would change some of those errors, and let a byte-order
// mark through. So the library's refusal stands, unless an unknown field was the only fault.
pub fn read_sent(strict: http.Later<Report>, body: http.Body) -> Submission {
  report = strict.read() catch refusal {
    lenient = read(body.bytes.utf8() else fail refusal) else fail refusal
    if lenient.unknown_field is none { fail refusal }
    return lenient
  }

  Submission { report }
}

// Records a report for the host that `find_host` names. The reply is 422 if it's rejected, and
// otherwise comes from `accepted`.
pub fn record(
  request: Request,
  caller: any Author,
  sent: Submission,
  find_host: pure fn(State, Tx) -> Text fails error.Error,
  accepted: pure fn(Str, Host) -> Response,
) -> Response {
  write_even_if_rejected(request, caller, (state, tx) => {
    name = find_host(state, tx)
    host = pool.record_report(edit state, name, sent, tx.now)
    rejected = host.rejected else return accepted(name, host)
    refusals.rejected_report(request, rejected.reason)
  })
}

// `write` discards a change that replies with a 4xx, so a rejection is made again by `change`,
// which ignores the request's idempotency key. A rejected report can thus be sent again under the
// same key.
fn write_even_if_rejected(
  request: Request,
  caller: any Author,
  change: Edit<State, Response>,
) -> Response {
  response = database.write(request, caller, change)
  if response.status == 422 { database.change(caller, change) } else { response }
}
