// The error replies that have more to say than `http.coded_errors` can write.
import format { Flat }
import json { Json }
import server/http { Request, Response }
import ./catalog { Glossary }
import ./cpu { Shortfall }
import ./reports { Rejection }
import ./state { InUse, Users }

data Body<T> { error: Text, message: Text, details: Flat<T> }
Body<T: Json> is Json

fn respond<T: Json>(status: u16, code: Str, message: Str, take details: T) -> Response {
  http.json(status, json.encode(Body { error: code, message, details: Flat(details) }))
}

data Missing is Json { features: List<Text>, limits: List<Text> }

pub fn not_in_baseline(missing: Shortfall, glossary: Glossary) -> Response {
  details = Missing { features: glossary.names_of(missing.features), limits: missing.limits }
  respond(
    409,
    "not_in_baseline",
    "The pool doesn't offer all of these features and limits.",
    details,
  )
}

// The code for a host or a catalog that would strand these guests and models.
pub fn stranding_code(stranded: Users) -> Text {
  if stranded.guests.is_empty() { "would_strand_models" } else { "would_strand_guests" }
}

data Affected is Json { features: List<Text>? = none, guests: List<Text>, models: List<Text> }

pub fn catalog_would_strand(stranded: Users) -> Response {
  respond(
    409,
    stranding_code(stranded),
    "The catalog would take away what running guests or held models need.",
    Affected { guests: stranded.guests, models: stranded.models },
  )
}

pub fn feature_in_use(in_use: InUse) -> Response {
  respond(
    409,
    "feature_in_use",
    "The catalog would move the names of bits that guests or held models have.",
    Affected { features: in_use.names, guests: in_use.users.guests, models: in_use.users.models },
  )
}

data AtFault is Json { field: Text }

// JSON allows a field with an empty name, which `coded_errors` would take for no field at all.
pub fn rejected_report(request: Request, reason: Rejection) -> Response {
  failure = reason.to_error()
  if reason != :unknown_field("") { return http.coded_errors(request, failure) }
  respond(422, failure.client_code(), failure.public_message(), AtFault { field: "" })
}
