// The routes by which operators record which guests are running.
import error
import json { Json }
import server/http { Created, Reply, Request, Response, Staff }
import server/verbs { Verbs }
import ./catalog { Catalog, Glossary }
import ./cpu { Cpu, Features, Shortfall }
import ./names { Name }
import ./pool
import ./reports
import ./state { database, Guest }

pub fn add_routes(edit router: http.Router<Text>) {
  router.read("GET /guests", list)
  router.read("GET /guests/:name", show)
  router.write("POST /guests", start)
  router.write("DELETE /guests/:name", stop)
}

data GuestView is Json {
  name: Text,
  features: List<Text>,
  limits: Map<Text, u32>,
  started_at: Moment,
}

fn view_of(name: Str, guest: Guest, glossary: Glossary) -> GuestView {
  GuestView {
    name,
    features: glossary.names_of(guest.cpu.features),
    limits: guest.cpu.limits,
    started_at: guest.started_at,
  }
}

type PageSize = Int where 1 <= it <= 200
data Wanted is http.Query { from: Text = "", limit: PageSize = 50 }

data GuestPage { guests: List<GuestView>, next: Text? }
GuestPage is Json { writes_null = true }

fn list(_: Staff<Text>, request: Request, wanted: Wanted) -> GuestPage {
  database.read(request, state => {
    glossary = Glossary(state.catalog)
    page = state.guests.all()
      .page(wanted.from, wanted.limit, (name, guest) => view_of(name, guest, glossary))
    GuestPage { guests: page.items, next: page.next }
  })
}

fn show(_: Staff<Text>, request: Request, name: Str) -> GuestView {
  database.read(
    request,
    state => view_of(name, error.found(state.guests.get(name)), Glossary(state.catalog)),
  )
}

data NewGuest is Json { name: Name, features: List<Text>, limits: Map<Text, u32> = Map() }

fn start(caller: Staff<Text>, request: Request, new: NewGuest) -> Response {
  database.write(request, caller, (state, tx) => {
    glossary = Glossary(state.catalog)
    guest = Guest {
      cpu: cpu_of(new.features, new.limits, state.catalog, glossary),
      started_at: tx.now,
    }

    if pool.start_guest(edit state, new.name, guest) is some(missing) {
      return not_in_baseline(missing, glossary)
    }

    Created(view_of(new.name, guest, glossary)).respond()
  })
}

// The processor that a request's `features` and `limits` ask for.
pub fn cpu_of(
  names: [Text],
  limits: Map<Text, u32>,
  configured: Catalog,
  glossary: Glossary,
) -> Cpu {
  var features = Features {}
  for at, name in names { features.add(glossary.feature(name, "features[{at}]")) }
  for name, _ in limits {
    configured.check_limit(name, "limits.{reports.shortened(name)}")
  }

  Cpu { features, limits }
}

fn not_in_baseline(missing: Shortfall, glossary: Glossary) -> Response {
  body = json.object()
    .put("error", "not_in_baseline")
    .put("message", "The pool doesn't offer all of these features and limits.")
    .put("features", glossary.names_of(missing.features))
    .put("limits", missing.limits)
  http.json(409, body.finish())
}

fn stop(caller: Staff<Text>, request: Request, name: Str) -> Response {
  database.write(request, caller, (state, _) => {
    pool.stop_guest(edit state, name)
    http.empty(204)
  })
}
