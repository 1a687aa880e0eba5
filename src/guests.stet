// The routes by which operators record which guests are running.
import error
import json { Json }
import server/http { Created, Reply, Request, Response, Staff }
import server/verbs { Verbs }
import ./catalog { Glossary }
import ./cpu { Cpu, Features }
import ./names { Name }
import ./pool
import ./state { database, Guest }

pub fn add_routes(edit router: http.Router<Text>) {
  router.read("GET /guests", list)
  router.read("GET /guests/:name", show)
  router.write("POST /guests", start)
  router.write("DELETE /guests/:name", stop)
}

data GuestView is Json { name: Text, features: List<Text>, started_at: Moment }

fn view_of(name: Str, guest: Guest, glossary: Glossary) -> GuestView {
  GuestView { name, features: glossary.names_of(guest.cpu.features), started_at: guest.started_at }
}

type PageSize = Int where 1 <= it <= 200
data Wanted is http.Query { from: Text = "", limit: PageSize = 50 }

data GuestPage { guests: List<GuestView>, next: Text? }
GuestPage is Json { writes_null = true }

fn list(_: Staff<Text>, request: Request, wanted: Wanted) -> GuestPage {
  database.read(request, state => {
    glossary = Glossary(state.catalog)
    page = state.guests.all()
      .page(wanted.from, wanted.limit, (name, guest) => view_of(name, guest, glossary))
    GuestPage { guests: page.items, next: page.next }
  })
}

fn show(_: Staff<Text>, request: Request, name: Str) -> GuestView {
  database.read(
    request,
    state => view_of(name, error.found(state.guests.get(name)), Glossary(state.catalog)),
  )
}

data NewGuest is Json { name: Name, features: List<Text> }

fn start(caller: Staff<Text>, request: Request, new: NewGuest) -> Response {
  database.write(request, caller, (state, tx) => {
    glossary = Glossary(state.catalog)
    var features = Features {}
    for at, name in new.features { features.add(glossary.feature(name, "features[{at}]")) }

    guest = Guest { cpu: Cpu { features }, started_at: tx.now }
    if pool.start_guest(edit state, new.name, guest) is some(missing) {
      return not_in_baseline(glossary.names_of(missing))
    }

    Created(view_of(new.name, guest, glossary)).respond()
  })
}

fn not_in_baseline(missing: List<Text>) -> Response {
  body = json.object()
    .put("error", "not_in_baseline")
    .put("message", "The guest uses features that the baseline doesn't have.")
    .put("features", missing)
  http.json(409, body.finish())
}

fn stop(caller: Staff<Text>, request: Request, name: Str) -> Response {
  database.write(request, caller, (state, _) => {
    pool.stop_guest(edit state, name)
    http.empty(204)
  })
}
