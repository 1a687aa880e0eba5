// The routes by which operators record which guests are running.
import error
import json { Json }
import server/http { Created, Reply, Request, Response, Staff }
import server/verbs { Verbs }
import ./catalog { Glossary }
import ./cpu { Cpu }
import ./names { Name }
import ./pool
import ./refusals
import ./state { database, Guest, State }

pub fn add_routes(edit router: http.Router<Text>) {
  router.read("GET /guests", list)
  router.read("GET /guests/:name", show)
  router.write("POST /guests", start)
  router.write("DELETE /guests/:name", stop)
}

data GuestView {
  name: Text,
  features: List<Text>,
  limits: Map<Text, u32>,
  model: Text?,
  started_at: Moment,
}

GuestView is Json { writes_null = true }

fn view_of(name: Str, guest: Guest, glossary: Glossary) -> GuestView {
  GuestView {
    name,
    features: glossary.names_of(guest.cpu.features),
    limits: guest.cpu.limits,
    model: guest.model,
    started_at: guest.started_at,
  }
}

type PageSize = Int where 1 <= it <= 200
data Wanted is http.Query { from: Text = "", limit: PageSize = 50 }

data GuestPage { guests: List<GuestView>, next: Text? }
GuestPage is Json { writes_null = true }

fn list(_: Staff<Text>, request: Request, wanted: Wanted) -> GuestPage {
  database.read(request, state => {
    glossary = Glossary(state.catalog)
    page = state.guests.all()
      .page(wanted.from, wanted.limit, (name, guest) => view_of(name, guest, glossary))
    GuestPage { guests: page.items, next: page.next }
  })
}

fn show(_: Staff<Text>, request: Request, name: Str) -> GuestView {
  database.read(
    request,
    state => view_of(name, error.found(state.guests.get(name)), Glossary(state.catalog)),
  )
}

data NewGuest is Json {
  name: Name,
  features: List<Text>? = none,
  limits: Map<Text, u32>? = none,
  model: Text? = none,
}

fn NewGuest.wanted(self, state: State, glossary: Glossary) -> Cpu {
  claim if succeeds and @model is some(name) {
    state.models.row(name) is some(model) and identical(result, model.cpu)
  }

  name = @model else return state.catalog.cpu_of(@features, @limits, glossary)
  if @features is not none or @limits is not none {
    fail error.with_field(error.bad_request("can't go with features or limits"), "model")
  }

  state.models.get(name)?.cpu
    else fail error.with_field(error.bad_request("No such model.", code: "unknown_model"), "model")
}

fn start(caller: Staff<Text>, request: Request, new: NewGuest) -> Response {
  database.write(request, caller, (state, tx) => {
    glossary = Glossary(state.catalog)
    guest = Guest { cpu: new.wanted(state, glossary), model: new.model, started_at: tx.now }
    if pool.start_guest(edit state, new.name, guest) is some(missing) {
      return refusals.not_in_baseline(missing, glossary)
    }

    Created(view_of(new.name, guest, glossary)).respond()
  })
}

fn stop(caller: Staff<Text>, request: Request, name: Str) -> Response {
  database.write(request, caller, (state, _) => {
    pool.stop_guest(edit state, name)
    http.empty(204)
  })
}
