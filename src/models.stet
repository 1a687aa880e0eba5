// The routes by which operators manage CPU models.
import error
import json { Json }
import server/http { Created, Reply, Request, Response, Staff }
import server/verbs { Verbs }
import ./baseline
import ./catalog { Catalog, Glossary }
import ./cpu { Cpu, is_within }
import ./names { Name }
import ./pool
import ./refusals
import ./state { database, max_guests, CpuModel, State }

pub fn add_routes(edit router: http.Router<Text>) {
  router.read("GET /models", list)
  router.read("GET /models/:name", show)
  router.write("POST /models", create)
  router.write("PATCH /models/:name", edit_model)
  router.write("DELETE /models/:name", remove)
}

// `blocked_by` is left out unless one model is asked for by its name.
data ModelView is Json {
  name: Text,
  features: List<Text>,
  limits: Map<Text, u32>,
  held: Bool,
  available: Bool,
  blocked_by: List<Text>? = none,
}

// What it takes to show any model, worked out once for a whole list. `startable` is the most that a
// guest could start with now, or none if no guest could.
data Viewer { glossary: Glossary, startable: Cpu? }

spec fn Viewer.is_for(self, state: State) -> Bool {
  @glossary.is_for(state.catalog) and every used: Cpu {
    (@startable is some(most) and is_within(used, most)) == could_start(state, used)
  }
}

spec fn could_start(state: State, used: Cpu) -> Bool {
  not state.pool_is_empty()
    and state.guests.size() < 20_000
    and state.could_grow_with(used, state.catalog)
}

fn Viewer.new(state: State) -> Viewer {
  claim if state.has_no_stale_tally() { result.is_for(state) }

  has_room = state.has_admitted_host() and state.guests.size() < max_guests
  startable = if has_room { some(state.offer(state.catalog)) } else { none }
  Viewer { glossary: Glossary(state.catalog), startable }
}

spec fn ModelView.shows(self, model: CpuModel, state: State) -> Bool {
  state.catalog.are_names_of(@features, model.cpu.features.in_order())
    and identical(@limits, model.cpu.limits)
    and @held == model.held
    and @available == could_start(state, model.cpu)
}

fn Viewer.view_of(self, name: Str, model: CpuModel) -> ModelView {
  claim result.name == name and every state: State {
    if @is_for(state) { result.shows(model, state) }
  }

  ModelView {
    name,
    features: @glossary.names_of(model.cpu.features),
    limits: model.cpu.limits,
    held: model.held,
    available: @startable is some(most) and model.cpu.fits_in(most),
  }
}

data ModelList is Json { models: List<ModelView> }

fn list(_: Staff<Text>, request: Request) -> ModelList {
  database.read(request, state => {
    viewer = Viewer(state)
    ModelList { models: state.models.all().map(row => viewer.view_of(row.key(), row.value())) }
  })
}

fn show(_: Staff<Text>, request: Request, name: Str) -> ModelView {
  database.read(request, state => details_of(state, name))
}

fn details_of(state: State, name: Str) -> ModelView {
  claim succeeds == state.models.has(name)
  claim if succeeds and state.has_no_stale_tally() {
    state.models.row(name) is some(model)
      and result.shows(model, state)
      and result.blocked_by is some(hosts)
      and every host_name: Text {
        hosts.has(host_name)
          == (state.cpu_in_pool(host_name) is some(host)
            and not baseline.can_run(host, model.cpu, state.catalog))
      }
  }

  model = error.found(state.models.get(name))
  ModelView { ..Viewer(state).view_of(name, model), blocked_by: state.hosts_blocking(model.cpu) }
}

data NewModel is Json {
  name: Name,
  features: List<Text>? = none,
  limits: Map<Text, u32>? = none,
  from_baseline: Bool? = none,
}

// Returns none if the model is to be a copy of what's on offer.
fn NewModel.wanted(self, configured: Catalog, glossary: Glossary) -> Cpu? {
  if @from_baseline != true { return configured.cpu_of(@features, @limits, glossary) }

  if @features is not none or @limits is not none {
    fail error.with_field(error.bad_request("can't go with features or limits"), "from_baseline")
  }

  none
}

fn create(caller: Staff<Text>, request: Request, new: NewModel) -> Response {
  database.write(request, caller, (state, _) => {
    viewer = Viewer(state)
    model = pool.add_model(edit state, new.name, new.wanted(state.catalog, viewer.glossary))
    Created(viewer.view_of(new.name, model)).respond()
  })
}

data ModelChanges is Json { held: Bool }

fn edit_model(caller: Staff<Text>, request: Request, name: Str, changes: ModelChanges) -> Response {
  database.write(request, caller, (state, _) => {
    viewer = Viewer(state)
    if pool.set_held(edit state, name, changes.held) is some(missing) {
      return refusals.not_in_baseline(missing, viewer.glossary)
    }

    http.json_of(200, viewer.view_of(name, error.found(state.models.get(name))))
  })
}

fn remove(caller: Staff<Text>, request: Request, name: Str) -> Response {
  database.write(request, caller, (state, _) => {
    pool.remove_model(edit state, name)
    http.empty(204)
  })
}
