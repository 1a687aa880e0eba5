// The routes that show the baseline, compare a host with it, and admit the host.
import json { Json }
import server/http { Request, Response, Staff }
import server/verbs { Verbs }
import ./catalog { Catalog, Glossary }
import ./cpu { Cpu, Features, are_too_low, is_difference }
import ./pool { Outlook }
import ./refusals
import ./reports { Mask, Report }
import ./state { database, State, changes_only_host, keeps_promises }

// A comparison names each lost limit of each guest, which in a full pool comes to 130 MB of JSON.
pub const route_options = http.Options { memory: 1 << 30, cpu: 5s }

pub fn add_routes(edit router: http.Router<Text>) {
  router.read("GET /baseline", show_baseline)
  router.with(route_options, group => {
    group.read("GET /hosts/:name/comparison", show_comparison)
    group.write("POST /hosts/:name/admit", admit)
  })
}

data CpuView is Json { leaves: Map<Text, Mask>, limits: Map<Text, u32>, features: List<Text> }

spec fn CpuView.shows(self, source: Cpu, catalog: Catalog) -> Bool {
  reports.describes(Report { leaves: @leaves, limits: @limits }, source)
    and catalog.are_names_of(@features, source.features.in_order())
}

fn view_of(source: Cpu, glossary: Glossary) -> CpuView {
  claim every catalog: Catalog {
    if glossary.is_for(catalog) { result.shows(source, catalog) }
  }

  report = reports.of(source)
  CpuView {
    leaves: report.leaves,
    limits: report.limits,
    features: glossary.names_of(source.features),
  }
}

fn show_baseline(_: Staff<Text>, request: Request) -> CpuView {
  database.read(request, state => baseline_view(state))
}

fn baseline_view(state: State) -> CpuView {
  claim result.shows(state.baseline(), state.catalog)

  view_of(state.baseline(), Glossary(state.catalog))
}

data Comparison is Json {
  admissible: Bool,
  host: CpuView,
  baseline: CpuView,
  new_baseline: CpuView,
  lost_features: List<Text>,
  stranded_guests: List<Loss>,
  stranded_models: List<Loss>,
}

// What a stranded guest or model would lose. Every one is listed, but with only its first few lost
// features, or a full pool's comparison could take gigabytes.
pub data Loss { name: Text, lost_features: List<Text>, lost_count: Int, lost_limits: List<Text> }

const max_features_shown = 32

pub spec fn Loss.is_true_of(self, used: Cpu, offered: Cpu, catalog: Catalog) -> Bool {
  are_too_low(@lost_limits, used, offered) and any lost: Features {
    is_difference(lost, used.features, offered.features)
      and @lost_count == lost.in_order().size
      and catalog.are_names_of(@lost_features, lost.in_order()[..min(32, @lost_count)])
  }
}

pub spec fn lists_guests(losses: [Loss], state: State, outlook: Outlook) -> Bool {
  losses.size == outlook.stranded.guests.size and every at, loss in losses {
    loss.name == outlook.stranded.guests[at]
      and state.guests.row(loss.name) is some(guest)
      and loss.is_true_of(guest.cpu, outlook.after, state.catalog)
  }
}

pub spec fn lists_models(losses: [Loss], state: State, outlook: Outlook) -> Bool {
  losses.size == outlook.stranded.models.size and every at, loss in losses {
    loss.name == outlook.stranded.models[at]
      and state.models.row(loss.name) is some(model)
      and loss.is_true_of(model.cpu, outlook.after, state.catalog)
  }
}

spec fn Comparison.shows(self, state: State, outlook: Outlook) -> Bool {
  @admissible == outlook.stranded.is_empty()
    and @host.shows(outlook.host, state.catalog)
    and @baseline.shows(outlook.before, state.catalog)
    and @new_baseline.shows(outlook.after, state.catalog)
    and lists_guests(@stranded_guests, state, outlook)
    and lists_models(@stranded_models, state, outlook)
    and any lost: Features {
      is_difference(lost, outlook.before.features, outlook.after.features)
        and state.catalog.are_names_of(@lost_features, lost.in_order())
    }
}

spec fn Comparison.is_true_of(self, state: State, name: Text) -> Bool {
  any outlook: Outlook { outlook.is_true_of(state, name) and @shows(state, outlook) }
}

fn comparison_of(state: State, outlook: Outlook) -> Comparison {
  claim result.shows(state, outlook)

  glossary = Glossary(state.catalog)
  Comparison {
    admissible: outlook.stranded.is_empty(),
    host: view_of(outlook.host, glossary),
    baseline: view_of(outlook.before, glossary),
    new_baseline: view_of(outlook.after, glossary),
    lost_features: glossary.names_of(outlook.before.features.without(outlook.after.features)),
    stranded_guests: stranded_guests(state, outlook, glossary),
    stranded_models: stranded_models(state, outlook, glossary),
  }
}

pub fn stranded_guests(state: State, outlook: Outlook, glossary: Glossary) -> List<Loss> {
  proved require glossary.is_for(state.catalog)
  claim lists_guests(result, state, outlook)

  outlook.stranded.guests.map(name => {
    state.guests.read(name, guest => loss_of(name, guest.cpu, outlook.after, glossary))
      else panic("a stranded guest is a running one")
  })
}

pub fn stranded_models(state: State, outlook: Outlook, glossary: Glossary) -> List<Loss> {
  proved require glossary.is_for(state.catalog)
  claim lists_models(result, state, outlook)

  outlook.stranded.models.map(name => {
    state.models.read(name, model => loss_of(name, model.cpu, outlook.after, glossary))
      else panic("a stranded model is a saved one")
  })
}

fn loss_of(name: Str, used: Cpu, offered: Cpu, glossary: Glossary) -> Loss {
  claim result.name == name and every catalog: Catalog {
    if glossary.is_for(catalog) { result.is_true_of(used, offered, catalog) }
  }

  lost = used.shortfall_in(offered)
  Loss {
    name,
    lost_features: lost.features.first(max_features_shown).map(feature => glossary.name(feature)),
    lost_count: lost.features.count(),
    lost_limits: lost.limits,
  }
}

// The JSON is written inside the read, where other requests are served meanwhile.
fn show_comparison(_: Staff<Text>, request: Request, name: Str) -> Response {
  database.read(request, state => http.json_of(200, compare(state, name)))
}

fn compare(state: State, name: Str) -> Comparison {
  claim succeeds == pool.has_outlook(state, name)
  claim if succeeds and state.has_no_stale_tally() { result.is_true_of(state, name) }

  comparison_of(state, pool.outlook(state, name))
}

pub data Refusal is Json { error: Text, message: Text, comparison: Comparison }

pub spec fn Refusal.is_true_of(self, state: State, name: Text) -> Bool {
  not @comparison.admissible
    and @comparison.is_true_of(state, name)
    and if @comparison.stranded_guests.is_empty() {
      @error == "would_strand_models"
    } else {
      @error == "would_strand_guests"
    }
}

// Whether a host that would strand a guest or a held model got 409, and any other joined with 200.
pub spec fn answers_joining(before: State, after: State, name: Text, reply: Response) -> Bool {
  keeps_promises(before, after)
    and changes_only_host(before, after, name)
    and if before.has_no_stale_tally() and before.hosts.row(name)?.report is some(report) {
      if before.would_strand_with(report.cpu.value) {
        reply.status == 409 and identical(after, before)
      } else {
        reply.status == 200 and pool.sets_status(before, after, name, :admitted)
      }
    }
}

fn admit(caller: Staff<Text>, request: Request, name: Str) -> Response {
  database.write(request, caller, (state, _) => answer_admission(edit state, name))
}

fn answer_admission(edit state: State, name: Str) -> Response {
  claim succeeds == pool.can_be_admitted(old state, name)
  claim if succeeds { answers_joining(old state, state, name, result) }
  claim if fails { identical(state, old state) }
  claim before http.json_of<Comparison>(_, sent) {
    sent.admissible and if (old state).has_no_stale_tally() { sent.is_true_of(old state, name) }
  }

  claim before json.encode<Refusal>(sent) {
    if (old state).has_no_stale_tally() { sent.is_true_of(old state, name) }
  }

  outlook = pool.admit(edit state, name)
  if not outlook.stranded.is_empty() { return refusal_of(state, outlook) }
  http.json_of(200, comparison_of(state, outlook))
}

// The reply for a host that would strand a guest or a held model.
pub fn refusal_of(state: State, outlook: Outlook) -> Response {
  claim result.status == 409

  http.json(409, json.encode(Refusal {
    error: refusals.stranding_code(outlook.stranded),
    message: "The baseline would lack what running guests or held models need.",
    comparison: comparison_of(state, outlook),
  }))
}
