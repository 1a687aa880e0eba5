// The routes that show the baseline, compare a host with it, and admit the host.
import json { Json }
import server/http { Request, Response, Staff }
import server/verbs { Verbs }
import ./catalog { Glossary }
import ./cpu { Cpu }
import ./pool { Outlook }
import ./reports { Mask }
import ./state { database, State }

pub fn add_routes(edit router: http.Router<Text>) {
  router.read("GET /baseline", show_baseline)
  router.read("GET /hosts/:name/comparison", show_comparison)
  router.write("POST /hosts/:name/admit", admit)
}

data CpuView is Json { leaves: Map<Text, Mask>, limits: Map<Text, u32>, features: List<Text> }

fn view_of(source: Cpu, glossary: Glossary) -> CpuView {
  report = reports.of(source)
  CpuView {
    leaves: report.leaves,
    limits: report.limits,
    features: glossary.names_of(source.features),
  }
}

fn show_baseline(_: Staff<Text>, request: Request) -> CpuView {
  database.read(request, state => view_of(state.baseline(), Glossary(state.catalog)))
}

data Comparison is Json {
  admissible: Bool,
  host: CpuView,
  baseline: CpuView,
  new_baseline: CpuView,
  lost_features: List<Text>,
  stranded_guests: List<StrandedGuest>,
}

// Every stranded guest is listed, but with only its first few lost features, or a full pool's
// comparison could take gigabytes.
pub data StrandedGuest { name: Text, lost_features: List<Text>, lost_count: Int }

const max_features_shown = 32

fn comparison_of(state: State, outlook: Outlook) -> Comparison {
  glossary = Glossary(state.catalog)
  Comparison {
    admissible: outlook.stranded.is_empty(),
    host: view_of(outlook.host, glossary),
    baseline: view_of(outlook.before, glossary),
    new_baseline: view_of(outlook.after, glossary),
    lost_features: glossary.names_of(outlook.before.features.without(outlook.after.features)),
    stranded_guests: stranded_guests(state, outlook, glossary),
  }
}

pub fn stranded_guests(state: State, outlook: Outlook, glossary: Glossary) -> List<StrandedGuest> {
  outlook.stranded.map(name => {
    lost = state.guests.read(name, guest => guest.features.without(outlook.after.features))
      else panic("a stranded guest is a running one")
    shown = lost.first(max_features_shown).map(feature => glossary.name(feature))
    StrandedGuest { name, lost_features: shown, lost_count: lost.count() }
  })
}

fn show_comparison(_: Staff<Text>, request: Request, name: Str) -> Comparison {
  database.read(request, state => comparison_of(state, pool.outlook(state, name)))
}

data Refusal is Json { error: Text, message: Text, comparison: Comparison }

fn admit(caller: Staff<Text>, request: Request, name: Str) -> Response {
  database.write(request, caller, (state, _) => {
    outlook = pool.admit(edit state, name)
    comparison = comparison_of(state, outlook)
    if comparison.admissible { return http.json_of(200, comparison) }

    message = "The baseline would lack features that running guests use."
    http.json(409, json.encode(Refusal { error: "would_strand_guests", message, comparison }))
  })
}
