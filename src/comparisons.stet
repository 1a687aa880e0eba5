// The routes that show the baseline and admit a host.
import error
import json { Json }
import server/http { Request, Response, Staff }
import server/verbs { Verbs }
import ./catalog { Glossary }
import ./cpu { Cpu }
import ./pool
import ./reports { Mask }
import ./state { database }

pub fn add_routes(edit router: http.Router<Text>) {
  router.read("GET /baseline", show_baseline)
  router.write("POST /hosts/:name/admit", admit)
}

data CpuView is Json { leaves: Map<Text, Mask>, limits: Map<Text, u32>, features: List<Text> }

fn view_of(source: Cpu, glossary: Glossary) -> CpuView {
  report = reports.of(source)
  CpuView {
    leaves: report.leaves,
    limits: report.limits,
    features: glossary.names_of(source.features),
  }
}

fn show_baseline(_: Staff<Text>, request: Request) -> CpuView {
  database.read(request, state => view_of(state.baseline(), Glossary(state.catalog)))
}

fn admit(caller: Staff<Text>, request: Request, name: Str) -> Response {
  database.write(request, caller, (state, _) => {
    if not pool.admit(edit state, name).stranded.is_empty() {
      fail error.conflict(
        "The host lacks features that running guests use.",
        code: "would_strand_guests",
      )
    }

    http.json_of(200, view_of(state.baseline(), Glossary(state.catalog)))
  })
}
