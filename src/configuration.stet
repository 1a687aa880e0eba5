// The routes by which operators read and replace the catalog.
import error
import json { Json }
import server/http { Request, Response, Staff }
import server/verbs { Verbs }
import ./catalog { Catalog, Dependency, Glossary, Leaf, Limit }
import ./names { Name }
import ./pool
import ./refusals
import ./state { database }

pub fn add_routes(edit router: http.Router<Text>) {
  router.read("GET /catalog", show)
  router.write("PUT /catalog", configure)
}

// The catalog as operators write it, with features called by their names.
data Document is Json {
  leaves: Leaves,
  limits: Limits = Map(),
  dependencies: NamedDependencies = [],
}

type Leaves = Map<Name, Leaf> where it.size <= 64, "can have at most 64 leaves"
type Limits = Map<Name, Limit> where it.size <= 64, "can have at most 64 limits"
type NamedDependencies = List<NamedDependency> where it.size <= 1_000, "can have at most 1,000"
data NamedDependency { feature: Text, requires: Text }

fn show(_: Staff<Text>, request: Request) -> Document {
  database.read(request, state => document_of(state.catalog))
}

fn configure(caller: Staff<Text>, request: Request, document: Document) -> Response {
  new_catalog = document.to_catalog()
  database.write(request, caller, (state, _) => {
    match pool.configure(edit state, new_catalog) {
      none => http.json_of(200, document_of(new_catalog))
      some(:would_strand(stranded)) => refusals.catalog_would_strand(stranded)
      some(:feature_in_use(in_use)) => refusals.feature_in_use(in_use)
    }
  })
}

fn document_of(source: Catalog) -> Document {
  glossary = Glossary(source)
  dependencies = source.dependencies.map(rule => NamedDependency {
    feature: glossary.name(rule.feature),
    requires: glossary.name(rule.requires),
  })

  Document { leaves: source.leaves, limits: source.limits, dependencies }
}

fn Document.to_catalog(self) -> Catalog {
  @check_feature_names()
  var built = Catalog { leaves: @leaves, limits: @limits }
  for name, leaf in @leaves {
    if leaf.needs is some(needs) { built.check_limit(needs.limit, "leaves.{name}.needs.limit") }
  }

  glossary = Glossary(built)
  for at, rule in @dependencies {
    built.dependencies.push(Dependency {
      feature: glossary.feature(rule.feature, "dependencies[{at}].feature"),
      requires: glossary.feature(rule.requires, "dependencies[{at}].requires"),
    })
  }

  built
}

fn Document.check_feature_names(self) {
  var used_names = Set<Text>()
  for leaf_name, leaf in @leaves {
    var used_bits = Set<Int>()
    for name, bit in leaf.features {
      if not used_names.add(name) or not used_bits.add(bit) {
        refusal =
          error.bad_request("That name or that bit is used twice.", code: "duplicate_feature")
        fail error.with_field(refusal, "leaves.{leaf_name}.features.{name}")
      }
    }
  }
}
