// What operators configure: which leaves and limits exist, and which features require others.
import error
import json { Json }
import ./cpu { Bit, Cpu, Feature, Features }
import ./names { Name, shortened }

pub data Catalog {
  leaves: Map<Name, Leaf> = Map(),
  limits: Map<Name, Limit> = Map(),
  dependencies: List<Dependency> = [],
}

// `features` gives names to bits. A leaf with a `needs` is empty on a host whose limit is lower.
pub data Leaf is Json { features: Map<Name, Bit> = Map(), needs: Threshold? = none }
pub data Threshold { limit: Name, at_least: u32 }

// `max` is the highest value that an agent may report.
pub data Limit is Json { max: u32? = none }

pub data Dependency { feature: Feature, requires: Feature }

// `field` is where the name was in the request.
pub fn Catalog.check_limit(self, name: Str, field: Str) {
  if not @limits.has(name) {
    refusal = error.bad_request("No such limit is configured.", code: "unknown_limit")
    fail error.with_field(refusal, field)
  }
}

// The processor that a new guest's or model's `features` and `limits` ask for.
pub fn Catalog.cpu_of(
  self,
  features: List<Text>?,
  limits: Map<Text, u32>?,
  glossary: Glossary,
) -> Cpu {
  var wanted = Cpu { limits: limits else Map() }
  for at, name in error.check_field("features", features, "is needed") {
    wanted.features.add(glossary.feature(name, "features[{at}]"))
  }

  for name, _ in wanted.limits { @check_limit(name, "limits.{shortened(name)}") }
  wanted
}

// A feature is shown by the name that the catalog gives its bit, or else as "leaf:bit".
pub spec fn Catalog.is_name_of(self, name: Text, feature: Feature) -> Bool {
  @gives_name(name, feature)
    or (not @has_name_for(feature)
      and name.bytes == feature.leaf.bytes + [':'] + signed_decimal(feature.bit))
}

pub spec fn Catalog.are_names_of(self, names: [Text], features: [Feature]) -> Bool {
  names.size == features.size and every at, name in names { @is_name_of(name, features[at]) }
}

pub spec fn Catalog.gives_name(self, name: Text, feature: Feature) -> Bool {
  @leaves.get(feature.leaf) is some(leaf) and leaf.features.get(name) == feature.bit
}

spec fn Catalog.has_name_for(self, feature: Feature) -> Bool {
  any name: Text { @gives_name(name, feature) }
}

// A name that a new catalog gives to another bit, and the bit that had it.
pub data Move { name: Text, feature: Feature }

pub spec fn Move.is_between(self, earlier: Catalog, later: Catalog) -> Bool {
  earlier.gives_name(@name, @feature)
    and any other: Feature { other != @feature and later.gives_name(@name, other) }
}

pub fn Catalog.moves_to(self, later: Catalog) -> List<Move> {
  claim every move: Move { result.has(move) == move.is_between(self, later) }

  var moves = List<Move>()
  for leaf_name, leaf in @leaves {
    invariant every move: Move {
      moves.has(move) == (move.is_between(self, later) and not _rest.has(move.feature.leaf))
    }

    spec earlier = moves
    for name, bit in leaf.features {
      invariant every move: Move {
        moves.has(move)
          == (earlier.has(move)
            or (move.is_between(self, later)
              and move.feature.leaf == leaf_name
              and not _rest.has(move.name)))
      }

      feature = Feature { leaf: leaf_name, bit }
      if later.gives_name_elsewhere(name, feature) { moves.push(Move { name, feature }) }
    }
  }

  moves
}

fn Catalog.gives_name_elsewhere(self, name: Str, feature: Feature) -> Bool {
  claim result == any other: Feature { other != feature and @gives_name(name, other) }

  for leaf_name, leaf in @leaves {
    bit = leaf.features.get(name) else continue
    prove @gives_name(name, Feature { leaf: leaf_name, bit })
    if leaf_name != feature.leaf or bit != feature.bit { return true }
  }

  false
}

// Translates between features and what people call them. Any bit of a configured leaf can be
// written as "leaf:bit", and that's how it's shown if it has no name.
pub type Glossary { features: Map<Text, Feature>, names: Map<Feature, Text> }

pub spec fn Glossary.is_for(self, catalog: Catalog) -> Bool {
  every feature: Feature {
    if @names.get(feature) is some(name) {
      catalog.gives_name(name, feature)
    } else {
      not catalog.has_name_for(feature)
    }
  }
}

pub fn Glossary.new(catalog: Catalog) -> Glossary {
  claim result.is_for(catalog)

  var features = Map<Text, Feature>(), names = Map<Feature, Text>()
  for leaf_name, leaf in catalog.leaves {
    invariant every feature, name in names { catalog.gives_name(name, feature) }
    invariant every feature: Feature, name: Text {
      if catalog.gives_name(name, feature) and not _rest.has(feature.leaf) { names.has(feature) }
    }

    for bit in 0..32 {
      features["{leaf_name}:{bit}"] = Feature { leaf: leaf_name, bit }
    }

    spec earlier = names
    for name, bit in leaf.features {
      invariant every feature, given in names { catalog.gives_name(given, feature) }
      invariant every feature, _ in earlier { names.has(feature) }
      invariant every given, at in leaf.features {
        _rest.has(given) or names.has(Feature { leaf: leaf_name, bit: at })
      }

      features[name] = Feature { leaf: leaf_name, bit }
      names[Feature { leaf: leaf_name, bit }] = name
    }
  }

  Glossary { features, names }
}

pub fn Glossary.name(self, feature: Feature) -> Text {
  claim every catalog: Catalog {
    if @is_for(catalog) { catalog.is_name_of(result, feature) }
  }

  @names.get(feature) else "{feature.leaf}:{feature.bit}"
}

pub fn Glossary.names_of(self, features: Features) -> List<Text> {
  claim every catalog: Catalog {
    if @is_for(catalog) { catalog.are_names_of(result, features.in_order()) }
  }

  features.list().map(feature => @name(feature))
}

// `field` is where the name was in the request.
pub fn Glossary.feature(self, name: Str, field: Str) -> Feature {
  @features.get(name) else fail error.with_field(
    error.bad_request("No such feature is configured.", code: "unknown_feature"),
    field,
  )
}
