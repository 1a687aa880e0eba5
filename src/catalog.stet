// What operators configure: which leaves and limits exist, and which features require others.
import error
import json { Json }
import ./cpu { Bit, Feature, Features }
import ./names { Name }

pub data Catalog {
  leaves: Map<Name, Leaf> = Map(),
  limits: Map<Name, Limit> = Map(),
  dependencies: List<Dependency> = [],
}

// `features` gives names to bits. A leaf with a `needs` is empty on a host whose limit is lower.
pub data Leaf is Json { features: Map<Name, Bit> = Map(), needs: Threshold? = none }
pub data Threshold { limit: Name, at_least: u32 }

// `max` is the highest value that an agent may report.
pub data Limit is Json { max: u32? = none }

pub data Dependency { feature: Feature, requires: Feature }

// Translates between features and what people call them. Any bit of a configured leaf can be
// written as "leaf:bit", and that's how it's shown if it has no name.
pub type Glossary { features: Map<Text, Feature>, names: Map<Feature, Text> }

pub fn Glossary.new(catalog: Catalog) -> Glossary {
  var features = Map<Text, Feature>(), names = Map<Feature, Text>()
  for leaf_name, leaf in catalog.leaves {
    for bit in 0..32 {
      features["{leaf_name}:{bit}"] = Feature { leaf: leaf_name, bit }
    }

    for name, bit in leaf.features {
      features[name] = Feature { leaf: leaf_name, bit }
      names[Feature { leaf: leaf_name, bit }] = name
    }
  }

  Glossary { features, names }
}

pub fn Glossary.name(self, feature: Feature) -> Text {
  @names.get(feature) else "{feature.leaf}:{feature.bit}"
}

pub fn Glossary.names_of(self, features: Features) -> List<Text> {
  features.list().map(feature => @name(feature))
}

// `field` is where the name was in the request.
pub fn Glossary.feature(self, name: Str, field: Str) -> Feature {
  @features.get(name) else fail error.with_field(
    error.bad_request("No such feature is configured.", code: "unknown_feature"),
    field,
  )
}
