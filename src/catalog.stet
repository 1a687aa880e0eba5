// What operators configure: which leaves and limits exist, and which features require others.
import json { Json }
import ./cpu { Bit, Feature }
import ./names { Name }

pub data Catalog {
  leaves: Map<Name, Leaf> = Map(),
  limits: Map<Name, Limit> = Map(),
  dependencies: List<Dependency> = [],
}

// `features` gives names to bits. A leaf with a `needs` is empty on a host whose limit is lower.
pub data Leaf is Json { features: Map<Name, Bit> = Map(), needs: Threshold? = none }
pub data Threshold { limit: Name, at_least: u32 }

// `max` is the highest value that an agent may report.
pub data Limit is Json { max: u32? = none }

pub data Dependency { feature: Feature, requires: Feature }
