// What a processor offers: a bit mask of features for each leaf, and a value for each limit.
part proofs/cpu

pub type Bit = Int where 0 <= it < 32

// A feature is identified by its position. Its name in the catalog is only a label.
pub data Feature { leaf: Text, bit: Bit }

// A set of features. A leaf that isn't listed has none.
pub data Features { masks: Map<Text, u32> = Map() }

pub fn Features.mask(self, leaf: Str) -> u32 { @masks.get(leaf) else 0 }

pub fn Features.set_mask(edit self, leaf: Str, mask: u32) {
  claim every feature: Feature {
    @has(feature)
      == if feature.leaf == leaf { has_bit32(mask, feature.bit) } else { (old self).has(feature) }
  }

  @masks[leaf] = mask
}

pub fn Features.has(self, feature: Feature) -> Bool {
  claim result == has_bit32(@mask(feature.leaf), feature.bit)

  (@mask(feature.leaf) >> feature.bit) & 1 == 1
}

pub fn Features.add(edit self, feature: Feature) {
  claim every other: Feature { @has(other) == ((old self).has(other) or other == feature) }

  @set_mask(feature.leaf, @mask(feature.leaf) | (u32(1) << feature.bit))
}

pub fn Features.of(listed: [Feature]) -> Features {
  claim every feature: Feature { result.has(feature) == listed.has(feature) }

  var features = Features {}
  for at, feature in listed {
    invariant every other: Feature { features.has(other) == listed[..at].has(other) }

    features.add(feature)
  }

  features
}

pub fn Features.fits_in(self, offered: Features) -> Bool {
  claim result == is_subset(self, offered)

  for leaf, mask in @masks {
    missing = mask & ~offered.mask(leaf)
    if missing != 0 {
      spec example = Feature { leaf, bit: missing.trailing_zeros() }
      prove @has(example) and not offered.has(example)
      return false
    }
  }

  true
}

// A leaf that has nothing left is dropped unless it's asked for, so that later searches skip it.
pub fn Features.without(self, others: Features, keeps_empty_leaves: Bool = false) -> Features {
  claim is_difference(result, self, others)

  var rest = Features {}
  for leaf, mask in @masks {
    invariant every feature: Feature {
      rest.has(feature)
        == (@has(feature) and not others.has(feature) and not _rest.has(feature.leaf))
    }

    kept = mask & ~others.mask(leaf)
    if kept != 0 or keeps_empty_leaves { rest.set_mask(leaf, kept) }
  }

  rest
}

// This looks up only the leaves of `others`, so pass it the smaller set.
pub fn Features.overlaps(self, others: Features) -> Bool {
  claim result == any feature: Feature { others.has(feature) and @has(feature) }

  for leaf, mask in others.masks {
    both = mask & @mask(leaf)
    if both != 0 {
      spec example = Feature { leaf, bit: both.trailing_zeros() }
      prove @has(example) and others.has(example)
      return true
    }
  }

  false
}

pub fn Features.is_empty(self) -> Bool {
  claim result == every feature: Feature { not @has(feature) }

  @fits_in(Features {})
}

// The features leaf by leaf, from the lowest bit up.
pub spec fn Features.in_order(self) -> [Feature] {
  claim every feature: Feature { result.has(feature) == @has(feature) }

  features_of(@masks.entry_list())
}

spec fn features_of(leaves: [MapEntry<Text, u32>]) -> [Feature] {
  leaves.flat_map(leaf => features_below(leaf.key, leaf.value, 32))
}

spec fn features_below(leaf: Text, mask: u32, end: Int) -> [Feature] {
  claim every feature: Feature {
    result.has(feature)
      == (feature.leaf == leaf and feature.bit < end and has_bit32(mask, feature.bit))
  }

  if end <= 0 { return [] }
  lower = features_below(leaf, mask, end - 1)
  if has_bit32(mask, end - 1) { lower + [Feature { leaf, bit: end - 1 }] } else { lower }
}

pub fn Features.count(self) -> Int {
  claim result == @in_order().size

  proof counts_leaves(@masks.entry_list())
  @masks.values().sum(mask => mask.count_ones())
}

pub fn Features.list(self) -> List<Feature> {
  claim result == @in_order()

  @first(@count())
}

pub fn Features.first(self, wanted: Size) -> List<Feature> {
  claim result.is_prefix_of(@in_order()) and result.size == min(wanted, @in_order().size)

  spec leaves = @masks.entry_list()
  var found = List<Feature>()
  for at in 0..@masks.size {
    invariant found.size <= wanted and found == features_of(leaves[..at])

    leaf = @masks.key_at(at)
    mask = @masks.value_at(at)
    prove features_of(leaves) == features_of(leaves[..at + 1]) + features_of(leaves[at + 1..])
    for bit in 0..32 {
      invariant found == features_of(leaves[..at]) + features_below(leaf, mask, bit)

      proof lower_bits_come_first(leaf, mask, bit, 32)
      if found.size == wanted { return found }
      if (mask >> bit) & 1 == 1 { found.push(Feature { leaf, bit }) }
    }
  }

  found
}

pub spec fn is_subset(part: Features, whole: Features) -> Bool {
  every feature: Feature {
    if part.has(feature) { whole.has(feature) }
  }
}

pub spec fn is_difference(rest: Features, whole: Features, others: Features) -> Bool {
  every feature: Feature {
    rest.has(feature) == (whole.has(feature) and not others.has(feature))
  }
}

// A host's processor, the one that the baseline promises to guests, or the one that a guest uses.
pub data Cpu { features: Features = Features {}, limits: Map<Text, u32> = Map() }

// A limit that was configured after the host last reported counts as 0, which promises nothing.
pub fn Cpu.limit(self, name: Str) -> u32 { @limits.get(name) else 0 }

pub spec fn is_within(part: Cpu, whole: Cpu) -> Bool {
  is_subset(part.features, whole.features)
    and every name: Text { part.limit(name) <= whole.limit(name) }
}

pub spec fn are_alike(one: Cpu, other: Cpu) -> Bool {
  (every feature: Feature { one.features.has(feature) == other.features.has(feature) })
    and every name: Text { one.limits.get(name) == other.limits.get(name) }
}

pub fn Cpu.fits_in(self, offered: Cpu) -> Bool {
  claim result == is_within(self, offered)

  @features.fits_in(offered.features) and @limits.all((name, value) => value <= offered.limit(name))
}

// The names of the limits that are higher here than in `offered`.
pub fn Cpu.limits_above(self, offered: Cpu) -> List<Text> {
  claim are_too_low(result, self, offered)

  var names = List<Text>()
  for name, value in @limits {
    if value > offered.limit(name) { names.push(name) }
  }

  names
}

pub spec fn are_too_low(names: [Text], wanted: Cpu, offered: Cpu) -> Bool {
  every name: Text {
    names.has(name) == (offered.limit(name) < wanted.limit(name))
  }
}

// The features that one processor lacks of another, and the names of its limits that are too low.
pub data Shortfall { features: Features, limits: List<Text> }

pub spec fn Shortfall.is_between(self, wanted: Cpu, offered: Cpu) -> Bool {
  is_difference(@features, wanted.features, offered.features)
    and are_too_low(@limits, wanted, offered)
}

pub fn Cpu.shortfall_in(self, offered: Cpu) -> Shortfall {
  claim result.is_between(self, offered)

  Shortfall { features: @features.without(offered.features), limits: @limits_above(offered) }
}

// Whether this processor has a feature in `lost`, or more than `offered` of a limit in it. This
// looks up only what was lost, which is usually far less than `fits_in` does.
pub fn Cpu.misses(self, lost: Shortfall, offered: Cpu) -> Bool {
  claim result == misses_some(self, lost, offered)

  @features.overlaps(lost.features) or lost.limits.any(name => @limit(name) > offered.limit(name))
}

pub spec fn misses_some(used: Cpu, lost: Shortfall, offered: Cpu) -> Bool {
  (any feature: Feature { lost.features.has(feature) and used.features.has(feature) })
    or any name in lost.limits { used.limit(name) > offered.limit(name) }
}
