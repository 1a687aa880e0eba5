// Counts what a group of processors has, so that a question about all of them reads none of them.
import ./cpu { Cpu, Feature, Features, is_subset, is_within }

// Only proofs keep the members, so whoever replaces one has to say what it was.
pub type Tally<K: Key + Copy + Owned> {
  pub readonly members: ProofOnly<SpecMap<K, Cpu>> = proof_only(SpecMap<K, Cpu>()),
  size: Int = 0,
  features: FeatureCounts = FeatureCounts {},
  limits: LimitCounts = LimitCounts {},
}

pub spec fn Tally.adds_up(self) -> Bool {
  opaque
  @size == @members.size()
    and (every feature: Feature {
      @features.having(feature) == @count(member => member.features.has(feature))
    })
    and (every name: Text {
      @limits.giving(name) == @count(member => member.limits.has(name))
    })
    and every name: Text, value: u32 {
      @limits.having(name, value) == @count(member => member.limits.get(name) == value)
    }
}

spec fn Tally.count(self, test: fn(Cpu) -> Bool) -> Int {
  @members.entry_list().count(member => test(member.value))
}

pub spec fn Tally.every_member(self, test: fn(Cpu) -> Bool) -> Bool {
  every key: K {
    if @members.get(key) is some(member) { test(member) }
  }
}

pub fn Tally.new<K: Key + Copy + Owned>() -> Tally<K> {
  claim result.adds_up() and every key: K { result.members.get(key) is none }

  Tally<K> {}
}

pub fn Tally.add(edit self, key: K, member: Cpu) {
  claim identical(@members, (old @members).with_entry(key, member))
  claim if (old self).adds_up() and not (old @members).has(key) { @adds_up() }

  @members = proof_only(@members.with_entry(key, member))
  @size += 1
  @features.count(member.features, 1)
  @limits.count(member.limits, 1)
}

pub fn Tally.remove(edit self, key: K, member: Cpu) {
  claim identical(@members, (old @members).without(key))
  claim if (old self).adds_up() and identical((old @members).get(key), some(member)) { @adds_up() }

  @members = proof_only(@members.without(key))
  @size -= 1
  @features.count(member.features, -1)
  @limits.count(member.limits, -1)
}

// The features that every member has, and the lowest of each limit. It's none with no members.
pub fn Tally.shared(self) -> Cpu? {
  claim if @adds_up() { (result is none) == @every_member(_ => false) }
  claim if @adds_up() and result is some(common) {
    every feature: Feature {
      common.features.has(feature) == @every_member(member => member.features.has(feature))
    }
  }

  claim if @adds_up() and result is some(common) {
    every name: Text {
      @every_member(member => common.limit(name) <= member.limit(name))
        and not @every_member(member => common.limit(name) < member.limit(name))
    }
  }

  proof {
    if @adds_up() { @counts_describe_members() }
  }

  if @size <= 0 { return none }
  Cpu { features: @features.with_at_least(@size), limits: @limits.lowest(@size) }
}

// The features that any member has, and the highest of each limit.
pub fn Tally.combined(self) -> Cpu {
  claim if @adds_up() {
    every offered: Cpu {
      is_within(result, offered) == @every_member(member => is_within(member, offered))
    }
  }

  claim if @adds_up() {
    every feature: Feature {
      result.features.has(feature) != @every_member(member => not member.features.has(feature))
    }
  }

  proof {
    if @adds_up() { @counts_describe_members() }
  }

  all = Cpu { features: @features.with_at_least(1), limits: @limits.highest() }
  prove if @adds_up() {
    @every_member(member => is_subset(member.features, all.features))
  }

  prove if @adds_up() { @every_member(member => is_within(member, all)) }
  prove if @adds_up() {
    every name: Text {
      if all.limit(name) > 0 {
        not @every_member(member => member.limit(name) < all.limit(name))
      }
    }
  }

  all
}

proof fn Tally.counts_describe_members(self) {
  require @adds_up()
  claim (@size <= 0) == @every_member(_ => false)
  claim every feature: Feature {
    (@features.having(feature) >= 1) != @every_member(member => not member.features.has(feature))
  }

  claim every feature: Feature {
    (@features.having(feature) >= @size) == @every_member(member => member.features.has(feature))
  }

  claim every name: Text {
    (@limits.giving(name) == @size) == @every_member(member => member.limits.has(name))
  }

  claim every name: Text, value: u32 {
    (@limits.having(name, value) == 0) == @every_member(member => member.limits.get(name) != value)
  }

  claim every key: K, name: Text {
    if @members.get(key) is some(member) and member.limits.get(name) is some(value) {
      @limits.having(name, value) != 0
    }
  }
}

// How many members have each bit of each leaf.
type FeatureCounts { leaves: Map<Text, [Int; 32]> = Map() }

spec fn FeatureCounts.having(self, feature: Feature) -> Int {
  if @leaves.get(feature.leaf) is some(counts) { counts[feature.bit] } else { 0 }
}

fn FeatureCounts.count(edit self, features: Features, step: Int) {
  claim every feature: Feature {
    @having(feature) == (old self).having(feature) + if features.has(feature) { step } else { 0 }
  }

  for leaf, mask in features.masks {
    invariant every feature: Feature {
      is_counted = features.has(feature) and not _rest.has(feature.leaf)
      @having(feature) == (old self).having(feature) + if is_counted { step } else { 0 }
    }

    counts = counted(@leaves.get(leaf) else [0; 32], mask, step)
    if counts == [0; 32] { _ = @leaves.swap_remove(leaf) } else { @leaves[leaf] = counts }
  }
}

fn counted(before: [Int; 32], mask: u32, step: Int) -> [Int; 32] {
  claim every bit in 0..32 {
    result[bit] == before[bit] + if has_bit32(mask, bit) { step } else { 0 }
  }

  var counts = before
  for bit in 0..32 {
    if (mask >> bit) & 1 == 1 { counts[bit] += step }
  }

  counts
}

fn FeatureCounts.with_at_least(self, least: Int) -> Features {
  require least > 0
  claim every feature: Feature { result.has(feature) == (@having(feature) >= least) }

  var found = Features {}
  for leaf, counts in @leaves {
    invariant every feature: Feature {
      found.has(feature) == (@having(feature) >= least and not _rest.has(feature.leaf))
    }

    found.set_mask(leaf, bits_with_at_least(counts, least))
  }

  found
}

fn bits_with_at_least(counts: [Int; 32], least: Int) -> u32 {
  claim every bit in 0..32 { has_bit32(result, bit) == (counts[bit] >= least) }

  var mask: u32 = 0
  for bit in 0..32 {
    if counts[bit] >= least { mask |= u32(1) << bit }
  }

  mask
}

// How many members give each limit, and how many have each value of it.
type LimitCounts { limits: Map<Text, ValueCounts> = Map() }

spec fn LimitCounts.giving(self, name: Text) -> Int { @limits.get(name)?.total else 0 }

spec fn LimitCounts.having(self, name: Text, value: u32) -> Int {
  if @limits.get(name) is some(counts) { counts.having(value) } else { 0 }
}

fn LimitCounts.count(edit self, limits: Map<Text, u32>, step: Int) {
  claim every name: Text {
    @giving(name) == (old self).giving(name) + if limits.has(name) { step } else { 0 }
  }

  claim every name: Text, value: u32 {
    @having(name, value)
      == (old self).having(name, value) + if limits.get(name) == value { step } else { 0 }
  }

  for name, value in limits {
    invariant every other: Text {
      is_counted = limits.has(other) and not _rest.has(other)
      @giving(other) == (old self).giving(other) + if is_counted { step } else { 0 }
    }

    invariant every other: Text, at: u32 {
      is_counted = limits.get(other) == at and not _rest.has(other)
      @having(other, at) == (old self).having(other, at) + if is_counted { step } else { 0 }
    }

    edit counts = @limits.get_or_insert_by(name, () => ValueCounts {})
    counts.count(value, step)
    if counts.total == 0 and counts.buckets.is_empty() { _ = @limits.swap_remove(name) }
  }
}

// A limit that some of the members don't give is left out, and so counts as 0.
fn LimitCounts.lowest(self, size: Int) -> Map<Text, u32> {
  require size > 0
  claim every name, value in result { @giving(name) == size and @having(name, value) != 0 }
  claim every name: Text, value: u32 {
    if @giving(name) == size and @having(name, value) != 0 {
      result.get(name) is some(found) and found <= value
    }
  }

  var found = Map<Text, u32>()
  for name, counts in @limits {
    if counts.total == size and counts.lowest() is some(value) { found[name] = value }
  }

  found
}

fn LimitCounts.highest(self) -> Map<Text, u32> {
  claim every name, value in result { @having(name, value) != 0 }
  claim every name: Text, value: u32 {
    if @having(name, value) != 0 { result.get(name) is some(found) and found >= value }
  }

  var found = Map<Text, u32>()
  for name, counts in @limits {
    if counts.highest() is some(value) { found[name] = value }
  }

  found
}

// Every member may have a value of its own, and each change to the store copies the tally. So the
// values are spread over buckets, and only the one that changes is copied or searched.
type ValueCounts { total: Int = 0, buckets: Map<u32, Bucket> = Map() }
  claim every key, bucket in @buckets {
    every value, _ in bucket.counts.value { bucket_for(value) == key }
  }

// A prime also spreads values that are all round numbers.
fn bucket_for(value: u32) -> u32 { value % 61 }

spec fn ValueCounts.having(self, value: u32) -> Int {
  if @buckets.get(bucket_for(value)) is some(bucket) {
    bucket.counts.value.get(value) else 0
  } else {
    0
  }
}

fn ValueCounts.count(edit self, value: u32, step: Int) {
  claim @total == old @total + step
  claim every other: u32 {
    @having(other) == (old self).having(other) + if other == value { step } else { 0 }
  }

  @total += step
  key = bucket_for(value)
  var counts = if @buckets.swap_remove(key) is some(bucket) {
    bucket.counts.into_owned()
  } else {
    Map<u32, NonZero>()
  }

  count = Int(counts.get(value) else 0) + step
  if count == 0 { _ = counts.swap_remove(value) } else { counts[value] = count }
  if not counts.is_empty() { @buckets[key] = Bucket(counts) }
}

fn ValueCounts.lowest(self) -> u32? {
  claim if result is some(found) { @having(found) != 0 }
  claim every value: u32 {
    if @having(value) != 0 { result is some(found) and found <= value }
  }

  @buckets.map((_, bucket) => bucket.lowest).min()
}

fn ValueCounts.highest(self) -> u32? {
  claim if result is some(found) { @having(found) != 0 }
  claim every value: u32 {
    if @having(value) != 0 { result is some(found) and found >= value }
  }

  @buckets.map((_, bucket) => bucket.highest).max()
}

type Bucket { counts: Frozen<Map<u32, NonZero>>, lowest: u32, highest: u32 }
  claim @counts.has(@lowest) and @counts.has(@highest)
  claim every value, _ in @counts.value { @lowest <= value <= @highest }

type NonZero = Int where it != 0

fn Bucket.new(take counts: Map<u32, NonZero>) -> Bucket {
  require counts.size > 0
  claim identical(result.counts.value, old counts)

  var lowest = counts.key_at(0), highest = counts.key_at(0)
  for value, _ in counts {
    (lowest, highest) = (min(lowest, value), max(highest, value))
  }

  Bucket { counts: Frozen.of(counts), lowest, highest }
}
