// Works out the baseline: the processor that a group of hosts can all stand in for.
import ./catalog { Catalog, Dependency, Leaf }
import ./cpu { Cpu, Feature, Features, are_alike, is_subset, is_within }

// With no hosts, the baseline has no features and no limits.
pub fn of(catalog: Catalog, hosts: [Cpu]) -> Cpu {
  claim is_baseline(result, catalog, hosts)

  if hosts.is_empty() { return Cpu {} }

  var limits = Map<Text, u32>()
  for name, _ in catalog.limits { limits[name] = lowest_limit(hosts, name) }

  features = without_unmet(shared_features(catalog, hosts), catalog.dependencies)
  Cpu { features, limits }
}

pub spec fn is_baseline(common: Cpu, catalog: Catalog, hosts: [Cpu]) -> Bool {
  is_largest_safe_set(common.features, catalog, hosts) and has_lowest_limits(common, catalog, hosts)
}

spec fn has_lowest_limits(common: Cpu, catalog: Catalog, hosts: [Cpu]) -> Bool {
  (every name: Text {
    common.limits.has(name) == (hosts.size > 0 and catalog.limits.has(name))
  })
    and every name, value in common.limits {
      (every host in hosts { value <= host.limit(name) })
        and (any host in hosts { value == host.limit(name) })
    }
}

// Every other safe set is inside this one, so nothing was removed without a reason.
spec fn is_largest_safe_set(features: Features, catalog: Catalog, hosts: [Cpu]) -> Bool {
  is_safe(features, catalog, hosts) and every other: Features {
    if is_safe(other, catalog, hosts) { is_subset(other, features) }
  }
}

spec fn is_safe(features: Features, catalog: Catalog, hosts: [Cpu]) -> Bool {
  meets_dependencies(features, catalog.dependencies) and every feature: Feature {
    if features.has(feature) { is_shared(feature, catalog, hosts) }
  }
}

// Whether this host could be in a pool whose baseline has these features and limits.
pub spec fn supports(host: Cpu, offered: Cpu, catalog: Catalog) -> Bool {
  supports_features(host, offered.features, catalog) and reaches_limits(host, offered, catalog)
}

spec fn supports_features(host: Cpu, features: Features, catalog: Catalog) -> Bool {
  meets_dependencies(features, catalog.dependencies) and every feature: Feature {
    if features.has(feature) {
      catalog.leaves.get(feature.leaf) is some(leaf) and offers(host, leaf, feature)
    }
  }
}

// A limit that isn't configured counts as 0, whatever the host last reported.
spec fn reaches_limits(host: Cpu, wanted: Cpu, catalog: Catalog) -> Bool {
  every name: Text {
    wanted.limit(name) <= if catalog.limits.has(name) { host.limit(name) } else { 0 }
  }
}

// Whether this host could run a guest that uses this processor, whatever else is in the pool.
pub spec fn can_run(host: Cpu, used: Cpu, catalog: Catalog) -> Bool {
  any offered: Cpu {
    is_within(used, offered) and supports(host, offered, catalog)
  }
}

// The baseline is the largest processor that every host supports.
pub proof fn is_most_that_all_support(common: Cpu, catalog: Catalog, hosts: [Cpu]) {
  require is_baseline(common, catalog, hosts) and hosts.size > 0
  claim every host in hosts { supports(host, common, catalog) }
  claim every other: Cpu {
    if (every host in hosts { supports(host, other, catalog) }) { is_within(other, common) }
  }
}

// The baseline depends only on which processors there are, and not on their order or number.
pub proof fn same_hosts_agree(catalog: Catalog, hosts: [Cpu], others: [Cpu], one: Cpu, other: Cpu) {
  require is_baseline(one, catalog, hosts) and is_baseline(other, catalog, others)
  require are_among(hosts, others) and are_among(others, hosts)
  claim are_alike(one, other)

  prove (hosts.size > 0) == (others.size > 0)
  prove is_safe(one.features, catalog, others)
}

pub spec fn are_among(hosts: [Cpu], others: [Cpu]) -> Bool {
  every host in hosts {
    any other in others { identical(host, other) }
  }
}

// Whether the features and the limits that all of one group reach are those that all of the other
// do.
pub spec fn share_the_same(hosts: [Cpu], others: [Cpu]) -> Bool {
  (hosts.size > 0) == (others.size > 0)
    and (every feature: Feature {
      (every host in hosts { host.features.has(feature) })
        == every other in others { other.features.has(feature) }
    })
    and every name: Text, value: Int {
      all_reach(hosts, name, value) == all_reach(others, name, value)
    }
}

spec fn all_reach(hosts: [Cpu], name: Text, value: Int) -> Bool {
  every host in hosts { value <= host.limit(name) }
}

// So one processor can stand in for a whole pool, whichever hosts join it.
pub proof fn what_is_shared_decides(
  common: Cpu,
  catalog: Catalog,
  brief: [Cpu],
  hosts: [Cpu],
  joining: [Cpu],
) {
  require share_the_same(brief, hosts) and is_baseline(common, catalog, brief + joining)
  claim is_baseline(common, catalog, hosts + joining)

  prove share_the_same(brief + joining, hosts + joining)
  prove every _, leaf in catalog.leaves {
    if leaf.needs is some(needs) {
      all_reach(brief + joining, needs.limit, needs.at_least)
        == all_reach(hosts + joining, needs.limit, needs.at_least)
    }
  }

  prove every feature: Feature {
    is_shared(feature, catalog, brief + joining) == is_shared(feature, catalog, hosts + joining)
  }

  prove every name, value in common.limits {
    all_reach(hosts + joining, name, value) and not all_reach(hosts + joining, name, Int(value) + 1)
  }
}

// A host can run just what fits in its own baseline.
pub proof fn own_baseline_decides(host: Cpu, alone: Cpu, catalog: Catalog) {
  require is_baseline(alone, catalog, [host])
  claim every used: Cpu { can_run(host, used, catalog) == is_within(used, alone) }
}

spec fn meets_dependencies(features: Features, dependencies: [Dependency]) -> Bool {
  every rule in dependencies {
    if features.has(rule.feature) { features.has(rule.requires) }
  }
}

spec fn is_shared(feature: Feature, catalog: Catalog, hosts: [Cpu]) -> Bool {
  hosts.size > 0
    and catalog.leaves.get(feature.leaf) is some(leaf)
    and every host in hosts { offers(host, leaf, feature) }
}

spec fn offers(host: Cpu, leaf: Leaf, feature: Feature) -> Bool {
  host.features.has(feature)
    and if leaf.needs is some(needs) { host.limit(needs.limit) >= needs.at_least }
}

// Those of `wanted` that this host offers, whether or not it has their prerequisites.
fn offered_by(host: Cpu, wanted: Features, catalog: Catalog) -> Features {
  claim every feature: Feature {
    result.has(feature) == (wanted.has(feature) and is_shared(feature, catalog, [host]))
  }

  var offered = Features {}
  for name, mask in wanted.masks {
    invariant every feature: Feature {
      offered.has(feature)
        == (wanted.has(feature)
          and is_shared(feature, catalog, [host])
          and not _rest.has(feature.leaf))
    }

    leaf = catalog.leaves.get(name) else continue
    if leaf.needs is some(needs) and host.limit(needs.limit) < needs.at_least { continue }
    offered.set_mask(name, mask & host.features.mask(name))
  }

  offered
}

// The least that a host has to offer to run a guest that uses this processor.
pub fn needs_of(used: Cpu, catalog: Catalog) -> Cpu {
  claim every host: Cpu {
    can_run(host, used, catalog) == supports(host, result, catalog)
  }

  claim meets_dependencies(result.features, catalog.dependencies)

  Cpu { features: with_prerequisites(used.features, catalog.dependencies), limits: used.limits }
}

// `needs` comes from `needs_of`, so this doesn't have to follow the dependencies for each host.
pub fn meets_needs(host: Cpu, needs: Cpu, catalog: Catalog) -> Bool {
  proved require meets_dependencies(needs.features, catalog.dependencies)
  claim result == supports(host, needs, catalog)

  needs.features.fits_in(offered_by(host, needs.features, catalog))
    and needs.limits.all((name, value) => {
      value == 0 or (catalog.limits.has(name) and value <= host.limit(name))
    })
}

fn lowest_limit(hosts: [Cpu], name: Str) -> u32 {
  require hosts.size > 0
  claim every host in hosts { result <= host.limit(name) }
  claim any host in hosts { result == host.limit(name) }

  var lowest = hosts[0].limit(name)
  for host in hosts { lowest = min(lowest, host.limit(name)) }
  lowest
}

fn shared_features(catalog: Catalog, hosts: [Cpu]) -> Features {
  require hosts.size > 0
  claim every feature: Feature { result.has(feature) == is_shared(feature, catalog, hosts) }

  var shared = Features {}
  for name, leaf in catalog.leaves {
    invariant every feature: Feature {
      shared.has(feature) == (is_shared(feature, catalog, hosts) and not _rest.has(feature.leaf))
    }

    shared.set_mask(name, shared_mask(hosts, name, leaf))
  }

  shared
}

fn shared_mask(hosts: [Cpu], name: Str, leaf: Leaf) -> u32 {
  require hosts.size > 0
  claim every feature: Feature {
    if feature.leaf == name {
      has_bit32(result, feature.bit) == every host in hosts { offers(host, leaf, feature) }
    }
  }

  if leaf.needs is some(needs) and lowest_limit(hosts, needs.limit) < needs.at_least { return 0 }

  var mask = u32.max_value()
  for host in hosts { mask &= host.features.mask(name) }
  mask
}

// Removes each feature that lacks a prerequisite, each that requires one of those, and so on.
fn without_unmet(start: Features, dependencies: [Dependency]) -> Features {
  claim terminates
  claim is_subset(result, start) and meets_dependencies(result, dependencies)
  claim every other: Features {
    if is_subset(other, start) and meets_dependencies(other, dependencies) {
      is_subset(other, result)
    }
  }

  unmet = dependencies.filter(rule => is_unmet(rule, start)).map(rule => rule.feature)
  if unmet.is_empty() { return start }

  // A loss spreads along the dependencies as a need does, but the other way.
  reversed = dependencies.map(rule => Dependency { feature: rule.requires, requires: rule.feature })
  seeds = Features.of(unmet)
  lost = with_prerequisites(seeds, reversed)

  prove every other: Features {
    if is_subset(other, start) and meets_dependencies(other, dependencies) {
      is_subset(seeds, lost.without(other))
        and meets_dependencies(lost.without(other), reversed)
        and is_subset(lost, lost.without(other))
    }
  }

  // A baseline is shown with a mask for every configured leaf, even one that's now 0.
  start.without(lost, keeps_empty_leaves: true)
}

// Adds each prerequisite that's missing, and theirs in turn. A rule waits until its feature has
// been added, so a long chain takes one pass, in whichever order it's listed.
fn with_prerequisites(start: Features, dependencies: [Dependency]) -> Features {
  claim terminates
  claim is_subset(start, result) and meets_dependencies(result, dependencies)
  claim every other: Features {
    if is_subset(start, other) and meets_dependencies(other, dependencies) {
      is_subset(result, other)
    }
  }

  var features = copy start
  var due = dependencies.filter(rule => is_unmet(rule, start))
  var waiting = dependencies.group_by(rule => rule.feature)
  while due.pop() is some(rule) {
    decreases (waiting.size, due.size)
    invariant every next in due { dependencies.has(next) and features.has(next.feature) }
    invariant every feature, rules in waiting {
      every next in rules { dependencies.has(next) and next.feature == feature }
    }

    invariant every next in dependencies {
      features.has(next.requires)
        or due.has(next)
        or (not features.has(next.feature)
          and waiting.get(next.feature) is some(rules)
          and rules.has(next))
    }

    features.add(rule.requires)
    if waiting.swap_remove(rule.requires) is some(rules) { due.extend(rules) }
  }

  features
}

fn is_unmet(rule: Dependency, features: Features) -> Bool {
  features.has(rule.feature) and not features.has(rule.requires)
}
