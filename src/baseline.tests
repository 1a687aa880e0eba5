import ./catalog { Limit, Threshold }
import ./cpu { Bit }

fn host(basic: u32, extended: u32 = 0, max_leaf: u32 = 7) -> Cpu {
  Cpu {
    features: Features { masks: Map.of_pairs([("basic", basic), ("extended", extended)]) },
    limits: Map.of_pairs([("max_leaf", max_leaf)]),
  }
}

// Each pair is a bit of the leaf "basic", and another that it requires.
fn catalog_with(pairs: [(Bit, Bit)]) -> Catalog {
  extended = Leaf { needs: Threshold { limit: "max_leaf", at_least: 7 } }
  Catalog {
    leaves: Map.of_pairs([("basic", Leaf {}), ("extended", extended)]),
    limits: Map.of_pairs([("max_leaf", Limit {})]),
    dependencies: pairs.map(((bit, required)) => Dependency {
      feature: Feature { leaf: "basic", bit },
      requires: Feature { leaf: "basic", bit: required },
    }),
  }
}

expect of(catalog_with([]), []) == Cpu {}

test "masks are anded leaf by leaf, and a limit is the lowest" {
  hosts = [
    host(0x8000_00ff, 0b0110, 13),
    host(0x8000_0f0f, 0b1100, 7),
    host(0xffff_ffff, 0b0101, 20),
  ]
  expect of(catalog_with([]), hosts) == host(0x8000_000f, 0b0100, 7)
}

test "a leaf is empty if the baseline's limit doesn't reach it" {
  expect of(catalog_with([]), [host(1, 1, 7), host(1, 1, 6)]) == host(1, 0, 6)
}

test "a chain of dependencies falls, in whichever order it's listed" {
  chain = each(catalog_with([(1, 0), (2, 1), (3, 2)]), catalog_with([(3, 2), (2, 1), (1, 0)]))
  expect of(chain, [host(0b11111), host(0b11110)]) == host(0b10000)
}

test "features that require each other stay or go together" {
  cycle = catalog_with([(0, 1), (1, 0), (2, 2)])
  expect of(cycle, [host(0b111)]) == host(0b111)
  expect of(cycle, [host(0b111), host(0b101)]) == host(0b100)
}

type LowBit = Int where 0 <= it < 6

test "the baseline is what the spec's steps give" (
  first: u8,
  others: List<u8>,
  pairs: List<(LowBit, LowBit)>,
) {
  var expected = u32(first)
  for other in others { expected &= u32(other) }
  loop {
    before = expected
    for (bit, required) in pairs {
      if (expected & (u32(1) << required)) == 0 { expected &= ~(u32(1) << bit) }
    }

    if expected == before { break }
  }

  hosts = [host(first)] + others.map(mask => host(mask))
  expect of(catalog_with(pairs.map(((bit, required)) => (Bit(bit), Bit(required)))), hosts)
    == host(expected)
}

test "a guest needs its features' prerequisites, and theirs, and no others" (
  used: u8,
  pairs: List<(LowBit, LowBit)>,
) {
  var expected = u32(used)
  for _ in pairs {
    for (bit, required) in pairs {
      if (expected & (u32(1) << bit)) != 0 { expected |= u32(1) << required }
    }
  }

  configured = catalog_with(pairs.map(((bit, required)) => (Bit(bit), Bit(required))))
  expect needs_of(host(used), configured) == host(expected)
}
