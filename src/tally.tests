// Few leaves, limits and values, so that members often have the same ones. Two share a bucket.
type Few = Int where 0 <= it < 3
const values: [u32; 3] = [0, 61, 0xffff_ffff]

data Drawn { masks: List<(Few, u32)>, limits: List<(Few, Few)> }

fn Drawn.cpu(self) -> Cpu {
  Cpu {
    features: Features { masks: Map.of(@masks, ((leaf, mask)) => ("leaf{leaf}", mask)) },
    limits: Map.of(@limits, ((limit, value)) => ("limit{limit}", values[value])),
  }
}

fn expect_true_of(tally: Tally<Int>, members: [Cpu]) {
  all = tally.combined()
  common = tally.shared() else {
    expect members.is_empty() and all == Cpu {}
    return
  }

  for n in 0..3 {
    var in_every = u32.max_value(), in_any: u32 = 0
    for member in members {
      in_every &= member.features.mask("leaf{n}")
      in_any |= member.features.mask("leaf{n}")
    }

    expect common.features.mask("leaf{n}") == in_every and all.features.mask("leaf{n}") == in_any
    given = members.map(member => member.limit("limit{n}"))
    expect given.min() == common.limit("limit{n}") and given.max() == all.limit("limit{n}")
  }
}

test "a tally follows its members as they come and go, and a copy stays as it was" (
  steps: List<(Few, Drawn?)>,
) {
  var tally = Tally.new<Int>(), members = Map<Int, Cpu>()
  for (key, drawn) in steps {
    (earlier, earlier_members) = (copy tally, members.values())
    if members.swap_remove(key) is some(member) { tally.remove(key, member) }
    if drawn is some(next) {
      members[key] = next.cpu()
      tally.add(key, next.cpu())
    }

    expect_true_of(tally, members.values())
    expect_true_of(earlier, earlier_members)
  }
}
