// Lemmas for counting and listing a set of features.
part of cpu

fn bits_below(mask: u32, end: Int) -> u32 {
  require 0 <= end <= 32

  u32.wrap(u64(mask) & ((u64(1) << end) - 1))
}

proof fn counts_bits(leaf: Text, mask: u32, end: Int) {
  require 0 <= end <= 32
  claim features_below(leaf, mask, end).size == bits_below(mask, end).count_ones()

  if end > 0 {
    counts_bits(leaf, mask, end - 1)
    prove bits_below(mask, end).count_ones()
      == bits_below(mask, end - 1).count_ones() + Int(has_bit32(mask, end - 1)) by bits
  }
}

proof fn lower_bits_come_first(leaf: Text, mask: u32, bit: Int, end: Int) {
  require 0 <= bit <= end
  claim features_below(leaf, mask, bit).is_prefix_of(features_below(leaf, mask, end))

  if bit < end { lower_bits_come_first(leaf, mask, bit, end - 1) }
}

proof fn counts_leaves(leaves: [MapEntry<Text, u32>]) {
  claim features_of(leaves).size == leaves.sum(leaf => leaf.value.count_ones())

  if leaves.last() is some(last) {
    counts_leaves(leaves[..leaves.size - 1])
    counts_bits(last.key, last.value, 32)
  }
}
