// Why the sizes that are worked out in lanes, and their wrapping sums, are exact.
part of made_up

// The first `count` of a block's sizes have been worked out.
spec fn are_sizes(
  sizes: [[u32; 16]; 2],
  count: Int,
  key: u64,
  first: Int,
  scales: [u8],
  chosen: u32,
) -> Bool {
  count <= block_size and scales.size == block_size and every k in 0..count {
    sizes[k / 16][k % 16] == if has_bit(chosen, k) { size_at(key, first + k, scales[k]) } else { 0 }
  }
}

spec fn product_at(key: u64, number: Int) -> u64 {
  opaque
  product_of(key +% (u64.wrap(number) +% 1) *% golden)
}

proof fn states_go_up_in_steps(key: u64, first: Int, k: Lane32) {
  claim state_at(key, first) +% u64(k) *% golden == key +% (u64.wrap(first + k) +% 1) *% golden
}

proof fn lanes_add_up(before: SizeSum, after: SizeSum, sizes: [[u32; 16]; 2], blocks: Int) {
  require blocks < 0x7fff, before.has_at_most(blocks)
  require every k in 0..16 {
    after.wrapped[k] == before.wrapped[k] +% sizes[0][k] +% sizes[1][k]
      and after.upper[k] == before.upper[k] + (sizes[0][k] >> 16) + (sizes[1][k] >> 16)
  }

  claim after.has_at_most(blocks + 1), after.value() == before.value() + block_total(sizes)

  prove every k in 0..16 { after.lane(k) == before.lane(k) + sizes[0][k] + sizes[1][k] }

  rows_add_up(sizes)
}

proof fn rows_add_up(sizes: [[u32; 16]; 2]) {
  claim block_total(sizes) == range_list(0, 16).sum(k => sizes[0][k] + sizes[1][k])
}
