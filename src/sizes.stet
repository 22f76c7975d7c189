// Works out the sizes of the made-up disk's files 16 at a time. `Disk.size_of` is the plain
// version.
part of made_up

// Names are read in blocks, whose first name's number is a multiple of this.
const block_size = 32

// `mix` in pieces: a state, which needs only an addition to go from one number to the next, two
// multiplications, and a last step that doesn't change the top 31 bits.
const golden: u64 = 0x9e37_79b9_7f4a_7c15

inline fn state_at(key: u64, number: Int) -> u64 { key +% (u64.wrap(number) +% 1) *% golden }
inline fn first_product(state: u64) -> u64 { (state ^ (state >> 30)) *% 0xbf58_476d_1ce4_e5b9 }
inline fn second_product(first: u64) -> u64 { (first ^ (first >> 27)) *% 0x94d0_49bb_1331_11eb }
inline fn product_of(state: u64) -> u64 { second_product(first_product(state)) }

// The low half of what `mix` returns, which takes half as many vectors as all of it.
inline fn low_bits(product: u64) -> u32 {
  claim result == u32.wrap(product ^ (product >> 31))

  (low, high) = (u32.wrap(product), u32(product >> 32))
  low ^ (high <<% 1 | low >> 31)
}

// Returns the products of a block's states. A multiplication takes long to finish, so all of the
// first ones are started before any of the second.
inline fn block_products(key: u64, first: Int) -> [[u64; 16]; 2] {
  claim every row in 0..2 {
    every k in 0..16 { result[row][k] == product_at(key, first + 16 * row + k) }
  }

  start = state_at(key, first)
  prove every k in 0..block_size {
    product_of(start +% u64(k) *% golden) == product_at(key, first + k)
  } by {
    states_go_up_in_steps(key, first, k)
  }

  var products = [[u64(0); 16]; 2]
  for row in 0..2 {
    for k in 0..16 {
      products[row][k] = first_product(start +% u64(16 * row + k) *% golden)
    }
  }

  for row in 0..2 {
    for k in 0..16 { products[row][k] = second_product(products[row][k]) }
  }

  products
}

// A rotation puts the top 8 bits just below a leading 1, and doubles them, in one instruction.
inline fn size_from(product: u64, scale: u8) -> u32 {
  claim if 8 <= scale <= 19 { result == scaled_size(product ^ (product >> 31), scale) } by bits

  doublings = (low_bits(product) | 1 << 12).trailing_zeros()
  (u32(product >> 32) & 0xff00_0000 | 1).rotate_left(doublings + scale)
}

inline fn one_size(key: u64, identity: Int, scale: u8) -> u32 {
  claim result == size_at(key, identity, scale)

  size_from(product_of(state_at(key, identity)), scale)
}

// A sum of sizes, in 32-bit lanes. `upper` adds up their upper halves exactly, and
// `wrapped` has the rest.
data SizeSum { wrapped: [u32; 16] = [0; 16], upper: [u32; 16] = [0; 16] }

spec fn SizeSum.lower(self, k: Lane16) -> Int { @wrapped[k] -% (@upper[k] <<% 16) }
spec fn SizeSum.lane(self, k: Lane16) -> Int { @upper[k] * 0x1_0000 + @lower(k) }

spec fn SizeSum.value(self) -> Int {
  opaque
  range_list(0, 16).sum(k => @lane(k))
}

// Its lower halves are no larger than those of so many blocks can be.
spec fn SizeSum.has_at_most(self, blocks: Int) -> Bool {
  every k in 0..16 { @lower(k) <= blocks * 0x2_0000 }
}

spec fn block_total(sizes: [[u32; 16]; 2]) -> Int {
  opaque
  range_list(0, block_size).sum(k => sizes[k / 16][k % 16])
}

spec fn chosen_bytes(key: u64, first: Int, scales: [u8], chosen: u32) -> Int {
  opaque
  range_list(0, block_size)
    .sum(k => if has_bit(chosen, k) { size_at(key, first + k, scales.get(k) else 0) } else { 0 })
}

// Returns the sizes of the 32 identities from `first` on, or 0 for those with no bit in `chosen`.
inline fn block_sizes(key: u64, first: Int, scales: [u8], chosen: u32) -> [[u32; 16]; 2] {
  require scales.size == block_size
  claim block_total(result) == chosen_bytes(key, first, scales, chosen)

  products = block_products(key, first)
  var sizes = [[u32(0); 16]; 2]
  for row in 0..2 {
    invariant are_sizes(sizes, 16 * row, key, first, scales, chosen)

    for k in 0..16 {
      invariant are_sizes(sizes, 16 * row + k, key, first, scales, chosen)

      size = size_from(products[row][k], scales[16 * row + k])
      prove size == size_at(key, first + 16 * row + k, scales[16 * row + k])
      sizes[row][k] = if chosen & u32(1) << (16 * row + k) != 0 { size } else { 0 }
    }
  }

  sizes
}

inline fn SizeSum.add(edit self, sizes: [[u32; 16]; 2]) {
  require every k in 0..16 { @upper[k] <= 1 << 31 }
  claim every k in 0..16 { @upper[k] <= old @upper[k] + 0x2_0000 }

  // Wrapping loses nothing, in sums of up to 32,767 blocks.
  claim every blocks in 0..0x7fff {
    if (old self).has_at_most(blocks) {
      @has_at_most(blocks + 1) and @value() == (old self).value() + block_total(sizes)
    }
  } by {
    lanes_add_up(old self, self, sizes, blocks)
  }

  for k in 0..16 {
    @wrapped[k] = @wrapped[k] +% sizes[0][k] +% sizes[1][k]
    @upper[k] += (sizes[0][k] >> 16) + (sizes[1][k] >> 16)
  }
}

inline fn SizeSum.total(self) -> Int {
  claim result == @value()

  var total = 0
  for k in 0..16 {
    total += (Int(@upper[k]) << 16) + Int(@wrapped[k] -% (@upper[k] <<% 16))
  }

  total
}

// What the bulk reads take a file's size to be.
spec fn size_at(key: u64, identity: Int, scale: u8) -> Int {
  opaque
  size_from(product_at(key, identity), scale)
}

pub proof fn bulk_sizes_are_the_plain_ones(disk: Disk, identity: Size, topic: Topic) {
  claim disk.size_of(identity, topic) == size_at(disk.key, identity, topic.scale)
}
