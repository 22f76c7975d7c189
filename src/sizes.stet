// Works out the sizes of the made-up disk's files 16 at a time. `Disk.size_of` is the plain
// version.
part of made_up

// Names are read in blocks, whose first name's number is a multiple of this.
const block_size = 32

// `mix` in pieces. Its first step needs only an addition to go from one number to the next, and its
// last, which is left out here, doesn't change the top 31 bits.
const golden: u64 = 0x9e37_79b9_7f4a_7c15

inline fn state_at(key: u64, number: Int) -> u64 { key +% (u64.wrap(number) +% 1) *% golden }

inline fn half_scramble(state: u64) -> u64 {
  bits = (state ^ (state >> 30)) *% 0xbf58_476d_1ce4_e5b9
  (bits ^ (bits >> 27)) *% 0x94d0_49bb_1331_11eb
}

inline fn states_from(key: u64, first: Int) -> [u64; 16] {
  var states = [u64(0); 16]
  for k in 0..16 { states[k] = state_at(key, first) +% u64(k) *% golden }
  states
}

// A rotation puts the top 8 bits just below a leading 1, and doubles them, in one instruction.
inline fn size_from(state: u64, scale: u8) -> u32 {
  bits = half_scramble(state)
  doublings = (u32.wrap(bits ^ (bits >> 31)) | 1 << 12).trailing_zeros()
  (u32.wrap(bits >> 32) & 0xff00_0000 | 1).rotate_left(doublings + scale)
}

// A sum of up to a million sizes, in 32-bit lanes. `upper` adds up their upper halves exactly, and
// `wrapped` has the rest.
data SizeSum { wrapped: [u32; 16] = [0; 16], upper: [u32; 16] = [0; 16] }

inline fn SizeSum.add(edit self, lane: Lane16, size: u32) {
  @wrapped[lane] = @wrapped[lane] +% size
  @upper[lane] = @upper[lane] +% (size >> 16)
}

// Adds the sizes of those of the 32 identities from `first` on that have a bit set in `chosen`.
inline fn SizeSum.add_block(edit self, key: u64, first: Int, scales: [u8], chosen: u32) {
  require scales.size == block_size

  for half in 0..2 {
    states = states_from(key, first + 16 * half)
    for k in 0..16 {
      size = size_from(states[k], scales[16 * half + k])
      @add(k, if chosen & u32(1) << (16 * half + k) != 0 { size } else { 0 })
    }
  }
}

inline fn SizeSum.total(self) -> Int {
  var total = 0
  for k in 0..16 {
    total += (Int(@upper[k]) << 16) + Int(@wrapped[k] -% (@upper[k] <<% 16))
  }

  total
}
