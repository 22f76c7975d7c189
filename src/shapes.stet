// Goes through all the folders inside a small one, 16 at a time. `Disk.subfolder` is the plain
// version.
part of made_up

// A folder that has subfolders. `first` is its first name, counted from the origin of the span.
data Parent { key: u64, first: u32, names: u32, scale: u32 }

const max_subfolders = 9
const parents_per_round = 56

// This leaves room for the last parent to write a whole row.
const round_size = (parents_per_round * max_subfolders / 16 + 2) * 16

// The subfolders of some parents, side by side.
data Round {
  // These start as states. `multiply` makes them products, and `grow_children` finishes the keys.
  keys: [u64; round_size] = [0; round_size],
  shares: [u64; round_size] = [0; round_size],

  // See `family_of`.
  families: [u32; round_size] = [0; round_size],

  // Where the parent's own files end, and where the child's share ends after that. A child's end is
  // one position later, so that its own position has its start.
  bases: [Offset; round_size] = [0; round_size],
  ends: [Offset; round_size + 1] = [0; round_size + 1],
  names: [u32; round_size] = [0; round_size],

  // The child's first name, and then its scale in the low byte.
  marks: [u32; round_size] = [0; round_size],
  has_subfolders: [u8; round_size / 8 + 8] = [0; round_size / 8 + 8],
}

// A span starts less than a block after its origin.
type Offset = u32 where it <= max_batch + block_size

type RoundCount = Int where 0 <= it <= round_size - 16

// Packs what a child needs to know of its parent. Its slot goes in the low four bits.
inline fn family_of(names_to_share: u32, scale: u32, subfolders: u32) -> u32 {
  names_to_share << 15 | scale << 8 | (subfolders - 2) << 4
}

// Returns how many folders are inside the folder, and may set `reader.scales` for its span. If it
// heeds locks, it gives up on meeting a folder that may be locked.
simd fn Disk.trace_shape(
  self,
  edit reader: Reader,
  folder: Folder,
  heeds_locks: Bool,
  sets_scales: Bool,
) -> Size? {
  require folder.subfolders > 0, folder.names <= max_batch

  span = folder.span()
  first = u32(span.start - span.origin())
  if sets_scales {
    reader.set_scales(span, 0)
    reader.scales[first] = folder.topic.scale
  }

  edit scales = reader.scales[..]
  edit parents = reader.parents
  edit round = reader.round
  parents.clear()
  parents.push(Parent {
    key: folder.key,
    first,
    names: u32(folder.names),
    scale: folder.topic.scale,
  })

  var inside = 0
  while not parents.is_empty() {
    waiting = max(parents.size - parents_per_round, 0)
    count = round.spread(parents[waiting..])
    parents.truncate(waiting)
    round.multiply(count)
    round.divide_names(count)
    round.grow_children(count)
    if heeds_locks and round.may_have_lock(count, span.origin(), @names) { return none }

    // An empty folder's mark is overwritten by the next one's, and a last subfolder is never empty.
    if sets_scales {
      for mark in round.marks[..count] { scales[mark >> 8] = u8.wrap(mark) }
    }

    round.add_parents(count, edit parents)
    inside += count
  }

  if sets_scales { fill_forward(edit scales) }
  inside
}

// Gives each child a position, and returns how many there are. A parent writes whole rows, and the
// next one overwrites what's left over.
inline fn Round.spread(edit self, parents: [Parent]) -> RoundCount {
  var at: RoundCount = 0
  for Parent { key, first, names, scale } in parents {
    files = 1 + u32(key & 15)
    subfolders = 2 + u32(key >> 4 & 7)
    family = family_of(names - files, scale, subfolders)
    base = first + files
    for k in 0..8 { @keys[at + k] = state_at(key, k) }
    @keys[at + 8] = state_at(key, 8)
    for k in 0..8 { @shares[at + k] = state_at(key, -(k + 1)) }
    for k in 0..16 { @families[at + k] = family | u32(k) }
    for k in 0..16 { @bases[at + k] = base }
    at += subfolders
  }

  // The last row is filled up with folders that have no names.
  for k in 0..16 { @families[at + k] = 0 }
  at
}

inline fn Round.multiply(edit self, count: RoundCount) {
  for at in 0..count by 16 {
    var keys = [u64(0); 16], shares = [u64(0); 16]
    for k in 0..16 { keys[k] = first_product(@keys[at + k]) }
    for k in 0..16 { shares[k] = first_product(@shares[at + k]) }
    for k in 0..16 { @keys[at + k] = second_product(keys[k]) }
    for k in 0..16 { @shares[at + k] = second_product(shares[k]) }
  }
}

// With at most `max_batch` names, the dividend fits in an F32's 24 bits, and so the quotient is
// never rounded up to a whole number.
inline fn Round.divide_names(edit self, count: RoundCount) {
  for at in 0..count by 16 {
    for k in 0..16 {
      family = @families[at + k]
      (index, subfolders) = ((family & 15) + 1, (family >> 4 & 7) + 2)
      point = min(16 * index + (low_bits(@shares[at + k]) & 15), 16 * subfolders)
      dividend = ((family >> 15) * (point * point)) >> 8
      share = F32(i32(dividend)) / (F32(i32(subfolders)) * F32(i32(subfolders)))
      @ends[at + k + 1] = u32(share.to_int_clamped(0, max_batch))
    }
  }
}

inline fn Round.grow_children(edit self, count: RoundCount) {
  for at in 0..count by 16 {
    var low_keys = [u32(0); 16], names = [u32(0); 16]
    for k in 0..16 { low_keys[k] = low_bits(@keys[at + k]) }
    for k in 0..16 { @keys[at + k] ^= @keys[at + k] >> 31 }
    for k in 0..16 {
      (family, key, earlier_end) = (@families[at + k], low_keys[k], @ends[at + k])
      start = if family & 15 == 0 { 0 } else { earlier_end }
      new_scale = topic_scales[key >> 25 & 7]
      scale = if key & 1 << 24 == 0 { family >> 8 & 31 } else { new_scale }
      names[k] = @ends[at + k + 1] - start
      @names[at + k] = names[k]
      @marks[at + k] = (@bases[at + k] + start) << 8 | scale
    }

    has_subfolders = masks.bitmask_x16(k => {
      (names[k] > 16 + (low_keys[k] >> 8 & 63)) & (low_keys[k] & 63 << 16 != 0)
    })

    @has_subfolders.store_le16(at / 8, has_subfolders)
  }
}

// This rounds the disk's size down to a power of two, so that a shift can stand for the plain
// version's multiplication. That makes it say yes up to twice as often, but it misses no lock.
inline fn Round.may_have_lock(
  self,
  count: RoundCount,
  origin: Size,
  disk_names: NameCount,
) -> Bool {
  var found: u16 = 0
  for at in 0..count by 16 {
    var draws = [u32(0); 16]
    for k in 0..16 {
      product = product_of(state_at(@keys[at + k], origin + (@marks[at + k] >> 8)))
      draws[k] = lock_draw(product, disk_names)
    }

    found |= masks.bitmask_x16(k => draws[k] < @names[at + k])
  }

  found != 0
}

// A folder is locked if its plain draw is less than its number of names.
inline fn lock_draw(product: u64, disk_names: NameCount) -> u32 {
  claim result <= (product ^ (product >> 31)).mul_high(u64(disk_names))

  width = u32(disk_names | 1).bit_width()
  proof if disk_names > 0 {
    spec bits = product ^ (product >> 31)
    prove u32(product >> 32) >> 1 >> (32 - width) == bits.mul_high(u64(1) << (width - 1))

    prove u64(1) << (width - 1) <= disk_names
  }

  u32(product >> 32) >> 1 >> (32 - width)
}

inline fn Round.add_parents(self, count: RoundCount, edit parents: List<Parent>) {
  for at in 0..count by 64 {
    var chosen = @has_subfolders.load_le64(at / 8) & bits_below(count - at)
    while chosen != 0 {
      child = at + masks.first_set_bit(chosen)
      chosen = masks.clear_first_set_bit(chosen)
      mark = @marks[child]
      parents.push(Parent {
        key: @keys[child],
        first: mark >> 8,
        names: @names[child],
        scale: mark & 31,
      })
    }
  }
}

// Replaces each 0 with the last byte before it that isn't 0.
inline fn fill_forward(edit bytes: [u8]) {
  var last = [u8(0); 64], at: Size = 0
  while at + 64 <= bytes.size {
    var row = [u8(0); 64]
    for k in 0..64 { row[k] = bytes[at + k] }
    row = filled_from(filled_from(filled_from(row, 1), 2), 4)
    row = filled_from(filled_from(filled_from(row, 8), 16), 32)
    for k in 0..64 {
      row[k] = if row[k] == 0 { last[63] } else { row[k] }
    }

    for k in 0..64 { bytes[at + k] = row[k] }
    last = row
    at += 64
  }
}

inline fn filled_from(row: [u8; 64], distance: Lane64) -> [u8; 64] {
  var filled = [u8(0); 64]
  for k in 0..64 { filled[k] = row[max(k - distance, 0)] }
  for k in 0..64 {
    filled[k] = if row[k] == 0 { filled[k] } else { row[k] }
  }

  filled
}
