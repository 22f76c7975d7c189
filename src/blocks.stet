// Reads the names in the homes, the site and the spool, a block at a time. `Disk.linked_file` is
// the plain version, and says which names are linked.
part of made_up

// The names in the 64 blocks that one mask has a bit for.
const mask_span = 64 * block_size

// What `read_blocks` was asked to read.
spec data Reading { disk: Disk, span: Span, scales: List<u8> }

// It starts from all of the span's names, and takes off the linked ones.
type Count = linked_names | unshared_bytes

spec fn Reading.at(self, name: Int, count: Count) -> Int {
  opaque
  if not @span.start <= name < @span.end { return 0 }
  if @disk.is_linked(name) { return Int(count is :linked_names) }
  scale = @scales.get(name - @span.start / block_size * block_size) else 0
  if count is :unshared_bytes { size_at(@disk.key, name, scale) } else { 0 }
}

spec fn Reading.between(self, start: Int, end: Int, count: Count) -> Int {
  opaque
  range_list(start, end).sum(name => @at(name, count))
}

// `scales` has the scale of each name's topic, from the span's origin. Most blocks are simple,
// which means wholly in the span and without links, and those get a loop that has no branches.
simd fn Disk.read_blocks(self, span: Span, owner: Owner, scales: [u8], edit tally: Tally) {
  require span.start <= span.end <= @names, span.end <= @spool_start or @spool_start <= span.start

  // Each name that `linked_file` doesn't link counts as one unshared file, with its own size.
  spec reading = Reading { disk: self, span, scales }
  claim every anyone: Int {
    tally.unshared(anyone, :files) - (old tally).unshared(anyone, :files)
      == if anyone == owner {
        span.end - span.start - reading.between(span.start, span.end, :linked_names)
      } else {
        0
      }
  }

  claim every anyone: Int {
    tally.unshared(anyone, :bytes) - (old tally).unshared(anyone, :bytes)
      == if anyone == owner { reading.between(span.start, span.end, :unshared_bytes) } else { 0 }
  }

  names_before = tally.sums.names
  var bytes = 0, unshared = span.end - span.start
  prove every end: Size, count: Count {
    reading.between(0, end, count) == reading.between(span.start, min(end, span.end), count)
  } by {
    only_the_span_counts(reading, end, count)
  }

  for mask in span.start / mask_span..(span.end + mask_span - 1) / mask_span {
    invariant bytes == reading.between(0, mask * mask_span, :unshared_bytes)
    invariant unshared
      == span.end - span.start - reading.between(0, mask * mask_span, :linked_names)
    invariant tally.has_same_unshared(old tally)

    (linked_names, unshared_bytes) = @read_mask(span, mask * mask_span, owner, scales, edit tally)
    unshared -= linked_names
    bytes += unshared_bytes
  }

  tally.add_unshared(owner, Usage { files: unshared, bytes })
  if tally.sums.names - names_before != span.end - span.start {
    panic("a name was missed, or counted twice")
  }
}

// Adds the shared files in the 64 blocks from `base` on. Returns how many names they have there,
// and the bytes of the other files.
inline fn Disk.read_mask(
  self,
  span: Span,
  base: Int,
  owner: Owner,
  scales: [u8],
  edit tally: Tally,
) -> (Int, Int) {
  proved require is_base(base), span.end <= @spool_start or @spool_start <= span.start
  spec reading = Reading { disk: self, span, scales }
  claim reading.between(0, base + mask_span, :linked_names)
    == reading.between(0, base, :linked_names) + result.0
  claim reading.between(0, base + mask_span, :unshared_bytes)
    == reading.between(0, base, :unshared_bytes) + result.1
  claim tally.has_same_unshared(old tally)

  origin = span.origin()
  (simple_blocks, other_blocks) = @sort_blocks(span, base, proof_only(reading))
  var simple = simple_blocks, others = other_blocks, sum = SizeSum {}, linked_names = 0
  for done in 0..simple.count_ones() {
    // This shows that the sum cannot overflow, so that it needs no guard.
    invariant every k in 0..16 { sum.upper[k] <= done * 0x2_0000 }
    invariant sum.has_at_most(done), simple.count_ones() == simple_blocks.count_ones() - done
    invariant reading.are_simple(base, simple)
    invariant sum.value() + reading.in_blocks(base, simple, :unshared_bytes)
      == reading.in_blocks(base, simple_blocks, :unshared_bytes)

    first = take_block(edit simple, base)
    at = first - origin
    proof a_block_is_counted(reading, first, whole_block, 0)
    sum.add(block_sizes(@key, first, scales[at..at + block_size], whole_block))
  }

  spec simple_bytes = sum.value()
  prove simple == 0
  for done in 0..others.count_ones() {
    // As above, after at most 64 simple blocks.
    invariant every k in 0..16 { sum.upper[k] <= (64 + done) * 0x2_0000 }
    invariant sum.has_at_most(64 + done), others.count_ones() == other_blocks.count_ones() - done
    invariant sum.value() + reading.in_blocks(base, others, :unshared_bytes)
      == simple_bytes + reading.in_blocks(base, other_blocks, :unshared_bytes)
    invariant linked_names + reading.in_blocks(base, others, :linked_names)
      == reading.in_blocks(base, other_blocks, :linked_names)

    first = take_block(edit others, base)
    inside = span.mask_at(first)
    linked = @read_linked(span, first, inside, owner, edit tally)
    proof a_block_is_counted(reading, first, inside, linked)
    linked_names += linked.count_ones()
    if linked == inside { continue }

    at = first - origin
    sum.add(block_sizes(@key, first, scales[at..at + block_size], inside & ~linked))
  }

  prove others == 0
  proof simple_blocks_have_no_links(reading, base, simple_blocks)
  (linked_names, sum.total())
}

spec fn is_base(base: Int) -> Bool { 0 <= base < 1 << 32 and base % mask_span == 0 }

// Returns a bit for each simple block from `base` on, and one for each other that the span touches.
inline fn Disk.sort_blocks(
  self,
  span: Span,
  base: Int,
  _reading: ProofOnly<Reading>,
) -> (u64, u64) {
  proved require is_base(base), identical(_reading.disk, self), _reading.span == span
  claim _reading.are_simple(base, result.0)
  claim every count: Count {
    _reading.in_blocks(base, 0, count) == 0
      and _reading.between(0, base + mask_span, count)
        == _reading.between(0, base, count)
          + _reading.in_blocks(base, result.0, count)
          + _reading.in_blocks(base, result.1, count)
  }

  touched = bit_range((span.start - base) >> 5, (span.end - base + 31) >> 5)
  covered = bit_range((span.start - base + 31) >> 5, (span.end - base) >> 5)
  var simple = covered
  if covered != 0 and span.start < @spool_start { simple &= ~@linked_blocks(base) }
  prove every count: Count {
    _reading.in_blocks(base, 0, count) == 0
      and _reading.between(0, base + mask_span, count)
        == _reading.between(0, base, count)
          + _reading.in_blocks(base, simple, count)
          + _reading.in_blocks(base, touched & ~simple, count)
  } by {
    blocks_add_up(_reading, base, touched, 64, count)
    blocks_are_divided(_reading, base, touched, simple, count)
  }

  (simple, touched & ~simple)
}

// Removes the first of the blocks from the mask, and returns its first name.
inline fn take_block(edit blocks: u64, base: Int) -> Int {
  proved require blocks != 0
  claim result == base + block_size * masks.first_set_bit(old blocks),
    blocks == masks.clear_first_set_bit(old blocks)
  claim blocks.count_ones() == (old blocks).count_ones() - 1
  claim every reading: Reading, count: Count {
    reading.in_blocks(base, old blocks, count)
      == reading.in_block(result, count) + reading.in_blocks(base, blocks, count)
  } by {
    the_first_block_comes_off(
      reading,
      base,
      old blocks,
      blocks,
      masks.first_set_bit(old blocks),
      count,
    )
  }

  first = base + block_size * masks.first_set_bit(blocks)
  blocks = masks.clear_first_set_bit(blocks)
  first
}

// Returns a mask of those bits in start..end that a u64 has.
inline fn bit_range(start: Int, end: Int) -> u64 {
  claim every k in 0..64 { has_bit(result, k) == (start <= k < end) }

  bits_below(end) & ~bits_below(start)
}

inline fn Span.mask_at(self, first: Int) -> u32 {
  claim is_mask_of(result, first, self)

  u32.wrap(bit_range(@start - first, @end - first))
}

inline fn bits_below(end: Int) -> u64 {
  if end >= 64 { u64.max_value() } else { (u64(1) << max(end, 0)) - 1 }
}

// Returns a bit for each of the 64 blocks from `base` on, which is clear only if it has no links.
inline fn Disk.linked_blocks(self, base: Int) -> u64 {
  proved require is_base(base)
  claim every block in 0..64 {
    has_bit(result, block) or @has_no_links(base + block_size * block)
  }

  var products = [[u64(0); 16]; 4], own_places = [[u32(0); 16]; 4], linked: u64 = 0
  for row in 0..4 {
    for k in 0..16 {
      invariant @has_started(16 * row + k, base, products, own_places)

      first = u32(base) | u32(block_size * (16 * row + k))
      shift = Int(@link_shifts[k] & 31)
      products[row][k] = first_product(state_at(~@key, (first & ~(u32(7) <<% shift)) >> 5))
      own_places[row][k] = u32(1) << Int(first >> shift & 7) | nearby_places[k]
      prove first == base + block_size * (16 * row + k) and first >> 5 & 7 == k % 8
      proof a_lane_is_right(self, first, shift, products[row][k], own_places[row][k])
    }
  }

  for row in 0..4 {
    var others = [u32(0); 16]
    for k in 0..16 {
      invariant every lane in 0..k {
        others[lane] != 0 or @has_no_links(base + block_size * (16 * row + lane))
      }

      prove @is_lane_for(base + block_size * (16 * row + k), products[row][k], own_places[row][k])
      others[k] = other_places(low_bits(second_product(products[row][k])), own_places[row][k])
    }

    linked = with_row(linked, row, masks.bitmask_x16(k => others[k] != 0))
  }

  linked
}

inline fn with_row(mask: u64, row: Int, bits: u16) -> u64 {
  proved require 0 <= row < 4
  claim every k in 0..64 {
    has_bit(result, k) == (has_bit(mask, k) or has_bit(bits, k - 16 * row))
  }

  mask | u64(bits) << (16 * row)
}

// It's 0 unless a group's choice links one of `own_places` to another place.
inline fn other_places(choice: u32, own_places: u32) -> u32 {
  places = if choice & 1 << 16 != 0 { choice & choice >> 8 & 255 } else { 0 }
  if places & own_places != 0 { places & (places -% 1) } else { 0 }
}

spec fn Disk.has_no_links(self, first: Int) -> Bool {
  opaque
  every name in first..first + block_size { not @is_linked(name) }
}

// `linked` has a bit for just those of the names in `inside` that are linked.
spec fn Disk.are_linked(self, linked: u32, first: Int, inside: u32) -> Bool {
  every k in 0..block_size {
    has_bit(linked, k) == (has_bit(inside, k) and @is_linked(first + k))
  }
}

// A block whose groups are inside it has all eight of their places.
const nearby_places: [u32; 16] = [255, 255, 0, 0, 0, 0, 0, 0, 255, 255, 0, 0, 0, 0, 0, 0]
