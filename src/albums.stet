// Reads the names in the homes, the site and the spool, a block at a time. `Disk.linked_file` is
// the plain version, and says which names are linked.
//
// A block's 32 names all make the same choice. If its groups reach outside the block, then each
// name is in a different group, and their 32 files are an album, which is sighted as one bundle.
part of made_up

// What the names of one block have in common. `places` is which of a group's names are one file.
data Links { shift: Shift, group_start: Int, places: u8, scale: u8 }

type Shift = Int where 0 <= it < 32

const whole_block: u32 = 0xffff_ffff

// The names in the 64 blocks that one mask has a bit for.
const mask_span = 64 * block_size

fn link_shifts(spool_start: NameCount) -> [u32; 16] {
  claim every k in 0..16 { result[k] == shift_for(spool_start, k % 8) }

  highest = u32(max(u64(spool_start).bit_width() - 3, 8))
  var shifts = [u32(0); 16]
  for k in 0..16 {
    shifts[k] = [0, 2, 8, 11, 14, max(highest - 2, 8), highest, highest][k % 8]
  }

  shifts
}

fn owner_ends(home_ends: [Int]) -> [u32; 16] {
  var ends = [u32.max_value(); 16]
  for owner, end in home_ends { ends[owner] = u32(end) }
  ends
}

// `scales` has the scale of each name's topic, from the span's origin. Most blocks are simple,
// which means wholly in the span and without links, and those get a loop that has no branches.
simd fn Disk.read_blocks(self, span: Span, owner: Owner, scales: [u8], edit tally: Tally) {
  require span.start <= span.end <= @names, span.end <= @spool_start or @spool_start <= span.start

  // Each name that `linked_file` doesn't link counts as one unshared file, with its own size.
  spec reading = Reading { disk: self, span, scales }
  claim every anyone: Int {
    tally.unshared(anyone, :files) - (old tally).unshared(anyone, :files)
      == if anyone == owner {
        span.end - span.start - reading.between(span.start, span.end, :linked_names)
      } else {
        0
      }
  }

  claim every anyone: Int {
    tally.unshared(anyone, :bytes) - (old tally).unshared(anyone, :bytes)
      == if anyone == owner { reading.between(span.start, span.end, :unshared_bytes) } else { 0 }
  }

  names_before = tally.sums.names
  var bytes = 0, unshared = span.end - span.start
  prove every end: Size, count: Count {
    reading.between(0, end, count) == reading.between(span.start, min(end, span.end), count)
  } by {
    only_the_span_counts(reading, end, count)
  }

  for mask in span.start / mask_span..(span.end + mask_span - 1) / mask_span {
    invariant bytes == reading.between(0, mask * mask_span, :unshared_bytes)
    invariant unshared
      == span.end - span.start - reading.between(0, mask * mask_span, :linked_names)
    invariant tally.has_same_unshared(old tally)

    (linked_names, unshared_bytes) = @read_mask(span, mask * mask_span, owner, scales, edit tally)
    unshared -= linked_names
    bytes += unshared_bytes
  }

  tally.add_unshared(owner, Usage { files: unshared, bytes })
  if tally.sums.names - names_before != span.end - span.start {
    panic("a name was missed, or counted twice")
  }
}

// Adds the shared files in the 64 blocks from `base` on. Returns how many names they have there,
// and the bytes of the other files.
inline fn Disk.read_mask(
  self,
  span: Span,
  base: Int,
  owner: Owner,
  scales: [u8],
  edit tally: Tally,
) -> (Int, Int) {
  proved require is_base(base), span.end <= @spool_start or @spool_start <= span.start
  spec reading = Reading { disk: self, span, scales }
  claim reading.between(0, base + mask_span, :linked_names)
    == reading.between(0, base, :linked_names) + result.0
  claim reading.between(0, base + mask_span, :unshared_bytes)
    == reading.between(0, base, :unshared_bytes) + result.1
  claim tally.has_same_unshared(old tally)

  origin = span.origin()
  (simple_blocks, other_blocks) = @sort_blocks(span, base, proof_only(reading))
  var simple = simple_blocks, others = other_blocks, sum = SizeSum {}, linked_names = 0
  for done in 0..simple.count_ones() {
    // This shows that the sum cannot overflow, so that it needs no guard.
    invariant every k in 0..16 { sum.upper[k] <= done * 0x2_0000 }
    invariant sum.has_at_most(done), simple.count_ones() == simple_blocks.count_ones() - done
    invariant reading.are_simple(base, simple)
    invariant sum.value() + reading.in_blocks(base, simple, :unshared_bytes)
      == reading.in_blocks(base, simple_blocks, :unshared_bytes)

    first = take_block(edit simple, base)
    at = first - origin
    proof a_block_is_counted(reading, first, whole_block, 0)
    sum.add(block_sizes(@key, first, scales[at..at + block_size], whole_block))
  }

  spec simple_bytes = sum.value()
  prove simple == 0
  for done in 0..others.count_ones() {
    // As above, after at most 64 simple blocks.
    invariant every k in 0..16 { sum.upper[k] <= (64 + done) * 0x2_0000 }
    invariant sum.has_at_most(64 + done), others.count_ones() == other_blocks.count_ones() - done
    invariant sum.value() + reading.in_blocks(base, others, :unshared_bytes)
      == simple_bytes + reading.in_blocks(base, other_blocks, :unshared_bytes)
    invariant linked_names + reading.in_blocks(base, others, :linked_names)
      == reading.in_blocks(base, other_blocks, :linked_names)

    first = take_block(edit others, base)
    inside = span.mask_at(first)
    linked = @read_linked(span, first, inside, owner, edit tally)
    proof a_block_is_counted(reading, first, inside, linked)
    linked_names += linked.count_ones()
    if linked == inside { continue }

    at = first - origin
    sum.add(block_sizes(@key, first, scales[at..at + block_size], inside & ~linked))
  }

  prove others == 0
  proof simple_blocks_have_no_links(reading, base, simple_blocks)
  (linked_names, sum.total())
}

spec fn is_base(base: Int) -> Bool { 0 <= base < 1 << 32 and base % mask_span == 0 }

// Returns a bit for each simple block from `base` on, and one for each other that the span touches.
inline fn Disk.sort_blocks(
  self,
  span: Span,
  base: Int,
  _reading: ProofOnly<Reading>,
) -> (u64, u64) {
  proved require is_base(base), identical(_reading.disk, self), _reading.span == span
  claim _reading.are_simple(base, result.0)
  claim every count: Count {
    _reading.in_blocks(base, 0, count) == 0
      and _reading.between(0, base + mask_span, count)
        == _reading.between(0, base, count)
          + _reading.in_blocks(base, result.0, count)
          + _reading.in_blocks(base, result.1, count)
  }

  touched = bit_range((span.start - base) >> 5, (span.end - base + 31) >> 5)
  covered = bit_range((span.start - base + 31) >> 5, (span.end - base) >> 5)
  var simple = covered
  if covered != 0 and span.start < @spool_start { simple &= ~@linked_blocks(base) }
  prove every count: Count {
    _reading.in_blocks(base, 0, count) == 0
      and _reading.between(0, base + mask_span, count)
        == _reading.between(0, base, count)
          + _reading.in_blocks(base, simple, count)
          + _reading.in_blocks(base, touched & ~simple, count)
  } by {
    blocks_add_up(_reading, base, touched, 64, count)
    blocks_are_divided(_reading, base, touched, simple, count)
  }

  (simple, touched & ~simple)
}

// Removes the first of the blocks from the mask, and returns its first name.
inline fn take_block(edit blocks: u64, base: Int) -> Int {
  proved require blocks != 0
  claim result == base + block_size * masks.first_set_bit(old blocks),
    blocks == masks.clear_first_set_bit(old blocks)
  claim blocks.count_ones() == (old blocks).count_ones() - 1
  claim every reading: Reading, count: Count {
    reading.in_blocks(base, old blocks, count)
      == reading.in_block(result, count) + reading.in_blocks(base, blocks, count)
  } by {
    the_first_block_comes_off(
      reading,
      base,
      old blocks,
      blocks,
      masks.first_set_bit(old blocks),
      count,
    )
  }

  first = base + block_size * masks.first_set_bit(blocks)
  blocks = masks.clear_first_set_bit(blocks)
  first
}

// Returns a mask of those bits in start..end that a u64 has.
inline fn bit_range(start: Int, end: Int) -> u64 {
  claim every k in 0..64 { has_bit(result, k) == (start <= k < end) }

  bits_below(end) & ~bits_below(start)
}

inline fn Span.mask_at(self, first: Int) -> u32 {
  claim is_mask_of(result, first, self)

  u32.wrap(bit_range(@start - first, @end - first))
}

inline fn bits_below(end: Int) -> u64 {
  if end >= 64 { u64.max_value() } else { (u64(1) << max(end, 0)) - 1 }
}

// Returns a bit for each of the 64 blocks from `base` on, which is clear only if it has no links.
inline fn Disk.linked_blocks(self, base: Int) -> u64 {
  proved require is_base(base)
  claim every block in 0..64 {
    has_bit(result, block) or @has_no_links(base + block_size * block)
  }

  var products = [[u64(0); 16]; 4], own_places = [[u32(0); 16]; 4], linked: u64 = 0
  for row in 0..4 {
    for k in 0..16 {
      invariant @has_started(16 * row + k, base, products, own_places)

      first = u32(base) | u32(block_size * (16 * row + k))
      shift = Int(@link_shifts[k] & 31)
      products[row][k] = first_product(state_at(~@key, (first & ~(u32(7) <<% shift)) >> 5))
      own_places[row][k] = u32(1) << Int(first >> shift & 7) | nearby_places[k]
      prove first == base + block_size * (16 * row + k) and first >> 5 & 7 == k % 8
      proof a_lane_is_right(self, first, shift, products[row][k], own_places[row][k])
    }
  }

  for row in 0..4 {
    var others = [u32(0); 16]
    for k in 0..16 {
      invariant every lane in 0..k {
        others[lane] != 0 or @has_no_links(base + block_size * (16 * row + lane))
      }

      prove @is_lane_for(base + block_size * (16 * row + k), products[row][k], own_places[row][k])
      others[k] = other_places(low_bits(second_product(products[row][k])), own_places[row][k])
    }

    linked = with_row(linked, row, masks.bitmask_x16(k => others[k] != 0))
  }

  linked
}

inline fn with_row(mask: u64, row: Int, bits: u16) -> u64 {
  proved require 0 <= row < 4
  claim every k in 0..64 {
    has_bit(result, k) == (has_bit(mask, k) or has_bit(bits, k - 16 * row))
  }

  mask | u64(bits) << (16 * row)
}

// It's 0 unless a group's choice links one of `own_places` to another place.
inline fn other_places(choice: u32, own_places: u32) -> u32 {
  places = if choice & 1 << 16 != 0 { choice & choice >> 8 & 255 } else { 0 }
  if places & own_places != 0 { places & (places -% 1) } else { 0 }
}

spec fn Disk.has_no_links(self, first: Int) -> Bool {
  opaque
  every name in first..first + block_size { not @is_linked(name) }
}

// `linked` has a bit for just those of the names in `inside` that are linked.
spec fn Disk.are_linked(self, linked: u32, first: Int, inside: u32) -> Bool {
  every k in 0..block_size {
    has_bit(linked, k) == (has_bit(inside, k) and @is_linked(first + k))
  }
}

// A block whose groups are inside it has all eight of their places.
const nearby_places: [u32; 16] = [255, 255, 0, 0, 0, 0, 0, 0, 255, 255, 0, 0, 0, 0, 0, 0]

// Adds a block's shared files, and returns a bit for each of their names. `inside` has a bit for
// each name that's in the span.
inline fn Disk.read_linked(
  self,
  span: Span,
  first: Int,
  inside: u32,
  owner: Owner,
  edit tally: Tally,
) -> u32 {
  proved require is_block(first),
    is_mask_of(inside, first, span),
    span.end <= @spool_start or @spool_start <= span.start
  claim @are_linked(result, first, inside), tally.has_same_unshared(old tally)

  if span.start >= @spool_start { return 0 }
  links = @links_of(first) else return @read_singly(span, first, edit tally)
  if links.places.count_ones() < 2 { return 0 }
  if links.shift >= 8 { return @read_album(span, first, inside, links, edit tally) }
  if inside != whole_block { return @read_singly(span, first, edit tally) }
  prove has_bit(inside, 0) and has_bit(inside, block_size - 1)
  @read_neighbors(span, first, links, owner, edit tally)
}

// Returns none if the end of the site cuts through the block's groups, so that they aren't alike.
inline fn Disk.links_of(self, first: Int) -> Links? {
  claim if is_block(first) and result is some(links) { @is_alike(first, links) } by {
    a_block_is_alike(self, first)
  }

  shift = Int(@link_shifts[first >> 5 & 7] & 31)
  group_start = first & ~(7 << shift)
  room = @spool_start - group_start
  is_copy_cut = shift >= 8 and 0 < room & ((1 << shift) - 1) < block_size
  if room < block_size or is_copy_cut { return none }

  bits = mix(~@key, group_start >> 5)
  on_disk = bits_below(((room - 1) >> shift) + 1)
  places = if bits >> 16 & 1 == 0 { 0 } else { u8.wrap(bits & bits >> 8 & on_disk) }
  proof if is_block(first) {
    prove bits == choice_for(@key, group_start >> 5)
    more_room_adds_no_places(bits, room, shift)
  }

  Links { shift, group_start, places, scale: u8(topic_scales[Int(bits >> 24 & 7)]) }
}

// The block has four whole groups, and so four files with all of their names.
inline fn Disk.read_neighbors(
  self,
  span: Span,
  first: Int,
  links: Links,
  owner: Owner,
  edit tally: Tally,
) -> u32 {
  proved require @is_alike(first, links), links.shift < 8, links.places.count_ones() >= 2
  proved require span.start <= first, first + block_size <= span.end <= @spool_start
  claim @are_linked(result, first, whole_block), tally.has_same_unshared(old tally)

  identity = first + (links.places.trailing_zeros() << links.shift)
  stride = if links.shift == 0 { 8 } else { 1 }
  var bytes = 0
  for group in 0..4 {
    invariant bytes == range_list(0, group).sum(earlier => @neighbor_size(first, links, earlier))

    prove identity + stride * group == first + neighbor_at(links, group)
    bytes += one_size(@key, identity + stride * group, links.scale)
  }

  proof neighbors_are_enclosed(self, first, links, span)
  @add_enclosed(
    span,
    first,
    owner,
    Usage { files: 4, bytes },
    links.places.count_ones(),
    edit tally,
  )
  prove every k in 0..block_size {
    @is_linked(first + k) == has_bit(links.places, place_in_block(k, links.shift))
  } by {
    neighbors_are_in_the_block(self, first, links, k)
  }

  neighbors_mask(links.places, links.shift)
}

inline fn neighbors_mask(places: u8, shift: Shift) -> u32 {
  claim every k in 0..block_size {
    has_bit(result, k) == has_bit(places, place_in_block(k, shift))
  } by bits

  if shift == 0 { return u32(places) * 0x0101_0101 }

  // This moves the bits four apart, and then repeats each of them.
  var spread = (u32(places) | u32(places) << 12) & 0x000f_000f
  spread = (spread | spread << 6) & 0x0303_0303
  ((spread | spread << 3) & 0x1111_1111) * 15
}

inline fn Disk.read_album(
  self,
  span: Span,
  first: Int,
  inside: u32,
  links: Links,
  edit tally: Tally,
) -> u32 {
  proved require @is_alike(first, links), links.shift >= 8, links.places.count_ones() >= 2
  proved require is_mask_of(inside, first, span), span.end <= @spool_start
  claim @are_linked(result, first, inside), tally.has_same_unshared(old tally)

  // A file that has a name outside the span always goes to its shard.
  claim Tally.add_sighting called
    or Disk.read_singly called
    or @encloses_block(first, links.places.count_ones(), span)

  prove every name in first..first + block_size { @is_linked(name) == links.has(first) } by {
    an_album_is_a_row(self, first, links, name)
  }

  Links { shift, group_start, places, scale } = links
  if places >> (first >> shift & 7) & 1 == 0 { return 0 }

  identity = group_start + (places.trailing_zeros() << shift)
  owner = masks.bitmask_x16(k => @owner_ends[k] <= u32(identity)).count_ones()
  if @owner_ends[owner] < identity + block_size { return @read_singly(span, first, edit tally) }

  last_copy = group_start + ((7 - places.leading_zeros()) << shift)
  is_enclosed = (span.start <= identity) & (last_copy + block_size <= span.end)
  proof if is_enclosed { an_album_is_enclosed(self, first, links, span) }
  if is_enclosed & (first != identity) { return inside }  // It was added at its first copy.

  bundle = Bundle { identity: u64(identity), links: u16(places.count_ones()), owner: u16(owner) }
  end = @album_up_to(identity, scale, block_size - inside.leading_zeros())
  if is_enclosed {
    prove has_bit(inside, block_size - 1) by {
      ends_are_places(places)
      places_are_in_order(shift, places.trailing_zeros(), 7 - places.leading_zeros())
    }

    prove inside.leading_zeros() == 0
    proof an_album_starts_at_its_first_copy(self, first, links)
    @add_enclosed(span, first, bundle.owner, end, bundle.links, edit tally)
  } else {
    start = if inside & 1 == 1 {
      Usage {}
    } else {
      @album_up_to(identity, scale, inside.trailing_zeros())
    }

    proof a_mask_is_one_run(inside, first, span)
    prove every k in 0..block_size {
      @links_at(first + k) == Links { ..links, group_start: group_start + k }
    } by {
      an_album_is_a_row(self, first, links, first + k)
    }

    @sight_album(span, first, bundle, start, end, edit tally)
  }

  inside
}

inline fn Disk.sight_album(
  self,
  _span: Span,
  _first: Int,
  bundle: Bundle,
  start: Usage,
  end: Usage,
  edit tally: Tally,
) {
  // The sighting is of just the names that are in the span, and it has their files right.
  proved require is_block(_first) and every k in 0..block_size {
    links = @links_at(_first + k)
    (start.files <= k < end.files) == (_span.start <= _first + k < _span.end)
      and links.identity() == bundle.identity + k
      and links.places.count_ones() == bundle.links
      and start.bytes == @album_bytes(bundle.identity, links.scale, start.files)
      and end.bytes == @album_bytes(bundle.identity, links.scale, end.files)
  }

  tally.add_sighting(bundle, start, end)
}

// This is the only way for a shared file to skip the shards.
inline fn Disk.add_enclosed(
  self,
  _span: Span,
  _first: Int,
  owner: Owner,
  files: Usage,
  links: Int,
  edit tally: Tally,
) {
  proved require @encloses_block(_first, links, _span)

  // Each file is counted at its lowest name, and so just once.
  proved require files.files == @starting_in(_first, :files),
    files.bytes == @starting_in(_first, :bytes)

  tally.add_enclosed(owner, files, links)
}

// Each shared file in the block has `links` names, and they're all in the span.
spec fn Disk.encloses_block(self, first: Int, links: Int, span: Span) -> Bool {
  every name in first..first + block_size {
    if @is_linked(name) {
      @links_at(name).places.count_ones() == links and @is_enclosed(name, span)
    }
  }
}

spec fn Disk.is_enclosed(self, name: Int, span: Span) -> Bool {
  opaque
  every other: Name {
    if @are_one_file(name, other) { span.start <= other < span.end }
  }
}

// The shared files whose lowest names are in a block.
spec fn Disk.starting_in(self, first: Int, unit: Unit) -> Int {
  opaque
  range_list(0, block_size).sum(k => @starting_at(first + k, unit))
}

spec fn Disk.starting_at(self, name: Int, unit: Unit) -> Int {
  opaque
  if not @is_linked(name) or @links_at(name).identity() != name { return 0 }
  if unit is :files { 1 } else { size_at(@key, name, @links_at(name).scale) }
}

spec fn Disk.album_bytes(self, identity: Int, scale: u8, files: Int) -> Int {
  range_list(0, block_size).sum(k => if k < files { size_at(@key, identity + k, scale) } else { 0 })
}

// It has a bit for each of the block's names that's in the span.
spec fn is_mask_of(inside: u32, first: Int, span: Span) -> Bool {
  every k in 0..block_size { has_bit(inside, k) == (span.start <= first + k < span.end) }
}

inline fn Disk.album_up_to(self, identity: Int, scale: u8, files: Int) -> Usage {
  proved require 0 <= files <= block_size
  claim result.files == files, result.bytes == @album_bytes(identity, scale, files)

  var sum = SizeSum {}
  prove sum.has_at_most(0) and sum.value() == 0
  prove every k in 0..block_size { has_bit(u32.wrap(bits_below(files)), k) == (k < files) }
  sum.add(block_sizes(@key, identity, [scale; block_size], u32.wrap(bits_below(files))))
  Usage { files, bytes: sum.total() }
}

fn Disk.read_singly(self, span: Span, first: Int, edit tally: Tally) -> u32 {
  proved require span.end <= @spool_start
  claim every k in 0..block_size {
    has_bit(result, k) == (span.start <= first + k < span.end and @is_linked(first + k))
  }

  claim tally.has_same_unshared(old tally)

  var linked: u32 = 0
  for name in max(first, span.start)..min(first + block_size, span.end) {
    invariant every k in 0..block_size {
      has_bit(linked, k) == (span.start <= first + k < name and @is_linked(first + k))
    }

    invariant tally.has_same_unshared(old tally)

    tally.add_file(@linked_file(name) else continue)
    linked |= u32(1) << (name - first)
  }

  linked
}
