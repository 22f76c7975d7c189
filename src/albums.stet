// Reads the shared files in one block of the homes or the site. `Disk.linked_file` is the plain
// version.
//
// A block's 32 names all make the same choice. If its groups reach outside the block, then each
// name is in a different group, and their 32 files are an album, which is sighted as one bundle.
part of made_up

// What the names of one block have in common. `places` is which of a group's names are one file.
data Links { shift: Shift, group_start: Int, places: u8, scale: u8 }

type Shift = Int where 0 <= it < 32

const whole_block: u32 = 0xffff_ffff

fn link_shifts(spool_start: NameCount) -> [u32; 16] {
  claim every k in 0..16 { result[k] == shift_for(spool_start, k % 8) }

  highest = u32(max(u64(spool_start).bit_width() - 3, 8))
  var shifts = [u32(0); 16]
  for k in 0..16 {
    shifts[k] = [0, 2, 8, 11, 14, max(highest - 2, 8), highest, highest][k % 8]
  }

  shifts
}

fn owner_ends(home_ends: [Int]) -> [u32; 16] {
  var ends = [u32.max_value(); 16]
  for owner, end in home_ends { ends[owner] = u32(end) }
  ends
}

// Adds a block's shared files, and returns a bit for each of their names. `inside` has a bit for
// each name that's in the span.
inline fn Disk.read_linked(
  self,
  span: Span,
  first: Int,
  inside: u32,
  owner: Owner,
  edit tally: Tally,
) -> u32 {
  proved require is_block(first),
    is_mask_of(inside, first, span),
    span.end <= @spool_start or @spool_start <= span.start
  claim @are_linked(result, first, inside), tally.has_same_unshared(old tally)

  if span.start >= @spool_start { return 0 }
  links = @links_of(first) else return @read_singly(span, first, edit tally)
  if links.places.count_ones() < 2 { return 0 }
  if links.shift >= 8 { return @read_album(span, first, inside, links, edit tally) }
  if inside != whole_block { return @read_singly(span, first, edit tally) }
  prove has_bit(inside, 0) and has_bit(inside, block_size - 1)
  @read_neighbors(span, first, links, owner, edit tally)
}

// Returns none if the end of the site cuts through the block's groups, so that they aren't alike.
inline fn Disk.links_of(self, first: Int) -> Links? {
  claim if is_block(first) and result is some(links) { @is_alike(first, links) } by {
    a_block_is_alike(self, first)
  }

  // Reading singly is slow, so that's only for the few copies of the block that the site ends in.
  claim if is_block(first) and first < @spool_start and result is none {
    any place in 0..8 {
      0 < @spool_start - @links_at(first).name_at(place) < block_size
    }
  }

  shift = Int(@link_shifts[first >> 5 & 7] & 31)
  group_start = first & ~(7 << shift)
  room = @spool_start - group_start
  is_copy_cut = shift >= 8 and room >> shift < 8 and 0 < room & ((1 << shift) - 1) < block_size
  if room < block_size or is_copy_cut {
    proof if is_block(first) and room > 0 { the_site_ends_in_a_copy(self, first) }
    return none
  }

  bits = mix(~@key, group_start >> 5)
  on_disk = bits_below(((room - 1) >> shift) + 1)
  places = if bits >> 16 & 1 == 0 { 0 } else { u8.wrap(bits & bits >> 8 & on_disk) }
  proof if is_block(first) {
    prove bits == choice_for(@key, group_start >> 5)
    more_room_adds_no_places(bits, room, shift)
  }

  Links { shift, group_start, places, scale: u8(topic_scales[Int(bits >> 24 & 7)]) }
}

// The block has four whole groups, and so four files with all of their names.
inline fn Disk.read_neighbors(
  self,
  span: Span,
  first: Int,
  links: Links,
  owner: Owner,
  edit tally: Tally,
) -> u32 {
  proved require @is_alike(first, links), links.shift < 8, links.places.count_ones() >= 2
  proved require span.start <= first, first + block_size <= span.end <= @spool_start
  claim @are_linked(result, first, whole_block), tally.has_same_unshared(old tally)

  identity = first + (links.places.trailing_zeros() << links.shift)
  stride = if links.shift == 0 { 8 } else { 1 }
  var bytes = 0
  for group in 0..4 {
    invariant bytes == range_list(0, group).sum(earlier => @neighbor_size(first, links, earlier))

    prove identity + stride * group == first + neighbor_at(links, group)
    bytes += one_size(@key, identity + stride * group, links.scale)
  }

  proof neighbors_are_enclosed(self, first, links, span)
  @add_enclosed(
    proof_only(span),
    proof_only(first),
    owner,
    Usage { files: 4, bytes },
    links.places.count_ones(),
    edit tally,
  )
  prove every k in 0..block_size {
    @is_linked(first + k) == has_bit(links.places, place_in_block(k, links.shift))
  } by {
    neighbors_are_in_the_block(self, first, links, k)
  }

  neighbors_mask(links.places, links.shift)
}

inline fn neighbors_mask(places: u8, shift: Shift) -> u32 {
  claim every k in 0..block_size {
    has_bit(result, k) == has_bit(places, place_in_block(k, shift))
  } by bits

  if shift == 0 { return u32(places) * 0x0101_0101 }

  // This moves the bits four apart, and then repeats each of them.
  var spread = (u32(places) | u32(places) << 12) & 0x000f_000f
  spread = (spread | spread << 6) & 0x0303_0303
  ((spread | spread << 3) & 0x1111_1111) * 15
}

inline fn Disk.read_album(
  self,
  span: Span,
  first: Int,
  inside: u32,
  links: Links,
  edit tally: Tally,
) -> u32 {
  proved require @is_alike(first, links), links.shift >= 8, links.places.count_ones() >= 2
  proved require is_mask_of(inside, first, span), span.end <= @spool_start
  claim @are_linked(result, first, inside), tally.has_same_unshared(old tally)

  // A file that has a name outside the span always goes to its shard.
  claim Tally.add_sighting called
    or Disk.read_singly called
    or @encloses_block(first, links.places.count_ones(), span)

  prove every name in first..first + block_size { @is_linked(name) == links.has(first) } by {
    an_album_is_a_row(self, first, links, name)
  }

  Links { shift, group_start, places, scale } = links
  if places >> (first >> shift & 7) & 1 == 0 { return 0 }

  identity = group_start + (places.trailing_zeros() << shift)
  owner = masks.bitmask_x16(k => @owner_ends[k] <= u32(identity)).count_ones()
  if @owner_ends[owner] < identity + block_size { return @read_singly(span, first, edit tally) }

  last_copy = group_start + ((7 - places.leading_zeros()) << shift)
  is_enclosed = (span.start <= identity) & (last_copy + block_size <= span.end)
  proof if is_enclosed { an_album_is_enclosed(self, first, links, span) }
  if is_enclosed & (first != identity) { return inside }  // It was added at its first copy.

  bundle = Bundle { identity: u64(identity), links: u16(places.count_ones()), owner: u16(owner) }
  end = @album_up_to(identity, scale, block_size - inside.leading_zeros())
  if is_enclosed {
    prove has_bit(inside, block_size - 1) by {
      ends_are_places(places)
      places_are_in_order(shift, places.trailing_zeros(), 7 - places.leading_zeros())
    }

    prove inside.leading_zeros() == 0
    proof an_album_starts_at_its_first_copy(self, first, links)
    @add_enclosed(proof_only(span), proof_only(first), bundle.owner, end, bundle.links, edit tally)
  } else {
    start = if inside & 1 == 1 {
      Usage {}
    } else {
      @album_up_to(identity, scale, inside.trailing_zeros())
    }

    proof a_mask_is_one_run(inside, first, span)
    prove every k in 0..block_size {
      @links_at(first + k) == Links { ..links, group_start: group_start + k }
    } by {
      an_album_is_a_row(self, first, links, first + k)
    }

    @sight_album(proof_only(span), proof_only(first), bundle, start, end, edit tally)
  }

  inside
}

// This only adds the sighting, but makes its caller prove that it's true of the block at `_first`.
inline fn Disk.sight_album(
  self,
  _span: ProofOnly<Span>,
  _first: ProofOnly<Int>,
  bundle: Bundle,
  start: Usage,
  end: Usage,
  edit tally: Tally,
) {
  // The sighting is of just the names that are in the span, and it has their files right.
  proved require is_block(_first) and every k in 0..block_size {
    links = @links_at(_first + k)
    (start.files <= k < end.files) == (_span.start <= _first + k < _span.end)
      and links.identity() == bundle.identity + k
      and links.places.count_ones() == bundle.links
      and start.bytes == @album_bytes(bundle.identity, links.scale, start.files)
      and end.bytes == @album_bytes(bundle.identity, links.scale, end.files)
  }

  claim tally.has_sighted(old tally, bundle, start, end)

  tally.add_sighting(bundle, start, end)
}

// This is the only way for a shared file to skip the shards. Its caller has to prove that these are
// the files of the block at `_first`, and that all of their names are in `_span`.
inline fn Disk.add_enclosed(
  self,
  _span: ProofOnly<Span>,
  _first: ProofOnly<Int>,
  owner: Owner,
  files: Usage,
  links: Int,
  edit tally: Tally,
) {
  proved require @encloses_block(_first, links, _span)

  // Each file is counted at its lowest name, and so just once.
  proved require files.files == @starting_in(_first, :files),
    files.bytes == @starting_in(_first, :bytes)

  claim tally.has_counted(old tally, owner, OwnerTotals { shared: files }, links)

  tally.add_enclosed(owner, files, links)
}

// Each shared file in the block has `links` names, and they're all in the span.
spec fn Disk.encloses_block(self, first: Int, links: Int, span: Span) -> Bool {
  every name in first..first + block_size {
    if @is_linked(name) {
      @links_at(name).places.count_ones() == links and @is_enclosed(name, span)
    }
  }
}

spec fn Disk.is_enclosed(self, name: Int, span: Span) -> Bool {
  opaque
  every other: Name {
    if @are_one_file(name, other) { span.start <= other < span.end }
  }
}

// The shared files whose lowest names are in a block.
spec fn Disk.starting_in(self, first: Int, unit: Unit) -> Int {
  opaque
  range_list(0, block_size).sum(k => @starting_at(first + k, unit))
}

spec fn Disk.starting_at(self, name: Int, unit: Unit) -> Int {
  opaque
  if not @is_linked(name) or @links_at(name).identity() != name { return 0 }
  if unit is :files { 1 } else { size_at(@key, name, @links_at(name).scale) }
}

spec fn Disk.album_bytes(self, identity: Int, scale: u8, files: Int) -> Int {
  range_list(0, block_size).sum(k => if k < files { size_at(@key, identity + k, scale) } else { 0 })
}

// It has a bit for each of the block's names that's in the span.
spec fn is_mask_of(inside: u32, first: Int, span: Span) -> Bool {
  every k in 0..block_size { has_bit(inside, k) == (span.start <= first + k < span.end) }
}

inline fn Disk.album_up_to(self, identity: Int, scale: u8, files: Int) -> Usage {
  proved require 0 <= files <= block_size
  claim result.files == files, result.bytes == @album_bytes(identity, scale, files)

  var sum = SizeSum {}
  prove sum.has_at_most(0) and sum.value() == 0
  prove every k in 0..block_size { has_bit(u32.wrap(bits_below(files)), k) == (k < files) }
  sum.add(block_sizes(@key, identity, [scale; block_size], u32.wrap(bits_below(files))))
  Usage { files, bytes: sum.total() }
}

fn Disk.read_singly(self, span: Span, first: Int, edit tally: Tally) -> u32 {
  proved require span.end <= @spool_start
  claim every k in 0..block_size {
    has_bit(result, k) == (span.start <= first + k < span.end and @is_linked(first + k))
  }

  claim tally.has_same_unshared(old tally)

  var linked: u32 = 0
  for name in max(first, span.start)..min(first + block_size, span.end) {
    invariant every k in 0..block_size {
      has_bit(linked, k) == (span.start <= first + k < name and @is_linked(first + k))
    }

    invariant tally.has_same_unshared(old tally)

    tally.add_file(@linked_file(name) else continue)
    linked |= u32(1) << (name - first)
  }

  linked
}
