// Why reading a span in blocks, which masks choose, counts each of its unshared files once.
part of made_up

spec fn Reading.in_block(self, first: Int, count: Count) -> Int {
  opaque
  range_list(0, block_size).sum(k => @at(first + k, count))
}

spec fn Reading.in_blocks(self, base: Int, blocks: u64, count: Count) -> Int {
  opaque
  range_list(0, 64).sum(block => if has_bit(blocks, block) {
    @in_block(base + block_size * block, count)
  } else {
    0
  })
}

// The blocks are wholly in the span, and have no links.
spec fn Reading.are_simple(self, base: Int, blocks: u64) -> Bool {
  every block in 0..64 {
    first = base + block_size * block
    if has_bit(blocks, block) {
      @span.start <= first and first + block_size <= @span.end and @disk.has_no_links(first)
    }
  }
}

proof fn the_first_block_comes_off(
  reading: Reading,
  base: Int,
  blocks: u64,
  rest: u64,
  block: Int,
  count: Count,
) {
  require has_bit(blocks, block),
    every k in 0..64 { has_bit(rest, k) == (has_bit(blocks, k) and k != block) }
  claim reading.in_blocks(base, blocks, count)
    == reading.in_block(base + block_size * block, count) + reading.in_blocks(base, rest, count)

  sum_differs_at(
    range_list(0, 64),
    block,
    k => if has_bit(blocks, k) { reading.in_block(base + block_size * k, count) } else { 0 },
    k => if has_bit(rest, k) { reading.in_block(base + block_size * k, count) } else { 0 },
  )
}

proof fn blocks_are_divided(reading: Reading, base: Int, blocks: u64, part: u64, count: Count) {
  require every k in 0..64 { not has_bit(part, k) or has_bit(blocks, k) }
  claim reading.in_blocks(base, blocks, count)
    == reading.in_blocks(base, part, count) + reading.in_blocks(base, blocks & ~part, count)
  claim reading.in_blocks(base, 0, count) == 0
}

proof fn simple_blocks_have_no_links(reading: Reading, base: Int, blocks: u64) {
  require reading.are_simple(base, blocks)
  claim reading.in_blocks(base, blocks, :linked_names) == 0

  prove every block in 0..64 {
    if has_bit(blocks, block) {
      reading.in_block(base + block_size * block, :linked_names) == 0
    }
  } by {
    prove every k in 0..block_size {
      reading.at(base + block_size * block + k, :linked_names) == 0
    }
  }
}

proof fn names_add_up(reading: Reading, start: Int, first: Int, names: Int, count: Count) {
  require start <= first, names >= 0
  claim reading.between(start, first + names, count)
    == reading.between(start, first, count)
      + range_list(0, names).sum(k => reading.at(first + k, count))

  if names > 0 { names_add_up(reading, start, first, names - 1, count) }
}

proof fn blocks_add_up(reading: Reading, base: Size, touched: u64, blocks: Int, count: Count) {
  require 0 <= blocks <= 64
  require every block in 0..64 {
    first = base + block_size * block
    has_bit(touched, block) or first + block_size <= reading.span.start or reading.span.end <= first
  }

  claim reading.between(0, base + block_size * blocks, count)
    == reading.between(0, base, count)
      + range_list(0, blocks).sum(block => if has_bit(touched, block) {
        reading.in_block(base + block_size * block, count)
      } else {
        0
      })

  if blocks > 0 {
    spec first = base + block_size * (blocks - 1)
    blocks_add_up(reading, base, touched, blocks - 1, count)
    names_add_up(reading, 0, first, block_size, count)
    if not has_bit(touched, blocks - 1) {
      prove every k in 0..block_size { reading.at(first + k, count) == 0 }
    }
  }
}

proof fn only_the_span_counts(reading: Reading, end: Int, count: Count) {
  require reading.span.start <= reading.span.end, end >= 0
  claim reading.between(0, end, count)
    == reading.between(reading.span.start, min(end, reading.span.end), count)

  if end > 0 { only_the_span_counts(reading, end - 1, count) }
}

proof fn ones_are_counted(mask: u32, bits: Int) {
  require 0 <= bits <= block_size
  claim (u64(mask) & bits_below(bits)).count_ones()
    == range_list(0, bits).sum(k => Int(has_bit(mask, k)))

  if bits > 0 {
    ones_are_counted(mask, bits - 1)
    prove (u64(mask) & bits_below(bits)).count_ones()
      == (u64(mask) & bits_below(bits - 1)).count_ones() + Int(has_bit(mask, bits - 1)) by bits
  }
}

proof fn a_block_is_counted(reading: Reading, first: Int, inside: u32, linked: u32) {
  spec at = first - reading.span.start / block_size * block_size

  require is_mask_of(inside, first, reading.span), reading.disk.are_linked(linked, first, inside)

  claim reading.in_block(first, :linked_names) == linked.count_ones()
  claim if linked == inside { reading.in_block(first, :unshared_bytes) == 0 }
  claim if 0 <= at <= reading.scales.size - block_size {
    reading.in_block(first, :unshared_bytes) == chosen_bytes(
      reading.disk.key,
      first,
      reading.scales[at..at + block_size],
      inside & ~linked,
    )
  }

  ones_are_counted(linked, block_size)
  prove (u64(linked) & bits_below(block_size)).count_ones() == linked.count_ones() by bits
  prove every k in 0..block_size {
    reading.at(first + k, :linked_names) == Int(has_bit(linked, k))
  }

  prove every k in 0..block_size {
    has_bit(inside & ~linked, k) == (has_bit(inside, k) and not has_bit(linked, k))
  }

  prove every k in 0..block_size {
    reading.at(first + k, :unshared_bytes)
      == if has_bit(inside & ~linked, k) {
        size_at(reading.disk.key, first + k, reading.scales.get(at + k) else 0)
      } else {
        0
      }
  }
}

// The test that `linked_blocks` makes in each lane.
spec fn Disk.may_have_links(self, first: Name) -> Bool {
  opaque
  shift = shift_for(@spool_start, first >> 5 & 7)
  other_places(u32.wrap(choice_for(@key, group_of(first, shift) >> 5)), own_places_of(first, shift))
    != 0
}

spec fn own_places_of(first: Name, shift: Shift) -> u32 {
  if shift < 8 { 255 } else { u32(1) << (first >> shift & 7) }
}

proof fn a_link_is_noticed(choice: u64, room: Int, shift: Shift, place: Int, own_places: u32) {
  spec places = places_for(choice, room, shift)

  require 0 <= place < 8,
    has_bit(places, place),
    has_bit(own_places, place),
    places.count_ones() >= 2

  claim other_places(u32.wrap(choice), own_places) != 0

  prove choice >> 16 & 1 == 1 and u64(places) & choice & choice >> 8 == places
  two_places_are_noticed(choice, places, place, own_places)
}

proof fn two_places_are_noticed(choice: u64, places: u8, place: Int, own_places: u32) {
  require 0 <= place < 8,
    has_bit(places, place),
    has_bit(own_places, place),
    places.count_ones() >= 2
  require choice >> 16 & 1 == 1 and u64(places) & choice & choice >> 8 == places
  claim other_places(u32.wrap(choice), own_places) != 0 by bits
}

proof fn no_link_is_missed(disk: Disk, first: Name) {
  require is_block(first)
  claim disk.may_have_links(first) or disk.has_no_links(first)

  prove every name in first..first + block_size {
    if disk.is_linked(name) { disk.may_have_links(first) }
  } by {
    spec links = disk.links_at(name)
    groups_follow_on(first, name, links.shift)
    a_link_is_noticed(
      choice_for(disk.key, links.group_start >> 5),
      disk.spool_start - links.group_start,
      links.shift,
      name >> links.shift & 7,
      own_places_of(first, links.shift),
    )
  }
}

// `linked_blocks` has started on so many blocks.
spec fn Disk.has_started(
  self,
  blocks: Int,
  base: Int,
  products: [[u64; 16]; 4],
  own_places: [[u32; 16]; 4],
) -> Bool {
  0 <= base <= (1 << 32) - mask_span and blocks <= 64 and every block in 0..blocks {
    @is_lane_for(
      base + block_size * block,
      products[block / 16][block % 16],
      own_places[block / 16][block % 16],
    )
  }
}

spec fn Disk.is_lane_for(self, first: Name, product: u64, own_places: u32) -> Bool {
  opaque
  other_places(low_bits(second_product(product)), own_places) != 0 or @has_no_links(first)
}

proof fn a_lane_is_right(disk: Disk, first: u32, shift: Shift, product: u64, own_places: u32) {
  require is_block(first), shift == shift_for(disk.spool_start, first >> 5 & 7)
  require product == first_product(state_at(~disk.key, (first & ~(u32(7) <<% shift)) >> 5))
  require own_places == u32(1) << Int(first >> shift & 7) | if shift < 8 { 255 } else { 0 }
  claim disk.is_lane_for(first, product, own_places)

  prove first & ~(u32(7) <<% shift) == group_of(first, shift) by bits
  prove own_places == own_places_of(first, shift)

  prove second_product(product) == product_at(~disk.key, group_of(first, shift) >> 5)

  no_link_is_missed(disk, first)
}
