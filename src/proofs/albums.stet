// Why the files that skip the shards have all of their names in the span that's being read.
part of made_up

proof fn a_file_is_between_its_ends(disk: Disk, name: Name, span: Span) {
  spec links = disk.links_at(name)

  require disk.is_linked(name)
  require span.start <= links.identity(), links.name_at(7 - links.places.leading_zeros()) < span.end

  claim disk.is_enclosed(name, span)

  ends_are_places(links.places)
  prove every other: Name {
    if disk.are_one_file(name, other) { span.start <= other < span.end }
  } by {
    a_file_has_just_its_places(disk, name, other)
    places_are_in_order(links.shift, other >> links.shift & 7, 7 - links.places.leading_zeros())
  }
}

proof fn places_are_in_order(shift: Shift, place: Int, later: Int) {
  require 0 <= place <= later < 8
  claim place << shift <= later << shift
}

// Each of the block's names is at the same place in its own group.
proof fn an_album_is_a_row(disk: Disk, first: Name, links: Links, name: Name) {
  require disk.is_alike(first, links), links.shift >= 8, first <= name < first + block_size
  claim disk.is_linked(name) == links.has(first)
  claim disk.links_at(name) == Links { ..links, group_start: links.group_start + (name - first) }

  groups_follow_on(first, name, links.shift)
  if links.has(first) {
    spec own = disk.links_at(name)
    a_name_is_in_its_group(name, links.shift)
    places_are_on_the_disk(
      choice_for(disk.key, own.group_start >> 5),
      disk.spool_start - own.group_start,
      links.shift,
      name >> links.shift & 7,
    )
  }
}

proof fn an_album_is_enclosed(disk: Disk, first: Name, links: Links, span: Span) {
  require disk.is_alike(first, links), links.shift >= 8, links.has(first)
  require span.start <= links.identity(),
    links.name_at(7 - links.places.leading_zeros()) + block_size <= span.end
  claim disk.encloses_block(first, links.places.count_ones(), span)
  claim every name in first..first + block_size { disk.is_enclosed(name, span) }

  prove every name in first..first + block_size { disk.is_enclosed(name, span) } by {
    an_album_is_a_row(disk, first, links, name)
    a_file_is_between_its_ends(disk, name, span)
  }
}

proof fn an_album_starts_at_its_first_copy(disk: Disk, first: Name, links: Links) {
  require disk.is_alike(first, links), links.shift >= 8, links.has(first), first == links.identity()
  claim disk.starting_in(first, :files) == block_size
  claim disk.starting_in(first, :bytes) == disk.album_bytes(first, links.scale, block_size)

  prove every k in 0..block_size {
    disk.starting_at(first + k, :files) == 1
      and disk.starting_at(first + k, :bytes) == size_at(disk.key, first + k, links.scale)
  } by {
    an_album_is_a_row(disk, first, links, first + k)
  }
}

spec fn place_in_block(k: Int, shift: Int) -> Int {
  if shift == 0 { k % 8 } else { k / 4 }
}

proof fn neighbors_are_in_the_block(disk: Disk, first: Name, links: Links, k: Lane32) {
  require disk.is_alike(first, links), links.shift < 8, links.places.count_ones() >= 2
  require first + block_size <= disk.spool_start

  spec own = disk.links_at(first + k)
  claim own.places == links.places, own.scale == links.scale
  claim disk.is_linked(first + k) == has_bit(links.places, place_in_block(k, links.shift))
  claim (own.identity() == first + k)
    == (place_in_block(k, links.shift) == links.places.trailing_zeros())
  claim first <= own.identity(), own.name_at(7 - own.places.leading_zeros()) < first + block_size

  groups_follow_on(first, first + k, links.shift)
  a_name_is_in_its_group(first + k, links.shift)
}

// The size of the file in one of a block's four groups.
spec fn Disk.neighbor_size(self, first: Int, links: Links, group: Int) -> Int {
  size_at(@key, first + neighbor_at(links, group), links.scale)
}

spec fn neighbor_at(links: Links, group: Int) -> Int {
  place = links.places.trailing_zeros()
  if links.shift == 0 { place + 8 * group } else { 4 * place + group }
}

proof fn four_are_picked(amounts: [Int], shift: Int, place: Int) {
  require amounts.size == block_size, 0 <= place < 8
  require every k in 0..block_size { place_in_block(k, shift) == place or amounts[k] == 0 }

  spec start = if shift == 0 { place } else { 4 * place }
  spec stride = if shift == 0 { 8 } else { 1 }
  claim amounts.sum()
    == amounts[start]
      + amounts[start + stride]
      + amounts[start + 2 * stride]
      + amounts[start + 3 * stride]

  prove every end in 0..block_size + 1 {
    amounts[..end].sum()
      == (if start < end { amounts[start] } else { 0 })
        + (if start + stride < end { amounts[start + stride] } else { 0 })
        + (if start + 2 * stride < end { amounts[start + 2 * stride] } else { 0 })
        + (if start + 3 * stride < end { amounts[start + 3 * stride] } else { 0 })
  }
}

proof fn neighbors_are_enclosed(disk: Disk, first: Name, links: Links, span: Span) {
  require disk.is_alike(first, links), links.shift < 8, links.places.count_ones() >= 2
  require span.start <= first, first + block_size <= span.end <= disk.spool_start
  claim disk.encloses_block(first, links.places.count_ones(), span)
  claim disk.starting_in(first, :files) == 4
  claim disk.starting_in(first, :bytes)
    == range_list(0, 4).sum(group => disk.neighbor_size(first, links, group))

  prove every name in first..first + block_size {
    if disk.is_linked(name) { disk.is_enclosed(name, span) }
  } by {
    neighbors_are_in_the_block(disk, first, links, name - first)
    a_file_is_between_its_ends(disk, name, span)
  }

  spec place = links.places.trailing_zeros()
  prove every k in 0..block_size {
    is_first = place_in_block(k, links.shift) == place
    disk.starting_at(first + k, :files) == Int(is_first)
      and disk.starting_at(first + k, :bytes)
        == if is_first { size_at(disk.key, first + k, links.scale) } else { 0 }
  } by {
    neighbors_are_in_the_block(disk, first, links, k)
  }

  four_are_picked(
    range_list(0, block_size).map(k => disk.starting_at(first + k, :files)),
    links.shift,
    place,
  )
  four_are_picked(
    range_list(0, block_size).map(k => disk.starting_at(first + k, :bytes)),
    links.shift,
    place,
  )
  prove every group in 0..4 {
    disk.starting_at(first + neighbor_at(links, group), :bytes)
      == disk.neighbor_size(first, links, group)
  }

  prove range_list(0, 4) == [0, 1, 2, 3]
  prove disk.starting_in(first, :bytes)
    == disk.neighbor_size(first, links, 0)
      + disk.neighbor_size(first, links, 1)
      + disk.neighbor_size(first, links, 2)
      + disk.neighbor_size(first, links, 3)
}

proof fn a_mask_is_one_run(inside: u32, first: Int, span: Span) {
  require is_mask_of(inside, first, span)
  claim every k in 0..block_size {
    has_bit(inside, k) == (inside.trailing_zeros() <= k < block_size - inside.leading_zeros())
  }

  prove inside == 0
    or (has_bit(inside, inside.trailing_zeros())
      and has_bit(inside, block_size - 1 - inside.leading_zeros()))
}
