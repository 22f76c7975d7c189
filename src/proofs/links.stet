// Where the names of a linked file are, and what a block's names have in common.
part of made_up

type Name = Int where 0 <= it < 1 << 32

spec fn is_shift(shift: Int) -> Bool { shift == 0 or shift == 2 or 8 <= shift <= 29 }

spec fn shift_for(spool_start: NameCount, choice: Int) -> Shift {
  opaque

  require 0 <= choice < 8
  claim is_shift(result), (result >= 8) == (choice >= 2)

  highest = max(u64(spool_start).bit_width() - 3, 8)
  [0, 2, 8, 11, 14, max(highest - 2, 8), highest, highest][choice]
}

spec fn choice_for(key: u64, block: Name) -> u64 {
  opaque
  mix(~key, block)
}

spec fn group_of(name: Name, shift: Shift) -> Name { name & ~(7 << shift) }

// `room` is how many names there are from the group's first to the end of the site.
spec fn places_for(choice: u64, room: Int, shift: Shift) -> u8 {
  opaque
  if choice >> 16 & 1 == 0 or not 0 < room < 1 << 32 { return 0 }
  u8.wrap(choice & choice >> 8 & ((1 << min(((room - 1) >> shift) + 1, 8)) - 1))
}

// What `linked_file` works out for a name.
spec fn Disk.links_at(self, name: Name) -> Links {
  opaque

  claim is_shift(result.shift), result.group_start == group_of(name, result.shift)

  shift = shift_for(@spool_start, name >> 5 & 7)
  group_start = group_of(name, shift)
  choice = choice_for(@key, group_start >> 5)
  places = places_for(choice, @spool_start - group_start, shift)
  Links { shift, group_start, places, scale: u8(topic_scales[Int(choice >> 24 & 7)]) }
}

spec fn Links.name_at(self, place: Int) -> Int { @group_start + (place << @shift) }
spec fn Links.identity(self) -> Int { @name_at(@places.trailing_zeros()) }

spec fn Links.has(self, name: Name) -> Bool {
  has_bit(@places, name >> @shift & 7) and @places.count_ones() >= 2
}

spec fn Disk.is_linked(self, name: Int) -> Bool {
  0 <= name < @spool_start and @links_at(name).has(name)
}

spec fn Disk.are_one_file(self, name: Int, other: Int) -> Bool {
  @is_linked(name)
    and @is_linked(other)
    and @links_at(name).identity() == @links_at(other).identity()
}

proof fn a_name_is_in_its_group(name: Name, shift: Shift) {
  claim name == group_of(name, shift) + ((name >> shift & 7) << shift) by bits
}

proof fn a_place_keeps_the_group(name: Name, shift: Shift, place: Int, other: Int) {
  require is_shift(shift), 0 <= place < 8, other == group_of(name, shift) + (place << shift)
  claim 0 <= other < 1 << 32
    and group_of(other, shift) == group_of(name, shift)
    and other >> shift & 7 == place
    and other >> 5 & 7 == name >> 5 & 7 by bits
}

proof fn places_are_on_the_disk(choice: u64, room: Int, shift: Shift, place: Int) {
  require 0 <= place < 8, has_bit(places_for(choice, room, shift), place)
  claim place << shift < room
}

proof fn each_place_is_a_name(disk: Disk, name: Name, place: Int) {
  spec links = disk.links_at(name)

  require disk.is_linked(name), 0 <= place < 8, has_bit(links.places, place)

  claim disk.is_linked(links.name_at(place)) and disk.links_at(links.name_at(place)) == links

  a_place_keeps_the_group(name, links.shift, place, links.name_at(place))
  places_are_on_the_disk(
    choice_for(disk.key, links.group_start >> 5),
    disk.spool_start - links.group_start,
    links.shift,
    place,
  )
}

proof fn ends_are_places(places: u8) {
  require places.count_ones() >= 2
  claim places.trailing_zeros() < 8, has_bit(places, places.trailing_zeros())
  claim every place in 0..8 {
    if has_bit(places, place) {
      places.trailing_zeros() <= place <= 7 - places.leading_zeros()
    }
  }
}

// A linked file has a name at each of its places and nowhere else, so it has just as many as it
// says. They all agree about it.
pub proof fn a_file_has_just_its_places(disk: Disk, name: Name, other: Name) {
  spec links = disk.links_at(name)

  require disk.is_linked(name)

  claim every place in 0..8 {
    if has_bit(links.places, place) { disk.are_one_file(name, links.name_at(place)) }
  }

  claim if disk.are_one_file(name, other) {
    disk.links_at(other) == links
      and other == links.name_at(other >> links.shift & 7)
      and links.has(other)
  }

  if disk.are_one_file(name, other) {
    ends_are_places(links.places)
    each_place_is_a_name(disk, other, disk.links_at(other).places.trailing_zeros())
    a_name_is_in_its_group(other, links.shift)
  }
}

spec fn is_block(first: Int) -> Bool { 0 <= first < 1 << 32 and first % block_size == 0 }

// Each name in the block has these links, but for where its group starts.
spec fn Disk.is_alike(self, first: Int, links: Links) -> Bool {
  is_block(first) and links == @links_at(first) and every name in first..first + block_size {
    @links_at(name) == Links { ..links, group_start: group_of(name, links.shift) }
  }
}

proof fn groups_follow_on(first: Name, name: Name, shift: Shift) {
  require first % block_size == 0, first <= name < first + block_size, is_shift(shift)
  claim name >> 5 == first >> 5, group_of(name, shift) >> 5 == group_of(first, shift) >> 5
  claim if shift >= 8 {
    group_of(name, shift) == group_of(first, shift) + (name - first)
      and name >> shift == first >> shift
  } else {
    group_of(first, shift) == first
      and first <= group_of(name, shift) < first + block_size - (7 << shift)
  }
}

// The room ends partway through one of a block's eight copies.
spec fn ends_in_a_copy(room: Int, shift: Shift) -> Bool {
  room >> shift < 8 and 0 < room & ((1 << shift) - 1) < block_size
}

proof fn the_site_ends_in_a_copy(disk: Disk, first: Name) {
  spec links = disk.links_at(first)
  spec room = disk.spool_start - links.group_start

  require room > 0, room < block_size or ends_in_a_copy(room, links.shift)

  claim any place in 0..8 { 0 < disk.spool_start - links.name_at(place) < block_size }

  spec place = if room < block_size { 0 } else { room >> links.shift }
  prove 0 <= place < 8 and 0 < room - (place << links.shift) < block_size by bits
}

proof fn less_room_keeps_the_places(choice: u64, room: Name, shift: Shift, less: Lane32) {
  require is_shift(shift), room >= block_size
  require if shift >= 8 {
    not ends_in_a_copy(room, shift)
  } else {
    less < block_size - (7 << shift)
  }

  claim places_for(choice, room - less, shift) == places_for(choice, room, shift)

  prove min(((room - less - 1) >> shift) + 1, 8) == min(((room - 1) >> shift) + 1, 8) by bits
}

proof fn a_block_is_alike(disk: Disk, first: Name) {
  spec links = disk.links_at(first)
  spec room = disk.spool_start - links.group_start

  require is_block(first),
    room >= block_size,
    links.shift < 8 or not ends_in_a_copy(room, links.shift)

  claim disk.is_alike(first, links)

  prove every name in first..first + block_size {
    disk.links_at(name) == Links { ..links, group_start: group_of(name, links.shift) }
  } by {
    groups_follow_on(first, name, links.shift)
    less_room_keeps_the_places(
      choice_for(disk.key, links.group_start >> 5),
      room,
      links.shift,
      group_of(name, links.shift) - links.group_start,
    )
  }
}

proof fn more_room_adds_no_places(choice: u64, room: Name, shift: Shift) {
  require room > 0
  claim places_for(choice, room, shift)
    == if choice >> 16 & 1 == 0 {
      0
    } else {
      u8.wrap(choice & choice >> 8 & bits_below(((room - 1) >> shift) + 1))
    }

  a_byte_has_eight_places(choice & choice >> 8, ((room - 1) >> shift) + 1)
}

proof fn a_byte_has_eight_places(bits: u64, count: Size) {
  claim u8.wrap(bits & bits_below(count)) == u8.wrap(bits & ((1 << min(count, 8)) - 1)) by bits
}
