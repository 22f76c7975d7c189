// What the checks on a numbering show, and why only one numbering can pass them.
part of numbering

spec fn comes_before(id: FolderId, job: Int, index: Int) -> Bool {
  id.job < job or (id.job == job and id.index < index)
}

spec fn Numbering.is_checked_before(
  self,
  job: Int,
  index: Int,
  is_used: [Bool],
  hauls: [Haul],
) -> Bool {
  (every id: FolderId {
    if comes_before(id, job, index) and found_at(hauls, id) is some(found) {
      @has_in_place(id, found, hauls)
    }
  })
    and every folder in 0..is_used.size {
      not is_used[folder]
        or any id: FolderId { found_at(hauls, id) is not none and @number(id) == folder }
    }
}

spec fn Numbering.lists_unreadable_before(
  self,
  job: Int,
  index: Int,
  listed: [u32],
  hauls: [Haul],
) -> Bool {
  (every folder in listed { @was_unreadable(folder, hauls) }) and every id: FolderId {
    if comes_before(id, job, index) and found_at(hauls, id) is some(found) and found.is_unreadable {
      listed.has(@number(id))
    }
  }
}

proof fn routes_are_kept(numbering: Numbering, hauls: [Haul], id: FolderId) {
  require numbering.fits(hauls), found_at(hauls, id) is not none
  decreases (id.job, id.index)
  claim numbering.number(id) < numbering.slots.size
  claim numbering.route(numbering.number(id)) == route_to(hauls, id)

  if found_at(hauls, id) is some(found) and numbering.number(id) != 0 {
    routes_are_kept(numbering, hauls, found.parent)
  }
}

proof fn routes_differ(numbering: Numbering, folder: Int, other: Int) {
  require numbering.is_in_slot_order()
  require 0 <= folder < numbering.slots.size, 0 <= other < numbering.slots.size
  decreases folder
  claim if numbering.route(folder) == numbering.route(other) { folder == other }

  if folder > 0 and numbering.route(folder) == numbering.route(other) {
    routes_differ(numbering, numbering.outline.parents[folder], numbering.outline.parents[other])
  }
}

spec fn Numbering.find(self, route: [Int]) -> Int? {
  opaque

  claim if result is some(folder) { 0 <= folder < @slots.size and @route(folder) == route }
  claim if result is none {
    every folder in 0..@slots.size { @route(folder) != route }
  }

  range_list(0, @slots.size).find_where(folder => @route(folder) == route)
}

spec fn Numbering.has_routes_of(self, other: Numbering) -> Bool {
  every folder in 0..other.slots.size { @find(other.route(folder)) is not none }
}

proof fn has_every_route(one: [Haul], first: Numbering, other: [Haul], second: Numbering) {
  require first.fits(one), second.fits(other), finds_all_of(other, one)
  claim second.has_routes_of(first)

  prove every id: FolderId, twin: FolderId {
    if are_twins(one, id, other, twin) { second.find(first.route(first.number(id))) is not none }
  } by {
    routes_are_kept(first, one, id)
    routes_are_kept(second, other, twin)
  }
}

spec fn agree_before(count: Int, first: Numbering, second: Numbering) -> Bool {
  first.is_in_slot_order()
    and second.is_in_slot_order()
    and 0 <= count <= min(first.slots.size, second.slots.size)
    and every folder in 0..count { first.route(folder) == second.route(folder) }
}

proof fn same_parent_and_slot(first: Numbering, second: Numbering, folder: Int) {
  require folder > 0, agree_before(folder + 1, first, second)
  claim first.outline.parents[folder] == second.outline.parents[folder],
    first.slots[folder] == second.slots[folder]

  routes_differ(first, first.outline.parents[folder], second.outline.parents[folder])
}

// If the second numbering puts off the first one's next folder, its own is deeper or has an earlier
// slot. They can't both do that.
proof fn is_put_off(first: Numbering, folder: Int, second: Numbering, twin: Int) {
  require agree_before(folder, first, second), 0 < folder < first.slots.size
  require 0 <= twin < second.slots.size, first.route(folder) == second.route(twin)
  claim twin >= folder
  claim twin == folder
    or first.outline.parents[folder] < second.outline.parents[folder]
    or (first.outline.parents[folder] == second.outline.parents[folder]
      and second.slots[folder] < first.slots[folder])

  spec parent = first.outline.parents[folder]
  if twin < folder { routes_differ(first, folder, twin) }
  routes_differ(second, parent, second.outline.parents[twin])
  holds_all_between(second.outline.parents, parent, folder, twin)
}

proof fn same_routes(first: Numbering, second: Numbering, count: Int) {
  require first.is_in_slot_order(), second.is_in_slot_order(), 0 <= count <= first.slots.size
  require first.has_routes_of(second), second.has_routes_of(first)
  claim agree_before(count, first, second)

  if count > 1 {
    spec folder = count - 1
    same_routes(first, second, folder)
    if second.find(first.route(folder)) is some(twin) { is_put_off(first, folder, second, twin) }
    if first.find(second.route(folder)) is some(twin) { is_put_off(second, folder, first, twin) }
  }
}
