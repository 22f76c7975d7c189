// Numbers the folders that a walk found as an outline, with each folder's subfolders in order of
// their slots. Unlike the walk's ids, these numbers depend only on the tree.
part proofs/numbering

import parallel
import ./outline { Outline, holds, holds_all_between }
import ./walk { FolderId, Found, Haul, root_id }

pub data Numbering {
  outline: Outline,
  slots: List<Size>,  // Each folder's slot in its parent.
  by_job: List<List<u32>>,
}

// `child` and `parent` are positions among all the folders, in order of their ids.
data Edge { parent: u32, child: u32, slot: Size }

pub spec fn found_at(hauls: [Haul], id: FolderId) -> Found? {
  (try hauls.get(id.job)).found.get(id.index)
}

// The slots that lead from the root to a folder, as the walk found them.
pub spec fn route_to(hauls: [Haul], id: FolderId) -> [Int] {
  decreases (id.job, id.index)

  found = found_at(hauls, id) else return []
  if found.parent.is_before(id) { route_to(hauls, found.parent) + [found.slot] } else { [] }
}

// The same, as the numbering has them.
pub spec fn Numbering.route(self, folder: Int) -> [Int] {
  decreases max(folder, 0)

  parent = @outline.parents.get(folder) else return []
  slot = @slots.get(folder) else return []
  if parent < folder { @route(parent) + [slot] } else { [] }
}

pub spec fn Numbering.number(self, id: FolderId) -> u32 {
  numbers = @by_job.get(id.job) else return 0
  numbers.get(id.index) else 0
}

// It has just the folders that were found, each under its own parent and in the order of its slot.
pub spec fn Numbering.fits(self, hauls: [Haul]) -> Bool {
  @is_in_slot_order() and @has_all_in_place(hauls)
}

spec fn Numbering.is_in_slot_order(self) -> Bool {
  @slots.size == @outline.parents.size and every later in 1..@slots.size {
    every earlier in 1..later {
      if @outline.parents[earlier] == @outline.parents[later] { @slots[earlier] < @slots[later] }
    }
  }
}

spec fn Numbering.has_all_in_place(self, hauls: [Haul]) -> Bool {
  (every id: FolderId {
    if found_at(hauls, id) is some(found) { @has_in_place(id, found, hauls) }
  })
    and every folder in 0..@slots.size {
      any id: FolderId { found_at(hauls, id) is not none and @number(id) == folder }
    }
}

spec fn Numbering.has_in_place(self, id: FolderId, found: Found, hauls: [Haul]) -> Bool {
  if @number(id) == 0 { return id == root_id and @outline.parents[0] == 0 }
  found.parent.is_before(id)
    and found_at(hauls, found.parent) is not none
    and @outline.parents.get(@number(id)) == @number(found.parent)
    and @slots.get(@number(id)) == found.slot
}

pub spec fn Numbering.was_unreadable(self, folder: Int, hauls: [Haul]) -> Bool {
  any id: FolderId {
    found_at(hauls, id) is some(found) and found.is_unreadable and @number(id) == folder
  }
}

pub fn Numbering.new(hauls: [Haul]) -> Numbering {
  // This holds because it's checked on every call.
  claim result.fits(hauls)

  numbering = unchecked_numbering(hauls)
  if not numbering.check_slot_order() { panic("a folder was found twice, or is out of order") }
  if not numbering.check_places(hauls) { panic("a folder was given the wrong number") }
  numbering
}

fn Numbering.check_slot_order(self) -> Bool {
  require @slots.size == @outline.parents.size
  claim if result { @is_in_slot_order() }

  var free_slots = List.filled(@slots.size, 0)
  for folder in 1..@slots.size {
    invariant every earlier in 1..folder { @slots[earlier] < free_slots[@outline.parents[earlier]] }

    edit free_slot = free_slots[@outline.parents[folder]]
    if @slots[folder] < free_slot { return false }
    free_slot = @slots[folder] + 1
  }

  true
}

fn Numbering.check_places(self, hauls: [Haul]) -> Bool {
  require @by_job.size == hauls.size,
    every job, haul in hauls { @by_job[job].size == haul.found.size }
  claim if result { @has_all_in_place(hauls) }

  var is_used = List.filled(@slots.size, false)
  for job, haul in hauls {
    for index, found in haul.found {
      invariant @is_checked_before(job, index, is_used, hauls)

      id = FolderId { job: u32(job), index: u32(index) }
      folder = @number_of(id)
      is_in_place = if folder == 0 {
        id == root_id and @outline.parents[0] == 0
      } else {
        found.parent.is_before(id)
          and @outline.parents[folder] == @number_of(found.parent)
          and @slots[folder] == found.slot
      }

      if not is_in_place or is_used[folder] { return false }
      is_used[folder] = true
    }
  }

  not is_used.has(false)
}

// Returns the numbers of the folders that couldn't be read, in order.
pub fn Numbering.unreadable(self, hauls: [Haul]) -> List<u32> {
  claim every folder: u32 { result.has(folder) == @was_unreadable(folder, hauls) }
  claim result.is_sorted()

  var unreadable = List<u32>()
  for job, haul in hauls {
    for index, found in haul.found {
      invariant @lists_unreadable_before(job, index, unreadable, hauls)

      id = FolderId { job: u32(job), index: u32(index) }
      if found.is_unreadable { unreadable.push(@number_of(id)) }
    }
  }

  unreadable.sorted()
}

fn unchecked_numbering(hauls: [Haul]) -> Numbering {
  var job_starts: List<Int> = [0]
  for job, haul in hauls { job_starts.push(job_starts[job] + haul.found.size) }

  edges = sorted_edges(hauls, job_starts)
  numbers = outline_numbers(edges)
  var parents = List.filled(numbers.size, u32(0)), slots = List<Size>.filled(numbers.size, 0)
  for edge in edges {
    parents[numbers[edge.child]] = numbers[edge.parent]
    slots[numbers[edge.child]] = edge.slot
  }

  by_job = List.filled_by(hauls.size, job => copy numbers[job_starts[job]..job_starts[job + 1]])
  outline = Outline.of(parents) else panic("the folders were numbered as an outline")
  Numbering { outline, slots, by_job }
}

pub fn Numbering.number_of(self, id: FolderId) -> u32 {
  claim result == @number(id)

  @by_job[id.job][id.index]
}

// Returns an edge for each folder but the root, sorted by parent and then by slot. A parent's id is
// below its children's, so the edge to a folder comes before any edge from it.
fn sorted_edges(hauls: [Haul], job_starts: [Int]) -> List<Edge> {
  var edges = List<Edge>()
  edges.reserve(job_starts[hauls.size])
  for haul in hauls[1..] {
    for found in haul.found {
      parent = u32(job_starts[found.parent.job] + found.parent.index)
      edges.push(Edge { parent, child: u32(edges.size + 1), slot: found.slot })
    }
  }

  parallel.sort_by(edit edges, edge => (edge.parent, edge.slot))
  edges
}

fn outline_numbers(edges: [Edge]) -> List<u32> {
  // How many numbers each folder needs, for itself and all that are inside it.
  var widths = List.filled(edges.size + 1, u32(1))
  for edge in reverse edges { widths[edge.parent] += widths[edge.child] }

  var numbers = List.filled(edges.size + 1, u32(0)), parent: u32 = 0, next_number: u32 = 1
  for edge in edges {
    if edge.parent != parent {
      (parent, next_number) = (edge.parent, numbers[edge.parent] + 1)
    }

    numbers[edge.child] = next_number
    next_number += widths[edge.child]
  }

  numbers
}

// Two walks that find the same folders give them the same numbers, whatever order they went in.
pub proof fn order_changes_no_number(
  one: [Haul],
  first: Numbering,
  other: [Haul],
  second: Numbering,
) {
  require first.fits(one), second.fits(other), finds_all_of(one, other), finds_all_of(other, one)
  claim first.slots.size == second.slots.size, first.outline.parents[0] == second.outline.parents[0]
  claim every folder in 1..first.slots.size {
    first.outline.parents[folder] == second.outline.parents[folder]
      and first.slots[folder] == second.slots[folder]
  } by {
    same_parent_and_slot(first, second, folder)
  }

  claim every id: FolderId, twin: FolderId {
    if are_twins(one, id, other, twin) { first.number(id) == second.number(twin) }
  } by {
    routes_are_kept(first, one, id)
    routes_are_kept(second, other, twin)
    routes_differ(first, first.number(id), second.number(twin))
  }

  has_every_route(one, first, other, second)
  same_routes(first, second, first.slots.size)
  same_routes(second, first, second.slots.size)
}

pub spec fn finds_all_of(other: [Haul], one: [Haul]) -> Bool {
  every id: FolderId {
    found_at(one, id) is none or any twin: FolderId { are_twins(one, id, other, twin) }
  }
}

// They're the same folder, as two walks found it.
pub spec fn are_twins(one: [Haul], id: FolderId, other: [Haul], twin: FolderId) -> Bool {
  found_at(one, id) is not none
    and found_at(other, twin) is not none
    and route_to(one, id) == route_to(other, twin)
}
