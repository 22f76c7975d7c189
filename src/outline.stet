// The shape of a tree, with its folders numbered as in an outline: the root is 0, and each folder
// is followed by all that are inside it. So a folder that holds two others holds every folder
// that's numbered between them, and only the first and last of a file's folders matter.

pub type Outline { pub readonly parents: List<u32> }
  claim is_outline(@parents)

// Whether `outer` is `inner`, or its parent, or its parent's parent, and so on.
pub spec fn holds(parents: [u32], outer: Int, inner: Int) -> Bool {
  decreases max(inner, 0)
  claim if result { outer <= inner }

  outer == inner or (has_parent(parents, inner) and holds(parents, outer, parents[inner]))
}

// Whether the folder is one of `others`, or is inside one.
pub spec fn is_in_any(parents: [u32], others: [u32], folder: Int) -> Bool {
  any other in others { holds(parents, other, folder) }
}

// Whether the folder holds one of `others`, or is inside one.
pub spec fn overlaps(parents: [u32], others: [u32], folder: Int) -> Bool {
  any other in others {
    holds(parents, folder, other) or holds(parents, other, folder)
  }
}

spec fn has_parent(parents: [u32], folder: Int) -> Bool {
  0 < folder < parents.size and parents[folder] < folder
}

spec fn is_in_place(parents: [u32], folder: Int) -> Bool {
  has_parent(parents, folder) and holds(parents, parents[folder], folder - 1)
}

pub spec fn is_outline(parents: [u32]) -> Bool {
  parents.size > 0 and every folder in 1..parents.size { is_in_place(parents, folder) }
}

// Returns none if the folders aren't numbered as in an outline. The root's parent is ignored.
pub fn Outline.of(take parents: List<u32>) -> Outline? {
  claim (result is not none) == is_outline(old parents)
  claim if result is some(outline) { outline.parents == old parents }

  if parents.is_empty() { return none }
  for folder in 1..parents.size {
    invariant every earlier in 1..folder { is_in_place(parents, earlier) }

    parent = parents[folder]
    proof holds_if_climbed_to(parents, parent, folder - 1)
    if parent >= folder or climb(parents, folder - 1, parent) != parent { return none }
  }

  Outline { parents }
}

// Returns the lowest folder that holds both `first` and `last`.
pub fn Outline.lowest_holding(self, first: u32, last: u32) -> u32 {
  require first <= last < @parents.size
  claim result <= first

  // So it and the folders above it are exactly those that hold both.
  claim every outer: Int {
    holds(@parents, outer, result)
      == (holds(@parents, outer, first) and holds(@parents, outer, last))
  } by {
    climbs_to_lowest(@parents, outer, first, last)
  }

  // They hold every folder in between too.
  claim every outer: Int, between: Int {
    if first <= between <= last and holds(@parents, outer, result) {
      holds(@parents, outer, between)
    }
  } by {
    holds_all_between(@parents, outer, between, last)
  }

  u32(climb(@parents, last, first))
}

pub fn Outline.in_any(self, others: [u32]) -> List<Bool> {
  claim result.size == @parents.size
  claim every folder, answer in result { answer == is_in_any(@parents, others, folder) }

  var is_inside = @among(others)
  for folder in 1..@parents.size {
    // A parent comes before its subfolders, so it already has its answer.
    if is_inside[@parents[folder]] { is_inside[folder] = true }
  }

  is_inside
}

fn Outline.among(self, others: [u32]) -> List<Bool> {
  claim result.size == @parents.size
  claim every folder, answer in result {
    answer == any other in others { other == folder }
  }

  var is_one = List.filled(@parents.size, false)
  for other in others { is_one[other] = true }
  is_one
}

pub fn Outline.overlapping(self, others: [u32]) -> List<Bool> {
  claim result.size == @parents.size
  claim every folder, answer in result { answer == overlaps(@parents, others, folder) }

  is_inside = @in_any(others)
  var holds_one = @among(others)
  for folder in reverse 1..@parents.size {
    // A folder is marked once one of the others has climbed as far as it.
    invariant every outer in 0..@parents.size {
      holds_one[outer]
        == any other in others { climbed(@parents, other, max(outer, folder - 1)) == outer }
    }

    if holds_one[folder] { holds_one[@parents[folder]] = true }
    prove every other in others {
      climbed(@parents, other, folder - 1)
        == if climbed(@parents, other, folder) == folder {
          @parents[folder]
        } else {
          climbed(@parents, other, folder)
        }
    } by {
      climbed_one_more(@parents, other, folder)
    }
  }

  prove every outer in 0..@parents.size {
    every other in others {
      holds(@parents, outer, other) == (climbed(@parents, other, outer) == outer)
    }
  } by {
    holds_if_climbed_to(@parents, outer, other)
  }

  List.filled_by(@parents.size, folder => is_inside[folder] or holds_one[folder])
}

// Takes an amount for each folder, and adds to it those of all the folders inside it.
pub fn Outline.roll_up(self, edit amounts: [Int]) {
  require amounts.size == @parents.size
  claim every outer in 0..amounts.size {
    amounts[outer] == total_inside(@parents, old amounts, outer)
  }

  spec count = amounts.size
  prove every outer in 0..count {
    amounts[outer] == gathered(@parents, amounts, outer, count - 1, count)
  } by {
    gathered_at_first(@parents, amounts, outer, count - 1, count)
  }

  for folder in reverse 1..amounts.size {
    // Each folder has the amounts of those that have climbed as far as it so far.
    invariant every outer in 0..count {
      amounts[outer] == gathered(@parents, old amounts, outer, max(outer, folder - 1), count)
    }

    amounts[@parents[folder]] += amounts[folder]
    prove every outer in 0..folder {
      amounts[outer] == gathered(@parents, old amounts, outer, folder - 1, count)
    } by {
      gathered_one_more(@parents, old amounts, outer, folder, count)
    }
  }

  prove every outer in 0..count {
    amounts[outer] == total_inside(@parents, old amounts, outer)
  } by {
    gathered_at_last(@parents, old amounts, outer, count)
  }
}

// Returns how many numbers each folder takes, for itself and all that are inside it.
pub fn Outline.widths(self) -> List<Int> {
  claim @has_widths(result)

  var widths = List.filled(@parents.size, 1)
  @roll_up(edit widths)
  prove every outer in 0..widths.size {
    every inner: Int {
      holds(@parents, outer, inner) == (outer <= inner < outer + widths[outer])
    }
  } by {
    what_is_inside_follows(@parents, outer, @parents.size)
  }

  widths
}

// Each folder holds just those that are numbered within its width.
pub spec fn Outline.has_widths(self, widths: [Int]) -> Bool {
  widths.size == @parents.size and every outer, width in widths {
    every inner: Int {
      holds(@parents, outer, inner) == (outer <= inner < outer + width)
    }
  }
}

pub spec fn width_of(parents: [u32], outer: Int) -> Int {
  range_list(0, parents.size).sum(inner => if holds(parents, outer, inner) { 1 } else { 0 })
}

// Adds to a folder's own amount, before they're rolled up.
pub inline fn add_to(edit amounts: [Int], folder: u32, more: Int) {
  claim every parents: List<u32>, outer: Int {
    total_inside(parents, amounts, outer)
      == total_inside(parents, old amounts, outer)
        + if holds(parents, outer, folder) { more } else { 0 }
  }

  amounts[folder] += more
}

// The sum of the amounts of `outer` and all the folders inside it.
pub spec fn total_inside(parents: [u32], amounts: [Int], outer: Int) -> Int {
  range_list(0, amounts.size)
    .sum(inner => if holds(parents, outer, inner) { amounts[inner] } else { 0 })
}

// Returns the first folder that's numbered `limit` or less, on the way from `start` to the root.
fn climb(parents: [u32], start: Size, limit: Size) -> Size {
  proved require start < parents.size, every folder in 1..=start { has_parent(parents, folder) }
  claim result == climbed(parents, start, limit), result <= limit

  var folder = start
  while folder > limit { folder = parents[folder] }

  folder
}

// The rest of this file is proofs.

spec fn climbed(parents: [u32], start: Int, limit: Int) -> Int {
  decreases max(start, 0)
  claim result <= start

  if start > limit and has_parent(parents, start) {
    climbed(parents, parents[start], limit)
  } else {
    start
  }
}

proof fn holds_if_climbed_to(parents: [u32], outer: Int, inner: Int) {
  decreases max(inner, 0)
  claim holds(parents, outer, inner) == (climbed(parents, inner, outer) == outer)

  if has_parent(parents, inner) { holds_if_climbed_to(parents, outer, parents[inner]) }
}

pub proof fn holding_is_transitive(parents: [u32], outer: Int, middle: Int, inner: Int) {
  decreases max(inner, 0)
  require holds(parents, outer, middle), holds(parents, middle, inner)
  claim holds(parents, outer, inner)

  if middle != inner {
    holding_is_transitive(parents, outer, middle, parents[inner])
  }
}

pub proof fn outer_folders_are_nested(parents: [u32], one: Int, other: Int, inner: Int) {
  decreases max(inner, 0)
  claim if holds(parents, one, inner) and holds(parents, other, inner) {
    holds(parents, one, other) or holds(parents, other, one)
  }

  if has_parent(parents, inner) {
    outer_folders_are_nested(parents, one, other, parents[inner])
  }
}

pub proof fn holds_all_between(parents: [u32], outer: Int, between: Int, last: Int) {
  require is_outline(parents)
  claim if outer <= between <= last and holds(parents, outer, last) {
    holds(parents, outer, between)
  }

  if outer <= between < last and holds(parents, outer, last) {
    holding_is_transitive(parents, outer, parents[last], last - 1)
    holds_all_between(parents, outer, between, last - 1)
  }
}

proof fn climbs_to_lowest(parents: [u32], outer: Int, first: Int, last: Int) {
  require is_outline(parents), 0 <= first <= last < parents.size
  claim holds(parents, outer, climbed(parents, last, first))
    == (holds(parents, outer, first) and holds(parents, outer, last))

  holds_all_between(parents, outer, first, last)
}

// What `outer` has from the first `count` folders, once those after `limit` have been rolled up.
spec fn gathered(parents: [u32], amounts: [Int], outer: Int, limit: Int, count: Int) -> Int {
  if not 0 < count <= amounts.size { return 0 }
  last = if climbed(parents, count - 1, limit) == outer { amounts[count - 1] } else { 0 }
  gathered(parents, amounts, outer, limit, count - 1) + last
}

proof fn gathered_at_first(parents: [u32], amounts: [Int], outer: Int, limit: Int, count: Int) {
  require 0 <= count <= amounts.size, count <= limit + 1, outer >= 0
  claim gathered(parents, amounts, outer, limit, count)
    == if outer < count { amounts[outer] } else { 0 }

  if count > 0 { gathered_at_first(parents, amounts, outer, limit, count - 1) }
}

proof fn climbed_one_more(parents: [u32], start: Int, limit: Int) {
  decreases max(start, 0)
  require has_parent(parents, limit)
  claim climbed(parents, start, limit - 1)
    == if climbed(parents, start, limit) == limit {
      parents[limit]
    } else {
      climbed(parents, start, limit)
    }

  if start >= limit and has_parent(parents, start) {
    climbed_one_more(parents, parents[start], limit)
  }
}

proof fn gathered_one_more(parents: [u32], amounts: [Int], outer: Int, folder: Int, count: Int) {
  require has_parent(parents, folder), outer < folder, 0 <= count <= amounts.size
  claim gathered(parents, amounts, outer, folder - 1, count)
    == gathered(parents, amounts, outer, folder, count)
      + if parents[folder] == outer { gathered(parents, amounts, folder, folder, count) } else { 0 }

  if count > 0 {
    climbed_one_more(parents, count - 1, folder)
    gathered_one_more(parents, amounts, outer, folder, count - 1)
  }
}

proof fn gathered_at_last(parents: [u32], amounts: [Int], outer: Int, count: Int) {
  require 0 <= count <= amounts.size
  claim gathered(parents, amounts, outer, outer, count)
    == range_list(0, count)
      .sum(inner => if holds(parents, outer, inner) { amounts[inner] } else { 0 })

  if count > 0 {
    holds_if_climbed_to(parents, outer, count - 1)
    gathered_at_last(parents, amounts, outer, count - 1)
  }
}

proof fn what_is_inside_follows(parents: [u32], outer: Int, count: Int) {
  require is_outline(parents), outer >= 0, 0 <= count <= parents.size

  spec width = range_list(0, count).sum(inner => if holds(parents, outer, inner) { 1 } else { 0 })
  claim 0 <= width <= max(count - outer, 0)
  claim every inner in 0..count {
    holds(parents, outer, inner) == (outer <= inner < outer + width)
  }

  if count > 0 {
    what_is_inside_follows(parents, outer, count - 1)
    holds_all_between(parents, outer, count - 2, count - 1)
  }
}
