// Puts a walk's results together into totals for each folder and each owner. A Survey depends only
// on the tree and the walk's scope: the folders have their outline numbers, and the rest is sums.
part figures, proofs/survey

import parallel
import ./gathering {
  VisitColumn, are_numbered, before_shard, figure_of, folders_visited, in_shard, owner_count,
  sighted, sighted_in,
}
import ./numbering { Numbering, finds_all_of, order_changes_no_number }
import ./outline { Outline, add_to, holds, total_inside, width_of }
import ./rules { BundledFile, Figure, Unit, amount, describe, due, max_list_size }
import ./settlement { Settlement, credited_inside }
import ./shards { Shard, shard_count }
import ./tally { OwnerTotals, Usage, add_owner_totals, owned_by, sum_of_owners, total_of }
import ./walk { Haul, Visit }

// What a folder has, counting all the folders inside it. The lists are indexed by folders' numbers.
pub data Totals {
  folders: List<Int>,     // This includes the folder itself.
  unreadable: List<Int>,  // So does this.
  names: List<Int>,
  apparent: List<Int>,
  freeable: List<Int>,
}

pub data Survey {
  outline: Outline,
  slots: List<Size>,
  widths: List<Int>,  // The outline's, so they leave out what's inside folded folders.
  unreadable_folders: List<u32>,
  totals: Totals,

  // The bytes of the files whose names are all in a folder, but aren't all in one of its
  // subfolders.
  credited: List<Int>,
  by_owner: List<OwnerTotals>,

  // The files that have a name which wasn't seen. They count for their owners, but for no folder.
  partly_seen: Usage,
}

pub fn Survey.new(hauls: [Haul]) -> Survey {
  // figures.stet says what this means for each figure.
  claim result.is_right_for(hauls, Numbering.new(hauls))

  numbering = Numbering.new(hauls)
  visited = folders_visited(hauls, numbering)
  settlements = settle_shards(hauls, visited, numbering)
  var own = add_visits(hauls, visited, numbering)
  add_credits(edit own.freeable, settlements)

  unreadable_folders = numbering.unreadable(hauls)
  add_marks(edit own.unreadable, unreadable_folders)

  Numbering { outline, slots, .. } = take numbering
  credited = copy own.freeable
  Survey {
    totals: Totals {
      folders: rolled_up(outline, take own.folders),
      unreadable: rolled_up(outline, take own.unreadable),
      names: rolled_up(outline, take own.names),
      apparent: rolled_up(outline, take own.apparent),
      freeable: rolled_up(outline, take own.freeable),
    },
    widths: outline.widths(),
    outline,
    slots,
    unreadable_folders,
    credited,
    by_owner: totals_by_owner(hauls, settlements),
    partly_seen: partly_seen_in(settlements),
  }
}

// Returns the first number after those of the folder and all that are inside it.
pub fn Survey.end_of(self, folder: Int) -> Int { folder + @widths[folder] }

// Whether it has subfolders that the outline leaves out.
pub fn Survey.is_folded(self, folder: Int) -> Bool {
  @widths[folder] == 1 and @totals.folders[folder] > 1
}

pub fn Survey.is_incomplete(self, folder: Int) -> Bool {
  claim result == ((@totals.unreadable.get(folder) else 0) > 0)

  @totals.unreadable[folder] > 0
}

// This includes the folder itself, if it's unreadable.
pub fn Survey.unreadable_inside(self, folder: Int) -> List<u32> {
  end = @end_of(folder)
  @unreadable_folders.filter(inner => folder <= inner < end)
}

pub fn Survey.grand_total(self) -> Usage {
  claim every unit: Unit { amount(result, unit) == total_of(@by_owner, unit) }

  sum_of_owners(@by_owner)
}

fn settle_shards(hauls: [Haul], visited: [List<u32>], numbering: Numbering) -> List<Settlement> {
  proved require are_numbered(visited, hauls, numbering)
  spec seen = sighted(hauls, numbering)
  spec parents = numbering.outline.parents
  claim every files: List<BundledFile>, figure: Figure {
    if figure.is_in_report() and describe(seen, files) {
      settled(result, figure, parents) == due(figure, parents, files, seen)
    }
  } by {
    shards_add_up(result, figure, files, hauls, numbering)
  }

  parallel.filled_by(shard_count, shard => settle(hauls, visited, numbering, shard))
}

fn settle(hauls: [Haul], visited: [List<u32>], numbering: Numbering, shard: Shard) -> Settlement {
  claim if are_numbered(visited, hauls, numbering) {
    result.settles(in_shard(sighted(hauls, numbering), shard), numbering.outline.parents)
  }

  Settlement.new(
    sighted_in(hauls, visited, proof_only(numbering), shard),
    numbering.outline,
    owner_count(hauls),
  )
}

// Returns each folder's own figures, without those of the folders inside it.
fn add_visits(hauls: [Haul], visited: [List<u32>], numbering: Numbering) -> Totals {
  proved require are_numbered(visited, hauls, numbering),
    numbering.slots.size == numbering.outline.parents.size
  claim every mark in result.unreadable { mark == 0 }
  claim every outer: Int, column: VisitColumn {
    result.inside(outer, column, numbering.outline.parents)
      == read_inside(outer, column, hauls, numbering)
  }

  count = numbering.slots.size
  var own = Totals {
    folders: List.filled(count, 1),
    unreadable: List.filled(count, 0),
    names: List.filled(count, 0),
    apparent: List.filled(count, 0),
    freeable: List.filled(count, 0),
  }

  for job, haul in hauls {
    for index, visit in haul.visits {
      invariant every outer: Int, column: VisitColumn {
        own.inside(outer, column, numbering.outline.parents)
          == read_inside(outer, column, hauls[..job], numbering)
            + visited_inside(outer, column, haul.visits[..index], numbering)
      }

      own.add_visit(visited[job][index], visit)
    }
  }

  own
}

inline fn Totals.add_visit(edit self, folder: u32, visit: Visit) {
  claim @unreadable == old @unreadable
  claim every outer: Int, column: VisitColumn, parents: List<u32> {
    @inside(outer, column, parents)
      == (old self).inside(outer, column, parents)
        + if holds(parents, outer, folder) { figure_of(visit, column) } else { 0 }
  }

  add_to(edit @folders, folder, visit.folded)
  add_to(edit @names, folder, visit.sums.names)
  add_to(edit @apparent, folder, visit.sums.apparent)
  add_to(edit @freeable, folder, visit.sums.freeable)
}

fn add_credits(edit credited: [Int], settlements: [Settlement]) {
  claim every parents: List<u32>, outer: Int {
    total_inside(parents, credited, outer)
      == total_inside(parents, old credited, outer)
        + settled(settlements, :freeable(outer), parents)
  }

  for settlement in settlements {
    spec before = credited
    for at, credit in settlement.credits {
      invariant every parents: List<u32>, outer: Int {
        total_inside(parents, credited, outer)
          == total_inside(parents, before, outer)
            + credited_inside(parents, settlement.credits[..at], outer)
      }

      add_to(edit credited, credit.folder, credit.bytes)
    }
  }
}

fn add_marks(edit marks: [Int], folders: [u32]) {
  proved require every mark in marks { mark == 0 }
  claim every parents: List<u32>, outer: Int {
    total_inside(parents, marks, outer) == folders.count(inner => holds(parents, outer, inner))
  }

  for folder in folders { add_to(edit marks, folder, 1) }
}

fn partly_seen_in(settlements: [Settlement]) -> Usage {
  claim every unit: Unit, parents: List<u32> {
    amount(result, unit) == settled(settlements, :partly_seen(unit), parents)
  }

  var partly_seen = Usage {}
  for settlement in settlements { partly_seen.add(settlement.partly_seen) }
  partly_seen
}

fn totals_by_owner(hauls: [Haul], settlements: [Settlement]) -> List<OwnerTotals> {
  claim hauls.size > 0 and result.size == hauls[0].by_owner.size,
    are_owner_totals_of(result, hauls, settlements)

  var by_owner = List.filled(owner_count(hauls), OwnerTotals {})
  for job, haul in hauls {
    invariant are_owner_totals_of(by_owner, hauls[..job], [])

    add_owner_totals(edit by_owner, haul.by_owner)
  }

  for shard, settlement in settlements {
    invariant are_owner_totals_of(by_owner, hauls, settlements[..shard])

    add_settled(edit by_owner, settlement)
  }

  by_owner
}

fn add_settled(edit by_owner: [OwnerTotals], settlement: Settlement) {
  require settlement.by_owner.size == by_owner.size
  claim every unit: Unit, parents: List<u32> {
    total_of(by_owner, unit)
      == total_of(old by_owner, unit) + settlement.figure(:total(unit), parents)
  }

  claim every unit: Unit, parents: List<u32>, owner: Int {
    owned_by(by_owner, owner, false, unit) == owned_by(old by_owner, owner, false, unit)
      and owned_by(by_owner, owner, true, unit)
        == owned_by(old by_owner, owner, true, unit)
          + settlement.figure(:owned(owner, unit), parents)
  }

  for at, usage in settlement.by_owner {
    invariant every unit: Unit {
      total_of(by_owner, unit)
        == total_of(old by_owner, unit)
          + settlement.by_owner[..at].sum(earlier => amount(earlier, unit))
    }

    by_owner[at].shared.add(usage)
  }
}

fn rolled_up(outline: Outline, take amounts: List<Int>) -> List<Int> {
  outline.roll_up(edit amounts)
  amounts
}
