// Puts a walk's results together into totals for each folder and each owner. A Survey depends only
// on the tree and the walk's scope: the folders have their outline numbers, and the rest is sums.
import parallel
import ./numbering { Numbering }
import ./outline { Outline }
import ./settlement { Located, Settlement }
import ./shards
import ./tally { Holdings, Usage }
import ./walk { Haul }

// What a folder has, counting all the folders inside it. The lists are indexed by folders' numbers.
pub data Totals {
  folders: List<Int>,     // This includes the folder itself.
  unreadable: List<Int>,  // So does this.
  names: List<Int>,
  apparent: List<Int>,
  freeable: List<Int>,
}

pub data Survey {
  outline: Outline,
  slots: List<Size>,
  widths: List<Int>,  // The outline's, so they leave out what's inside folded folders.
  unreadable_folders: List<u32>,
  totals: Totals,

  // The bytes of the files whose names are all in a folder, but aren't all in one of its
  // subfolders.
  credited: List<Int>,
  by_owner: List<Holdings>,

  // The files that have a name which wasn't seen. They count for their owners, but for no folder.
  held: Usage,
}

pub fn Survey.new(hauls: [Haul]) -> Survey {
  numbering = Numbering.new(hauls)
  visited = parallel.map(hauls, haul => haul.visits.map(visit => numbering.number_of(visit.folder)))
  settlements = parallel.filled_by(shards.shard_count, shard => {
    settle(hauls, visited, numbering.outline, shard)
  })

  count = numbering.slots.size
  var folders = List.filled(count, 1)
  var names = List.filled(count, 0)
  var apparent = List.filled(count, 0)
  var credited = List.filled(count, 0)
  for job, haul in hauls {
    for index, visit in haul.visits {
      folder = visited[job][index]
      folders[folder] += visit.folded
      names[folder] += visit.sums.names
      apparent[folder] += visit.sums.apparent
      credited[folder] += visit.sums.freeable
    }
  }

  var held = Usage {}
  for settlement in settlements {
    for credit in settlement.credits { credited[credit.folder] += credit.bytes }
    held.add(settlement.held)
  }

  unreadable_folders = numbering.unreadable(hauls)
  var unreadable = List.filled(count, 0)
  for folder in unreadable_folders { unreadable[folder] = 1 }

  totals = Totals {
    folders: rolled_up(numbering.outline, folders),
    unreadable: rolled_up(numbering.outline, unreadable),
    names: rolled_up(numbering.outline, names),
    apparent: rolled_up(numbering.outline, apparent),
    freeable: rolled_up(numbering.outline, credited),
  }

  Numbering { outline, slots, .. } = take numbering
  Survey {
    widths: outline.widths(),
    outline,
    slots,
    unreadable_folders,
    totals,
    credited,
    by_owner: holdings(hauls, settlements),
    held,
  }
}

// Returns the first number after those of the folder and all that are inside it.
pub fn Survey.end_of(self, folder: Int) -> Int { folder + @widths[folder] }

// Whether it has subfolders that the outline leaves out.
pub fn Survey.is_folded(self, folder: Int) -> Bool {
  @widths[folder] == 1 and @totals.folders[folder] > 1
}

pub fn Survey.is_incomplete(self, folder: Int) -> Bool { @totals.unreadable[folder] > 0 }

pub fn Survey.grand_total(self) -> Usage {
  var total = Usage {}
  for owner in @by_owner { total.add(owner.total()) }
  total
}

// `visited` has the number of the folder for each of each job's visits.
fn settle(hauls: [Haul], visited: [List<u32>], outline: Outline, shard: Int) -> Settlement {
  var seen = List<Located>()
  for job, haul in hauls {
    // A job has only a few sightings in each shard, so most of the time would go in waiting for
    // them.
    if hauls.get(job + 12) is some(later) { later.sightings.prefetch_bounds(shard) }
    if hauls.get(job + 6) is some(later) { later.sightings.prefetch(shard) }
    haul.sightings.each_in(shard, sighting => {
      seen.push(Located { sighting, folder: visited[job][sighting.visit] })
    })
  }

  Settlement.new(seen, outline, owner_count(hauls))
}

fn owner_count(hauls: [Haul]) -> Size { hauls[0].by_owner.size }

fn holdings(hauls: [Haul], settlements: [Settlement]) -> List<Holdings> {
  List.filled_by(owner_count(hauls), owner => {
    var total = Holdings {}
    for haul in hauls { total.add(haul.by_owner[owner]) }
    for settlement in settlements { total.shared.add(settlement.by_owner[owner]) }
    total
  })
}

fn rolled_up(outline: Outline, take amounts: List<Int>) -> List<Int> {
  outline.roll_up(edit amounts)
  amounts
}
