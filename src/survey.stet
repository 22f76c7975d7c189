// Puts a walk's results together into totals for each folder and each owner. A Survey depends only
// on the tree: the folders have their outline numbers, and the rest is sums.
import parallel
import ./numbering { Numbering }
import ./outline { Outline }
import ./shards
import ./shared_file { SharedFile }
import ./walk { Haul, Usage }

// What a folder has, counting all the folders inside it. The lists are indexed by folders' numbers.
pub data Totals {
  folders: List<Int>,     // This includes the folder itself.
  unreadable: List<Int>,  // So does this.
  names: List<Int>,
  apparent: List<Int>,
  freeable: List<Int>,
}

// Each file that was seen is in just one of these, for just one owner.
pub data Holdings { unshared: Usage, shared: Usage }

pub data Survey {
  outline: Outline,
  slots: List<Size>,
  unreadable_folders: List<u32>,
  totals: Totals,

  // The bytes of the files whose names are all in a folder, but aren't all in one of its
  // subfolders.
  credited: List<Int>,
  by_owner: List<Holdings>,

  // The files that have a name which wasn't seen. They count for their owners, but for no folder.
  held: Usage,
}

data Credit { folder: u32, bytes: Size }

// The shared files of one shard.
data Settlement { credits: List<Credit> = [], by_owner: List<Usage>, held: Usage = Usage {} }

pub fn Survey.new(hauls: [Haul]) -> Survey {
  numbering = Numbering.new(hauls)
  visited = parallel.map(hauls, haul => haul.visits.map(visit => numbering.number_of(visit.folder)))
  settlements = parallel.filled_by(shards.shard_count, shard => {
    settle(hauls, visited, numbering.outline, shard)
  })

  count = numbering.slots.size
  var names = List.filled(count, 0)
  var apparent = List.filled(count, 0)
  var credited = List.filled(count, 0)
  for job, haul in hauls {
    for index, visit in haul.visits {
      folder = visited[job][index]
      names[folder] += visit.names
      apparent[folder] += visit.apparent
      credited[folder] += visit.unshared
    }
  }

  var held = Usage {}
  for settlement in settlements {
    for credit in settlement.credits { credited[credit.folder] += credit.bytes }
    held.add(settlement.held)
  }

  var unreadable = List.filled(count, 0)
  for folder in numbering.unreadable { unreadable[folder] = 1 }

  totals = Totals {
    folders: rolled_up(numbering.outline, List.filled(count, 1)),
    unreadable: rolled_up(numbering.outline, unreadable),
    names: rolled_up(numbering.outline, names),
    apparent: rolled_up(numbering.outline, apparent),
    freeable: rolled_up(numbering.outline, credited),
  }

  Numbering { outline, slots, unreadable: unreadable_folders, .. } = take numbering
  Survey {
    outline,
    slots,
    unreadable_folders,
    totals,
    credited,
    by_owner: holdings(hauls, settlements),
    held,
  }
}

// Returns the first number after those of the folder and all that are inside it.
pub fn Survey.end_of(self, folder: Int) -> Int { folder + @totals.folders[folder] }

pub fn Survey.is_incomplete(self, folder: Int) -> Bool { @totals.unreadable[folder] > 0 }

pub fn Holdings.total(self) -> Usage {
  Usage { files: @unshared.files + @shared.files, bytes: @unshared.bytes + @shared.bytes }
}

pub fn Survey.grand_total(self) -> Usage {
  var total = Usage {}
  for owner in @by_owner { total.add(owner.total()) }
  total
}

// `visited` has the number of the folder for each of each job's visits.
fn settle(hauls: [Haul], visited: [List<u32>], outline: Outline, shard: Int) -> Settlement {
  var files = Map<u64, SharedFile>()
  for job, haul in hauls {
    for name in haul.sightings.in_shard(shard) {
      folder = visited[job][name.visit]
      if edit files.get(name.identity) is some(file) {
        file.add_name(folder)
      } else {
        files[name.identity] = SharedFile.new(name.size, name.links, name.owner, folder)
      }
    }
  }

  var settlement = Settlement { by_owner: List.filled(owner_count(hauls), Usage {}) }
  for _, file in files {
    usage = Usage { files: 1, bytes: file.size }
    settlement.by_owner[file.owner].add(usage)
    if file.credited_folder(outline) is some(folder) {
      settlement.credits.push(Credit { folder, bytes: file.size })
    } else {
      settlement.held.add(usage)
    }
  }

  settlement
}

fn owner_count(hauls: [Haul]) -> Size { hauls[0].unshared_by_owner.size }

fn holdings(hauls: [Haul], settlements: [Settlement]) -> List<Holdings> {
  List.filled_by(owner_count(hauls), owner => {
    var unshared = Usage {}, shared = Usage {}
    for haul in hauls { unshared.add(haul.unshared_by_owner[owner]) }
    for settlement in settlements { shared.add(settlement.by_owner[owner]) }
    Holdings { unshared, shared }
  })
}

fn rolled_up(outline: Outline, take amounts: List<Int>) -> List<Int> {
  outline.roll_up(edit amounts)
  amounts
}
