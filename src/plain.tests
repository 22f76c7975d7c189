// The plain version of the walk and the survey. It goes through a tree's listing one name at a
// time, and finds where a file's names meet by comparing their paths.
import ./listing
import ./outline { Outline }
import ./survey { Survey, Totals }
import ./tally { OwnerTotals, Usage }
import ./tree { File, Tree }

pub fn survey_of<T: Tree>(tree: T) -> Survey {
  var paths = List<Text>(), unreadable = List<Int>(), homes = Map<File, List<Int>>()
  listing.each_item(tree, (path, item) => {
    if item is :file(file) {
      homes.get_or_insert(file, []).push(paths.size - 1)
    } else {
      paths.push(path)
      unreadable.push(Int(item is :unreadable))
    }
  })

  var parents: List<u32> = [0], slots: List<Size> = [0]
  list_subfolders(tree, tree.root(), edit parents, edit slots)

  var names = List.filled(paths.size, 0), apparent = copy names, credited = copy names
  var by_owner = tree.owners().map(_ => OwnerTotals {})
  var partly_seen = Usage {}
  for file, folders in homes {
    var lowest = folders[0]
    for folder in folders {
      names[folder] += 1
      apparent[folder] += file.size
      while not paths[folder].starts_with(paths[lowest]) { lowest = parents[lowest] }
    }

    usage = Usage { files: 1, bytes: file.size }
    edit totals = by_owner[file.owner]
    if file.links == 1 { totals.unshared.add(usage) } else { totals.shared.add(usage) }
    if folders.size == file.links { credited[lowest] += file.size } else { partly_seen.add(usage) }
  }

  Survey {
    outline: Outline.of(parents) else panic("they're in the listing's order"),
    slots,
    widths: summed(parents, List.filled(paths.size, 1)),
    unreadable_folders: List.filled_by(paths.size, i => u32(i)).filter(i => unreadable[i] == 1),
    totals: Totals {
      folders: summed(parents, List.filled(paths.size, 1)),
      unreadable: summed(parents, unreadable),
      names: summed(parents, names),
      apparent: summed(parents, apparent),
      freeable: summed(parents, credited),
    },
    credited,
    by_owner,
    partly_seen,
  }
}

// Adds all that's inside the folder that was added last.
fn list_subfolders<T: Tree>(
  tree: T,
  folder: T.Folder,
  edit parents: List<u32>,
  edit slots: List<Size>,
) {
  number = u32(parents.size - 1)
  for slot in 0..(tree.open(folder) else 0) {
    :folder(subfolder) = tree.entry(folder, slot) else continue
    parents.push(number)
    slots.push(slot)
    list_subfolders(tree, subfolder, edit parents, edit slots)
  }
}

fn summed(parents: [u32], take amounts: List<Int>) -> List<Int> {
  for folder in reverse 1..parents.size { amounts[parents[folder]] += amounts[folder] }
  amounts
}
