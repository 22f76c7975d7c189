import ./listing { Item }

type FewNames = Int where 0 <= it <= 3000

fn items_of(disk: Disk) -> List<(Text, Item)> {
  var items = List<(Text, Item)>()
  listing.each_item(disk, (path, item) => items.push((path, item)))
  items
}

test "a disk has as many names as were asked for, at different paths" (seed: u64, names: FewNames) {
  items = items_of(Disk.new(seed, names, ignores_locks: true))
  expect items.count(((_, item)) => item is :file(_)) == names
  expect Set.of(items.map(((path, _)) => path)).size == items.size
}

test "locks hide what's in a few folders, and change nothing else" {
  all = items_of(Disk.new(1, 3000, ignores_locks: true))
  seen = items_of(Disk.new(1, 3000))
  locked = seen.filter(((_, item)) => item is :unreadable).map(((path, _)) => path)
  expect 1 <= locked.size <= 10
  expect seen.filter(((_, item)) => item is not :unreadable)
    == all.filter(((path, _)) => not locked.any(folder => path.starts_with(folder)))
}

test "the largest disk can be followed down to its last name" (seed: u64) {
  disk = Disk.new(seed, 4_000_000_000, ignores_locks: true)
  var folder = disk.root()
  while folder.subfolders > 0 { folder = disk.subfolder(folder, folder.subfolders - 1) }
  expect folder.first_name + folder.files == 4_000_000_000
}
