import ./listing { Item }
import ./plain
import ./samples { FewNames, walked_survey }
import ./shards
import ./walk { Scope }

fn items_of(disk: Disk) -> List<(Text, Item)> {
  var items = List<(Text, Item)>()
  listing.each_item(disk, (path, item) => items.push((path, item)))
  items
}

test "a disk has as many names as were asked for, at different paths" (seed: u64, names: FewNames) {
  items = items_of(Disk.new(seed, names, ignores_locks: true))
  expect items.count(((_, item)) => item is :file(_)) == names
  expect Set.of(items.map(((path, _)) => path)).size == items.size
}

test "locks hide what's in a few folders, and change nothing else" {
  all = items_of(Disk.new(1, 3000, ignores_locks: true))
  seen = items_of(Disk.new(1, 3000))
  locked = seen.filter(((_, item)) => item is :unreadable).map(((path, _)) => path)
  expect 1 <= locked.size <= 10
  expect seen.filter(((_, item)) => item is not :unreadable)
    == all.filter(((path, _)) => not locked.any(folder => path.starts_with(folder)))
}

test "the largest disk can be followed down to its last name" (seed: u64) {
  disk = Disk.new(seed, 4_000_000_000, ignores_locks: true)
  var folder = disk.root()
  while folder.subfolders > 0 { folder = disk.subfolder(folder, folder.subfolders - 1) }
  expect folder.first_name + folder.files == 4_000_000_000
}

// Returns the paths of each file's names.
fn paths_by_file(disk: Disk) -> Map<File, List<Text>> {
  var paths = Map<File, List<Text>>()
  for (path, item) in items_of(disk) {
    if item is :file(file) { paths.get_or_insert(file, []).push(path) }
  }

  paths
}

test "a file's names agree about it, and it has as many as it says" (seed: u64, names: FewNames) {
  files = paths_by_file(Disk.new(seed, names, ignores_locks: true))
  expect Set.of(files.map((file, _) => file.identity)).size == files.size
  expect files.all((file, paths) => paths.size == file.links)
}

// Returns "ann" for a path in /home/ann, and "site" for one in /site.
fn area_of(path: Str) -> Text {
  (area, _) = path.trim_prefix("/home").trim_prefix("/").cut('/')
  area
}

test "a file belongs to someone who has a name for it" (seed: u64, names: FewNames) {
  disk = Disk.new(seed, names, ignores_locks: true)
  areas = members + ["site", "spool", "backups"]
  expect paths_by_file(disk)
    .all((file, paths) => paths.any(path => area_of(path) == areas[file.owner]))
}

test "files are shared within a folder, between homes and between snapshots" {
  shared = paths_by_file(Disk.new(1, 5000)).values().filter(paths => paths.size > 1)
  expect shared.any(paths => paths[0].cut_last('/').0 == paths[1].cut_last('/').0)
  expect shared.any(
    paths => paths[1].starts_with("/home") and area_of(paths[0]) != area_of(paths[1])
  )
  expect shared.any(paths => paths.size == snapshot_count and area_of(paths[0]) == "backups")
}

// Returns the disk with nothing in its root but the outermost folder that has a name, and at most
// `limit` names. If the name's own folder has more, it's cut short.
fn Disk.around(take self, number: Int, limit: Int) -> Disk {
  var folder: Folder = @fixed.map(named => named.folder).first_where(area => area.has(number))
    else panic("it's on the disk")
  while folder.names > limit {
    subfolders = List.filled_by(folder.subfolders, slot => @subfolder(folder, slot))
    folder = subfolders.first_where(subfolder => subfolder.has(number))
      else Folder { ..folder, names: min(folder.files, limit) }.flattened()
  }

  @fixed[0].folder = folder
  @top.subfolders = 1
  self
}

fn Folder.has(self, number: Int) -> Bool { @first_name <= number < @first_name + @names }

fn expect_plain_totals(disk: Disk) {
  expected = plain.survey_of(disk)
  expect walked_survey(disk) == expected

  folded = walked_survey(disk, Scope.new("/", 0))
  expect folded.totals.folders[0] == expected.totals.folders[0]
  expect folded.totals.unreadable[0] == expected.totals.unreadable[0]
  expect folded.totals.names[0] == expected.totals.names[0]
  expect folded.totals.apparent[0] == expected.totals.apparent[0]
  expect folded.totals.freeable[0] == expected.totals.freeable[0]
  expect folded.by_owner == expected.by_owner and folded.partly_seen == expected.partly_seen
}

test "a part of any disk reads the same in bulk" (seed: u64, names: NameCount, pick: u64) {
  if names == 0 { return }
  expect_plain_totals(Disk.new(seed, names).around(Int(mix(pick, 0) % u64(names)), 2000))
}

test "a shared file at the edge of a home has the same owner in bulk" {
  var albums_at_an_edge = 0
  for seed in 0..300 {
    disk = Disk.new(u64(seed), 100_000 + seed, ignores_locks: true)
    for end in disk.home_ends {
      for name in end - 1..=end {
        file = disk.linked_file(name) else continue
        expect_plain_totals(disk.around(name, 100))
        albums_at_an_edge += Int(file.identity == end and end % block_size == 0)
      }
    }
  }

  expect albums_at_an_edge > 3
}

test "a large batch of the largest disk reads the same in bulk" {
  disk = Disk.new(3, 4_000_000_000)
  number = each(5_000_000, disk.spool_start - 1, disk.backups_start - 1, 3_999_999_999)
  expect_plain_totals(disk.around(number, max_batch))
}

type BatchNames = u32 where 17 <= it <= max_batch

test "a round divides a folder's names as the plain version does" (key: u64, names: BatchNames) {
  var round = Round {}
  count = round.spread([Parent { key, first: 0, names, scale: 8 }])
  round.multiply(count)
  round.divide_names(count)
  for slot in 0..count {
    expect round.ends[slot + 1] == share_of(key, names - round.bases[slot], count, slot).1
  }
}

test "a sum of the largest sizes doesn't wrap" {
  var sum = SizeSum {}
  for _ in 0..128 { sum.add([[u32.max_value(); 16]; 2]) }
  expect sum.total() == 128 * block_size * Int(u32.max_value())
}

// Returns all the folders inside one, in order, whether they're behind a lock or not.
fn Disk.folders_inside(self, folder: Folder) -> List<Folder> {
  List
    .filled_by(folder.subfolders, slot => @subfolder(folder, slot))
    .flat_map(subfolder => List.filled(1, subfolder) + @folders_inside(subfolder))
}

test "a traced folder has the plain version's folders and topics" (
  key: u64,
  names: BatchNames,
  first: u16,
) {
  disk = Disk.new(1, 0)
  folder = grow(mix(key, 0), first, names, 0, :papers)
  if folder.subfolders == 0 { return }

  inside = disk.folders_inside(folder)
  var reader = Reader {}
  expect disk.trace_shape(edit reader, folder, heeds_locks: false, sets_scales: true) == inside.size
  expect reader.scales[first % block_size..][..names]
    == (List.filled(1, folder) + inside).flat_map(own => List.filled(own.files, own.topic.scale))
}

// If the disk's size is a power of two, the quick test for locks has no margin to hide a slip.
test "tracing gives up on just the folders that have a lock inside" {
  disk = Disk.new(1, 256)
  var reader = Reader {}, locked = 0
  for key in 0..2000 {
    folder = grow(mix(0, key), 0, 100, 0, :papers)
    if folder.subfolders == 0 { continue }

    has_lock = disk.folders_inside(folder).any(inner => inner.is_locked)
    traced = disk.trace_shape(edit reader, folder, heeds_locks: true, sets_scales: false)
    expect (traced is none) == has_lock
    locked += Int(has_lock)
  }

  expect 200 < locked < 1800
}

// A large folder takes several rounds, and a lock's draw depends on all the bits of its first name.
test "tracing finds the locks in a folder of any size, anywhere on a disk" {
  names = each(1 << 8, 1 << 12, max_batch)
  disk = Disk.new(1, 8 * names)
  var reader = Reader {}, locked = 0
  for key in 0..60 {
    folder = grow(mix(0, key), Int(mix(1, key) % 4_000_000_000), names, 0, :papers)
    if folder.subfolders == 0 { continue }

    has_lock = disk.folders_inside(folder).any(inner => inner.is_locked)
    traced = disk.trace_shape(edit reader, folder, heeds_locks: true, sets_scales: false)
    expect (traced is none) == has_lock
    locked += Int(has_lock)
  }

  expect 5 < locked < 55
}

fn shared_sightings(disk: Disk, span: Span) -> Int {
  var reader = Reader {}, tally = Tally.new(disk.owners().size), sightings = 0
  disk.read_files(edit reader, disk.root(), span, edit tally)
  sharded = shards.Sharded.new(tally.sightings)
  for shard in 0..shards.shard_count { sharded.each_in(shard, _ => sightings += 1) }
  sightings
}

test "albums are sighted whole on a disk whose size isn't round" {
  disk = Disk.new(1, each(2_000_000_000, 2_000_000_100))
  expect 0 < shared_sightings(disk, Span { start: 0, end: 1000 * block_size }) < 200
}
