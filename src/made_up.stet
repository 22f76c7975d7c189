// A community server's disk, made up from a seed. Only its top two levels are stored. Any other
// entry is worked out when it's asked for, in constant time, so a huge disk takes no memory.
//
// The names of files are numbered from 0. Each folder gets a range of those numbers, keeps the
// first few for its own files, and divides the rest among its subfolders. Which names belong to one
// file follows from their numbers alone, and the lowest of them is the file's identity.
//
// This file defines the disk, an entry at a time. Its parts read the same entries in bulk.
part reading
part shapes
part sizes
part blocks
part albums
part snapshots
part proofs/sizes
part proofs/links
part proofs/albums
part proofs/blocks

import masks { Lane16, Lane32, Lane64 }
import ./rules { Unit }
import ./tally { Bundle, OwnerTotals, Tally, Usage }
import ./tree { Entry, File, Owner, Slots, Subfolder, Tree }

// The limit lets a walk number the folders in 32 bits.
pub type NameCount = Int where 0 <= it <= 4_000_000_000

const members: List<Text> = [
  "ann", "bo", "chidi", "dara", "eli", "farah", "gus", "hana", "ivo", "jun", "kofi", "lena",
]

// The accounts that aren't people come after the members in the list of owners.
const services: List<Text> = ["web", "mail", "backup"]
const web_account: Owner = u16(members.size)
const mail_account: Owner = web_account + 1
const backup_account: Owner = web_account + 2

const snapshot_count = 7

// What a folder holds. Its smallest files have about 2^scale bytes.
table Topic | extension: Str | scale: u8 {
  code      | "c"            | 8
  mail      | "eml"          | 10
  cache     | "tmp"          | 11
  papers    | "pdf"          | 13
  maps      | "png"          | 12
  photos    | "jpg"          | 16
  music     | "ogg"          | 17
  video     | "webm"         | 19
}

type Kind =
  | fixed(first_child: u8)  // Its subfolders are in the disk's `fixed` list.
  | grown                   // Its subfolders come from its key.

// Its slots have its subfolders, and then its files.
pub type Folder {
  kind: Kind = :grown,
  key: u64,
  first_name: Int,
  names: Int,  // This includes the names in its subfolders.
  files: Size,
  subfolders: Size,
  owner: Owner,
  topic: Topic,
  is_locked: Bool = false,
}

data Named { name: Text, folder: Folder }

// The names are numbered through the homes, the site, the mail spool and then the backups.
pub type Disk {
  key: u64,
  names: NameCount,
  ignores_locks: Bool,
  top: Folder,
  fixed: List<Named>,
  home_ends: List<Int>,
  spool_start: NameCount,
  backups_start: Int,
  snapshot_names: Int,

  // The rest is for reading in bulk. `bundle_sizes` is for each of a snapshot's batches, or empty.
  batch_size: BatchSize,
  batches: List<Batch> = [],
  bundle_sizes: List<ByLifetime> = [],

  // These have `home_ends`, and each block's choice of bits, as rows of 16.
  owner_ends: [u32; 16],
  link_shifts: [u32; 16],
}
  claim every k in 0..16 { @link_shifts[k] == shift_for(@spool_start, k % 8) }

// Returns a disk whose files have exactly `names` names in all.
pub fn Disk.new(seed: u64, names: NameCount, ignores_locks: Bool = false) -> Disk {
  key = mix(seed, 0)
  snapshot_names = names / 50
  backups_start = names - snapshot_count * snapshot_names
  spool_start = backups_start - names / 10
  site_start = spool_start - names / 10

  homes = List.filled_by(members.size, i => {
    (start, end) = share_of(key, site_start, members.size, i)
    Named { name: members[i], folder: grow(mix(key, i + 1), start, end - start, u16(i), :papers) }
  })

  // The snapshots have one key, and so they all have the same shape.
  snapshots = List.filled_by(snapshot_count, day => Named {
    name: "day-{day + 1}",
    folder: grow(
      key,
      backups_start + day * snapshot_names,
      snapshot_names,
      backup_account,
      :papers,
    ),
  })

  site = grow(mix(key, members.size + 1), site_start, spool_start - site_start, web_account, :maps)
  spool =
    grow(mix(key, members.size + 2), spool_start, backups_start - spool_start, mail_account, :mail)
  top_count = 4
  top: List<Named> = [
    Named { name: "home", folder: fixed_folder(top_count, homes.size) },
    Named { name: "site", folder: site },
    Named { name: "spool", folder: spool.flattened() },
    Named { name: "backups", folder: fixed_folder(top_count + homes.size, snapshots.size) },
  ]

  home_ends = homes.map(home => home.folder.first_name + home.folder.names)
  var disk = Disk {
    key,
    names,
    ignores_locks,
    top: fixed_folder(0, top_count),
    home_ends,
    fixed: top + homes + snapshots,
    spool_start,
    backups_start,
    snapshot_names,
    batch_size: batch_size(names),
    owner_ends: owner_ends(home_ends),
    link_shifts: link_shifts(spool_start),
  }

  var batches = List<Batch>()
  disk.list_batches(snapshots[0].folder, edit batches)
  disk.batches = batches
  disk
}

pub Disk is Tree {
  Folder = Folder
  Reader = Reader

  fn owners(self) -> List<Text> { members + services }

  fn root(self) -> Folder { @top }

  fn open(self, folder: Folder) -> Size? {
    if folder.is_locked and not @ignores_locks { none } else { folder.subfolders + folder.files }
  }

  inline fn entry(self, folder: Folder, slot: Size) -> Entry<Folder> {
    if slot < folder.subfolders { return :folder(@subfolder(folder, slot)) }
    :file(@file(folder, folder.first_name + slot - folder.subfolders))
  }

  fn name(self, folder: Folder, slot: Size) -> Text {
    if folder.kind is :fixed(first_child) { return @fixed[first_child + slot].name }
    if slot < folder.subfolders { return "{@subfolder(folder, slot).topic.name}-{slot + 1}" }
    "{slot - folder.subfolders + 1}.{folder.topic.extension}"
  }

  fn new_reader(self) -> Reader { Reader {} }

  fn read_slots(
    self,
    edit reader: Reader,
    slots: Slots<Folder>,
    edit tally: Tally,
    edit subfolders: List<Subfolder<Folder>>,
  ) {
    Slots { folder, start, end } = slots
    for slot in start..min(end, folder.subfolders) {
      subfolders.push(Subfolder { slot, folder: @subfolder(folder, slot) })
    }

    if end <= folder.subfolders { return }
    offset = folder.first_name - folder.subfolders
    span = Span { start: offset + max(start, folder.subfolders), end: offset + end }
    @read_files(edit reader, folder, span, edit tally)
  }

  fn read_whole(self, edit reader: Reader, folder: Folder, edit tally: Tally) -> Size? {
    if folder.kind is :fixed(_) or folder.subfolders == 0 or folder.names > @batch_size {
      return none
    }

    @read_small_folder(edit reader, folder, edit tally)
  }
}

fn fixed_folder(first_child: Int, subfolders: Size) -> Folder {
  Folder { ..grow(0, 0, 0, 0, :papers), kind: :fixed(u8(first_child)), subfolders }
}

// Chooses how many of a folder's names it keeps, and how many subfolders share the rest. It always
// keeps some, so the tree ends.
fn grow(key: u64, first_name: Int, names: Int, owner: Owner, topic: Topic) -> Folder {
  files = 1 + Int(key & 15)
  subfolders = 2 + Int(key >> 4 & 7)
  folder = Folder { key, first_name, names, files, subfolders, owner, topic }
  is_small = names <= 16 + Int(key >> 8 & 63)
  is_dump = key >> 16 & 63 == 0
  if is_small or is_dump { folder.flattened() } else { folder }
}

fn Folder.flattened(self) -> Folder { Folder { ..self, files: @names, subfolders: 0 } }

fn Disk.subfolder(self, parent: Folder, slot: Size) -> Folder {
  if parent.kind is :fixed(first_child) { return @fixed[first_child + slot].folder }

  key = mix(parent.key, slot)
  (start, end) = share_of(parent.key, parent.names - parent.files, parent.subfolders, slot)
  first_name = parent.first_name + parent.files + start
  topic = if key >> 24 & 1 == 0 { parent.topic } else { Topic.all[Int(key >> 25 & 7)] }

  // A folder's chance of being locked is its share of the disk, so any disk has a handful.
  is_locked = Int(mix(key, first_name).mul_high(u64(@names))) < end - start
  Folder { ..grow(key, first_name, end - start, parent.owner, topic), is_locked }
}

// Divides 0..total into ranges of uneven sizes, and returns where one of them starts and ends.
fn share_of(key: u64, total: Int, count: Int, index: Int) -> (Int, Int) {
  (share_start(key, total, count, index), share_start(key, total, count, index + 1))
}

fn share_start(key: u64, total: Int, count: Int, index: Int) -> Int {
  if index == 0 { return 0 }
  if index == count { return total }
  point = 16 * index + Int(mix(key, -index) & 15)
  total * point * point / (256 * count * count)
}

inline fn Disk.file(self, folder: Folder, number: Int) -> File {
  if number >= @backups_start { return @backup_file(folder, number) }
  if number < @spool_start and @linked_file(number) is some(file) { return file }
  File {
    identity: u64(number),
    size: @size_of(number, folder.topic),
    links: 1,
    owner: folder.owner,
  }
}

// A snapshot links to the day before's copy of each file that hasn't changed.
fn Disk.backup_file(self, folder: Folder, number: Int) -> File {
  day = (number - @backups_start) / @snapshot_names
  bits = mix(~@key, number - day * @snapshot_names)

  // A bit is set for each day that has a new copy, and for the day after the last.
  changes = bits & bits >> 8 & bits >> 16 & bits >> 24 | 1 | 1 << snapshot_count
  first_day = (changes & ((2 << day) - 1)).bit_width() - 1
  end_day = day + 1 + (changes >> (day + 1)).trailing_zeros()
  identity = number - (day - first_day) * @snapshot_names
  File {
    identity: u64(identity),
    size: @size_of(identity, folder.topic),
    links: u16(end_day - first_day),
    owner: folder.owner,
  }
}

// Returns the file at a name in a home or the site, if that file has other names too.
//
// A name is in a group with the seven whose numbers differ from its own only in three adjacent
// bits, and some of a group's names may be one file. With low bits they're in the same folder or
// nearby, and with high bits they're in different people's homes. Bits 5 to 7 choose which bits
// those are, and are never among them, so all the names in a group agree on it.
inline fn Disk.linked_file(self, number: Int) -> File? {
  claim if 0 <= number < @spool_start { (result is not none) == @is_linked(number) }
  claim if @is_linked(number) and result is some(file) {
    links = @links_at(number)
    file.identity == links.identity()
      and file.links == links.places.count_ones()
      and file.size == size_at(@key, links.identity(), links.scale)
  }

  highest = max(u64(@spool_start).bit_width() - 3, 8)
  shift = [0, 2, 8, 11, 14, max(highest - 2, 8), highest, highest][number >> 5 & 7]
  own_place = number >> shift & 7
  group_start = number - (own_place << shift)

  // Up to 32 groups in a row make the same choice, as if an album had been linked all at once.
  bits = mix(~@key, group_start >> 5)
  places_on_disk = min(((@spool_start - 1 - group_start) >> shift) + 1, 8)
  places = bits & bits >> 8 & ((1 << places_on_disk) - 1)
  prove if 0 <= number < @spool_start {
    shift == @links_at(number).shift
      and group_start == @links_at(number).group_start
      and @links_at(number).places == if bits >> 16 & 1 == 0 { 0 } else { places }
  } by {
    prove shift == shift_for(@spool_start, number >> 5 & 7)
    a_name_is_in_its_group(number, shift)
    prove bits == choice_for(@key, group_start >> 5)
    prove places_for(bits, @spool_start - group_start, shift)
      == if bits >> 16 & 1 == 0 { 0 } else { places }
  }

  if bits >> 16 & 1 == 0 or places >> own_place & 1 == 0 or places.count_ones() < 2 { return none }

  prove places.trailing_zeros() == u8.wrap(places).trailing_zeros()
  identity = group_start + (places.trailing_zeros() << shift)
  proof if 0 <= identity < 1 << 56 {
    bulk_sizes_are_the_plain_ones(self, identity, Topic.all[Int(bits >> 24 & 7)])
  }

  File {
    identity: u64(identity),
    size: @size_of(identity, Topic.all[Int(bits >> 24 & 7)]),
    links: u16(places.count_ones()),
    owner: u16(@home_ends.partition_point(end => end <= identity)),  // The site comes after them.
  }
}

inline fn Disk.size_of(self, identity: Int, topic: Topic) -> Size {
  scaled_size(mix(@key, identity), topic.scale)
}

// Each doubling of the size is half as common, up to 4,096 times the topic's usual size.
inline fn scaled_size(bits: u64, scale: u8) -> Size {
  doublings = Int(scale) + (bits | 1 << 12).trailing_zeros()
  (256 + Int(bits >> 56)) << doublings >> 8
}

// Returns bits that look random, and depend on all of both arguments. This is SplitMix64.
inline fn mix(key: u64, number: Int) -> u64 {
  var bits = key +% (u64.wrap(number) +% 1) *% 0x9e37_79b9_7f4a_7c15
  bits = (bits ^ (bits >> 30)) *% 0xbf58_476d_1ce4_e5b9
  bits = (bits ^ (bits >> 27)) *% 0x94d0_49bb_1331_11eb
  bits ^ (bits >> 31)
}
