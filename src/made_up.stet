// A community server's disk, made up from a seed. Only its top two levels are stored. Any other
// entry is worked out when it's asked for, in constant time, so a huge disk takes no memory.
//
// The names of files are numbered from 0. Each folder gets a range of those numbers, keeps the
// first few for its own files, and divides the rest among its subfolders.
import ./tree { Entry, File, Owner, Tree }

// The limit lets a walk number the folders in 32 bits.
pub type NameCount = Int where 0 <= it <= 4_000_000_000

const members: List<Text> = [
  "ann", "bo", "chidi", "dara", "eli", "farah", "gus", "hana", "ivo", "jun", "kofi", "lena",
]

// The accounts that aren't people come after the members in the list of owners.
const services: List<Text> = ["web", "mail", "backup"]
const web_account: Owner = u16(members.size)
const mail_account: Owner = web_account + 1
const backup_account: Owner = web_account + 2

const snapshot_count = 7

// What a folder holds. Its smallest files have about 2^scale bytes.
table Topic | extension: Str | scale: u8 {
  code      | "c"            | 8
  mail      | "eml"          | 10
  cache     | "tmp"          | 11
  papers    | "pdf"          | 13
  maps      | "png"          | 12
  photos    | "jpg"          | 16
  music     | "ogg"          | 17
  video     | "webm"         | 19
}

type Kind =
  | fixed(first_child: u8)  // Its subfolders are in the disk's `fixed` list.
  | grown                   // Its subfolders come from its key.

// Its slots have its subfolders, and then its files.
pub type Folder {
  kind: Kind = :grown,
  key: u64,
  first_name: Int,
  names: Int,  // This includes the names in its subfolders.
  files: Size,
  subfolders: Size,
  owner: Owner,
  topic: Topic,
  is_locked: Bool = false,
}

data Named { name: Text, folder: Folder }

pub type Disk { key: u64, names: NameCount, ignores_locks: Bool, top: Folder, fixed: List<Named> }

// Returns a disk whose files have exactly `names` names in all.
pub fn Disk.new(seed: u64, names: NameCount, ignores_locks: Bool = false) -> Disk {
  key = mix(seed, 0)
  snapshot_names = names / 50
  backups_start = names - snapshot_count * snapshot_names
  spool_start = backups_start - names / 10
  site_start = spool_start - names / 10

  homes = List.filled_by(members.size, i => {
    (start, end) = share_of(key, site_start, members.size, i)
    Named { name: members[i], folder: grow(mix(key, i + 1), start, end - start, u16(i), :papers) }
  })

  // The snapshots have one key, and so they all have the same shape.
  snapshots = List.filled_by(snapshot_count, day => Named {
    name: "day-{day + 1}",
    folder: grow(
      key,
      backups_start + day * snapshot_names,
      snapshot_names,
      backup_account,
      :papers,
    ),
  })

  site = grow(mix(key, -1), site_start, spool_start - site_start, web_account, :maps)
  spool = grow(mix(key, -2), spool_start, backups_start - spool_start, mail_account, :mail)
  top_count = 4
  top: List<Named> = [
    Named { name: "home", folder: fixed_folder(top_count, homes.size) },
    Named { name: "site", folder: site },
    Named { name: "spool", folder: spool.flattened() },
    Named { name: "backups", folder: fixed_folder(top_count + homes.size, snapshots.size) },
  ]

  Disk {
    key,
    names,
    ignores_locks,
    top: fixed_folder(0, top_count),
    fixed: top + homes + snapshots,
  }
}

pub Disk is Tree {
  Folder = Folder

  fn owners(self) -> List<Text> { members + services }

  fn root(self) -> Folder { @top }

  fn open(self, folder: Folder) -> Size? {
    if folder.is_locked and not @ignores_locks { none } else { folder.subfolders + folder.files }
  }

  inline fn entry(self, folder: Folder, slot: Size) -> Entry<Folder> {
    if slot < folder.subfolders { return :folder(@subfolder(folder, slot)) }
    :file(@file(folder, folder.first_name + slot - folder.subfolders))
  }

  fn name(self, folder: Folder, slot: Size) -> Text {
    if folder.kind is :fixed(first_child) { return @fixed[first_child + slot].name }
    if slot < folder.subfolders { return "{@subfolder(folder, slot).topic.name}-{slot + 1}" }
    "{slot - folder.subfolders + 1}.{folder.topic.extension}"
  }
}

fn fixed_folder(first_child: Int, subfolders: Size) -> Folder {
  Folder { ..grow(0, 0, 0, 0, :papers), kind: :fixed(u8(first_child)), subfolders }
}

// Chooses how many of a folder's names it keeps, and how many subfolders share the rest. It always
// keeps some, so the tree ends.
fn grow(key: u64, first_name: Int, names: Int, owner: Owner, topic: Topic) -> Folder {
  files = 1 + Int(key & 15)
  subfolders = 2 + Int(key >> 4 & 7)
  folder = Folder { key, first_name, names, files, subfolders, owner, topic }
  is_small = names <= 16 + Int(key >> 8 & 63)
  is_dump = key >> 16 & 63 == 0
  if is_small or is_dump { folder.flattened() } else { folder }
}

fn Folder.flattened(self) -> Folder { Folder { ..self, files: @names, subfolders: 0 } }

fn Disk.subfolder(self, parent: Folder, slot: Size) -> Folder {
  if parent.kind is :fixed(first_child) { return @fixed[first_child + slot].folder }

  key = mix(parent.key, slot)
  (start, end) = share_of(parent.key, parent.names - parent.files, parent.subfolders, slot)
  first_name = parent.first_name + parent.files + start
  topic = if key >> 24 & 1 == 0 { parent.topic } else { Topic.all[Int(key >> 25 & 7)] }

  // A folder's chance of being locked is its share of the disk, so any disk has a handful.
  is_locked = Int(mix(key, first_name).mul_high(u64(@names))) < end - start
  Folder { ..grow(key, first_name, end - start, parent.owner, topic), is_locked }
}

// Divides 0..total into ranges of uneven sizes, and returns where one of them starts and ends.
fn share_of(key: u64, total: Int, count: Int, index: Int) -> (Int, Int) {
  (share_start(key, total, count, index), share_start(key, total, count, index + 1))
}

fn share_start(key: u64, total: Int, count: Int, index: Int) -> Int {
  if index == 0 { return 0 }
  if index == count { return total }
  point = 16 * index + Int(mix(key, -index) & 15)
  total * point * point / (256 * count * count)
}

inline fn Disk.file(self, folder: Folder, number: Int) -> File {
  size = @size_of(number, folder.topic)
  File { identity: u64(number), size, links: 1, owner: folder.owner }
}

// Each doubling of the size is half as common, up to 4,096 times the topic's usual size.
inline fn Disk.size_of(self, identity: Int, topic: Topic) -> Size {
  bits = mix(@key, identity)
  doublings = Int(topic.scale) + (bits | 1 << 12).trailing_zeros()
  (256 + Int(bits >> 56)) << doublings >> 8
}

// Returns bits that look random, and depend on all of both arguments. This is SplitMix64.
inline fn mix(key: u64, number: Int) -> u64 {
  var bits = key +% (u64.wrap(number) +% 1) *% 0x9e37_79b9_7f4a_7c15
  bits = (bits ^ (bits >> 30)) *% 0xbf58_476d_1ce4_e5b9
  bits = (bits ^ (bits >> 27)) *% 0x94d0_49bb_1331_11eb
  bits ^ (bits >> 31)
}
