// Small trees for tests, walks of them in any order, and plans for them.
import random
import ./listing
import ./outline { Outline }
import ./plan { Request }
import ./survey { Survey }
import ./tally { Tally }
import ./tree { Entry, File, Owner, Slots, Subfolder, Tree }
import ./walk { Haul, Job, Scope, Stint }

// A depth or a --top that's small enough to cut a small tree's tables short.
pub type Few = Size where it <= 4

// A made-up disk with this many names is small enough to go through one name at a time.
pub type FewNames = Int where 0 <= it <= 3000

// 0 has 1 and 4, 1 has 2 and 3, and 4 has 5.
pub fn six_folders() -> Outline { Outline.of([0, 0, 1, 1, 0, 4]) else panic("it's in order") }

// `folders` has the path of each folder that has a name for it, such as "/a/b/".
pub data SampleFile { size: Size, owner: Owner = 0, folders: List<Text> }

data Listed { entries: List<(Text, Entry<Int>)> = [], is_locked: Bool = false }

// Its folders are numbered in the order that they're first mentioned.
pub type Sample {
  pub readonly files: List<SampleFile>,
  folders: Map<Text, Int>,
  listed: List<Listed>,
}

pub fn Sample.new(files: [SampleFile], locked: [Text] = []) -> Sample {
  var sample = Sample { files, folders: Map.of_pairs([("/", 0)]), listed: [Listed {}] }
  for identity, file in files {
    entry = Entry<Int>.file(File {
      identity: u64(identity),
      size: file.size,
      links: u16(file.folders.size),
      owner: file.owner,
    })

    for link, path in file.folders {
      folder = sample.make_folders(path)
      sample.listed[folder].entries.push(("file-{identity}-{link}", entry))
    }
  }

  for path in locked {
    folder = sample.make_folders(path)
    sample.listed[folder].is_locked = true
  }

  sample
}

pub fn Sample.unlocked(take self) -> Sample {
  for edit listed in @listed { listed.is_locked = false }
  self
}

fn Sample.make_folders(edit self, path: Str) -> Int {
  if @folders.get(path) is some(folder) { return folder }
  (above, some(name)) = path.trim_suffix("/").cut_last('/') else panic("a path begins with /")
  parent = @make_folders("{above}/")
  folder = @listed.size
  @folders[path] = folder
  @listed.push(Listed {})
  @listed[parent].entries.push((name, :folder(folder)))
  folder
}

pub Sample is Tree {
  Folder = Int
  Reader = ()

  fn owners(self) -> List<Text> { ["ann", "bo", "chidi"] }

  fn root(self) -> Int { 0 }

  fn open(self, folder: Int) -> Size? {
    if @listed[folder].is_locked { none } else { @listed[folder].entries.size }
  }

  fn entry(self, folder: Int, slot: Size) -> Entry<Int> { @listed[folder].entries[slot].1 }

  fn name(self, folder: Int, slot: Size) -> Text { @listed[folder].entries[slot].0 }

  fn new_reader(self) -> () { () }

  fn read_slots(
    self,
    edit _reader: (),
    slots: Slots<Int>,
    edit tally: Tally,
    edit subfolders: List<Subfolder<Int>>,
  ) {
    for slot in slots.start..slots.end {
      match @entry(slots.folder, slot) {
        :folder(folder) => subfolders.push(Subfolder { slot, folder })
        :file(file) => tally.add_file(file)
      }
    }
  }

  fn read_whole(self, edit _reader: (), folder: Int, edit tally: Tally) -> Size? {
    var pending: List<Int> = [folder], files = List<File>(), inside = -1
    while pending.pop() is some(next) {
      inside += 1
      for slot in 0..try @open(next) {
        match @entry(next, slot) {
          :folder(subfolder) => pending.push(subfolder)
          :file(file) => files.push(file)
        }
      }
    }

    for file in files { tally.add_file(file) }
    inside
  }
}

// A Sketch is a Sample that a test can generate. It has few folders, so that names often meet.
pub type Branch = a | b | c
pub type Route = List<Branch> where it.size <= 4
pub type Routes = List<Route> where it.size <= 3
pub type SomeOwner = Owner where it <= 2
pub data SketchedFile { size: u32, owner: SomeOwner, first: Route, others: Routes }
pub data Sketch { files: List<SketchedFile>, locked: Routes }

pub fn path_of(route: Route) -> Text { "/" + route.map(branch => "{branch.name}/").join("") }

pub fn Sketch.sample(self) -> Sample {
  files = @files.map(file => SampleFile {
    size: file.size,
    owner: file.owner,
    folders: [path_of(file.first)] + file.others.map(path_of),
  })

  Sample.new(files, @locked.map(path_of))
}

// A Sketch seldom has a file with one name that goes, one that stays and one behind a lock. So
// these crowd many names into a few folders.
pub const crowded_folders: List<Text> = [
  "/a/", "/a/x/", "/a/y/", "/b/", "/b/x/", "/c/", "/d/", "/e/",
]

pub fn crowded_files(edit rng: random.Rng) -> List<SampleFile> {
  List.filled_by(1 + rng.below(4), _ => SampleFile {
    size: rng.below(4),
    folders: List.filled_by(
      1 + rng.below(6),
      _ => crowded_folders[rng.below(crowded_folders.size)],
    ),
  })
}

pub fn crowded_sample(seed: u64) -> Sample {
  var rng = random.new(seed)
  locked = crowded_folders.filter(_ => rng.below(5) == 0)
  Sample.new(crowded_files(edit rng), locked)
}

pub type ShortStint = Stint where it <= 12
pub data Schedule { seed: u64, stint: ShortStint }

// Walks as any number of threads might: jobs overlap, and finish in an order that the seed picks.
pub fn walk_shuffled<T: Tree>(
  tree: T,
  schedule: Schedule,
  scope: Scope = walk.every_folder,
) -> List<Haul> {
  var agenda = walk.begin(tree, tree.root())
  var running = List<Job<T.Folder>>()
  var rng = random.new(schedule.seed)
  loop {
    if (running.is_empty() or rng.below(3) > 0) and agenda.take_job() is some(job) {
      running.push(job)
    } else if running.is_empty() {
      return agenda.into_hauls()
    } else {
      job = running.swap_remove(rng.below(running.size))
      agenda.finish(walk.run_job(tree, job, scope, schedule.stint))
    }
  }
}

// Surveys a tree with the real walk, on one thread.
pub fn walked_survey<T: Tree>(tree: T, scope: Scope = walk.every_folder) -> Survey {
  Survey.new(walk.walk(tree, threads: 1, scope: scope))
}

// They're in the listing's order, so a folder's position is its number if none is folded.
pub fn folder_paths<T: Tree>(tree: T) -> List<Text> {
  var paths = List<Text>()
  listing.each_item(tree, (path, item) => if item is not :file(_) { paths.push(path) })
  paths
}

pub fn unreadable_paths<T: Tree>(tree: T) -> List<Text> {
  var paths = List<Text>()
  listing.each_item(tree, (path, item) => if item is :unreadable { paths.push(path) })
  paths
}

// It favors folders near the root, so that they often nest or repeat.
pub fn draw_request<T: Tree>(tree: T, seed: u64) -> Request {
  var rng = random.new(seed)
  paths = folder_paths(tree).sorted_by(path => path.count("/"))
  Request {
    deleted: List.filled_by(1 + rng.below(5), _ => paths[rng.below(1 + rng.below(paths.size))]),
    kept: List.filled_by(rng.below(4), _ => paths[rng.below(paths.size)]),
    depth: rng.below(6),
  }
}

// A few folders together, and each by itself.
pub fn ways_to_keep<T: Tree>(tree: T, seed: u64) -> List<List<Text>> {
  var ways: List<List<Text>> = [draw_request(tree, seed).kept]
  for folder in folder_paths(tree) { ways.push([folder]) }
  ways
}
