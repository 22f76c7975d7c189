// Reads every entry of a tree, on several threads.
//
// A job is a stack of stretches, which are slices of folders. A thread works on one for a stint,
// writing only to that job's own Notes, and then deals what's left into two new jobs for whichever
// threads are idle. So threads meet once in a stint, and not once for each folder.
//
// A small folder whose subfolders won't be shown is read whole, in one visit. It's then *folded*:
// the folders inside it are counted, but get no ids, and their files count for it.
import parallel
import ./shards { Sharded }
import ./tally { Holdings, Sums, Tally }
import ./tree { Slots, Subfolder, Tree }

// How many entries a job reads before it shares out the rest of its work.
pub type Stint = Int where it >= 1

const shortest_stint = 1 << 16

// This takes about a millisecond, so an idle thread never waits long for work.
const longest_stint = 1 << 20

// Each job leaves some lists behind, so a large tree gets longer stints rather than more of them.
pub fn stint_for(names: Size) -> Stint { (names / 512).clamp(shortest_stint, longest_stint) }

// The folders that mustn't be folded. They're those on a route from the root, the one that it ends
// at, and those inside that one that are fewer than `depth` levels below it.
pub type Scope { route: List<Text>, depth: Int }

pub const every_folder = Scope { route: [], depth: Int.max_value() }

pub fn Scope.new(path: Str, depth: Size) -> Scope {
  Scope {
    route: path.split('/').filter(name => not name.is_empty()).map(name => Text(name)),
    depth,
  }
}

// A folder's level is how far it is below the root, or none if it's outside the scope.
fn Scope.level_below(self, parent: Size?, name: fn() -> Text) -> Size? {
  level = (try parent) + 1
  is_inside = if level <= @route.size {
    name() == @route[level - 1]
  } else {
    level - @route.size < @depth
  }

  if is_inside { level } else { none }
}

// A position in one job's `found`. A folder's id is always greater than its parent's, but otherwise
// ids depend on the order of the walk.
pub data FolderId { job: u32, index: u32 }

pub fn FolderId.is_before(self, other: FolderId) -> Bool {
  (@job, @index) < (other.job, other.index)
}

pub const root_id = FolderId { job: 0, index: 0 }

// The root is its own parent.
pub data Found { parent: FolderId, slot: Size, is_unreadable: Bool }

// The files in one slice of a folder, or in the whole of one that has `folded` others inside it.
pub data Visit { folder: FolderId, sums: Sums, folded: Size }

// All that one job saw.
pub data Haul {
  job: u32,
  found: List<Found>,
  visits: List<Visit>,
  sightings: Sharded,
  by_owner: List<Holdings>,
}

// A Haul while its job is running.
data Notes { job: u32, found: List<Found> = [], visits: List<Visit> = [], tally: Tally }

// Some of a folder's slots. It's never empty.
data Stretch<F> { folder: F, id: FolderId, level: Size?, start: Size, end: Size }

pub type Job<F> { number: u32, stretches: List<Stretch<F>> }
pub type Outcome<F> { haul: Haul, leftovers: List<List<Stretch<F>>> }

// The work that's waiting for a thread, and the results so far.
pub type Agenda<F> { waiting: List<List<Stretch<F>>>, next_job: u32, hauls: List<Haul> }

// Returns the hauls in order of their jobs' numbers.
pub fn walk<T: Tree>(
  tree: T,
  threads: Int,
  scope: Scope = every_folder,
  stint: Stint = shortest_stint,
) -> List<Haul> {
  parallel
    .work_through(
      begin(tree, tree.root()),
      at_once: threads,
      next: (edit agenda) => agenda.take_job(),
      run: (take job) => run_job(tree, job, scope, stint),
      finish: (edit agenda, take outcome) => agenda.finish(outcome),
    )
    .into_hauls()
}

// Walks one folder as if it were the root, on this thread.
pub fn walk_alone<T: Tree>(tree: T, root: T.Folder, scope: Scope) -> List<Haul> {
  var agenda = begin(tree, root)
  while agenda.take_job() is some(job) { agenda.finish(run_job(tree, job, scope, longest_stint)) }

  agenda.into_hauls()
}

// Opening the root counts as job 0.
pub fn begin<T: Tree>(tree: T, root: T.Folder) -> Agenda<T.Folder> {
  var notes = new_notes(tree, 0), stretches = List<Stretch<T.Folder>>()
  discover(tree, Subfolder { slot: 0, folder: root }, root_id, 0, edit notes, edit stretches)
  Agenda { waiting: [stretches], next_job: 1, hauls: [notes.into_haul()] }
}

pub fn Agenda.take_job<F: Plain>(edit self) -> Job<F>? {
  job = Job { number: @next_job, stretches: try @waiting.pop() }
  @next_job += 1
  job
}

pub fn Agenda.finish<F: Plain>(edit self, take outcome: Outcome<F>) {
  @waiting.append(take outcome.leftovers)
  @hauls.push(take outcome.haul)
}

pub fn Agenda.into_hauls<F: Plain>(take self) -> List<Haul> {
  require @waiting.is_empty(), @hauls.size == @next_job

  (take @hauls).sorted_by(haul => haul.job)
}

pub fn run_job<T: Tree>(
  tree: T,
  take job: Job<T.Folder>,
  scope: Scope,
  stint: Stint,
) -> Outcome<T.Folder> {
  var notes = new_notes(tree, job.number), stretches = take job.stretches, entries_left: Int = stint
  var reader = tree.new_reader(), subfolders = List<Subfolder<T.Folder>>()
  while entries_left > 0 and stretches.pop() is some(stretch) {
    Stretch { folder, id, start, .. } = stretch
    may_fold = stretch.level is none and start == 0 and tree.open(folder) == stretch.end
    if may_fold and tree.read_whole(edit reader, folder, edit notes.tally) is some(folded) {
      entries_left -= notes.tally.sums.names + folded
      notes.end_visit(id, folded)
      continue
    }

    end = min(stretch.end, start + entries_left)
    if end < stretch.end { stretches.push(Stretch { ..stretch, start: end }) }
    entries_left -= end - start
    tree.read_slots(edit reader, Slots { folder, start, end }, edit notes.tally, edit subfolders)
    notes.end_visit(id, folded: 0)

    // The first ends up on top, since a tree is quickest to read in its own order.
    while subfolders.pop() is some(subfolder) {
      level = scope.level_below(stretch.level, () => tree.name(folder, subfolder.slot))
      discover(tree, subfolder, id, level, edit notes, edit stretches)
    }
  }

  Outcome { haul: notes.into_haul(), leftovers: deal(stretches, stint) }
}

fn new_notes<T: Tree>(tree: T, job: u32) -> Notes {
  Notes { job, tally: Tally.new(tree.owners().size) }
}

fn Notes.end_visit(edit self, folder: FolderId, folded: Size) {
  @visits.push(Visit { folder, sums: @tally.end_visit(), folded })
}

fn Notes.into_haul(take self) -> Haul {
  @found.shrink_to_fit()
  @visits.shrink_to_fit()
  Notes { job, found, visits, tally } = take self
  Haul {
    job,
    found,
    visits,
    sightings: Sharded.new(tally.sightings),
    by_owner: take tally.by_owner,
  }
}

// Gives a folder its id, and leaves its entries to be read later.
fn discover<T: Tree>(
  tree: T,
  subfolder: Subfolder<T.Folder>,
  parent: FolderId,
  level: Size?,
  edit notes: Notes,
  edit pending: List<Stretch<T.Folder>>,
) {
  Subfolder { slot, folder } = subfolder
  id = FolderId { job: notes.job, index: u32(notes.found.size) }
  entries = tree.open(folder)
  notes.found.push(Found { parent, slot, is_unreadable: entries is none })
  if entries is some(end) and end > 0 { pending.push(Stretch { folder, id, level, start: 0, end }) }
}

// Divides work into at most two hands. Each gets half of any stretch that's longer than a stint,
// and they take turns at the others.
fn deal<F: Plain>(stretches: [Stretch<F>], stint: Stint) -> List<List<Stretch<F>>> {
  var hands = List.filled(2, List<Stretch<F>>())
  for turn, stretch in stretches {
    if stretch.end - stretch.start > stint {
      middle = (stretch.start + stretch.end) / 2
      hands[0].push(Stretch { ..stretch, end: middle })
      hands[1].push(Stretch { ..stretch, start: middle })
    } else {
      hands[turn % 2].push(stretch)
    }
  }

  hands.into_filtered(hand => not hand.is_empty())
}
