// Reads every entry of a tree, on several threads.
//
// A job is a stack of stretches, which are slices of folders. A thread works on one for a stint,
// writing only to that job's own Notes, and then deals what's left into two new jobs for whichever
// threads are idle. So threads meet once in a stint, and not once for each folder.
//
// A small folder whose subfolders won't be shown is read whole, in one visit. It's then *folded*:
// the folders inside it are counted, but get no ids, and their files count for it.
//
// A job stays in one of the scope's zones. It has one set of owners' figures for all of its visits,
// and so a plan can take all of those or none.
import parallel
import ./memory
import ./shards { Sharded }
import ./tally { OwnerTotals, Sums, Tally }
import ./tree { Slots, Subfolder, Tree }

// How many entries a job reads before it shares out the rest of its work.
pub type Stint = Int where it >= 1

const shortest_stint = 1 << 16

// This takes about a millisecond, so an idle thread never waits long for work.
const longest_stint = 1 << 20

// Each job leaves some lists behind, so a large tree gets longer stints rather than more of them.
pub fn stint_for(names: Size) -> Stint { (names / 512).clamp(shortest_stint, longest_stint) }

// The folders that mustn't be folded. They're those on some routes from the root, and those that
// are near enough below one. The first zone is the root's.
pub type Scope { zones: List<Zone> }

// A folder on a route, with all that's inside it apart from the zones of its subfolders, which are
// in `inner` by name. Its folders are in the scope if they're fewer than `depth` levels below it.
data Zone { level: Size, depth: Int = 0, inner: Map<Text, u32> = Map() }

// A folder's level is how far it is below the root, or none if it's outside the scope.
data Position { zone: u32, level: Size? }

pub const every_folder = Scope { zones: [Zone { level: 0, depth: Int.max_value() }] }

// Has the route to one folder, and those that are fewer than `depth` levels below that one.
pub fn Scope.new(path: Str, depth: Size) -> Scope {
  var scope = Scope { zones: [Zone { level: 0 }] }
  end = scope.add_route(path)
  scope.zones[end].depth = depth
  scope
}

// Has the route to each folder, and those that are fewer than `depth` levels below the root.
pub fn Scope.of_routes(paths: [Text], depth: Size) -> Scope {
  Scope.new("/", depth).with_routes(paths)
}

pub fn Scope.with_routes(take self, paths: [Text]) -> Scope {
  for path in paths { _ = @add_route(path) }
  self
}

// Returns the zone that it ends at.
fn Scope.add_route(edit self, path: Str) -> u32 {
  var at: u32 = 0
  for name in path.split('/') {
    if name.is_empty() { continue }
    Zone { level, depth, .. } = @zones[at]
    unused = u32(@zones.size)
    at = @zones[at].inner.get_or_insert(name, unused)
    if at == unused { @zones.push(Zone { level: level + 1, depth: depth - 1 }) }
  }

  at
}

fn Scope.position_below(self, parent: Position, name: fn() -> Text) -> Position {
  level = (parent.level else return parent) + 1
  zone = @zones[parent.zone]
  if level == zone.level + 1 and zone.inner.get(name()) is some(inner) {
    return Position { zone: inner, level }
  }

  Position { ..parent, level: if level - zone.level < zone.depth { level } else { none } }
}

// A position in one job's `found`. A folder's id is always greater than its parent's, but otherwise
// ids depend on the order of the walk.
pub data FolderId { job: u32, index: u32 }

pub fn FolderId.is_before(self, other: FolderId) -> Bool {
  (@job, @index) < (other.job, other.index)
}

pub const root_id = FolderId { job: 0, index: 0 }

// The root is its own parent.
pub data Found { parent: FolderId, slot: Size, is_unreadable: Bool }

// The files in one slice of a folder, or in the whole of one that has `folded` others inside it.
pub data Visit { folder: FolderId, sums: Sums, folded: Size }

// All that one job saw.
pub data Haul {
  job: u32,
  found: List<Found>,
  visits: List<Visit>,
  sightings: Sharded,
  by_owner: List<OwnerTotals>,
}

// The bytes that it will take to keep this, survey it and report on it.
fn Haul.memory(self) -> Int { memory.for_folders(@found.size) + @sightings.memory() }

// A Haul while its job is running, and the work that it has left.
data Notes<F> {
  job: u32,
  pending: List<Stretch<F>>,
  found: List<Found> = [],
  visits: List<Visit> = [],
  tally: Tally,
  history: ProofOnly<History<F>>,
}

// Some of a folder's slots. It's never empty.
data Stretch<F> { folder: F, id: FolderId, position: Position, start: Size, end: Size }

// One slot of a folder.
spec data Spot<F> { folder: F, id: FolderId, position: Position, slot: Int }

// `opened` has all the slots of each folder that was found, and `visited` has those that were read.
spec data History<F> { opened: List<Stretch<F>>, visited: List<Stretch<F>> }

spec fn Spot.times_in<F: Plain>(self, stretches: [Stretch<F>]) -> Int {
  stretches.count(stretch => {
    identical(stretch.folder, @folder)
      and stretch.id == @id
      and stretch.position == @position
      and stretch.start <= @slot < stretch.end
  })
}

spec fn Spot.times_in_all<F: Plain>(self, hands: [List<Stretch<F>>]) -> Int {
  hands.sum(hand => @times_in(hand))
}

spec fn Spot.times_unread<F: Plain>(self, history: History<F>) -> Int {
  @times_in(history.opened) - @times_in(history.visited)
}

pub type Job<F> { number: u32, stretches: List<Stretch<F>> }

pub type Outcome<F: Plain> {
  haul: Haul,
  leftovers: List<List<Stretch<F>>>,
  given: ProofOnly<List<Stretch<F>>>,
  history: ProofOnly<History<F>>,
}
  // Each slot that a job was given, or came across, was either read once or handed on once.
  claim every spot: Spot<F> {
    spot.times_in_all(@leftovers) == spot.times_in(@given) + spot.times_unread(@history)
  }

// The work that's waiting for a thread, and the results so far.
pub type Agenda<F: Plain> {
  waiting: List<List<Stretch<F>>>,
  next_job: u32,
  hauls: List<Haul>,
  memory: Int = 0,  // That of the finished jobs' hauls.
  taken: ProofOnly<List<List<Stretch<F>>>> = proof_only([]),
  finished: ProofOnly<List<List<Stretch<F>>>> = proof_only([]),
  history: ProofOnly<History<F>>,
}
  // However the jobs overlap, each unread slot is either waiting or with a job that's running. So
  // once there are none of those, each slot that was found has been read once.
  claim every spot: Spot<F> {
    spot.times_unread(@history)
      == spot.times_in_all(@waiting) + spot.times_in_all(@taken) - spot.times_in_all(@finished)
  }

// Returns the hauls in order of their jobs' numbers. It stops early, and fails, once they need more
// than `room` bytes.
pub fn walk<T: Tree>(
  tree: T,
  threads: Int,
  scope: Scope = every_folder,
  stint: Stint = shortest_stint,
  room: Int = memory.unlimited,
) -> List<Haul> {
  done = parallel.work_through(
    begin(tree, tree.root()),
    at_once: threads,
    next: (edit agenda) => if agenda.memory > room { none } else { agenda.take_job() },
    run: (take job) => run_job(tree, job, scope, stint),
    finish: (edit agenda, take outcome) => agenda.finish(outcome),
  )

  if done.memory > room { fail memory.TooLarge {} }
  done.into_hauls()
}

// Walks one folder as if it were the root, on this thread.
pub fn walk_alone<T: Tree>(tree: T, root: T.Folder, scope: Scope) -> List<Haul> {
  var agenda = begin(tree, root)
  while agenda.take_job() is some(job) { agenda.finish(run_job(tree, job, scope, longest_stint)) }

  agenda.into_hauls()
}

// Opening the root counts as job 0.
pub fn begin<T: Tree>(tree: T, root: T.Folder) -> Agenda<T.Folder> {
  claim result.hauls.size == 1
  claim result.hauls[0].found
    == [Found { parent: root_id, slot: 0, is_unreadable: tree.open(root) is none }]

  var notes = new_notes(tree, Job<T.Folder> { number: 0, stretches: [] })
  position = Position { zone: 0, level: 0 }
  discover(tree, Subfolder { slot: 0, folder: root }, root_id, position, edit notes)
  Agenda {
    waiting: [copy notes.pending],
    next_job: 1,
    history: notes.history,
    hauls: [notes.into_haul()],
  }
}

pub fn Agenda.take_job<F: Plain>(edit self) -> Job<F>? {
  claim (result is none) == (old @waiting).is_empty()
  claim identical(
    @taken,
    if result is some(job) { old @taken + [job.stretches] } else { old @taken },
  )

  job = Job { number: @next_job, stretches: try @waiting.pop() }
  @next_job += 1
  @taken = proof_only(@taken + [job.stretches])
  job
}

pub fn Agenda.finish<F: Plain>(edit self, take outcome: Outcome<F>) {
  claim identical(@hauls, old @hauls + [outcome.haul]),
    identical(@finished, old @finished + [outcome.given])

  @finished = proof_only(@finished + [outcome.given])
  @history = proof_only(
    History {
      opened: @history.opened + outcome.history.opened,
      visited: @history.visited + outcome.history.visited,
    }
  )

  @memory += outcome.haul.memory()
  @waiting.append(take outcome.leftovers)
  @hauls.push(take outcome.haul)
}

pub fn Agenda.into_hauls<F: Plain>(take self) -> List<Haul> {
  require @waiting.is_empty(), @hauls.size == @next_job
  claim is_permutation(result, @hauls)

  hauls = (take @hauls).sorted_by(haul => haul.job)
  for job, haul in hauls {
    if haul.job != job { panic("a job was finished twice") }
  }

  hauls
}

pub fn run_job<T: Tree>(
  tree: T,
  take job: Job<T.Folder>,
  scope: Scope,
  stint: Stint,
) -> Outcome<T.Folder> {
  claim identical(result.given, job.stretches), result.haul.job == job.number

  given: ProofOnly<List<Stretch<T.Folder>>> = proof_only(job.stretches)
  var notes = new_notes(tree, job), entries_left: Int = stint
  var reader = tree.new_reader(), subfolders = List<Subfolder<T.Folder>>()
  zone = notes.next_zone()
  while entries_left > 0 and notes.next_zone() == zone and notes.pending.pop() is some(stretch) {
    invariant every spot: Spot<T.Folder> { notes.accounts_for(spot) == spot.times_in(given) }
    invariant notes.tally.visit == notes.visits.size

    if visit_whole(tree, stretch, edit reader, edit notes) is some(entries) {
      entries_left -= entries
      continue
    }

    end = min(stretch.end, stretch.start + entries_left)
    if end < stretch.end { notes.pending.push(Stretch { ..stretch, start: end }) }
    entries_left -= end - stretch.start
    visit_slots(tree, Stretch { ..stretch, end }, scope, edit reader, edit notes, edit subfolders)
  }

  Outcome {
    leftovers: deal(notes.pending, stint),
    given,
    history: notes.history,
    haul: notes.into_haul(),
  }
}

fn Notes.next_zone<F: Plain>(self) -> u32? { @pending.last()?.position.zone }

// How often the job has read a slot or kept it for later, other than because it found it itself.
spec fn Notes.accounts_for<F: Plain>(self, spot: Spot<F>) -> Int {
  spot.times_in(@pending) - spot.times_unread(@history)
}

// It made one visit, which counts for the stretch's folder.
spec fn Notes.has_visited<F: Plain>(self, stretch: Stretch<F>, before: Notes<F>) -> Bool {
  @visits.size == before.visits.size + 1
    and @tally.visit == @visits.size
    and @visits[..before.visits.size] == before.visits
    and @visits[before.visits.size].folder == stretch.id
    and every spot: Spot<F> {
      @accounts_for(spot) == before.accounts_for(spot) + spot.times_in([stretch])
    }
}

// Folds the stretch's folder if it can, and returns how many entries that read.
inline fn visit_whole<T: Tree>(
  tree: T,
  stretch: Stretch<T.Folder>,
  edit reader: T.Reader,
  edit notes: Notes<T.Folder>,
) -> Int? {
  proved require notes.tally.visit == notes.visits.size

  // A folder isn't folded if its subfolders will be shown, or if another job has some of its slots.
  claim if result is not none {
    stretch.position.level is none
      and stretch.start == 0
      and tree.open(stretch.folder) == stretch.end
      and notes.has_visited(stretch, old notes)
  } else {
    identical(notes, old notes)
  }

  Stretch { folder, position, start, end, .. } = stretch
  if position.level is not none or start != 0 or tree.open(folder) != end { return none }
  folded = try tree.read_whole(edit reader, folder, edit notes.tally)
  entries = notes.tally.sums.names + folded
  notes.end_visit(stretch, folded)
  entries
}

// Reads the stretch's files, and records its subfolders. `subfolders` is only a buffer.
inline fn visit_slots<T: Tree>(
  tree: T,
  stretch: Stretch<T.Folder>,
  scope: Scope,
  edit reader: T.Reader,
  edit notes: Notes<T.Folder>,
  edit subfolders: List<Subfolder<T.Folder>>,
) {
  proved require notes.tally.visit == notes.visits.size
  claim notes.has_visited(stretch, old notes)
  claim every slot in stretch.start..stretch.end {
    if tree.entry(stretch.folder, slot) returns :folder(folder)
        and tree.open(folder) returns entries {
      notes.found.has(Found { parent: stretch.id, slot, is_unreadable: entries is none })
    }
  }

  Stretch { folder, start, end, .. } = stretch
  subfolders.clear()
  tree.read_slots(edit reader, Slots { folder, start, end }, edit notes.tally, edit subfolders)
  notes.end_visit(stretch, folded: 0)
  discover_all(tree, subfolders, stretch, scope, edit notes)
}

fn new_notes<T: Tree>(tree: T, take job: Job<T.Folder>) -> Notes<T.Folder> {
  Notes {
    job: job.number,
    pending: take job.stretches,
    tally: Tally.new(tree.owners().size),
    history: proof_only(History { opened: [], visited: [] }),
  }
}

fn Notes.end_visit<F: Plain>(edit self, stretch: Stretch<F>, folded: Size) {
  // So the visit's sightings will count for the stretch's folder.
  proved require @tally.visit == @visits.size

  @visits.push(Visit { folder: stretch.id, sums: @tally.end_visit(), folded })
  @history = proof_only(History { ..@history, visited: @history.visited + [stretch] })
}

fn Notes.into_haul<F: Plain>(take self) -> Haul {
  claim result.job == @job, result.found == @found, result.visits == @visits
  claim result.sightings.all == @tally.sightings.all(), result.by_owner == @tally.by_owner

  @found.shrink_to_fit()
  @visits.shrink_to_fit()
  Notes { job, found, visits, tally, .. } = take self
  Haul {
    job,
    found,
    visits,
    sightings: Sharded.new(tally.sightings),
    by_owner: take tally.by_owner,
  }
}

// The first ends up on top, since a tree is quickest to read in its own order.
inline fn discover_all<T: Tree>(
  tree: T,
  subfolders: [Subfolder<T.Folder>],
  parent: Stretch<T.Folder>,
  scope: Scope,
  edit notes: Notes<T.Folder>,
) {
  claim notes.found
    == old notes.found
      + subfolders.reversed().map(subfolder => as_found(tree, subfolder, parent.id))
  claim every spot: Spot<T.Folder> { notes.accounts_for(spot) == (old notes).accounts_for(spot) }

  for at, subfolder in reverse subfolders {
    invariant notes.found
      == old notes.found
        + subfolders[at..].reversed().map(later => as_found(tree, later, parent.id))

    position = scope.position_below(parent.position, () => tree.name(parent.folder, subfolder.slot))
    discover(tree, subfolder, parent.id, position, edit notes)
  }
}

spec fn as_found<T: Tree>(tree: T, subfolder: Subfolder<T.Folder>, parent: FolderId) -> Found {
  Found { parent, slot: subfolder.slot, is_unreadable: tree.open(subfolder.folder) is none }
}

// Gives a folder its id, and leaves its entries to be read later.
fn discover<T: Tree>(
  tree: T,
  subfolder: Subfolder<T.Folder>,
  parent: FolderId,
  position: Position,
  edit notes: Notes<T.Folder>,
) {
  claim notes.found == old notes.found + [as_found(tree, subfolder, parent)]

  // All of its slots are left to be read, under its new id.
  claim every spot: Spot<T.Folder> {
    is_its_own = identical(spot.folder, subfolder.folder)
      and spot.position == position
      and spot.id.job == notes.job
      and spot.id.index == old notes.found.size
      and 0 <= spot.slot < (tree.open(subfolder.folder) else 0)
    spot.times_in(notes.pending) == spot.times_in(old notes.pending) + Int(is_its_own)
      and notes.accounts_for(spot) == (old notes).accounts_for(spot)
  }

  Subfolder { slot, folder } = subfolder
  id = FolderId { job: notes.job, index: u32(notes.found.size) }
  entries = tree.open(folder)
  notes.found.push(Found { parent, slot, is_unreadable: entries is none })
  if entries is some(end) and end > 0 {
    whole = Stretch { folder, id, position, start: 0, end }
    notes.pending.push(whole)
    notes.history = proof_only(History { ..notes.history, opened: notes.history.opened + [whole] })
  }
}

// Divides work into at most two hands. Each gets half of any stretch that's longer than a stint,
// and they take turns at the others.
fn deal<F: Plain>(stretches: [Stretch<F>], stint: Stint) -> List<List<Stretch<F>>> {
  claim every spot: Spot<F> { spot.times_in_all(result) == spot.times_in(stretches) }

  var hands = List.filled(2, List<Stretch<F>>())
  for turn, stretch in stretches {
    invariant every spot: Spot<F> {
      spot.times_in(hands[0]) + spot.times_in(hands[1]) == spot.times_in(stretches[..turn])
    }

    if stretch.end - stretch.start > stint {
      middle = (stretch.start + stretch.end) / 2
      hands[0].push(Stretch { ..stretch, end: middle })
      hands[1].push(Stretch { ..stretch, start: middle })
    } else {
      hands[turn % 2].push(stretch)
    }
  }

  hands.into_filtered(hand => not hand.is_empty())
}
