// Works out what deleting several folders, one after another, would free.
import parallel
import ./effects { Effects, Hold }
import ./fates { Choice, Fate }
import ./numbering { Numbering }
import ./places
import ./shards { shard_count }
import ./survey { Survey }
import ./tally { Holdings, Usage }
import ./tree { Tree }
import ./walk { Haul, Scope }

// The paths that were asked for, and how far below the root the holders are.
pub data Request { deleted: List<Text>, kept: List<Text>, depth: Size }

// No folder is folded unless all the names inside it have the same fate.
pub fn Request.scope(self) -> Scope { Scope.of_routes(@deleted + @kept, @depth) }

pub fn Request.choice<T: Tree>(self, tree: T, surveyed: Survey) -> Choice {
  deleted = @deleted.map(path => u32(places.at_path(tree, surveyed, path).number))
  kept = @kept.map(path => u32(places.at_path(tree, surveyed, path).number))
  Choice { deleted, kept, depth: @depth }
}

pub data Step { folder: u32, frees: Int = 0, names: Int = 0 }

// It's incomplete if it has an unreadable folder, whether or not the plan deletes that.
pub data Holder { folder: u32, hold: Hold, is_incomplete: Bool }

pub data Plan {
  steps: List<Step>,
  complete_steps: Size,  // How many come before the first that deletes an unreadable folder.
  freed_by_owner: List<Holdings>,
  still_used: Usage,
  unknown: Usage,
  holders: List<Holder>,          // The one that holds the most is first.
  unreadable_folders: List<u32>,  // Just those that it deletes.
}

// The hauls have to be from a walk with the request's scope, and `surveyed` is their survey.
pub fn Plan.new(hauls: [Haul], surveyed: Survey, choice: Choice) -> Plan {
  numbering = Numbering.new(hauls)
  visited = survey.folders_visited(hauls, numbering)
  fates = choice.fates(numbering.outline)
  shared = shared_effects(hauls, visited, numbering, fates, choice.deleted.size)

  var steps = List.filled_by(choice.deleted.size, step => Step {
    folder: choice.deleted[step],
    frees: shared.freed_by_step[step].bytes,
  })

  var freed_by_owner = shared.freed_by_owner.map(freed => Holdings { shared: freed })
  for job, haul in hauls {
    add_visits(edit steps, haul, visited[job], fates)
    if are_removed(visited[job], fates) { survey.add_holdings(edit freed_by_owner, haul.by_owner) }
  }

  Plan {
    complete_steps: first_to_remove(surveyed.unreadable_folders, fates, steps.size),
    steps,
    freed_by_owner,
    still_used: shared.still_used,
    unknown: shared.unknown,
    holders: ranked(shared.by_holder, surveyed),
    unreadable_folders: surveyed.unreadable_folders.filter(folder => fates[folder] is :removed(_)),
  }
}

pub fn Plan.is_incomplete(self) -> Bool { @complete_steps < @steps.size }

// Whether more files than `still_used` may lose a name and keep another.
pub fn Plan.may_use_more(self) -> Bool { @is_incomplete() or @unknown.files > 0 }

pub fn Plan.freed(self) -> Usage {
  var freed = Usage {}
  for owner in @freed_by_owner { freed.add(owner.total()) }
  freed
}

// Each shard may have figures for most of the holders, so they're merged after this many.
const shards_at_once = 16

fn shared_effects(
  hauls: [Haul],
  visited: [List<u32>],
  numbering: Numbering,
  fates: [Fate],
  steps: Size,
) -> Effects {
  owners = survey.owner_count(hauls)
  var total = Effects.empty(steps, owners)
  for round in 0..shard_count / shards_at_once {
    batch = parallel.filled_by(shards_at_once, at => {
      seen = survey.sighted_in(hauls, visited, numbering, round * shards_at_once + at)
      Effects.new(seen, numbering.outline, fates, steps, owners)
    })

    for more in batch { total.add(more) }
  }

  total
}

// Adds the names that a job read, and the files that needed no shard. `folders` has the folder for
// each of its visits.
fn add_visits(edit steps: [Step], haul: Haul, folders: [u32], fates: [Fate]) {
  for index, visit in haul.visits {
    :removed(step) = fates[folders[index]] else continue
    steps[step].frees += visit.sums.freeable
    steps[step].names += visit.sums.names
  }
}

// Takes the folders that one job visited.
fn are_removed(folders: [u32], fates: [Fate]) -> Bool {
  if folders.all(folder => fates[folder] is :removed(_)) { return true }
  if folders.all(folder => fates[folder] is :stays(_)) { return false }
  panic("a job read both names that go and names that stay")
}

// Returns the first step that removes one of the folders, or `steps` if none does.
fn first_to_remove(folders: [u32], fates: [Fate], steps: Size) -> Size {
  var first = steps
  for folder in folders {
    if fates[folder] is :removed(step) { first = min(first, step) }
  }

  first
}

fn ranked(by_holder: Map<u32, Hold>, surveyed: Survey) -> List<Holder> {
  var holders = by_holder.map((folder, hold) => Holder {
    folder,
    hold,
    is_incomplete: surveyed.is_incomplete(folder),
  })

  holders.sort_by(holder => (-holder.hold.all.bytes, holder.folder))
  holders
}
