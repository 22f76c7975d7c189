import random
import ./listing
import ./made_up { Disk }
import ./plain
import ./samples { Schedule, Sketch, draw_request, folder_paths }
import ./tree { File }

fn Request.step_for(self, folder: Str) -> Int? {
  if @kept.any(kept => folder.starts_with(kept)) { return none }
  @deleted.find_where(deleted => folder.starts_with(deleted))
}

fn Request.holder_for(self, folder: Str) -> Text {
  folder.trim_suffix("/").split('/').list().first_items(@depth + 1).join("/") + "/"
}

fn number_in(paths: [Text], path: Str) -> u32 {
  u32(paths.find_where(other => other == path) else panic("it's in the listing"))
}

// The plain version, which goes through the listing and compares paths. It numbers the folders as
// the listing has them.
fn plain_plan<T: Tree>(tree: T, request: Request) -> Plan {
  var paths = List<Text>(), unreadable = List<Text>(), homes = Map<File, List<Text>>()
  listing.each_item(tree, (path, item) => {
    if item is :file(file) {
      homes.get_or_insert(file, []).push(paths[paths.size - 1])
    } else {
      paths.push(path)
    }

    if item is :unreadable { unreadable.push(path) }
  })

  var steps = request.deleted.map(path => Step { folder: number_in(paths, path) })
  var freed_by_owner = tree.owners().map(_ => OwnerTotals {})
  var still_used = Usage {}, unknown = Usage {}, holds = Map<Text, Hold>()
  var held_unseen = Usage {}
  for file, folders in homes {
    usage = Usage { files: 1, bytes: file.size }
    removals = folders.filter_map(folder => request.step_for(folder))
    left = folders.filter(folder => request.step_for(folder) is none)
    for step in removals { steps[step].names += 1 }
    last = removals.max() else continue
    if removals.size == file.links {
      steps[last].frees += file.size
      edit freed = freed_by_owner[file.owner]
      if file.links == 1 { freed.unshared.add(usage) } else { freed.shared.add(usage) }
    } else if left.is_empty() {
      unknown.add(usage)
    } else {
      still_used.add(usage)
      if folders.size < file.links { held_unseen.add(usage) }
    }

    holders = Set.of(left.map(folder => request.holder_for(folder)))
    for holder in holders {
      edit hold = holds.get_or_insert(holder, Hold {})
      hold.all.add(usage)
      if holders.size == 1 and folders.size == file.links { hold.alone.add(usage) }
    }
  }

  in_order = paths.filter_map(path => Holder {
    hold: try holds.get(path),
    folder: number_in(paths, path),
    is_incomplete: unreadable.any(locked => locked.starts_with(path)),
  })

  Plan {
    complete_steps: unreadable.filter_map(path => request.step_for(path)).min() else steps.size,
    steps,
    freed_by_owner,
    still_used,
    unknown,
    holders: in_order.sorted_by(holder => -holder.hold.all.bytes),
    held_unseen,
    unreadable_folders: unreadable
      .filter(path => request.step_for(path) is not none)
      .map(path => number_in(paths, path)),
  }
}

// Returns the real plan, with its folders numbered as the listing has them.
fn planned<T: Tree>(tree: T, request: Request, schedule: Schedule) -> Plan {
  hauls = samples.walk_shuffled(tree, schedule, request.scope())
  surveyed = Survey.new(hauls)
  paths = folder_paths(tree)
  numbers = List.filled_by(
    surveyed.slots.size,
    folder => number_in(paths, addresses.at_number(tree, surveyed, folder).path),
  )
  var plan = Plan.new(hauls, surveyed, request.choice(tree, surveyed))
  for edit step in plan.steps { step.folder = numbers[step.folder] }
  for edit holder in plan.holders { holder.folder = numbers[holder.folder] }
  for edit folder in plan.unreadable_folders { folder = numbers[folder] }
  plan
}

test "any plan for a small tree is the plain one" (sketch: Sketch, seed: u64, schedule: Schedule) {
  sample = sketch.sample()
  request = draw_request(sample, seed)
  expect planned(sample, request, schedule) == plain_plan(sample, request)
}

type SomeNames = Int where 500 <= it <= 2500

test "any plan for a made-up disk is the plain one" (
  seed: u64,
  names: SomeNames,
  as_root: Bool,
  schedule: Schedule,
) {
  var disk = Disk.new(seed, names, as_root)
  disk.measure_backups()
  request = draw_request(disk, seed)
  expect planned(disk, request, schedule) == plain_plan(disk, request)
}

test "reordering the steps changes nothing else" (sketch: Sketch, seed: u64, schedule: Schedule) {
  sample = sketch.sample()
  var request = draw_request(sample, seed), rng = random.new(seed)
  first = planned(sample, request, schedule)
  rng.shuffle(edit request.deleted)
  second = planned(sample, request, schedule)
  expect second == Plan { ..first, steps: second.steps, complete_steps: second.complete_steps }
  expect second.is_incomplete() == first.is_incomplete()
}

test "one folder frees what the report says" (sketch: Sketch, pick: u16, schedule: Schedule) {
  sample = sketch.sample()
  (paths, whole) = (folder_paths(sample), plain.survey_of(sample))
  folder = pick % paths.size
  plan = planned(sample, Request { deleted: [paths[folder]], kept: [], depth: 2 }, schedule)
  expect plan.freed().bytes == whole.totals.freeable[folder]
  expect plan.steps[0].frees == whole.totals.freeable[folder]
  expect plan.is_incomplete() == whole.is_incomplete(folder)
}

// This looks behind the locks, and carries out the steps to see which files go.
test "the steps free what was promised, or more once they're marked" (
  sketch: Sketch,
  seed: u64,
  schedule: Schedule,
) {
  sample = sketch.sample()
  request = draw_request(sample, seed)
  plan = planned(sample, request, schedule)
  var files = copy sample.files, promised = 0
  for step, deleted in request.deleted {
    for edit file in files {
      file.folders.retain(
        path => not path.starts_with(deleted) or request.kept.any(kept => path.starts_with(kept))
      )
    }

    freed = files.filter(file => file.folders.is_empty()).sum(file => file.size)
    promised += plan.steps[step].frees
    expect promised == freed or (step >= plan.complete_steps and promised < freed)
  }

  expect plan.freed().bytes == promised
}
