import ./addresses
import ./listing
import ./numbering { Numbering }
import ./samples { Routes, Sample, SampleFile, Schedule, Sketch }
import ./survey { Survey }

test "every entry is read once, in any order" (sketch: Sketch, schedule: Schedule) {
  sample = sketch.sample()
  var folders = 0, unreadable = 0, names = 0, apparent = 0, shared = List<u64>()
  listing.each_item(sample, (_, item) => match item {
    :folder => folders += 1
    :unreadable => unreadable += 1
    :file(file) => {
      names += 1
      apparent += file.size
      if file.links > 1 { shared.push(file.identity) }
    }
  })

  hauls = samples.walk_shuffled(sample, schedule)
  found = hauls.flat_map(haul => haul.found)
  visits = hauls.flat_map(haul => haul.visits)
  expect found.size == folders + unreadable
  expect found.count(folder => folder.is_unreadable) == unreadable
  expect visits.sum(visit => visit.sums.names) == names
  expect visits.sum(visit => visit.sums.apparent) == apparent

  var sighted = List<u64>()
  for haul in hauls {
    for shard in 0..shards.shard_count {
      haul.sightings.each_in(shard, name => sighted.push(name.bundle.identity))
    }
  }

  expect sighted.sorted() == shared.sorted()
}

// Returns how many jobs are ready after the first stint.
fn jobs_after_one_stint(sample: Sample, stint: Stint) -> Int {
  var agenda = begin(sample, sample.root())
  job = agenda.take_job() else panic("the root is waiting")
  agenda.finish(run_job(sample, job, every_folder, stint))
  agenda.waiting.size
}

test "a giant folder is cut into slices for other threads" {
  giant = Sample.new(List.filled(100, SampleFile { size: 1, folders: ["/"] }))
  expect jobs_after_one_stint(giant, 10) == 2

  visits = walk(giant, threads: 4, stint: 10).flat_map(haul => haul.visits)
  expect visits.all(visit => visit.folder == root_id and visit.sums.names <= 10)
  expect visits.sum(visit => visit.sums.names) == 100
}

test "subfolders are handed to other threads" {
  sample = Sample.new([SampleFile { size: 1, folders: ["/a/", "/b/"] }])
  expect jobs_after_one_stint(sample, 2) == 2
}

test "a walk fails just if it needs more room than there is" (
  sketch: Sketch,
  schedule: Schedule,
  folds: Bool,
) {
  sample = sketch.sample()
  scope = if folds { Scope.new("/", 1) } else { every_folder }

  // The order of the walk doesn't change what it needs.
  hauls = samples.walk_shuffled(sample, schedule, scope)
  room = hauls[1..].sum(haul => haul.memory())
  expect Survey.new(walk(sample, 4, scope, schedule.stint, room)) == Survey.new(hauls)
  expect walk(sample, 4, scope, schedule.stint, room - 1) fails memory.TooLarge {}
}

test "a scope can have several routes, as well as the top levels" {
  folders: List<Text> = ["/a/b/c/d/e/", "/a/c/d/", "/b/c/d/e/", "/c/d/e/"]
  sample = Sample.new([SampleFile { size: 1, folders }])
  surveyed = Survey.new(walk(sample, 1, Scope.of_routes(["/a/b/c", "b//c/", "/a", "/z"], 2)))
  paths = List.filled_by(surveyed.slots.size, at => addresses.at_number(sample, surveyed, at).path)
  expect paths.join(" ") == "/ /a/ /a/b/ /a/b/c/ /a/b/c/d/ /a/c/ /b/ /b/c/ /b/c/d/ /c/ /c/d/"
}

test "a job is wholly inside or outside each route's folder" (
  sketch: Sketch,
  routes: Routes,
  schedule: Schedule,
) {
  sample = sketch.sample()
  ends = routes.map(samples.path_of)
  hauls = samples.walk_shuffled(sample, schedule, Scope.of_routes(ends, 0))
  (surveyed, numbers) = (Survey.new(hauls), Numbering.new(hauls))
  for haul in hauls {
    paths = haul.visits.map(
      visit => addresses.at_number(sample, surveyed, numbers.number_of(visit.folder)).path
    )
    for end in ends {
      inside = paths.count(path => path.starts_with(end))
      expect inside == 0 or inside == paths.size
    }
  }
}
