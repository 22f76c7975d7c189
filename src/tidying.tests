import ./addresses
import ./fates { Choice }
import ./listing
import ./plan { Plan }
import ./samples { Sample, SampleFile, Sketch, walked_survey }
import ./walk

fn best_paths(
  sample: Sample,
  within: Str = "/",
  count: Size = 1000,
  kept: [Text] = [],
) -> List<Text> {
  surveyed = walked_survey(sample)
  focus = addresses.at_path(sample, surveyed, within)
  best =
    best_places(surveyed, u32(focus.number), count, addresses.numbers_of(sample, surveyed, kept))
  best.map(number => addresses.at_number(sample, surveyed, number).path)
}

// What deleting the folders would free. A file with a name behind a lock doesn't count.
fn freed_by(sample: Sample, folders: [Text]) -> Int {
  var removed = List.filled(sample.files.size, 0), freed = 0
  listing.each_item(sample, (path, item) => {
    if item is :file(file) and folders.any(folder => path.starts_with(folder)) {
      removed[Int(file.identity)] += 1
      if removed[Int(file.identity)] == file.links { freed += file.size }
    }
  })

  freed
}

test "the places match a plain version, and what they free adds up" (sketch: Sketch) {
  sample = sketch.sample()
  folders = samples.folder_paths(sample)
  worthy = folders[1..].filter(folder => {
    below =
      folders.filter(path => path.starts_with(folder) and path.count("/") == folder.count("/") + 1)
    freed = freed_by(sample, [folder])
    freed > 0 and freed >= 2 * below.sum(subfolder => freed_by(sample, [subfolder]))
  })

  outer = worthy.filter(folder => worthy.count(other => folder.starts_with(other)) == 1)
  best = best_paths(sample)
  expect best == outer.sorted_by(folder => -freed_by(sample, [folder]))
  expect freed_by(sample, best) >= best.sum(folder => freed_by(sample, [folder]))
}

test "keeping only passes over the places that overlap a kept folder" (sketch: Sketch, seed: u64) {
  sample = sketch.sample()
  all = best_paths(sample)
  for kept in samples.ways_to_keep(sample, seed) {
    offered = all.filter(
      place => not kept.any(folder => place.starts_with(folder) or folder.starts_with(place))
    )

    expect best_paths(sample, kept: kept) == offered
    expect best_paths(sample, "/", 2, kept) == offered.first_items(2)
  }
}

test "a plan that spares the kept folders frees all that each place promises" (
  sketch: Sketch,
  seed: u64,
) {
  sample = sketch.sample()
  hauls = walk.walk(sample, threads: 1, stint: 1)
  surveyed = Survey.new(hauls)
  for kept in samples.ways_to_keep(sample, seed) {
    kept_numbers = addresses.numbers_of(sample, surveyed, kept)
    for place in best_places(surveyed, 0, 2, kept_numbers) {
      plan = Plan.new(hauls, surveyed, Choice { deleted: [place], kept: kept_numbers, depth: 0 })
      expect plan.steps[0].frees == surveyed.totals.freeable[place]
      expect plan.steps[0].names == surveyed.totals.names[place]
    }
  }
}

fn server() -> Sample {
  Sample.new([
    SampleFile { size: 10, folders: ["/home/ann/"] },
    SampleFile { size: 500, folders: ["/home/ann/video/"] },
    SampleFile { size: 70, folders: ["/home/bo/mail/"] },
    SampleFile { size: 70, folders: ["/home/bo/cache/"] },
    SampleFile { size: 0, folders: ["/home/bo/blank/"] },
    SampleFile { size: 900, folders: ["/backups/1/", "/backups/2/"] },
    SampleFile { size: 80, folders: ["/backups/2/"] },
  ])
}

test "it names where the bytes are, and snapshots as a set" {
  expect best_paths(server())
    == ["/backups/", "/home/ann/video/", "/home/bo/mail/", "/home/bo/cache/"]
  expect best_paths(server(), count: 1) == ["/backups/"]
  expect best_paths(server(), count: 0) == []
}

test "it can look inside one folder" {
  expect best_paths(server(), "/backups") == ["/backups/2/"]
  expect best_paths(server(), "/home/ann/video") == []
}

test "the next best places move up, past those that are kept, are inside one or hold one" {
  kept: List<Text> = ["/home/ann", each("/backups", "/backups/1", "/backups/2"), "/home/ann/video"]
  expect best_paths(server(), "/", 2, kept) == ["/home/bo/mail/", "/home/bo/cache/"]
  expect best_paths(server(), "/backups", kept: ["/backups/1", "/home"]) == ["/backups/2/"]
  expect best_paths(server(), "/home/bo", kept: [each("/", "/home", "/home/bo")]) == []
}
