import ./listing
import ./made_up { Disk }
import ./plain
import ./samples { FewNames, Sample, SampleFile, Schedule, Sketch, walked_survey }
import ./tree { File, Tree }

// This works on paths, straight from the rules. It's too slow for more than a small tree.
data Model {
  folders: List<Text> = [],
  unreadable: List<Text> = [],
  files: Map<File, List<Text>> = Map(),
}

fn model_of<T: Tree>(tree: T) -> Model {
  var model = Model {}
  listing.each_item(tree, (path, item) => {
    if item is :file(file) {
      model.files.get_or_insert(file, []).push(path)
    } else {
      model.folders.push(path)
    }

    if item is :unreadable { model.unreadable.push(path) }
  })

  model
}

fn expect_to_match(survey: Survey, model: Model) {
  expect survey.slots.size == model.folders.size
  for number, folder in model.folders {
    var names = 0, apparent = 0, freeable = 0
    for file, paths in model.files {
      inside = paths.count(path => path.starts_with(folder))
      names += inside
      apparent += inside * file.size
      if inside == file.links { freeable += file.size }
    }

    expect survey.totals.names[number] == names
    expect survey.totals.apparent[number] == apparent
    expect survey.totals.freeable[number] == freeable
    expect survey.totals.folders[number] == model.folders.count(path => path.starts_with(folder))
    expect survey.is_incomplete(number) == model.unreadable.any(path => path.starts_with(folder))
  }

  files = model.files.keys()
  expect survey.grand_total() == usage_of(files)
  expect survey.partly_seen
    == usage_of(files.filter(file => model.files.get(file)?.size != Int(file.links)))
  for owner, totals in survey.by_owner {
    expect totals.unshared
      == usage_of(files.filter(file => file.owner == owner and file.links == 1))
    expect totals.shared == usage_of(files.filter(file => file.owner == owner and file.links > 1))
  }
}

fn usage_of(files: [File]) -> Usage {
  Usage { files: files.size, bytes: files.sum(file => file.size) }
}

test "any walk of a small tree follows the rules" (sketch: Sketch, schedule: Schedule) {
  sample = sketch.sample()
  expect_to_match(Survey.new(samples.walk_shuffled(sample, schedule)), model_of(sample))
}

test "a made-up disk follows the rules" (seed: u64, names: FewNames) {
  disk = Disk.new(seed, names)
  expect_to_match(Survey.new(walk.walk(disk, threads: 4, stint: 50)), model_of(disk))
}

test "the plain version follows the rules" (sketch: Sketch) {
  sample = sketch.sample()
  expect_to_match(plain.survey_of(sample), model_of(sample))
}

test "any walk of a made-up disk matches the plain version" (
  seed: u64,
  names: FewNames,
  as_root: Bool,
  schedule: Schedule,
) {
  disk = Disk.new(seed, names, as_root)
  expect Survey.new(samples.walk_shuffled(disk, schedule)) == plain.survey_of(disk)
}

test "a disk that has links at every distance matches the plain version" {
  disk = Disk.new(each(1, 2), 200_003, ignores_locks: each(false, true))
  expect walked_survey(disk) == plain.survey_of(disk)
}

test "the order of the walk changes nothing" (sketch: Sketch, schedule: Schedule) {
  sample = sketch.sample()
  expect Survey.new(samples.walk_shuffled(sample, schedule)) == walked_survey(sample)
}

// This looks behind the locks, and deletes the folder to see which files go.
test "a folder frees what it's said to, or more if it's incomplete" (sketch: Sketch) {
  sample = sketch.sample()
  survey = walked_survey(sample)
  for number, folder in model_of(sample).folders {
    surviving = sample.files.filter(file => file.folders.any(path => not path.starts_with(folder)))
    freed = sample.files.sum(file => file.size) - surviving.sum(file => file.size)
    expect survey.totals.freeable[number] <= freed
    expect survey.is_incomplete(number) or survey.totals.freeable[number] == freed
  }
}

test "a file in two homes counts once, and only /home frees it" {
  survey = walked_survey(Sample.new([
    SampleFile { size: 5, folders: ["/home/ann/"] },
    SampleFile { size: 100, owner: 1, folders: ["/home/ann/", "/home/bo/"] },
  ]))

  // The folders are /, /home, /home/ann and /home/bo.
  expect survey.totals.apparent == [205, 205, 105, 100]
  expect survey.totals.freeable == [105, 105, 5, 0]
  expect survey.credited == [0, 100, 5, 0]
  expect survey.by_owner.map(owner => owner.total().bytes) == [5, 100, 0]
}

test "a name behind a lock keeps its file from being freed" {
  survey =
    walked_survey(Sample.new([SampleFile { size: 9, folders: ["/a/", "/a/", "/b/"] }], ["/b/"]))
  expect survey.totals.freeable == [0, 0, 0]
  expect survey.totals.unreadable == [1, 0, 1]
  expect survey.partly_seen == Usage { files: 1, bytes: 9 }
    and survey.grand_total() == survey.partly_seen
}

test "an unreadable root is an incomplete nothing" {
  survey = walked_survey(Sample.new([SampleFile { size: 9, folders: ["/a/"] }], ["/"]))
  expect survey.is_incomplete(0) and survey.grand_total() == Usage {}
}

test "a file can have as many names as its count can hold, in a deep tree" {
  deep = "/" + "a/".repeat(500)
  folders = List.filled_by(65_535, i => if i % 2 == 0 { "{deep}left/" } else { "{deep}right/" })
  survey = walked_survey(Sample.new([SampleFile { size: 7, folders }]))
  expect survey.totals.freeable == List.filled(501, 7) + [0, 0]
}
