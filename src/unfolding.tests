import ./layout { Layout }
import ./made_up { Disk }
import ./plain
import ./printed { list_of, report_of }
import ./samples { Few, Sample, SampleFile, Schedule, Sketch, walked_survey }

test "unfolding every folder gives the plain survey" (sketch: Sketch, schedule: Schedule) {
  sample = sketch.sample()
  surveyed = Survey.new(samples.walk_shuffled(sample, schedule, Scope.new("/", 0)))
  folded = List.filled_by(surveyed.slots.size, i => u32(i)).filter(i => surveyed.is_folded(i))
  numbers = List.filled_by(surveyed.slots.size, i => u32(i))
  var kept = copy numbers
  whole = unfolded(sample, surveyed, folded, edit kept, walk.every_folder, memory.unlimited)
  expect whole == plain.survey_of(sample)
  expect kept.map(number => addresses.at_number(sample, whole, number).path)
    == numbers.map(number => addresses.at_number(sample, surveyed, number).path)
}

// The proof about folding starts from this, so it mustn't ask for more than real surveys give.
fn folding_of(sketch: Sketch, depth: Few) -> Folding {
  tested claim succeeds and result.is_faithful()
  tested claim succeeds and every within in 0..result.stand_ins.size {
    is_folded(result.short, result.stand_in(within)) or result.keeps_below(u32(within))
  }

  sample = sketch.sample()
  whole = plain.survey_of(sample)
  short = walked_survey(sample, Scope.new("/", depth))
  paths =
    List.filled_by(short.slots.size, folder => addresses.at_number(sample, short, folder).path)
  stand_ins = List.filled_by(whole.slots.size, folder => {
    path = addresses.at_number(sample, whole, folder).path
    u32(paths.find_last_where(outer => path.starts_with(outer)) else panic("it's in the root"))
  })

  Folding { whole, short, stand_ins }
}

test "a folded survey is faithful to the whole one" (sketch: Sketch, depth: Few) {
  folding = folding_of(sketch, depth)
  expect folding.short.totals.folders[0] == folding.stand_ins.size
}

// What a report or a list is to show. `focus` picks one of the tree's folders.
data View { focus: u16, depth: Few, top: Few }

fn expect_plain_report<T: Tree>(tree: T, view: View, schedule: Schedule) {
  whole = plain.survey_of(tree)
  layout = Layout { depth: view.depth, top: view.top, in_bytes: true }
  for path in ["/", addresses.at_number(tree, whole, view.focus % whole.slots.size).path] {
    var surveyed = Survey.new(samples.walk_shuffled(tree, schedule, Scope.new(path, view.depth)))
    within = u32(addresses.at_path(tree, surveyed, path).number)
    var kept = List<u32>()
    unfold_best_places(tree, edit surveyed, within, view.top, edit kept)
    expect report_of(tree, surveyed, layout, path) == report_of(tree, whole, layout, path)
  }
}

test "folding never changes a report" (sketch: Sketch, view: View, schedule: Schedule) {
  expect_plain_report(sketch.sample(), view, schedule)
}

test "folding never changes a made-up disk's report" (
  seed: u64,
  names: u16,
  as_root: Bool,
  view: View,
  schedule: Schedule,
) {
  var disk = Disk.new(seed, names / 8, as_root)
  disk.measure_backups()
  expect_plain_report(disk, view, schedule)
}

test "a folder is unfolded only if it may hold one of the best places, or tie with it" {
  sample = Sample.new([
    SampleFile { size: 60, folders: ["/a/x/"] },
    SampleFile { size: 60, folders: ["/b/x/"] },
    SampleFile { size: 60, folders: ["/b/y/"] },
    SampleFile { size: 1, folders: ["/c/x/"] },
  ])

  var surveyed = walked_survey(sample, Scope.new("/", 1))
  var kept = List<u32>()
  unfold_best_places(sample, edit surveyed, 0, 1, edit kept)
  [best] = tidying.best_places(surveyed, 0, 1) else panic("one was asked for")
  expect addresses.at_number(sample, surveyed, best).path == "/a/x/"
  expect surveyed.is_folded(addresses.at_path(sample, surveyed, "/c").number)
}

test "folding never changes a list" (sketch: Sketch, view: View, seed: u64, schedule: Schedule) {
  sample = sketch.sample()
  whole = plain.survey_of(sample)
  for path in ["/", addresses.at_number(sample, whole, view.focus % whole.slots.size).path] {
    for paths in samples.ways_to_keep(sample, seed) {
      scope = Scope.new(path, view.depth).with_routes(paths)
      var surveyed = Survey.new(samples.walk_shuffled(sample, schedule, scope))
      var kept = addresses.numbers_of(sample, surveyed, paths)
      within = u32(addresses.at_path(sample, surveyed, path).number)
      unfold_best_places(sample, edit surveyed, within, view.top, edit kept)
      expect list_of(sample, surveyed, path, kept, view.top)
        == list_of(sample, whole, path, addresses.numbers_of(sample, whole, paths), view.top)
    }
  }
}

test "nothing inside a kept folder is unfolded" {
  sample = Sample.new([
    SampleFile { size: 1, folders: ["/a/x/"] },
    SampleFile { size: 60, folders: ["/b/x/y/"] },
  ])

  var surveyed = walked_survey(sample, Scope.of_routes(["/b"], 0))
  var kept = addresses.numbers_of(sample, surveyed, ["/b"])
  unfold_best_places(sample, edit surveyed, 0, 5, edit kept)
  expect list_of(sample, surveyed, "/", kept, 5).ends_with(" /a/x/\n")
  expect surveyed.is_folded(addresses.at_path(sample, surveyed, "/b/x").number)
}

test "unfolding fails just if the folders need more room than there is" {
  sample = Sample.new(List.filled_by(150, i => SampleFile { size: 1, folders: ["/{i}/x/"] }))
  var surveyed = walked_survey(sample, Scope.new("/", 0))
  var kept = List<u32>()
  room = memory.for_folders(301)
  expect unfold_best_places(
    sample,
    edit surveyed,
    0,
    150,
    edit kept,
    room - 1,
  ) fails memory.TooLarge {}
  unfold_best_places(sample, edit surveyed, 0, 150, edit kept, room)
  expect surveyed == plain.survey_of(sample)
}
