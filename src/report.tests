import random
import ./plan { Request }
import ./printed { plan_of }
import ./samples { Few, Sample, SampleFile, Sketch, walked_survey }

fn Sample.report(self, layout: Layout, path: Str = "/") -> Text {
  printed.report_of(self, walked_survey(self), layout, path)
}

fn server() -> Sample {
  Sample.new(
    [
      SampleFile { size: 100, folders: ["/home/ann/"] },
      SampleFile { size: 300, folders: ["/home/ann/", "/home/bo/"] },
      SampleFile { size: 4096, owner: 1, folders: ["/home/bo/video/"] },
      SampleFile { size: 20, owner: 1, folders: ["/home/bo/", "/home/chidi/diary/"] },
      SampleFile { size: 5000, owner: 2, folders: ["/home/chidi/diary/"] },
    ],
    locked: ["/home/chidi/diary/"],
  )
}

test "a whole report" {
  expect server().report(Layout { depth: 2, top: 10, in_bytes: false }) == """
    Walked 5 names in 7 folders.
         4.4 KiB+ used by 4 files, counting each once
         4.7 KiB+ apparent, counting each name
            20 B  not known to be freeable, in 1 file with a name that wasn't seen

    Folders
        freeable      apparent          names  folder
         4.3 KiB+      4.7 KiB+             5+ /
         4.3 KiB+      4.7 KiB+             5+ /home/
         4.0 KiB       4.3 KiB              3  /home/bo/
           100 B         400 B              2  /home/ann/
             0 B+          0 B+             0+ /home/chidi/

    Owners
            used        shared          files  owner
         4.0 KiB+         20 B+             2+ bo
           400 B+        300 B+             2+ ann
             0 B+          0 B+             0+ chidi

    Best places to tidy
        freeable      apparent          names  folder
         4.0 KiB       4.0 KiB              1  /home/bo/video/
           100 B         400 B              2  /home/ann/

    Unreadable folders
      /home/chidi/diary/

    + is incomplete: unreadable folders may hold more.

    """
}

test "a report on one folder leaves out the others" {
  report = server().report(Layout { depth: 9, top: 10, in_bytes: true }, "/home/bo")
  expect report.contains(" 4096               4416              3  /home/bo/\n")
  expect report.count("/home/bo/video/") == 2
  expect not report.contains("/home/ann") and not report.contains("Unreadable")
}

test "nothing is marked if everything could be read" {
  report = Sample.new(server().files).report(Layout { depth: 9, top: 10, in_bytes: false })
  expect not report.contains("+") and not report.contains("wasn't seen")
}

test "ties keep the folders' own order, and a list that's cut says so" {
  sample = Sample.new([], locked: ["/c/", "/a/", "/b/"])
  report = sample.report(Layout { depth: 1, top: 1, in_bytes: false })
  paths = report.lines().filter_map(line => line.cut('/').1)
  expect paths == ["", "c/", "a/", "b/", "c/"]
  expect report.contains("Best places to tidy\n  none\n") and report.contains("  2 not listed\n")
}

test "any folder's report marks and lists what couldn't be read" (sketch: Sketch, top: Few) {
  sample = sketch.sample()
  locked = samples.unreadable_paths(sample)
  for folder in samples.folder_paths(sample) {
    inside = locked.filter(path => path.starts_with(folder))
    var ending = if inside.is_empty() { "" } else { "\nUnreadable folders\n" }
    for path in inside.first_items(top) { ending.add("  {path}\n") }
    if inside.size > top { ending.add("  {inside.size - top} not listed\n") }
    if not locked.is_empty() {
      ending.add("\n+ is incomplete: unreadable folders may hold more.\n")
    }

    report = sample.report(Layout { depth: 0, top, in_bytes: true }, folder)
    expect report.ends_with(ending) and report.contains("Unreadable") == not inside.is_empty()
    row = report.lines().first_where(line => line.ends_with(" {folder}")) else panic("it has a row")
    expect row.count("+") == if inside.is_empty() { 0 } else { 3 }
  }
}

test "an empty file with a hidden name is still mentioned" {
  sample = Sample.new([SampleFile { size: 0, folders: ["/a/", "/b/"] }], ["/b/"])
  expect sample.report(Layout { depth: 0, top: 0, in_bytes: false })
    .contains(" 0 B  not known to be freeable, in 1 file ")
}

test "a whole plan, with ties and an empty file" {
  sample = Sample.new([
    SampleFile { size: 5, owner: 2, folders: ["/a/", "/b/"] },
    SampleFile { size: 5, owner: 1, folders: ["/b/"] },
    SampleFile { size: 0, folders: ["/b/"] },
    SampleFile { size: 9, folders: ["/a/", "/z/", "/y/x/", "/"] },
  ])

  expect plan_of(sample, ["/b", "/a"], [], 2) == """
    If these folders were deleted
            10 B  freed, in 3 files
             9 B  still used, by 1 file with a name that stays

    Steps
           frees        so far          names  folder
             5 B           5 B              3  /b/
             5 B          10 B              2  /a/

    Owners
           freed        shared          files  owner
             5 B           0 B              1  bo
             5 B           5 B              1  chidi
             0 B           0 B              1  ann

    Held by
           holds         alone          files  folder
             9 B           0 B              1  /
             9 B           0 B              1  /z/
      1 not listed

    """
}

test "a file that isn't known to be freed marks just the still-used line" {
  sample = Sample.new([SampleFile { size: 9, folders: ["/a/", "/b/"] }], ["/b/"])
  text = plan_of(sample, ["/"], ["/b"], 10)
  expect text.contains("0 B+ still used") and text.contains("9 B  not known")
  expect text.count("+") == 2 and text.ends_with(closing_note) and not text.contains("Unreadable")
}

test "an incomplete holder brings on the closing note only if it's listed" {
  sample = Sample.new([SampleFile { size: 9, folders: ["/a/", "/b/", "/c/"] }], ["/c/d/"])
  expect not plan_of(sample, ["/a"], [], each(0, 1)).contains("+")

  text = plan_of(sample, ["/a"], [], 2)
  expect text.count("+") == 4 and text.ends_with("1+ /c/\n" + closing_note)
}

test "an empty file with two holders and a hidden name is mentioned once, after them" {
  sample = Sample.new([SampleFile { size: 0, folders: ["/a/", "/b/", "/c/", "/d/"] }], ["/d/"])
  line = "         0 B  may also be held elsewhere, in 1 file with a name that wasn't seen\n"
  expect plan_of(sample, ["/a"], [], 2).ends_with("1  /c/\n" + line)
  expect plan_of(sample, ["/a"], [], 1).ends_with("1  /b/\n  1+ not listed\n" + line + closing_note)
  expect plan_of(sample, ["/a"], [], 0).ends_with("Owners\n  none\n")
}

test "a marked still-used line marks the count of holders, but not that of unreadable folders" {
  sample = Sample.new([SampleFile { size: 9, folders: ["/a/", "/b/", "/c/"] }], ["/a/x/", "/a/y/"])
  expect plan_of(sample, ["/a"], [], 1)
    .ends_with("  1+ not listed\n\nUnreadable folders\n  /a/x/\n  1 not listed\n" + closing_note)
}

test "a plan's unmarked lines are the same with the locks taken off" (sketch: Sketch, seed: u64) {
  // The sizes are small, so that rounding can't hide a difference.
  files = sketch.sample().files.map(file => SampleFile { ..file, size: 1 + file.size % 4 })
  sample = Sample.new(files, sketch.locked.map(samples.path_of))
  Request { deleted, kept, depth } = samples.draw_request(sample, seed)
  exact = plan_of(sample.unlocked(), deleted, kept, 1000, depth)
  seen = plan_of(sample, deleted, kept, 1000, depth)
  for line in seen.cut_text("Unreadable folders").0.lines() {
    if line.contains("+") or line.contains("wasn't seen") or line == "  none" { continue }
    expect exact.lines().has(line)
  }
}

const crowded_folders: List<Text> = ["/a/", "/a/x/", "/a/y/", "/b/", "/b/x/", "/c/", "/d/", "/e/"]

// A Sketch seldom has a file with one name that goes, one that stays and one behind a lock.
fn crowded_files(edit rng: random.Rng) -> List<SampleFile> {
  List.filled_by(1 + rng.below(4), _ => SampleFile {
    size: rng.below(4),
    folders: List.filled_by(
      1 + rng.below(6),
      _ => crowded_folders[rng.below(crowded_folders.size)],
    ),
  })
}

test "a plan that warns of nothing is what root sees, and so is any unmarked line" (seed: u64) {
  var rng = random.new(seed)
  files = crowded_files(edit rng)
  for lock in crowded_folders {
    sample = Sample.new(files, [lock])
    paths = samples.folder_paths(sample)
    deleted: List<Text> = [paths[rng.below(paths.size)]]
    kept = List.filled_by(rng.below(3), _ => paths[rng.below(paths.size)])
    depth = rng.below(3)
    in_full = plan_of(sample.unlocked(), deleted, kept, 1000, depth)
    for top in [0, 1, 1000] {
      exact = plan_of(sample.unlocked(), deleted, kept, top, depth)
      seen = plan_of(sample, deleted, kept, top, depth)
      expect seen == exact or seen.contains("+") or seen.contains("may also be held")
      expect seen.contains("+") == seen.ends_with(closing_note)
      for line in seen.cut_text("Unreadable folders").0.lines() {
        if line.contains("+") or line.contains("wasn't seen") or line == "  none" { continue }

        // A hidden holder may push a true row off root's table.
        expect exact.lines().has(line) or in_full.lines().has(line)
      }
    }
  }
}

fn Sample.list(self, path: Str, kept: [Text], top: Size) -> Text {
  surveyed = walked_survey(self)
  printed.list_of(self, surveyed, path, addresses.numbers_of(self, surveyed, kept), top)
}

fn crowded_sample(seed: u64) -> Sample {
  var rng = random.new(seed)
  locked = crowded_folders.filter(_ => rng.below(5) == 0)
  Sample.new(crowded_files(edit rng), locked)
}

test "a list counts the unreadable folders in FOLDER, apart from those in what's kept" (seed: u64) {
  sample = crowded_sample(seed)
  locked = samples.unreadable_paths(sample)
  for folder in samples.folder_paths(sample) {
    for kept in samples.ways_to_keep(sample, seed) {
      missed = locked.count(
        path => path.starts_with(folder) and not kept.any(outer => path.starts_with(outer))
      )

      expected = "Not searched: {missed.with_noun("unreadable folder", "unreadable folders")}."
      list = sample.list(folder, kept, 1)
      expect list.lines().filter(line => line.contains("Not searched")).join("\n")
        == if missed == 0 { "" } else { expected }
    }
  }
}

test "with nothing kept, a list that searched everything is what root sees" (seed: u64) {
  sample = crowded_sample(seed)
  for folder in samples.folder_paths(sample) {
    list = sample.list(folder, [], 1000)
    expect list.contains("Not searched") or list == sample.unlocked().list(folder, [], 1000)
  }
}

// The paths in one section of a list.
fn paths_under(title: Str, list: Str) -> List<Text> {
  rest = list.cut_text("{title}\n").1 else return []
  rest.cut_text("\n\n").0.lines().filter_map(line => "/" + try line.cut('/').1)
}

test "keeping takes no place off a list without a word, unless it's within what's kept" (
  seed: u64,
) {
  sample = crowded_sample(seed)
  for folder in ["/", samples.folder_paths(sample)[1]] {
    all = paths_under("Best places to tidy", sample.list(folder, [], 1000))
    for kept in samples.ways_to_keep(sample, seed) {
      offered = paths_under("Best places to tidy", sample.list(folder, kept, 1000))
      missing = all.filter(
        place => not offered.has(place) and not kept.any(outer => place.starts_with(outer))
      )

      for top in [1, 1000] {
        list = sample.list(folder, kept, top)
        expect paths_under("Passed over for holding a kept folder", list) == missing
        expect list.contains("Passed over") == not missing.is_empty()
      }

      expect sample.list(folder, kept, 0) == ""
    }
  }
}

test "a whole list, with more places passed over than --top, and a tie among them" {
  sample = Sample.new(
    [
      SampleFile { size: 5, folders: ["/c/", "/c/x/"] },
      SampleFile { size: 5, folders: ["/a/", "/a/x/"] },
      SampleFile { size: 7, folders: ["/b/", "/b/x/"] },
      SampleFile { size: 1, folders: ["/d/"] },
    ],
    locked: ["/d/x/"],
  )

  expect sample.list("/", ["/a/x", "/b/x", "/c/x", "/a/x"], 1) == """
    Best places to tidy
             freeable           apparent          names  folder
                    1+                 1+             1+ /d/

    Passed over for holding a kept folder
      /b/
      /c/
      /a/

    Not searched: 1 unreadable folder.

    + is incomplete: unreadable folders may hold more.

    """
}
