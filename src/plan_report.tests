import random
import ./plan { Request }
import ./printed { plan_of }
import ./samples { Sample, SampleFile, Sketch, crowded_files, crowded_folders }

test "a whole plan, with ties and an empty file" {
  sample = Sample.new([
    SampleFile { size: 5, owner: 2, folders: ["/a/", "/b/"] },
    SampleFile { size: 5, owner: 1, folders: ["/b/"] },
    SampleFile { size: 0, folders: ["/b/"] },
    SampleFile { size: 9, folders: ["/a/", "/z/", "/y/x/", "/"] },
  ])

  expect plan_of(sample, ["/b", "/a"], [], 2) == """
    If these folders were deleted
            10 B  freed, in 3 files
             9 B  still used, by 1 file with a name that stays

    Steps
           frees        so far          names  folder
             5 B           5 B              3  /b/
             5 B          10 B              2  /a/

    Owners
           freed        shared          files  owner
             5 B           0 B              1  bo
             5 B           5 B              1  chidi
             0 B           0 B              1  ann

    Held by
           holds         alone          files  folder
             9 B           0 B              1  /
             9 B           0 B              1  /z/
      1 not listed

    """
}

test "a file that isn't known to be freed marks just the still-used line" {
  sample = Sample.new([SampleFile { size: 9, folders: ["/a/", "/b/"] }], ["/b/"])
  text = plan_of(sample, ["/"], ["/b"], 10)
  expect text.contains("0 B+ still used") and text.contains("9 B  not known")
  expect text.count("+") == 2 and text.ends_with(closing_note) and not text.contains("Unreadable")
}

test "an incomplete holder brings on the closing note only if it's listed" {
  sample = Sample.new([SampleFile { size: 9, folders: ["/a/", "/b/", "/c/"] }], ["/c/d/"])
  expect not plan_of(sample, ["/a"], [], each(0, 1)).contains("+")

  text = plan_of(sample, ["/a"], [], 2)
  expect text.count("+") == 4 and text.ends_with("1+ /c/\n" + closing_note)
}

test "an empty file with two holders and a hidden name is mentioned once, after them" {
  sample = Sample.new([SampleFile { size: 0, folders: ["/a/", "/b/", "/c/", "/d/"] }], ["/d/"])
  line = "         0 B  may also be held elsewhere, in 1 file with a name that wasn't seen\n"
  expect plan_of(sample, ["/a"], [], 2).ends_with("1  /c/\n" + line)
  expect plan_of(sample, ["/a"], [], 1).ends_with("1  /b/\n  1+ not listed\n" + line + closing_note)
  expect plan_of(sample, ["/a"], [], 0).ends_with("Owners\n  none\n")
}

test "a marked still-used line marks the count of holders, but not that of unreadable folders" {
  sample = Sample.new([SampleFile { size: 9, folders: ["/a/", "/b/", "/c/"] }], ["/a/x/", "/a/y/"])
  expect plan_of(sample, ["/a"], [], 1)
    .ends_with("  1+ not listed\n\nUnreadable folders\n  /a/x/\n  1 not listed\n" + closing_note)
}

// Returns the lines that root has to see too. It leaves out those that only locks bring about.
fn unmarked_lines(plan: Str) -> List<Str> {
  plan.cut_text("Unreadable folders").0
    .lines()
    .filter(line => not (line.contains("+") or line.contains("wasn't seen") or line == "  none"))
}

test "a plan's unmarked lines are the same with the locks taken off" (sketch: Sketch, seed: u64) {
  // The sizes are small, so that rounding can't hide a difference.
  files = sketch.sample().files.map(file => SampleFile { ..file, size: 1 + file.size % 4 })
  sample = Sample.new(files, sketch.locked.map(samples.path_of))
  Request { deleted, kept, depth } = samples.draw_request(sample, seed)
  exact = plan_of(sample.unlocked(), deleted, kept, 1000, depth)
  seen = plan_of(sample, deleted, kept, 1000, depth)
  for line in unmarked_lines(seen) { expect exact.lines().has(line) }
}

test "a plan that warns of nothing is what root sees, and so is any unmarked line" (seed: u64) {
  var rng = random.new(seed)
  files = crowded_files(edit rng)
  for lock in crowded_folders {
    sample = Sample.new(files, [lock])
    paths = samples.folder_paths(sample)
    deleted: List<Text> = [paths[rng.below(paths.size)]]
    kept = List.filled_by(rng.below(3), _ => paths[rng.below(paths.size)])
    depth = rng.below(3)
    in_full = plan_of(sample.unlocked(), deleted, kept, 1000, depth)
    for top in [0, 1, 1000] {
      exact = plan_of(sample.unlocked(), deleted, kept, top, depth)
      seen = plan_of(sample, deleted, kept, top, depth)
      expect seen == exact or seen.contains("+") or seen.contains("may also be held")
      expect seen.contains("+") == seen.ends_with(closing_note)
      for line in unmarked_lines(seen) {
        // A hidden holder may push a true row off root's table.
        expect exact.lines().has(line) or in_full.lines().has(line)
      }
    }
  }
}
