import ./printed
import ./samples { Sample, SampleFile, crowded_sample, walked_survey }

fn Sample.list(self, path: Str, kept: [Text], top: Size) -> Text {
  surveyed = walked_survey(self)
  printed.list_of(self, surveyed, path, addresses.numbers_of(self, surveyed, kept), top)
}

test "a whole list, with more places passed over than --top, and a tie among them" {
  sample = Sample.new(
    [
      SampleFile { size: 5, folders: ["/c/", "/c/x/"] },
      SampleFile { size: 5, folders: ["/a/", "/a/x/"] },
      SampleFile { size: 7, folders: ["/b/", "/b/x/"] },
      SampleFile { size: 1, folders: ["/d/"] },
    ],
    locked: ["/d/x/"],
  )

  expect sample.list("/", ["/a/x", "/b/x", "/c/x", "/a/x"], 1) == """
    Best places to tidy
             freeable           apparent          names  folder
                    1+                 1+             1+ /d/

    Passed over for holding a kept folder
      /b/
      /c/
      /a/

    Not searched: 1 unreadable folder.

    + is incomplete: unreadable folders may hold more.

    """
}

test "a list counts the unreadable folders in FOLDER, apart from those in what's kept" (seed: u64) {
  sample = crowded_sample(seed)
  locked = samples.unreadable_paths(sample)
  for folder in samples.folder_paths(sample) {
    for kept in samples.ways_to_keep(sample, seed) {
      missed = locked.count(
        path => path.starts_with(folder) and not kept.any(outer => path.starts_with(outer))
      )

      expected = "Not searched: {missed.with_noun("unreadable folder", "unreadable folders")}."
      list = sample.list(folder, kept, 1)
      expect list.lines().filter(line => line.contains("Not searched")).join("\n")
        == if missed == 0 { "" } else { expected }
    }
  }
}

test "with nothing kept, a list that searched everything is what root sees" (seed: u64) {
  sample = crowded_sample(seed)
  for folder in samples.folder_paths(sample) {
    list = sample.list(folder, [], 1000)
    expect list.contains("Not searched") or list == sample.unlocked().list(folder, [], 1000)
  }
}

// The paths in one section of a list.
fn paths_under(title: Str, list: Str) -> List<Text> {
  rest = list.cut_text("{title}\n").1 else return []
  rest.cut_text("\n\n").0.lines().filter_map(line => "/" + try line.cut('/').1)
}

test "keeping takes no place off a list without a word, unless it's within what's kept" (
  seed: u64,
) {
  sample = crowded_sample(seed)
  for folder in ["/", samples.folder_paths(sample)[1]] {
    all = paths_under("Best places to tidy", sample.list(folder, [], 1000))
    for kept in samples.ways_to_keep(sample, seed) {
      offered = paths_under("Best places to tidy", sample.list(folder, kept, 1000))
      missing = all.filter(
        place => not offered.has(place) and not kept.any(outer => place.starts_with(outer))
      )

      for top in [1, 1000] {
        list = sample.list(folder, kept, top)
        expect paths_under("Passed over for holding a kept folder", list) == missing
        expect list.contains("Passed over") == not missing.is_empty()
      }

      expect sample.list(folder, kept, 0) == ""
    }
  }
}
