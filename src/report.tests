import ./printed
import ./samples { Few, Sample, SampleFile, Sketch, walked_survey }

fn Sample.report(self, layout: Layout, path: Str = "/") -> Text {
  printed.report_of(self, walked_survey(self), layout, path)
}

fn server() -> Sample {
  Sample.new(
    [
      SampleFile { size: 100, folders: ["/home/ann/"] },
      SampleFile { size: 300, folders: ["/home/ann/", "/home/bo/"] },
      SampleFile { size: 4096, owner: 1, folders: ["/home/bo/video/"] },
      SampleFile { size: 20, owner: 1, folders: ["/home/bo/", "/home/chidi/diary/"] },
      SampleFile { size: 5000, owner: 2, folders: ["/home/chidi/diary/"] },
    ],
    locked: ["/home/chidi/diary/"],
  )
}

test "a whole report" {
  expect server().report(Layout { depth: 2, top: 10, in_bytes: false }) == """
    Walked 5 names in 7 folders.
         4.4 KiB+ used by 4 files, counting each once
         4.7 KiB+ apparent, counting each name
            20 B  not known to be freeable, in 1 file with a name that wasn't seen

    Folders
        freeable      apparent          names  folder
         4.3 KiB+      4.7 KiB+             5+ /
         4.3 KiB+      4.7 KiB+             5+ /home/
         4.0 KiB       4.3 KiB              3  /home/bo/
           100 B         400 B              2  /home/ann/
             0 B+          0 B+             0+ /home/chidi/

    Owners
            used        shared          files  owner
         4.0 KiB+         20 B+             2+ bo
           400 B+        300 B+             2+ ann
             0 B+          0 B+             0+ chidi

    Best places to tidy
        freeable      apparent          names  folder
         4.0 KiB       4.0 KiB              1  /home/bo/video/
           100 B         400 B              2  /home/ann/

    Unreadable folders
      /home/chidi/diary/

    + is incomplete: unreadable folders may hold more.

    """
}

test "a report on one folder leaves out the others" {
  report = server().report(Layout { depth: 9, top: 10, in_bytes: true }, "/home/bo")
  expect report.contains(" 4096               4416              3  /home/bo/\n")
  expect report.count("/home/bo/video/") == 2
  expect not report.contains("/home/ann") and not report.contains("Unreadable")
}

test "nothing is marked if everything could be read" {
  report = Sample.new(server().files).report(Layout { depth: 9, top: 10, in_bytes: false })
  expect not report.contains("+") and not report.contains("wasn't seen")
}

test "ties keep the folders' own order, and a list that's cut says so" {
  sample = Sample.new([], locked: ["/c/", "/a/", "/b/"])
  report = sample.report(Layout { depth: 1, top: 1, in_bytes: false })
  paths = report.lines().filter_map(line => line.cut('/').1)
  expect paths == ["", "c/", "a/", "b/", "c/"]
  expect report.contains("Best places to tidy\n  none\n") and report.contains("  2 not listed\n")
}

test "any folder's report marks and lists what couldn't be read" (sketch: Sketch, top: Few) {
  sample = sketch.sample()
  locked = samples.unreadable_paths(sample)
  for folder in samples.folder_paths(sample) {
    inside = locked.filter(path => path.starts_with(folder))
    var ending = if inside.is_empty() { "" } else { "\nUnreadable folders\n" }
    for path in inside.first_items(top) { ending.add("  {path}\n") }
    if inside.size > top { ending.add("  {inside.size - top} not listed\n") }
    if not locked.is_empty() {
      ending.add("\n+ is incomplete: unreadable folders may hold more.\n")
    }

    report = sample.report(Layout { depth: 0, top, in_bytes: true }, folder)
    expect report.ends_with(ending) and report.contains("Unreadable") == not inside.is_empty()
    row = report.lines().first_where(line => line.ends_with(" {folder}")) else panic("it has a row")
    expect row.count("+") == if inside.is_empty() { 0 } else { 3 }
  }
}

test "an empty file with a hidden name is still mentioned" {
  sample = Sample.new([SampleFile { size: 0, folders: ["/a/", "/b/"] }], ["/b/"])
  expect sample.report(Layout { depth: 0, top: 0, in_bytes: false })
    .contains(" 0 B  not known to be freeable, in 1 file ")
}
