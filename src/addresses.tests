import ./samples { Sample, SampleFile, Sketch, walked_survey }

test "a folder can be found by its number or its path" (sketch: Sketch) {
  sample = sketch.sample()
  surveyed = walked_survey(sample)
  for number, path in samples.folder_paths(sample) {
    expect at_number(sample, surveyed, number).path == path
    expect at_path(sample, surveyed, path).number == number
  }
}

test "a path may be loosely spelled, missing or behind a lock" {
  sample = Sample.new([SampleFile { size: 1, folders: ["/a/b/", "/c/d/"] }], ["/c/"])
  surveyed = walked_survey(sample)
  expect at_path(sample, surveyed, each("a/b", "//a//b/")).path == "/a/b/"
  absent: Text = each("/b", "/a/b/file-0-0")
  expect at_path(sample, surveyed, absent) fails :missing(named) and named == absent
  expect at_path(sample, surveyed, "/c/d") fails :behind_lock("/c/")
}
