import ./listing
import ./samples { Sample, SampleFile, Sketch }
import ./walk

test "a folder can be found by its number or its path" (sketch: Sketch) {
  sample = sketch.sample()
  surveyed = Survey.new(walk.walk(sample, threads: 1))
  var paths = List<Text>()
  listing.each_item(sample, (path, item) => if item is not :file(_) { paths.push(path) })
  for number, path in paths {
    expect at_number(sample, surveyed, number).path == path
    expect at_path(sample, surveyed, path).number == number
  }
}

test "a path may be loosely spelled, missing or behind a lock" {
  sample = Sample.new([SampleFile { size: 1, folders: ["/a/b/", "/c/d/"] }], ["/c/"])
  surveyed = Survey.new(walk.walk(sample, threads: 1))
  expect at_path(sample, surveyed, each("a/b", "//a//b/")).path == "/a/b/"
  absent: Text = each("/b", "/a/b/file-0-0")
  expect at_path(sample, surveyed, absent) fails :missing(named) and named == absent
  expect at_path(sample, surveyed, "/c/d") fails :behind_lock("/c/")
}
