import ./listing
import ./samples { Sample, Schedule, Sketch }

fn paths_in_order(sample: Sample, numbering: Numbering) -> List<Text> {
  var paths: List<Text> = ["/"], folders = List.filled(1, sample.root())
  for number in 1..numbering.slots.size {
    (parent, slot) = (numbering.outline.parents[number], numbering.slots[number])
    :folder(folder) = sample.entry(folders[parent], slot) else panic("a file has that slot")
    paths.push("{paths[parent]}{sample.name(folders[parent], slot)}/")
    folders.push(folder)
  }

  paths
}

test "any walk numbers the folders as the listing has them" (sketch: Sketch, schedule: Schedule) {
  sample = sketch.sample()
  var listed = List<Text>(), unreadable = List<u32>()
  listing.each_item(sample, (path, item) => {
    if item is :unreadable { unreadable.push(u32(listed.size)) }
    if item is not :file(_) { listed.push(path) }
  })

  numbering = Numbering.new(samples.walk_shuffled(sample, schedule))
  expect paths_in_order(sample, numbering) == listed
  expect numbering.unreadable == unreadable
}
