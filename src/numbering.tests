import ./listing
import ./samples { Sample, Schedule, Sketch }

fn paths_in_order(sample: Sample, numbering: Numbering) -> List<Text> {
  var paths: List<Text> = ["/"], folders = List.filled(1, sample.root())
  for number in 1..numbering.slots.size {
    (parent, slot) = (numbering.outline.parents[number], numbering.slots[number])
    :folder(folder) = sample.entry(folders[parent], slot) else panic("a file has that slot")
    paths.push("{paths[parent]}{sample.name(folders[parent], slot)}/")
    folders.push(folder)
  }

  paths
}

test "any walk numbers the folders as the listing has them" (sketch: Sketch, schedule: Schedule) {
  sample = sketch.sample()
  var listed = List<Text>(), unreadable = List<u32>()
  listing.each_item(sample, (path, item) => {
    if item is :unreadable { unreadable.push(u32(listed.size)) }
    if item is not :file(_) { listed.push(path) }
  })

  hauls = samples.walk_shuffled(sample, schedule)
  numbering = Numbering.new(hauls)
  expect paths_in_order(sample, numbering) == listed
  expect numbering.unreadable(hauls) == unreadable
}

// The folders are /, /a, /a/x and /b.
fn four_folders() -> List<Haul> {
  walk.walk(Sample.new([], locked: ["/a/x/", "/b/"]), threads: 1)
}

test "the check refuses a walk that found a folder twice" {
  var hauls = four_folders()
  expect unchecked_numbering(hauls).check_slot_order()
  hauls[1].found.push(hauls[1].found[0])
  expect not unchecked_numbering(hauls).check_slot_order()
}

test "the check refuses a numbering that swaps two folders" {
  hauls = four_folders()
  var numbering = Numbering.new(hauls)
  numbering.by_job[1].swap(0, each(1, 2))
  expect not numbering.check_places(hauls)
}
