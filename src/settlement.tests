import ./samples { six_folders }
import ./tally { Bundle, Sighting }

type SomeFolder = u32 where it <= 5

// Where each of a file's three names is, if it was seen.
data LinkedFile { size: u16, folders: [SomeFolder?; 3] }

// Returns the credit for each folder, what the owner has, and what's partly seen.
fn settled(seen: [Located]) -> (List<Int>, List<Usage>, Usage) {
  settlement = Settlement.new(seen, six_folders(), owners: 1)
  var credited = List.filled(6, 0)
  for credit in settlement.credits { credited[credit.folder] += credit.bytes }
  (credited, settlement.by_owner, settlement.partly_seen)
}

// Sights the files as one bundle, with a sighting for each run of names that are in one folder.
fn as_bundle(identity: Int, files: [LinkedFile]) -> List<Located> {
  bundle = Bundle { identity: u64(identity), links: 3, owner: 0 }
  var seen = List<Located>()
  for link in 0..3 {
    var end = Usage {}
    for run in files.chunks_by(file => file.folders[link]) {
      start = end
      end.add(Usage { files: run.size, bytes: run.sum(file => Int(file.size)) })
      if run[0].folders[link] is some(folder) {
        seen.push(Located { sighting: Sighting { bundle, start, end, visit: 0 }, folder })
      }
    }
  }

  seen
}

test "bundles are settled as their files would be singly" (bundles: List<List<LinkedFile>>) {
  var together = List<Located>(), singly = List<Located>()
  for identity, files in bundles { together.append(as_bundle(identity, files)) }
  for identity, file in bundles.flatten() { singly.append(as_bundle(identity, [file])) }
  expect settled(together) == settled(singly)
  expect settled(together.reversed()) == settled(singly)
}

test "credits for folders that take turns in one open place are all kept" {
  outline = Outline.of(List.filled(100, u32(0))) else panic("they're all in the root")
  seen = List.filled_by(60, i => {
    bundle = Bundle { identity: u64(i / 2), links: 2, owner: 0 }
    sighting = Sighting { bundle, start: Usage {}, end: Usage { files: 1, bytes: 7 }, visit: 0 }
    Located { sighting, folder: u32(1 + i / 2 % 3 * open_credits) }
  })

  credits = Settlement.new(seen, outline, owners: 1).credits
  folder = 1 + each(0..3) * open_credits
  expect credits.filter(credit => credit.folder == folder).sum(credit => credit.bytes) == 70
}

test "a bundle is cut wherever one of its names changes folder, or is hidden" {
  seen = as_bundle(0, [
    LinkedFile { size: 1, folders: [2, 2, 2] },
    LinkedFile { size: 10, folders: [2, 2, 3] },
    LinkedFile { size: 100, folders: [2, none, 3] },
    LinkedFile { size: 1000, folders: [none, none, none] },
    LinkedFile { size: 10_000, folders: [2, 5, 3] },
  ])

  (credited, by_owner, partly_seen) = settled(seen)
  expect credited == [10_000, 10, 1, 0, 0, 0]
  expect by_owner == [Usage { files: 4, bytes: 10_111 }]
    and partly_seen == Usage { files: 1, bytes: 100 }
}
