import ./made_up { Disk }
import ./samples { FewNames, Schedule }
import ./shards
import ./walk { Scope }

// Returns files that fit between the places where a bundle's sightings start and end.
fn files_between(bundle: Bundle, cuts: [Usage]) -> List<BundledFile> {
  var files = List<BundledFile>(), bytes = 0
  for cut in cuts.sorted_by(cut => cut.files) {
    while files.size < cut.files {
      files.push(BundledFile { bundle, position: files.size, size: cut.bytes - bytes })
      bytes = cut.bytes
    }
  }

  files
}

data Account { seen: List<Located>, files: List<BundledFile> }

// On a larger disk, a generated call may run out of steps before it gets to its claim.
type FewerNames = FewNames where it <= 1500

// The claims about shared files would say nothing of a walk whose sightings describe no files.
fn account_of(seed: u64, names: FewerNames, schedule: Schedule, folds: Bool) -> Account {
  tested claim describe(result.seen, result.files)

  scope = if folds { Scope.new("/", 0) } else { walk.every_folder }
  var seen = List<Located>(), cuts = Map<Bundle, List<Usage>>()
  for haul in samples.walk_shuffled(Disk.new(seed, names), schedule, scope) {
    for shard in 0..shards.shard_count {
      haul.sightings.each_in(shard, sighting => {
        seen.push(Located { sighting, folder: 0 })
        cuts.get_or_insert(sighting.bundle, []).extend([sighting.start, sighting.end])
      })
    }
  }

  Account { seen, files: cuts.map(files_between).flatten() }
}

test "a walk's sightings describe some list of files" (seed: u64, schedule: Schedule, folds: Bool) {
  account = account_of(seed, 1500, schedule, folds)
  expect account.files.size > 0
}
