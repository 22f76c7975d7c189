// Goes through what a walk's jobs brought back, once its folders have been numbered. A survey and a
// plan both start from this.
import parallel
import ./numbering { Numbering }
import ./shards { Shard, Sharded, shard_of }
import ./tally { Located, Sighting }
import ./walk { Haul, Visit }

// Returns the number of the folder for each of each job's visits.
pub fn folders_visited(hauls: [Haul], numbering: Numbering) -> List<List<u32>> {
  claim are_numbered(result, hauls, numbering)

  parallel.map(hauls, haul => haul.visits.map(visit => numbering.number_of(visit.folder)))
}

// Returns all the sightings in one shard. `visited` is from `folders_visited`.
pub fn sighted_in(
  hauls: [Haul],
  visited: [List<u32>],
  _numbering: ProofOnly<Numbering>,
  shard: Shard,
) -> List<Located> {
  claim if are_numbered(visited, hauls, _numbering) {
    result == in_shard(sighted(hauls, _numbering), shard)
  }

  var seen = List<Located>()
  for job, haul in hauls {
    invariant if are_numbered(visited, hauls, _numbering) {
      seen == in_shard(sighted(hauls[..job], _numbering), shard)
    }

    // A job has only a few sightings in each shard, so most of the time would go in waiting for
    // them.
    if hauls.get(job + 12) is some(later) { later.sightings.prefetch_bounds(shard) }
    if hauls.get(job + 6) is some(later) { later.sightings.prefetch(shard) }
    locate(haul.sightings, shard, visited[job], edit seen)
    proof locating_keeps_the_shard(haul.sightings.all, visited[job], shard)
  }

  seen
}

// Adds one job's sightings in a shard. `folders` has the folder for each of its visits.
inline fn locate(sightings: Sharded, shard: Shard, folders: [u32], edit seen: List<Located>) {
  claim seen
    == old seen + located(
      sightings.all.filter(sighting => shard_of(sighting.bundle.identity) == shard),
      folders,
    )

  sightings.each_in(shard, sighting => seen.push(Located {
    sighting,
    folder: folders[sighting.visit],
  }))
}

pub fn owner_count(hauls: [Haul]) -> Size { hauls[0].by_owner.size }

// The rest of this file is for claims and proofs.

// One of the figures that a visit brings back.
pub type VisitColumn = folded | names | apparent | freeable

pub spec fn figure_of(visit: Visit, column: VisitColumn) -> Int {
  match column {
    :folded => visit.folded
    :names => visit.sums.names
    :apparent => visit.sums.apparent
    :freeable => visit.sums.freeable
  }
}

// Every sighting that the walk made, with the folder of the visit that made it.
pub spec fn sighted(hauls: [Haul], numbering: Numbering) -> [Located] {
  hauls.flat_map(haul => located(haul.sightings.all, folders_of(haul, numbering)))
}

pub spec fn folders_of(haul: Haul, numbering: Numbering) -> [u32] {
  haul.visits.map(visit => numbering.number(visit.folder))
}

spec fn located(sightings: [Sighting], folders: [u32]) -> [Located] {
  sightings.map(sighting => Located { sighting, folder: folders.get(sighting.visit) else 0 })
}

pub spec fn are_numbered(visited: [List<u32>], hauls: [Haul], numbering: Numbering) -> Bool {
  visited.size == hauls.size
    and every job, haul in hauls { visited[job] == folders_of(haul, numbering) }
}

pub spec fn in_shard(seen: [Located], shard: Int) -> [Located] {
  seen.filter(name => shard_of(name.sighting.bundle.identity) == shard)
}

pub spec fn before_shard(seen: [Located], shard: Int) -> [Located] {
  seen.filter(name => shard_of(name.sighting.bundle.identity) < shard)
}

proof fn locating_keeps_the_shard(sightings: [Sighting], folders: [u32], shard: Int) {
  claim located(sightings.filter(sighting => shard_of(sighting.bundle.identity) == shard), folders)
    == in_shard(located(sightings, folders), shard)
}
