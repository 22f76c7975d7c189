// Sorts the names of shared files into shards by their bundle's identity. All of a file's names
// land in one shard, whichever threads saw them, so each shard can be settled by itself with no
// lock.
import ./tally { Sighting }

// With tens of millions of names, one shard's table then fits in a core's own cache.
const shard_bits = 8
pub const shard_count = 1 << shard_bits

pub type Sharded { sightings: List<Sighting>, starts: List<u32> }

// This is a counting sort.
pub fn Sharded.new(unsorted: [Sighting]) -> Sharded {
  var starts = List.filled(shard_count + 1, u32(0))
  for sighting in unsorted { starts[shard_of(sighting.bundle.identity) + 1] += 1 }
  for shard in 0..shard_count { starts[shard + 1] += starts[shard] }

  var sightings = copy unsorted, next = copy starts
  for sighting in unsorted {
    edit at = next[shard_of(sighting.bundle.identity)]
    sightings[at] = sighting
    at += 1
  }

  Sharded { sightings, starts }
}

pub fn Sharded.in_shard(self, shard: Int) -> [Sighting] {
  @sightings[@starts[shard]..@starts[shard + 1]]
}

// The factor is 2^64 over the golden ratio, which spreads out identities that are in a row.
fn shard_of(identity: u64) -> Int {
  Int((identity *% 0x9e37_79b9_7f4a_7c15) >> (64 - shard_bits))
}
