import ./tally { Bundle, Usage }

test "each name lands in its file's shard, once" (sightings: List<Sighting>) {
  sharded = Sharded.new(sightings)
  for shard in 0..shard_count {
    expect sharded.in_shard(shard)
      == sightings.filter(name => shard_of(name.bundle.identity) == shard)
  }
}

test "identities in a row are spread evenly" {
  sharded = Sharded.new(List.filled_by(100 * shard_count, i => {
    bundle = Bundle { identity: u64(i), links: 2, owner: 0 }
    Sighting { bundle, start: Usage {}, end: Usage { files: 1, bytes: 1 }, visit: 0 }
  }))

  for shard in 0..shard_count { expect 90 <= sharded.in_shard(shard).size <= 110 }
}
