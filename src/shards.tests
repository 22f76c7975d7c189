test "each name lands in its file's shard, once" (sightings: List<Sighting>) {
  sharded = Sharded.new(sightings)
  for shard in 0..shard_count {
    expect sharded.in_shard(shard) == sightings.filter(name => shard_of(name.identity) == shard)
  }
}

test "identities in a row are spread evenly" {
  sharded = Sharded.new(List.filled_by(100 * shard_count, i => {
    Sighting { identity: u64(i), size: 1, visit: 0, links: 2, owner: 0 }
  }))

  for shard in 0..shard_count { expect 90 <= sharded.in_shard(shard).size <= 110 }
}
