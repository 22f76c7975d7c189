fn shards_of(sightings: [Sighting]) -> List<List<Sighting>> {
  var unsorted = Unsorted.new()
  for sighting in sightings { unsorted.add(sighting) }
  sharded = Sharded.new(unsorted)
  List.filled_by(shard_count, shard => {
    var inside = List<Sighting>()
    sharded.each_in(shard, sighting => inside.push(sighting))
    inside
  })
}

test "each name lands in its file's shard, once" (large: List<Sighting>, small: List<Packed>) {
  sightings = large + small.map(Packed.unpacked)
  packed_first = sightings.sorted_by(name => packed(name) is none)
  for shard, inside in shards_of(sightings) {
    expect inside == packed_first.filter(name => shard_of(name.bundle.identity) == shard)
  }
}

test "identities in a row are spread evenly" {
  sightings = List.filled_by(100 * shard_count, i => {
    bundle = Bundle { identity: u64(i), links: 2, owner: 0 }
    Sighting { bundle, start: Usage {}, end: Usage { files: 1, bytes: 1 }, visit: 0 }
  })

  for inside in shards_of(sightings) { expect 90 <= inside.size <= 110 }
}
