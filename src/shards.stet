// Sorts the names of shared files into shards by their bundle's identity. All of a file's names
// land in one shard, whichever threads saw them, so each shard can be settled by itself with no
// lock.
import ./memory
import ./tally { Bundle, Sighting, Usage }

// With hundreds of millions of names, one shard's sightings then fit in a core's own cache.
const shard_bits = 7
pub const shard_count = 1 << shard_bits

pub type Shard = Int where 0 <= it < shard_count

// Sightings take most of a walk's memory, and nearly all of them fit in these 12 bytes. This is for
// a run at the start of its bundle.
data Packed { identity: u32, bytes: u32, files: u8, visit: u8, links: u8, owner: u8 }

inline fn packed(sighting: Sighting) -> Packed? {
  claim if result is some(small) { small.unpacked() == sighting }

  Sighting { bundle, start, end, visit } = sighting
  if start != Usage {} { return none }
  Packed {
    identity: try u32.of(bundle.identity),
    bytes: try u32.of(end.bytes),
    files: try u8.of(end.files),
    visit: try u8.of(visit),
    links: try u8.of(bundle.links),
    owner: try u8.of(bundle.owner),
  }
}

inline fn Packed.unpacked(self) -> Sighting {
  bundle = Bundle { identity: @identity, links: @links, owner: @owner }
  Sighting { bundle, start: Usage {}, end: Usage { files: @files, bytes: @bytes }, visit: @visit }
}

pub type Unsorted { packed: List<Packed>, others: List<Sighting> }

pub spec fn Unsorted.all(self) -> [Sighting] { @packed.map(small => small.unpacked()) + @others }

pub fn Unsorted.new() -> Unsorted {
  claim result.all().is_empty()

  Unsorted { packed: [], others: [] }
}

pub inline fn Unsorted.add(edit self, sighting: Sighting) {
  // Packing loses no sighting, repeats none and changes none.
  claim is_permutation(@all(), (old self).all() + [sighting])

  if packed(sighting) is some(small) { @packed.push(small) } else { @others.push(sighting) }
}

trait HasShard { pure shard(self) -> Shard }

Packed is HasShard {
  fn shard(self) -> Shard { shard_of(@identity) }
}

Sighting is HasShard {
  fn shard(self) -> Shard { shard_of(@bundle.identity) }
}

data ByShard<T> { items: List<T>, ends: List<u32> }

pub type Sharded {
  packed: ByShard<Packed>,
  others: ByShard<Sighting>,
  pub readonly all: ProofOnly<List<Sighting>>,
}
  // Each sighting is in its bundle's shard, once, and in no other.
  claim every shard in 0..shard_count {
    @packed.part(shard).map(small => small.unpacked()) + @others.part(shard)
      == @all.filter(sighting => shard_of(sighting.bundle.identity) == shard)
  }

pub fn Sharded.new(unsorted: Unsorted) -> Sharded {
  claim result.all == unsorted.all()

  prove every shard in 0..shard_count {
    unsorted.packed.filter(small => small.shard() == shard).map(small => small.unpacked())
        + unsorted.others.filter(sighting => sighting.shard() == shard)
      == unsorted.all().filter(sighting => shard_of(sighting.bundle.identity) == shard)
  } by {
    unpacking_keeps_the_shard(unsorted.packed, shard)
  }

  Sharded {
    packed: by_shard(unsorted.packed),
    others: by_shard(unsorted.others),
    all: proof_only(unsorted.all()),
  }
}

pub fn Sharded.memory(self) -> Int { memory.for_job(@packed.items.size, @others.items.size) }

pub inline fn Sharded.each_in(self, shard: Int, visit: fn(Sighting)) {
  for small in @packed.in_shard(shard) { visit(small.unpacked()) }
  for sighting in @others.in_shard(shard) { visit(sighting) }
}

pub inline fn Sharded.prefetch_bounds(self, shard: Int) { @packed.ends.prefetch(shard) }

pub inline fn Sharded.prefetch(self, shard: Int) {
  items = @packed.in_shard(shard)
  items.prefetch(0)
  items.prefetch(items.size - 1)
}

// This is a counting sort.
inline fn by_shard<T: Plain + HasShard>(unsorted: [T]) -> ByShard<T> {
  claim every shard in 0..shard_count {
    identical(result.part(shard), unsorted.filter(item => item.shard() == shard))
  }

  if unsorted.is_empty() { return ByShard { items: [], ends: [] } }
  spec shards = unsorted.map(item => item.shard())
  var next = List.filled(shard_count, u32(0)), total: u32 = 0
  for done, item in unsorted {
    invariant every shard in 0..shard_count { next[shard] == count_in(shards[..done], shard) }

    next[item.shard()] += 1
  }

  for done, edit at in next {
    invariant total == start_of(shards, done)
    invariant every shard in 0..done { next[shard] == start_of(shards, shard) }
    invariant every shard in done..shard_count { next[shard] == count_in(shards, shard) }

    proof shards_are_in_order(shards, done, done + 1)
    (at, total) = (total, total + at)
  }

  var items = copy unsorted
  for done, item in unsorted {
    invariant every shard in 0..shard_count {
      next[shard] == start_of(shards, shard) + count_in(shards[..done], shard)
    }

    invariant every shard in 0..shard_count { next[shard] <= items.size }
    invariant every shard in 0..shard_count {
      identical(
        items[start_of(shards, shard)..next[shard]],
        unsorted[..done].filter(earlier => earlier.shard() == shard),
      )
    }

    spec own = shards[done]
    prove count_in(shards[..done], own) < count_in(shards, own)
    prove every other in 0..shard_count {
      other == own or next[other] <= next[own] or next[own] < start_of(shards, other)
    } by {
      prove count_in(shards[..done], other) <= count_in(shards, other)
      shards_are_in_order(shards, own, other)
      shards_are_in_order(shards, other, own)
    }

    edit at = next[item.shard()]
    items[at] = item
    at += 1
  }

  prove every shard in 0..shard_count { next[shard] == start_of(shards, shard + 1) } by {
    shards_are_in_order(shards, shard, shard + 1)
  }

  ByShard { items, ends: next }
}

fn ByShard.in_shard<T: Plain>(self, shard: Int) -> [T] {
  claim identical(result, @part(shard))

  if @items.is_empty() { return @items }
  @items[if shard == 0 { 0 } else { @ends[shard - 1] }..@ends[shard]]
}

// The factor is 2^64 over the golden ratio, which spreads out identities that are in a row.
pub fn shard_of(identity: u64) -> Shard {
  Int((identity *% 0x9e37_79b9_7f4a_7c15) >> (64 - shard_bits))
}

// The rest of this file is proofs.

spec fn ByShard.part<T: Plain>(self, shard: Int) -> [T] {
  start = @ends.get(shard - 1) else 0
  end = @ends.get(shard) else 0
  if start <= end <= @items.size { @items[start..end] } else { [] }
}

// `shards` has the shard of each item.
spec fn count_in(shards: [Int], shard: Int) -> Int { shards.count(other => other == shard) }
spec fn start_of(shards: [Int], shard: Int) -> Int { shards.count(other => other < shard) }

proof fn shards_are_in_order(shards: [Int], shard: Int, later: Int) {
  claim start_of(shards, shard) + count_in(shards, shard) == start_of(shards, shard + 1)
  claim if shard < later { start_of(shards, shard + 1) <= start_of(shards, later) }
}

proof fn unpacking_keeps_the_shard(items: [Packed], shard: Int) {
  claim items.filter(small => small.shard() == shard).map(small => small.unpacked())
    == items
      .map(small => small.unpacked())
      .filter(large => shard_of(large.bundle.identity) == shard)
}
