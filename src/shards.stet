// Sorts the names of shared files into shards by their bundle's identity. All of a file's names
// land in one shard, whichever threads saw them, so each shard can be settled by itself with no
// lock.
import ./tally { Bundle, Sighting, Usage }

// With hundreds of millions of names, one shard's sightings then fit in a core's own cache.
const shard_bits = 7
pub const shard_count = 1 << shard_bits

// Sightings take most of a walk's memory, and nearly all of them fit in these 12 bytes. This is for
// a run at the start of its bundle.
data Packed { identity: u32, bytes: u32, files: u8, visit: u8, links: u8, owner: u8 }

inline fn packed(sighting: Sighting) -> Packed? {
  Sighting { bundle, start, end, visit } = sighting
  if start != Usage {} { return none }
  Packed {
    identity: try u32.of(bundle.identity),
    bytes: try u32.of(end.bytes),
    files: try u8.of(end.files),
    visit: try u8.of(visit),
    links: try u8.of(bundle.links),
    owner: try u8.of(bundle.owner),
  }
}

inline fn Packed.unpacked(self) -> Sighting {
  bundle = Bundle { identity: @identity, links: @links, owner: @owner }
  Sighting { bundle, start: Usage {}, end: Usage { files: @files, bytes: @bytes }, visit: @visit }
}

pub type Unsorted { packed: List<Packed>, others: List<Sighting> }

pub fn Unsorted.new() -> Unsorted { Unsorted { packed: [], others: [] } }

pub inline fn Unsorted.add(edit self, sighting: Sighting) {
  if packed(sighting) is some(small) { @packed.push(small) } else { @others.push(sighting) }
}

data ByShard<T> { items: List<T>, ends: List<u32> }

pub type Sharded { packed: ByShard<Packed>, others: ByShard<Sighting> }

pub fn Sharded.new(unsorted: Unsorted) -> Sharded {
  Sharded {
    packed: by_shard(unsorted.packed, small => u64(small.identity)),
    others: by_shard(unsorted.others, sighting => sighting.bundle.identity),
  }
}

pub inline fn Sharded.each_in(self, shard: Int, visit: fn(Sighting)) {
  for small in @packed.in_shard(shard) { visit(small.unpacked()) }
  for sighting in @others.in_shard(shard) { visit(sighting) }
}

pub inline fn Sharded.prefetch_bounds(self, shard: Int) { @packed.ends.prefetch(shard) }

pub inline fn Sharded.prefetch(self, shard: Int) {
  items = @packed.in_shard(shard)
  items.prefetch(0)
  items.prefetch(items.size - 1)
}

// This is a counting sort.
inline fn by_shard<T: Plain>(unsorted: [T], identity: fn(T) -> u64) -> ByShard<T> {
  if unsorted.is_empty() { return ByShard { items: [], ends: [] } }
  var next = List.filled(shard_count, u32(0)), total: u32 = 0
  for item in unsorted { next[shard_of(identity(item))] += 1 }
  for edit at in next { (at, total) = (total, total + at) }

  var items = copy unsorted
  for item in unsorted {
    edit at = next[shard_of(identity(item))]
    items[at] = item
    at += 1
  }

  ByShard { items, ends: next }
}

fn ByShard.in_shard<T: Plain>(self, shard: Int) -> [T] {
  if @items.is_empty() { return @items }
  @items[if shard == 0 { 0 } else { @ends[shard - 1] }..@ends[shard]]
}

// The factor is 2^64 over the golden ratio, which spreads out identities that are in a row.
fn shard_of(identity: u64) -> Int {
  Int((identity *% 0x9e37_79b9_7f4a_7c15) >> (64 - shard_bits))
}
