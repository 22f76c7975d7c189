// Finds all of each bundle's sightings in a shard, by chaining their positions together.
import ./tally { Located }

// `firsts` has the position of each bundle's first sighting. `next` has, for each sighting, that of
// its bundle's next one, or 0 at the end.
pub data Chains { firsts: List<u32>, next: List<u32> }

pub spec fn Chains.identities(self, seen: [Located]) -> [Int] {
  @firsts.map(first => identity_at(seen, first))
}

pub spec fn identity_at(seen: [Located], at: Int) -> Int {
  if 0 <= at < seen.size { seen[at].sighting.bundle.identity } else { -1 }
}

pub fn Chains.new(seen: [Located]) -> Chains {
  claim are_chained(seen, result.next, seen.size)

  // Every bundle has a chain, and none has two.
  claim every first in result.firsts { is_first(seen, first) }
  claim every j in 0..result.firsts.size {
    every i in 0..j { result.firsts[i] < result.firsts[j] }
  }

  claim every at in 0..seen.size { result.identities(seen).has(identity_at(seen, at)) }

  // A hash table that's at most half full. It has each chain's last position so far, plus 1.
  bits = u64(seen.size).bit_width() + 1
  var table = List.filled(1 << bits, u32(0))
  var firsts = List<u32>(), next = List.filled(seen.size, u32(0))
  spec var slots: List<Int> = []
  for at, located in seen {
    invariant table.size == 1 << bits, slots.size == at
    invariant are_chained(seen, next, at), every later in at..seen.size { next[later] == 0 }
    invariant every entry in table { entry == 0 or (entry <= at and next[entry - 1] == 0) }
    invariant every slot, entry in table { entry == 0 or slots[entry - 1] == slot }
    invariant every i in 0..at {
      is_slot_for(seen[i].sighting.bundle.identity, slots[i], table, bits, seen)
        and table[slots[i]] != 0
    }

    invariant every first in firsts { first < at and is_first(seen, first) }

    invariant every i in 0..at {
      firsts.map(first => identity_at(seen, first)).has(identity_at(seen, i))
    }

    slot = find_slot(located.sighting.bundle.identity, table, bits, seen)

    if table[slot] == 0 { firsts.push(u32(at)) } else { next[table[slot] - 1] = u32(at) }
    table[slot] = u32(at + 1)
    spec slots = slots + [slot]
  }

  Chains { firsts, next }
}

// Replaces `group` with the sightings in one chain.
pub inline fn Chains.gather(self, seen: [Located], first: u32, edit group: List<Located>) {
  proved require are_chained(seen, @next, seen.size), is_first(seen, first)
  claim group == in_bundle(seen, identity_at(seen, first))

  spec identity = identity_at(seen, first)
  group.clear()
  group.push(seen[first])
  prove in_bundle(seen[..first], identity).is_empty()
  var at = first
  while @next[at] != 0 {
    invariant at < seen.size and identity_at(seen, at) == identity
    invariant group == in_bundle(seen[..at + 1], identity)

    proof others_are_skipped(seen, identity, at + 1, @next[at])
    at = @next[at]
    group.push(seen[at])
  }

  proof others_are_skipped(seen, identity, at + 1, seen.size)
}

pub spec fn in_bundle(seen: [Located], identity: Int) -> [Located] {
  seen.filter(name => name.sighting.bundle.identity == identity)
}

inline fn find_slot(identity: u64, table: [u32], bits: TableBits, seen: [Located]) -> Int {
  proved require table.size == 1 << bits
  claim is_slot_for(identity, result, table, bits, seen)

  var slot = home_slot(identity, bits)
  while table[slot] != 0 and seen[table[slot] - 1].sighting.bundle.identity != identity {
    // Every slot that it has passed is some other bundle's.
    invariant every other in 0..table.size {
      if is_on_the_way(home_slot(identity, bits), other, slot) {
        is_taken(table[other], identity, seen)
      }
    }

    slot = if slot + 1 == table.size { 0 } else { slot + 1 }
  }

  slot
}

type TableBits = Int where 1 <= it <= 62

inline fn home_slot(identity: u64, bits: TableBits) -> Int {
  claim 0 <= result < 1 << bits

  Int(((identity ^ (identity >> 17)) *% 0xd6e8_feb8_6659_fd93) >> (64 - bits))
}

// The rest of this file is for proofs.

pub spec fn is_first(seen: [Located], at: Int) -> Bool {
  0 <= at < seen.size and every i in 0..at { identity_at(seen, i) != identity_at(seen, at) }
}

// Among the first `count` sightings, each leads to the very next one of its bundle.
pub spec fn are_chained(seen: [Located], next: [u32], count: Int) -> Bool {
  count <= next.size and next.size == seen.size and every at in 0..count {
    (next[at] == 0
        or (at < next[at] < count and identity_at(seen, next[at]) == identity_at(seen, at)))
      and every i in at + 1..count {
        if identity_at(seen, i) == identity_at(seen, at) { 0 < next[at] <= i }
      }
  }
}

// Whether an entry of the table is for some other bundle.
spec fn is_taken(entry: u32, identity: u64, seen: [Located]) -> Bool {
  entry != 0 and identity_at(seen, entry - 1) != identity
}

spec fn is_on_the_way(home: Int, other: Int, slot: Int) -> Bool {
  if home <= slot { home <= other < slot } else { home <= other or other < slot }
}

// It's the first slot from the identity's home on that isn't taken.
spec fn is_slot_for(
  identity: u64,
  slot: Int,
  table: [u32],
  bits: TableBits,
  seen: [Located],
) -> Bool {
  0 <= slot < table.size
    and not is_taken(table[slot], identity, seen)
    and every other in 0..table.size {
      if is_on_the_way(home_slot(identity, bits), other, slot) {
        is_taken(table[other], identity, seen)
      }
    }
}

proof fn others_are_skipped(seen: [Located], identity: Int, start: Int, end: Int) {
  require 0 <= start <= end <= seen.size, every i in start..end { identity_at(seen, i) != identity }
  claim in_bundle(seen[..end], identity) == in_bundle(seen[..start], identity)
}
