// Puts the sightings in one shard together, to count each shared file once and credit it to a
// folder.
import ./outline { Outline }
import ./shared_file { SharedFile }
import ./tally { Sighting, Usage }

pub data Credit { folder: u32, bytes: Size }

// `held` is the files that have a name which wasn't seen.
pub type Settlement {
  pub readonly credits: List<Credit>,
  pub readonly by_owner: List<Usage>,
  pub readonly held: Usage = Usage {},
}

// Most credits go to a few folders near the root. So the list starts with this many that are still
// being added to, and one is moved to the end when another folder needs its place.
const open_credits = 32

// A sighting, and the number of the folder that it counts for.
pub data Located { sighting: Sighting, folder: u32 }

pub fn Settlement.new(seen: [Located], outline: Outline, owners: Size) -> Settlement {
  var settlement = Settlement {
    credits: List.filled(open_credits, Credit { folder: 0, bytes: 0 }),
    by_owner: List.filled(owners, Usage {}),
  }

  var group = List<Located>()
  (firsts, next) = chains(seen)
  for first in firsts {
    group.clear()
    group.push(seen[first])
    var at = next[first]
    while at != 0 {
      group.push(seen[at])
      at = next[at]
    }

    Sighting { start, end, .. } = seen[first].sighting
    if group.all(other => other.sighting.start == start and other.sighting.end == end) {
      settlement.add_run(end.minus(start), group, outline)
    } else {
      settlement.add_uneven(edit group, outline)
    }
  }

  settlement.credits.retain(credit => credit.bytes > 0)
  settlement.credits.shrink_to_fit()
  settlement
}

// Chains each bundle's sightings together. Returns the position of each chain's first, and for each
// sighting that of the next, or 0 at the end.
fn chains(seen: [Located]) -> (List<u32>, List<u32>) {
  // A hash table that's at most half full. It has each chain's first position plus 1.
  bits = u64(seen.size).bit_width() + 1
  var table = List.filled(1 << bits, u32(0))
  var firsts = List<u32>(), next = List.filled(seen.size, u32(0))
  for at, located in seen {
    identity = located.sighting.bundle.identity
    var slot = Int(((identity ^ (identity >> 17)) *% 0xd6e8_feb8_6659_fd93) >> (64 - bits))
    while table[slot] != 0 and seen[table[slot] - 1].sighting.bundle.identity != identity {
      slot = (slot + 1) & (table.size - 1)
    }

    if table[slot] == 0 {
      table[slot] = u32(at + 1)
      firsts.push(u32(at))
    } else {
      next[at] = replace(edit next[table[slot] - 1], u32(at))
    }
  }

  (firsts, next)
}

// Adds a bundle whose sightings start and end in different places, as they do if it's divided
// between two folders. It's cut at all of those places, and each piece is a run.
fn Settlement.add_uneven(edit self, edit group: [Located], outline: Outline) {
  group.sort_by(located => located.sighting.start.files)
  var covering = List<Located>(), next = 0, start = Usage {}
  while next < group.size or not covering.is_empty() {
    if covering.is_empty() { start = group[next].sighting.start }
    while next < group.size and group[next].sighting.start.files == start.files {
      covering.push(group[next])
      next += 1
    }

    var end = if next < group.size { group[next].sighting.start } else { covering[0].sighting.end }
    for located in covering {
      if located.sighting.end.files < end.files { end = located.sighting.end }
    }

    @add_run(end.minus(start), covering, outline)
    covering.retain(located => located.sighting.end.files > end.files)
    start = end
  }
}

// Adds files that each have a name in every one of the sightings, so that they count as one file.
fn Settlement.add_run(edit self, run: Usage, covering: [Located], outline: Outline) {
  bundle = covering[0].sighting.bundle
  var file = SharedFile.new(run.bytes, bundle.links, bundle.owner, covering[0].folder)
  for located in covering[1..] { file.add_name(located.folder) }

  @by_owner[file.owner].add(run)
  if file.credited_folder(outline) is some(folder) {
    @credit(folder, file.size)
  } else {
    @held.add(run)
  }
}

fn Settlement.credit(edit self, folder: u32, bytes: Size) {
  edit open = @credits[folder % open_credits]
  if open.folder == folder {
    open.bytes += bytes
  } else {
    closed = replace(edit open, Credit { folder, bytes })
    @credits.push(closed)
  }
}
