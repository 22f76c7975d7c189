// Puts the sightings in one shard together, to count each shared file once and credit it to a
// folder.
part proofs/settlement

import ./outline { Outline, holds }
import ./rules {
  BundledFile, Figure, Unit, amount, amount_in, counts_for, describe, describes, due, due_for,
  is_cut, names_of,
}
import ./shared_file { SharedFile }
import ./tally { Bundle, Sighting, Usage }

pub data Credit { folder: u32, bytes: Size }

// `held` is the files that have a name which wasn't seen.
pub type Settlement {
  pub readonly credits: List<Credit>,
  pub readonly by_owner: List<Usage>,
  pub readonly held: Usage = Usage {},
}

// A folder frees its own credits, and those of the folders inside it.
pub spec fn Settlement.figure(self, figure: Figure, parents: [u32]) -> Int {
  match figure {
    :total(unit) => @by_owner.sum(usage => amount(usage, unit))
    :owned(owner, unit) => if @by_owner.get(owner) is some(usage) { amount(usage, unit) } else { 0 }
    :freeable(outer) => credited_inside(parents, @credits, outer)
    :held(unit) => amount(@held, unit)
  }
}

pub spec fn credited_inside(parents: [u32], credits: [Credit], outer: Int) -> Int {
  credits.sum(credit => if holds(parents, outer, credit.folder) { credit.bytes } else { 0 })
}

// Most credits go to a few folders near the root. So the list starts with this many that are still
// being added to, and one is moved to the end when another folder needs its place.
const open_credits = 32

// A sighting, and the number of the folder that it counts for.
pub data Located { sighting: Sighting, folder: u32 }

pub fn Settlement.new(seen: [Located], outline: Outline, owners: Size) -> Settlement {
  var settlement = Settlement {
    credits: List.filled(open_credits, Credit { folder: 0, bytes: 0 }),
    by_owner: List.filled(owners, Usage {}),
  }

  var group = List<Located>()
  (firsts, next) = chains(seen)
  for first in firsts {
    group.clear()
    group.push(seen[first])
    var at = next[first]
    while at != 0 {
      group.push(seen[at])
      at = next[at]
    }

    settlement.add_bundle(edit group, outline)
  }

  settlement.credits.retain(credit => credit.bytes > 0)
  settlement.credits.shrink_to_fit()
  settlement
}

// Chains each bundle's sightings together. Returns the position of each chain's first, and for each
// sighting that of the next, or 0 at the end.
fn chains(seen: [Located]) -> (List<u32>, List<u32>) {
  // A hash table that's at most half full. It has each chain's first position plus 1.
  bits = u64(seen.size).bit_width() + 1
  var table = List.filled(1 << bits, u32(0))
  var firsts = List<u32>(), next = List.filled(seen.size, u32(0))
  for at, located in seen {
    identity = located.sighting.bundle.identity
    var slot = Int(((identity ^ (identity >> 17)) *% 0xd6e8_feb8_6659_fd93) >> (64 - bits))
    while table[slot] != 0 and seen[table[slot] - 1].sighting.bundle.identity != identity {
      slot = (slot + 1) & (table.size - 1)
    }

    if table[slot] == 0 {
      table[slot] = u32(at + 1)
      firsts.push(u32(at))
    } else {
      next[at] = replace(edit next[table[slot] - 1], u32(at))
    }
  }

  (firsts, next)
}

// Takes all the sightings of one bundle.
inline fn Settlement.add_bundle(edit self, edit group: [Located], outline: Outline) {
  require group.size > 0
  require every name in group { name.sighting.bundle == group[0].sighting.bundle }
  claim adds_what_is_due(old self, self, outline.parents, old group)

  Sighting { start, end, .. } = group[0].sighting
  if group.all(other => other.sighting.start == start and other.sighting.end == end) {
    @add_run(end.minus(start), group, outline)
    prove every files: List<BundledFile>, figure: Figure {
      if describe(group, files) {
        @figure(figure, outline.parents)
          == (old self).figure(figure, outline.parents) + due(figure, outline.parents, files, group)
      }
    } by {
      an_even_bundle_is_one_run(figure, outline.parents, files, group)
    }
  } else {
    group.sort_by(located => located.sighting.start.files)
    @add_uneven(group, outline)
    prove every files: List<BundledFile>, figure: Figure {
      due(figure, outline.parents, files, group) == due(figure, outline.parents, files, old group)
    } by {
      rules.order_changes_nothing(figure, outline.parents, files, group, old group)
    }
  }
}

// Adds a bundle whose sightings start and end in different places, as they do if it's divided
// between two folders. It's cut at all of those places, and each piece is a run.
fn Settlement.add_uneven(edit self, group: [Located], outline: Outline) {
  proved require group.size > 0 and is_group(group, group[0].sighting.bundle.identity)
  proved require every j in 0..group.size {
    every i in 0..j {
      group[i].sighting.start.files <= group[j].sighting.start.files
    }
  }

  claim adds_what_is_due(old self, self, outline.parents, group)

  spec identity = group[0].sighting.bundle.identity
  spec parents = outline.parents
  var covering = List<Located>(), next = 0, start = Usage {}
  prove every files: List<BundledFile>, figure: Figure {
    due_before(0, figure, parents, files, group) == 0
  } by {
    nothing_is_due_at_first(figure, parents, files, group)
  }

  while next < group.size or not covering.is_empty() {
    invariant 0 <= next <= group.size, @by_owner.size == old @by_owner.size
    invariant if are_runs(group) { is_swept(group, next, start.files, covering) }
    invariant every files: List<BundledFile> {
      if describe(group, files) { is_cut(start, identity, files) }
    }

    invariant adds_up_to(start.files, old self, self, parents, group)

    spec reached = start.files
    if covering.is_empty() { start = group[next].sighting.start }
    prove if are_runs(group) { is_swept(group, next, start.files, covering) }
    prove every files: List<BundledFile>, figure: Figure {
      if describe(group, files) {
        due_before(start.files, figure, parents, files, group)
          == due_before(reached, figure, parents, files, group)
      }
    } by {
      if covering.is_empty() {
        a_gap_is_due_nothing(reached, start.files, figure, parents, files, group)
      }
    }

    while next < group.size and group[next].sighting.start.files == start.files {
      invariant 0 <= next <= group.size
      invariant if are_runs(group) { is_swept(group, next, start.files, covering) }

      covering.push(group[next])
      next += 1
    }

    end = next_cut(covering, group[next..])
    proof if are_runs(group) { a_sweep_finds_a_run(group, next, start.files, end, covering) }
    spec before = self
    @add_run(end.minus(start), covering, outline)
    prove every files: List<BundledFile>, figure: Figure {
      if describe(group, files) {
        @figure(figure, parents) - before.figure(figure, parents)
          == due_before(end.files, figure, parents, files, group)
            - due_before(start.files, figure, parents, files, group)
      }
    } by {
      a_run_gets_its_due(start, end, identity, figure, parents, files, group)
    }

    covering.retain(located => located.sighting.end.files > end.files)
    start = end
  }

  prove every files: List<BundledFile>, figure: Figure {
    if describe(group, files) {
      due_before(start.files, figure, parents, files, group) == due(figure, parents, files, group)
    }
  } by {
    all_is_due_at_last(start.files, figure, parents, files, group)
  }
}

// Returns the first place where one of the covering sightings ends, or the next one starts.
inline fn next_cut(covering: [Located], later: [Located]) -> Usage {
  claim is_next_cut(result, covering, later)

  var end = if later.first() is some(next) { next.sighting.start } else { covering[0].sighting.end }
  for located in covering {
    if located.sighting.end.files < end.files { end = located.sighting.end }
  }

  end
}

// Adds files that each have a name in every one of the sightings, so that they count as one file.
fn Settlement.add_run(edit self, run: Usage, covering: [Located], outline: Outline) {
  claim covering.size > 0, @by_owner.size == old @by_owner.size
  claim every figure: Figure {
    @figure(figure, outline.parents)
      == (old self).figure(figure, outline.parents)
        + if counts_for(figure, outline.parents, covering[0].sighting.bundle, covering) {
          amount(run, figure.unit())
        } else {
          0
        }
  }

  // It panics if they have more names than they say.
  claim covering.size <= max(covering[0].sighting.bundle.links, 1)

  bundle = covering[0].sighting.bundle
  var file = SharedFile.new(run.bytes, bundle.links, bundle.owner, covering[0].folder)
  for at in 1..covering.size {
    invariant file.folders == covering[..at].map(name => name.folder)
    invariant at <= max(file.links, 1)

    file.add_name(covering[at].folder)
  }

  @by_owner[file.owner].add(run)
  if file.credited_folder(outline) is some(folder) {
    @credit(folder, file.size)
  } else {
    @held.add(run)
  }
}

fn Settlement.credit(edit self, folder: u32, bytes: Size) {
  // Merging credits changes nothing that a folder frees.
  claim every parents: List<u32>, outer: Int {
    credited_inside(parents, @credits, outer)
      == credited_inside(parents, old @credits, outer)
        + if holds(parents, outer, folder) { bytes } else { 0 }
  }

  edit open = @credits[folder % open_credits]
  if open.folder == folder {
    open.bytes += bytes
  } else {
    closed = replace(edit open, Credit { folder, bytes })
    @credits.push(closed)
  }
}
