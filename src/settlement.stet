// Puts the sightings in one shard together, to count each shared file once and credit it to a
// folder.
part proofs/settlement

import ./chains { Chains, in_bundle }
import ./outline { Outline, holds }
import ./rules {
  BundledFile, Figure, Unit, amount, amount_in, counts_for, describe, describes, due, due_for,
  is_cut, names_of,
}
import ./shared_file { SharedFile }
import ./tally { Bundle, Sighting, Usage }

pub data Credit { folder: u32, bytes: Size }

// `held` is the files that have a name which wasn't seen.
pub type Settlement {
  pub readonly credits: List<Credit>,
  pub readonly by_owner: List<Usage>,
  pub readonly held: Usage = Usage {},
}

// A folder frees its own credits, and those of the folders inside it.
pub spec fn Settlement.figure(self, figure: Figure, parents: [u32]) -> Int {
  match figure {
    :total(unit) => @by_owner.sum(usage => amount(usage, unit))
    :owned(owner, unit) => if @by_owner.get(owner) is some(usage) { amount(usage, unit) } else { 0 }
    :freeable(outer) => credited_inside(parents, @credits, outer)
    :held(unit) => amount(@held, unit)
  }
}

pub spec fn credited_inside(parents: [u32], credits: [Credit], outer: Int) -> Int {
  credits.sum(credit => if holds(parents, outer, credit.folder) { credit.bytes } else { 0 })
}

// Most credits go to a few folders near the root. So the list starts with this many that are still
// being added to, and one is moved to the end when another folder needs its place.
const open_credits = 32

// A sighting, and the number of the folder that it counts for.
pub data Located { sighting: Sighting, folder: u32 }

// Each file that was seen counts once in all, and once for its owner. It's freeable from just the
// folders that hold all of its names, however its bundle was cut.
pub spec fn Settlement.settles(self, seen: [Located], parents: [u32]) -> Bool {
  opaque
  every files: List<BundledFile>, figure: Figure {
    if describe(seen, files) {
      @figure(figure, parents) == due(figure, parents, files, seen)
    }
  }
}

pub fn Settlement.new(seen: [Located], outline: Outline, owners: Size) -> Settlement {
  claim result.by_owner.size == owners, result.settles(seen, outline.parents)

  var settlement = Settlement {
    credits: List.filled(open_credits, Credit { folder: 0, bytes: 0 }),
    by_owner: List.filled(owners, Usage {}),
  }

  var group = List<Located>()
  chains = Chains.new(seen)
  spec parents = outline.parents
  spec identities = chains.identities(seen)
  for done, first in chains.firsts {
    // So far, it's the settlement of just the bundles that are done.
    invariant settlement.settles(in_bundles(seen, identities[..done]), parents)

    spec before = settlement
    chains.gather(seen, first, edit group)
    settlement.add_bundle(edit group, outline)
    proof one_more_bundle(before, settlement, parents, seen, identities[..done], identities[done])
  }

  settlement.drop_empty_credits()
  settlement
}

fn Settlement.drop_empty_credits(edit self) {
  claim @by_owner == old @by_owner
  claim every figure: Figure, parents: List<u32> {
    @figure(figure, parents) == (old self).figure(figure, parents)
  }

  @credits.retain(credit => credit.bytes > 0)
  @credits.shrink_to_fit()
}

// Takes all the sightings of one bundle.
inline fn Settlement.add_bundle(edit self, edit group: [Located], outline: Outline) {
  claim adds_what_is_due(old self, self, outline.parents, old group)

  Sighting { bundle, start, end, .. } = group[0].sighting
  if group.any(other => other.sighting.bundle != bundle) {
    panic("a file's names disagree about it")
  }

  if group.all(other => other.sighting.start == start and other.sighting.end == end) {
    @add_run(end.minus(start), group, outline)
    prove every files: List<BundledFile>, figure: Figure {
      if describe(group, files) {
        @figure(figure, outline.parents)
          == (old self).figure(figure, outline.parents) + due(figure, outline.parents, files, group)
      }
    } by {
      an_even_bundle_is_one_run(figure, outline.parents, files, group)
    }
  } else {
    group.sort_by(located => located.sighting.start.files)
    @add_uneven(group, outline)
    prove every files: List<BundledFile>, figure: Figure {
      due(figure, outline.parents, files, group) == due(figure, outline.parents, files, old group)
    } by {
      rules.order_changes_nothing(figure, outline.parents, files, group, old group)
    }
  }
}

// Adds a bundle whose sightings start and end in different places, as they do if it's divided
// between two folders. It's cut at all of those places, and each piece is a run.
fn Settlement.add_uneven(edit self, group: [Located], outline: Outline) {
  proved require group.size > 0 and is_group(group, group[0].sighting.bundle.identity)
  proved require every j in 0..group.size {
    every i in 0..j {
      group[i].sighting.start.files <= group[j].sighting.start.files
    }
  }

  claim adds_what_is_due(old self, self, outline.parents, group)

  spec identity = group[0].sighting.bundle.identity
  spec parents = outline.parents
  var covering = List<Located>(), next = 0, start = Usage {}
  prove every files: List<BundledFile>, figure: Figure {
    due_before(0, figure, parents, files, group) == 0
  }

  while next < group.size or not covering.is_empty() {
    invariant 0 <= next <= group.size, @by_owner.size == old @by_owner.size
    invariant if are_runs(group) { is_swept(group, next, start.files, covering) }
    invariant every files: List<BundledFile> {
      if describe(group, files) { is_cut(start, identity, files) }
    }

    invariant adds_up_to(start.files, old self, self, parents, group)

    spec reached = start.files
    if covering.is_empty() { start = group[next].sighting.start }
    prove every files: List<BundledFile>, figure: Figure {
      if describe(group, files) {
        due_before(start.files, figure, parents, files, group)
          == due_before(reached, figure, parents, files, group)
      }
    } by {
      if covering.is_empty() {
        a_gap_is_due_nothing(reached, start.files, figure, parents, files, group)
      }
    }

    while next < group.size and group[next].sighting.start.files == start.files {
      invariant if are_runs(group) { is_swept(group, next, start.files, covering) }

      covering.push(group[next])
      next += 1
    }

    end = next_cut(covering, group[next..])
    proof if are_runs(group) { a_sweep_finds_a_run(group, next, start.files, end, covering) }
    spec before = self
    @add_run(end.minus(start), covering, outline)
    prove every files: List<BundledFile>, figure: Figure {
      if describe(group, files) {
        @figure(figure, parents) - before.figure(figure, parents)
          == due_before(end.files, figure, parents, files, group)
            - due_before(start.files, figure, parents, files, group)
      }
    } by {
      a_run_gets_its_due(start, end, identity, figure, parents, files, group)
    }

    covering.retain(located => located.sighting.end.files > end.files)
    start = end
  }

  prove every files: List<BundledFile>, figure: Figure {
    if describe(group, files) {
      due_before(start.files, figure, parents, files, group) == due(figure, parents, files, group)
    }
  } by {
    all_is_due_at_last(start.files, figure, parents, files, group)
  }
}

// Returns the first place where one of the covering sightings ends, or the next one starts.
inline fn next_cut(covering: [Located], later: [Located]) -> Usage {
  claim is_next_cut(result, covering, later)

  var end = if later.first() is some(next) { next.sighting.start } else { covering[0].sighting.end }
  for located in covering {
    if located.sighting.end.files < end.files { end = located.sighting.end }
  }

  end
}

// Adds files that each have a name in every one of the sightings, so that they count as one file.
fn Settlement.add_run(edit self, run: Usage, covering: [Located], outline: Outline) {
  claim covering.size > 0, @by_owner.size == old @by_owner.size
  claim every figure: Figure {
    @figure(figure, outline.parents)
      == (old self).figure(figure, outline.parents)
        + if counts_for(figure, outline.parents, covering[0].sighting.bundle, covering) {
          amount(run, figure.unit())
        } else {
          0
        }
  }

  // It panics if they have more names than they say.
  claim covering.size <= max(covering[0].sighting.bundle.links, 1)

  bundle = covering[0].sighting.bundle
  var file = SharedFile.new(run.bytes, bundle.links, bundle.owner, covering[0].folder)
  for at in 1..covering.size {
    invariant file.folders == covering[..at].map(name => name.folder)
    invariant at <= max(file.links, 1)

    file.add_name(covering[at].folder)
  }

  @by_owner[file.owner].add(run)
  if file.credited_folder(outline) is some(folder) {
    @credit(folder, file.size)
  } else {
    @held.add(run)
  }
}

fn Settlement.credit(edit self, folder: u32, bytes: Size) {
  // Merging credits changes nothing that a folder frees.
  claim every parents: List<u32>, outer: Int {
    credited_inside(parents, @credits, outer)
      == credited_inside(parents, old @credits, outer)
        + if holds(parents, outer, folder) { bytes } else { 0 }
  }

  edit open = @credits[folder % open_credits]
  if open.folder == folder {
    open.bytes += bytes
  } else {
    closed = replace(edit open, Credit { folder, bytes })
    @credits.push(closed)
  }
}
