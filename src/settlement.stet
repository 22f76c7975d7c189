// Puts the sightings in one shard together, to count each shared file once and credit it to a
// folder.
import ./outline { Outline, holds }
import ./rules { BundledFile, Figure, amount, counts_for, describe, due }
import ./runs { Ledger }
import ./shared_file { SharedFile }
import ./tally { Located, Usage }

pub data Credit { folder: u32, bytes: Size }

// `partly_seen` is the files that have a name which wasn't seen.
pub type Settlement {
  pub readonly credits: List<Credit>,
  pub readonly by_owner: List<Usage>,
  pub readonly partly_seen: Usage = Usage {},
}

// A folder frees its own credits, and those of the folders inside it.
pub spec fn Settlement.figure(self, figure: Figure, parents: [u32]) -> Int {
  match figure {
    :total(unit) => @by_owner.sum(usage => amount(usage, unit))
    :owned(owner, unit) => if @by_owner.get(owner) is some(usage) { amount(usage, unit) } else { 0 }
    :freeable(outer) => credited_inside(parents, @credits, outer)
    :partly_seen(unit) => amount(@partly_seen, unit)
    :planned(_, _, _) => 0
  }
}

pub spec fn credited_inside(parents: [u32], credits: [Credit], outer: Int) -> Int {
  credits.sum(credit => if holds(parents, outer, credit.folder) { credit.bytes } else { 0 })
}

// Most credits go to a few folders near the root. So the list starts with this many that are still
// being added to, and one is moved to the end when another folder needs its place.
const open_credits = 32

// Each file that was seen counts once in all, and once for its owner. It's freeable from just the
// folders that hold all of its names, however its bundle was cut.
pub spec fn Settlement.settles(self, seen: [Located], parents: [u32]) -> Bool {
  opaque
  every files: List<BundledFile>, figure: Figure {
    if figure.is_in_report() and describe(seen, files) {
      @figure(figure, parents) == due(figure, parents, files, seen)
    }
  }
}

pub fn Settlement.new(seen: [Located], outline: Outline, owners: Size) -> Settlement {
  claim result.by_owner.size == owners, result.settles(seen, outline.parents)

  var settlement = Settlement {
    credits: List.filled(open_credits, Credit { folder: 0, bytes: 0 }),
    by_owner: List.filled(owners, Usage {}),
  }

  runs.enter_all(edit settlement, seen, outline)
  settlement.drop_empty_credits()
  settlement
}

fn Settlement.drop_empty_credits(edit self) {
  claim @by_owner == old @by_owner
  claim every figure: Figure, parents: List<u32> {
    @figure(figure, parents) == (old self).figure(figure, parents)
  }

  @credits.retain(credit => credit.bytes > 0)
  @credits.shrink_to_fit()
}

Settlement is Ledger {
  spec fn owner_count(self) -> Int { @by_owner.size }

  spec fn keeps(self, figure: Figure) -> Bool { figure.is_in_report() }

  spec fn entered(self, figure: Figure, parents: [u32]) -> Int { @figure(figure, parents) }

  inline fn enter(edit self, run: Usage, covering: [Located], outline: Outline) {
    @add_run(run, covering, outline)
  }
}

// Adds files that each have a name in every one of the sightings, so that they count as one file.
fn Settlement.add_run(edit self, run: Usage, covering: [Located], outline: Outline) {
  claim covering.size > 0, @by_owner.size == old @by_owner.size
  claim every figure: Figure {
    if figure.is_in_report() {
      @figure(figure, outline.parents)
        == (old self).figure(figure, outline.parents)
          + if counts_for(figure, outline.parents, covering[0].sighting.bundle, covering) {
            amount(run, figure.unit())
          } else {
            0
          }
    }
  }

  // It panics if they have more names than they say.
  claim covering.size <= max(covering[0].sighting.bundle.links, 1)

  bundle = covering[0].sighting.bundle
  var file = SharedFile.new(run.bytes, bundle.links, bundle.owner, covering[0].folder)
  for at in 1..covering.size {
    invariant file.folders == covering[..at].map(name => name.folder)
    invariant at <= max(file.links, 1)

    file.add_name(covering[at].folder)
  }

  @by_owner[file.owner].add(run)
  if file.credited_folder(outline) is some(folder) {
    @credit(folder, file.size)
  } else {
    @partly_seen.add(run)
  }
}

fn Settlement.credit(edit self, folder: u32, bytes: Size) {
  // Merging credits changes nothing that a folder frees.
  claim every parents: List<u32>, outer: Int {
    credited_inside(parents, @credits, outer)
      == credited_inside(parents, old @credits, outer)
        + if holds(parents, outer, folder) { bytes } else { 0 }
  }

  edit open = @credits[folder % open_credits]
  if open.folder == folder {
    open.bytes += bytes
  } else {
    closed = replace(edit open, Credit { folder, bytes })
    @credits.push(closed)
  }
}
