// Cuts the bundles in one shard into runs. A run's files have their names in the same folders, so
// they can be counted as if they were one file.
part proofs/runs

import ./chains { Chains, in_bundle }
import ./outline { Outline }
import ./rules {
  BundledFile, Figure, Unit, amount, amount_in, counts_for, describe, describes, due, due_for,
  is_cut, names_of,
}
import ./tally { Bundle, Located, Sighting, Usage }

// Adds up runs, for the figures that it keeps.
pub trait Ledger {
  spec owner_count(self) -> Int
  spec keeps(self, figure: Figure) -> Bool
  spec entered(self, figure: Figure, parents: [u32]) -> Int

  // Each of the run's files has a name in every one of the covering sightings.
  pure enter(edit self, run: Usage, covering: [Located], outline: Outline)
    claim covering.size > 0, is_like(self, old self)
    claim every figure: Figure {
      if @keeps(figure) {
        @entered(figure, outline.parents)
          == (old self).entered(figure, outline.parents)
            + if counts_for(figure, outline.parents, covering[0].sighting.bundle, covering) {
              amount(run, figure.unit())
            } else {
              0
            }
      }
    }
}

pub spec fn is_like<L: Ledger>(one: L, other: L) -> Bool {
  one.owner_count() == other.owner_count()
    and every figure: Figure { one.keeps(figure) == other.keeps(figure) }
}

// Each file that was seen is added once to each figure that it counts for, however its bundle was
// cut.
pub spec fn adds_what_is_due<L: Ledger>(
  before: L,
  after: L,
  parents: [u32],
  seen: [Located],
) -> Bool {
  is_like(after, before) and every files: List<BundledFile>, figure: Figure {
    if before.keeps(figure) and describe(seen, files) {
      after.entered(figure, parents)
        == before.entered(figure, parents) + due(figure, parents, files, seen)
    }
  }
}

pub fn enter_all<L: Ledger>(edit ledger: L, seen: [Located], outline: Outline) {
  claim adds_what_is_due(old ledger, ledger, outline.parents, seen)

  var group = List<Located>()
  chains = Chains.new(seen)
  spec parents = outline.parents
  spec identities = chains.identities(seen)
  for done, first in chains.firsts {
    invariant adds_what_is_due(old ledger, ledger, parents, in_bundles(seen, identities[..done]))

    spec before = ledger
    chains.gather(seen, first, edit group)
    enter_bundle(edit ledger, edit group, outline)
    proof one_more_bundle(
      old ledger,
      before,
      ledger,
      parents,
      seen,
      identities[..done],
      identities[done],
    )
  }
}

// Takes all the sightings of one bundle.
inline fn enter_bundle<L: Ledger>(edit ledger: L, edit group: [Located], outline: Outline) {
  claim adds_what_is_due(old ledger, ledger, outline.parents, old group)

  Sighting { bundle, start, end, .. } = group[0].sighting
  if group.any(other => other.sighting.bundle != bundle) {
    panic("a file's names disagree about it")
  }

  if group.all(other => other.sighting.start == start and other.sighting.end == end) {
    ledger.enter(end.minus(start), group, outline)
    prove every files: List<BundledFile>, figure: Figure {
      if (old ledger).keeps(figure) and describe(group, files) {
        ledger.entered(figure, outline.parents)
          == (old ledger).entered(figure, outline.parents)
            + due(figure, outline.parents, files, group)
      }
    } by {
      an_even_bundle_is_one_run(figure, outline.parents, files, group)
    }
  } else {
    group.sort_by(located => located.sighting.start.files)
    enter_uneven(edit ledger, group, outline)
    prove every files: List<BundledFile>, figure: Figure {
      due(figure, outline.parents, files, group) == due(figure, outline.parents, files, old group)
    } by {
      rules.order_changes_nothing(figure, outline.parents, files, group, old group)
    }
  }
}

// Enters a bundle whose sightings start and end in different places, as they do if it's divided
// between two folders. It's cut at all of those places, and each piece is a run.
fn enter_uneven<L: Ledger>(edit ledger: L, group: [Located], outline: Outline) {
  proved require group.size > 0 and is_group(group, group[0].sighting.bundle.identity)
  proved require every j in 0..group.size {
    every i in 0..j {
      group[i].sighting.start.files <= group[j].sighting.start.files
    }
  }

  claim adds_what_is_due(old ledger, ledger, outline.parents, group)

  spec identity = group[0].sighting.bundle.identity
  spec parents = outline.parents
  var covering = List<Located>(), next = 0, start = Usage {}
  prove every files: List<BundledFile>, figure: Figure {
    due_before(0, figure, parents, files, group) == 0
  }

  while next < group.size or not covering.is_empty() {
    invariant 0 <= next <= group.size, is_like(ledger, old ledger)
    invariant if are_runs(group) { is_swept(group, next, start.files, covering) }
    invariant every files: List<BundledFile> {
      if describe(group, files) { is_cut(start, identity, files) }
    }

    invariant adds_up_to(start.files, old ledger, ledger, parents, group)

    spec reached = start.files
    if covering.is_empty() { start = group[next].sighting.start }
    prove every files: List<BundledFile>, figure: Figure {
      if describe(group, files) {
        due_before(start.files, figure, parents, files, group)
          == due_before(reached, figure, parents, files, group)
      }
    } by {
      if covering.is_empty() {
        a_gap_is_due_nothing(reached, start.files, figure, parents, files, group)
      }
    }

    while next < group.size and group[next].sighting.start.files == start.files {
      invariant if are_runs(group) { is_swept(group, next, start.files, covering) }

      covering.push(group[next])
      next += 1
    }

    end = next_cut(covering, group[next..])
    proof if are_runs(group) { a_sweep_finds_a_run(group, next, start.files, end, covering) }
    spec before = ledger
    ledger.enter(end.minus(start), covering, outline)
    prove every files: List<BundledFile>, figure: Figure {
      if (old ledger).keeps(figure) and describe(group, files) {
        ledger.entered(figure, parents) - before.entered(figure, parents)
          == due_before(end.files, figure, parents, files, group)
            - due_before(start.files, figure, parents, files, group)
      }
    } by {
      a_run_gets_its_due(start, end, identity, figure, parents, files, group)
    }

    covering.retain(located => located.sighting.end.files > end.files)
    start = end
  }

  prove every files: List<BundledFile>, figure: Figure {
    if describe(group, files) {
      due_before(start.files, figure, parents, files, group) == due(figure, parents, files, group)
    }
  } by {
    all_is_due_at_last(start.files, figure, parents, files, group)
  }
}

// Returns the first place where one of the covering sightings ends, or the next one starts.
inline fn next_cut(covering: [Located], later: [Located]) -> Usage {
  claim is_next_cut(result, covering, later)

  var end = if later.first() is some(next) { next.sighting.start } else { covering[0].sighting.end }
  for located in covering {
    if located.sighting.end.files < end.files { end = located.sighting.end }
  }

  end
}
