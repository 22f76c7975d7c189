// Works out what deleting several folders, one after another, would free.
part plan_figures, proofs/plan

import parallel
import ./addresses
import ./effects { Effects, Hold }
import ./fates { Choice, Fate }
import ./gathering {
  VisitColumn, are_numbered, before_shard, figure_of, folders_of, folders_visited, in_shard,
  owner_count, sighted, sighted_in,
}
import ./numbering { Numbering }
import ./rules { BundledFile, Effect, Figure, Unit, amount, describe, due, max_list_size }
import ./shards { shard_count }
import ./survey { Survey }
import ./tally { Located, OwnerTotals, Usage, add_owner_totals, owned_by, sum_of_owners, total_of }
import ./tree { Tree }
import ./walk { Haul, Scope, Visit }

// The paths that were asked for, and how far below the root the holders are.
pub data Request { deleted: List<Text>, kept: List<Text>, depth: Size }

// No folder is folded unless all the names inside it have the same fate.
pub fn Request.scope(self) -> Scope { Scope.of_routes(@deleted + @kept, @depth) }

pub fn Request.choice<T: Tree>(self, tree: T, surveyed: Survey) -> Choice {
  deleted = addresses.numbers_of(tree, surveyed, @deleted)
  kept = addresses.numbers_of(tree, surveyed, @kept)
  Choice { deleted, kept, depth: @depth }
}

pub data Step { folder: u32, frees: Int = 0, names: Int = 0 }

// It's incomplete if it has an unreadable folder, whether or not the plan deletes that.
pub data Holder { folder: u32, hold: Hold, is_incomplete: Bool }

pub data Plan {
  steps: List<Step>,
  complete_steps: Size,  // How many come before the first that deletes an unreadable folder.
  freed_by_owner: List<OwnerTotals>,
  still_used: Usage,
  unknown: Usage,
  holders: List<Holder>,          // The one that holds the most is first.
  held_unseen: Usage,             // The still-used files that have a name which wasn't seen.
  unreadable_folders: List<u32>,  // Just those that it deletes.
}

// The hauls have to be from a walk with the request's scope, and `surveyed` is their survey.
pub fn Plan.new(hauls: [Haul], surveyed: Survey, choice: Choice) -> Plan {
  spec walked = Walked {
    hauls,
    numbering: Numbering.new(hauls),
    fates: choice.fates(Numbering.new(hauls).outline),
  }

  claim result.steps.map(step => step.folder) == choice.deleted
  claim result.has_right_figures(walked), are_ranked(result.holders, surveyed)
  claim every step in 0..result.steps.size {
    (step >= result.complete_steps) == any_is_gone(surveyed.unreadable_folders, walked.fates, step)
  }

  // The hauls name folders by ids that depend on the order of the walk, so a Survey doesn't keep
  // them. Numbering the hauls again leads from those ids to the same numbers that the survey has.
  numbering = Numbering.new(hauls)
  visited = folders_visited(hauls, numbering)
  fates = choice.fates(numbering.outline)
  shared = shared_effects(hauls, visited, numbering, fates, choice.deleted.size)

  var steps = List.filled_by(choice.deleted.size, step => Step {
    folder: choice.deleted[step],
    frees: shared.freed_by_step[step].bytes,
  })

  add_visits(edit steps, hauls, numbering, fates)
  var freed_by_owner = shared.freed_by_owner.map(freed => OwnerTotals { shared: freed })
  spec sighted_by_owner = freed_by_owner
  add_tallies(edit freed_by_owner, hauls, visited, proof_only(numbering), fates)
  plan = Plan {
    complete_steps: first_to_remove(surveyed.unreadable_folders, fates, steps.size),
    steps,
    freed_by_owner,
    still_used: shared.still_used,
    unknown: shared.unknown,
    holders: ranked(shared.by_holder, surveyed),
    held_unseen: shared.held_unseen,
    unreadable_folders: surveyed.unreadable_folders.filter(folder => fates[folder] is :removed(_)),
  }

  proof the_parts_add_up(plan, shared, sighted_by_owner, walked)
  plan
}

pub fn Plan.is_incomplete(self) -> Bool { @complete_steps < @steps.size }

// Whether more files than `still_used` may lose a name and keep another.
pub fn Plan.may_use_more(self) -> Bool { @is_incomplete() or @unknown.files > 0 }

pub fn Plan.may_have_more_holders(self) -> Bool { @may_use_more() or @held_unseen.files > 0 }

pub fn Plan.freed(self) -> Usage {
  claim every unit: Unit { amount(result, unit) == total_of(@freed_by_owner, unit) }

  sum_of_owners(@freed_by_owner)
}

// Each shard may have figures for most of the holders, so they're merged after this many.
const shards_at_once = 16

fn shared_effects(
  hauls: [Haul],
  visited: [List<u32>],
  numbering: Numbering,
  fates: [Fate],
  steps: Size,
) -> Effects {
  proved require are_numbered(visited, hauls, numbering)
  spec all = sighted(hauls, numbering)
  spec parents = numbering.outline.parents
  claim result.are_due(all, parents, fates)

  // A closure can't call proof_only itself.
  numbering_for_proofs: ProofOnly<Numbering> = proof_only(numbering)
  owners = owner_count(hauls)
  var total = Effects.empty(steps, owners)
  for round in 0..shard_count / shards_at_once {
    invariant total.are_due(before_shard(all, round * shards_at_once), parents, fates)

    first = round * shards_at_once
    batch = parallel.filled_by(shards_at_once, at => {
      seen = sighted_in(hauls, visited, numbering_for_proofs, first + at)
      Effects.new(seen, numbering.outline, fates, steps, owners)
    })

    for at, more in batch {
      // The total is right for the shards that have been merged so far.
      invariant total.are_due(before_shard(all, first + at), parents, fates)

      spec before = total
      total.add(more)
      proof one_more_shard(before, more, total, all, first + at, parents, fates)
    }
  }

  total
}

// Adds the names that each step removes, and the files among them that needed no shard.
fn add_visits(edit steps: [Step], hauls: [Haul], numbering: Numbering, fates: [Fate]) {
  spec walked = Walked { hauls, numbering, fates }
  claim every at, step in steps {
    step.folder == (old steps)[at].folder
      and step.frees == (old steps)[at].frees + walked.removed_by(at, :freeable)
      and step.names == (old steps)[at].names + walked.removed_by(at, :names)
  }

  for job, haul in hauls {
    invariant has_added(steps, old steps, Walked { ..walked, hauls: hauls[..job] }, [])

    for index, visit in haul.visits {
      invariant has_added(
        steps,
        old steps,
        Walked { ..walked, hauls: hauls[..job] },
        haul.visits[..index],
      )

      :removed(step) = fates[numbering.number_of(visit.folder)] else continue
      steps[step].frees += visit.sums.freeable
      steps[step].names += visit.sums.names
    }
  }
}

// Adds the same files for their owners.
fn add_tallies(
  edit by_owner: [OwnerTotals],
  hauls: [Haul],
  visited: [List<u32>],
  _numbering: ProofOnly<Numbering>,
  fates: [Fate],
) {
  proved require are_numbered(visited, hauls, _numbering)
  spec walked = Walked { hauls, numbering: _numbering, fates }
  claim has_tallied(by_owner, old by_owner, walked)

  for job, haul in hauls {
    invariant has_tallied(by_owner, old by_owner, Walked { ..walked, hauls: hauls[..job] })

    if are_removed(visited[job], fates) { add_owner_totals(edit by_owner, haul.by_owner) }
  }
}

// Takes the folders that one job visited.
fn are_removed(folders: [u32], fates: [Fate]) -> Bool {
  claim result == all_go(folders, fates)

  if folders.all(folder => fates[folder] is :removed(_)) { return true }
  if folders.all(folder => fates[folder] is :stays(_)) { return false }
  panic("a job read both names that go and names that stay")
}

// Returns the first step that removes one of the folders, or `steps` if none does.
fn first_to_remove(folders: [u32], fates: [Fate], steps: Size) -> Size {
  claim every step in 0..steps { (step >= result) == any_is_gone(folders, fates, step) }

  var first = steps
  for folder in folders {
    if fates[folder] is :removed(step) { first = min(first, step) }
  }

  first
}

fn ranked(by_holder: Map<u32, Hold>, surveyed: Survey) -> List<Holder> {
  claim result.size == by_holder.size, are_ranked(result, surveyed)
  claim every holder in result { by_holder.get(holder.folder) == holder.hold }

  var holders = by_holder.map((folder, hold) => Holder {
    folder,
    hold,
    is_incomplete: surveyed.is_incomplete(folder),
  })

  holders.sort_by(holder => (-holder.hold.all.bytes, holder.folder))
  holders
}
