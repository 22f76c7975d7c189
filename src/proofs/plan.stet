// How the parts of a plan add up.
part of plan

// The steps have gained what they remove in the walk, and in some more visits.
spec fn has_added(steps: [Step], before: [Step], walked: Walked, visits: [Visit]) -> Bool {
  steps.size == before.size and every at, step in steps {
    step.folder == before[at].folder
      and step.frees
        == before[at].frees
          + walked.removed_by(at, :freeable)
          + removed_in(visits, at, :freeable, walked.numbering, walked.fates)
      and step.names
        == before[at].names
          + walked.removed_by(at, :names)
          + removed_in(visits, at, :names, walked.numbering, walked.fates)
  }
}

spec fn has_tallied(by_owner: [OwnerTotals], before: [OwnerTotals], walked: Walked) -> Bool {
  opaque
  every owner: Int, is_shared: Bool, unit: Unit {
    owned_by(by_owner, owner, is_shared, unit)
      == owned_by(before, owner, is_shared, unit) + walked.tallied(owner, is_shared, unit)
  }
}

proof fn one_more_shard(
  before: Effects,
  more: Effects,
  after: Effects,
  seen: [Located],
  shard: Int,
  parents: [u32],
  fates: List<Fate>,
) {
  spec earlier = before_shard(seen, shard)
  spec added = in_shard(seen, shard)
  spec both = before_shard(seen, shard + 1)

  require fates.size <= max_list_size
  require before.are_due(earlier, parents, fates), more.are_due(added, parents, fates)
  require every effect: Effect, unit: Unit {
    amount(after.usage(effect), unit)
      == amount(before.usage(effect), unit) + amount(more.usage(effect), unit)
  }

  claim after.are_due(both, parents, fates)

  prove every files: List<BundledFile>, effect: Effect, unit: Unit {
    if describe(both, files) {
      amount(after.usage(effect), unit) == due(:planned(effect, unit, fates), parents, files, both)
    }
  } by {
    spec figure = Figure.planned(effect, unit, fates)
    prove describe(earlier, files) and describe(added, files)
    rules.order_changes_nothing(figure, parents, files, both, earlier + added)
    rules.bundles_add_up(figure, parents, files, earlier, added)
  }
}

proof fn the_parts_add_up(plan: Plan, shared: Effects, by_owner: [OwnerTotals], walked: Walked) {
  spec seen = sighted(walked.hauls, walked.numbering)

  require walked.fates.size <= max_list_size
  require shared.are_due(seen, walked.numbering.outline.parents, walked.fates)
  require plan.still_used == shared.still_used, plan.unknown == shared.unknown
  require plan.held_unseen == shared.held_unseen
  require every holder in plan.holders { shared.by_holder.get(holder.folder) == holder.hold }
  require every at, step in plan.steps {
    step.names == walked.removed_by(at, :names)
      and shared.freed_by_step.get(at) is some(freed)
      and step.frees == freed.bytes + walked.removed_by(at, :freeable)
  }

  require by_owner.size == shared.freed_by_owner.size,
    has_tallied(plan.freed_by_owner, by_owner, walked)
  require every owner, has in by_owner {
    has == OwnerTotals { shared: shared.freed_by_owner[owner] }
  }

  claim plan.has_right_figures(walked)

  prove every owner: Int, unit: Unit {
    owned_by(by_owner, owner, false, unit) == 0
      and owned_by(by_owner, owner, true, unit) == amount(shared.usage(:freed_for(owner)), unit)
  }

  prove every files: List<BundledFile> {
    if describe(seen, files) {
      plan.frees_what_is_due(walked, files) and plan.leaves_what_is_due(walked, files)
    }
  } by {
    prove every effect: Effect, unit: Unit {
      amount(shared.usage(effect), unit) == walked.due(effect, unit, files)
    }
  }
}
