// How the parts of a survey add up.
part of survey

// What a folder's figure will be once these, which are each folder's own, have been rolled up.
spec fn Totals.inside(self, outer: Int, column: VisitColumn, parents: [u32]) -> Int {
  match column {
    :folded => total_inside(parents, @folders, outer) - width_of(parents, outer)
    :names => total_inside(parents, @names, outer)
    :apparent => total_inside(parents, @apparent, outer)
    :freeable => total_inside(parents, @freeable, outer)
  }
}

spec fn settled(settlements: [Settlement], figure: Figure, parents: [u32]) -> Int {
  settlements.sum(settlement => settlement.figure(figure, parents))
}

spec fn are_owner_totals_of(
  by_owner: [OwnerTotals],
  hauls: [Haul],
  settlements: [Settlement],
) -> Bool {
  every unit: Unit, parents: List<u32> {
    total_of(by_owner, unit)
        == hauls.sum(haul => total_of(haul.by_owner, unit))
          + settled(settlements, :total(unit), parents)
      and every owner: Int {
        owned_by(by_owner, owner, false, unit) == tallied(hauls, owner, false, unit)
          and owned_by(by_owner, owner, true, unit)
            == tallied(hauls, owner, true, unit)
              + settled(settlements, :owned(owner, unit), parents)
      }
  }
}

proof fn shards_add_up(
  settlements: [Settlement],
  figure: Figure,
  files: [BundledFile],
  hauls: [Haul],
  numbering: Numbering,
) {
  spec seen = sighted(hauls, numbering)
  spec parents = numbering.outline.parents

  require figure.is_in_report(), describe(seen, files)
  require every shard, settlement in settlements {
    settlement.settles(in_shard(seen, shard), parents)
  }

  claim settled(settlements, figure, parents)
    == due(figure, parents, files, before_shard(seen, settlements.size))
  claim before_shard(seen, shard_count) == seen

  if settlements.size > 0 {
    spec shard = settlements.size - 1
    spec earlier = before_shard(seen, shard)
    shards_add_up(settlements[..shard], figure, files, hauls, numbering)
    prove describe(in_shard(seen, shard), files)
    rules.order_changes_nothing(
      figure,
      parents,
      files,
      before_shard(seen, shard + 1),
      earlier + in_shard(seen, shard),
    )
    rules.bundles_add_up(figure, parents, files, earlier, in_shard(seen, shard))
  } else {
    prove before_shard(seen, 0).size == 0
  }
}

proof fn visits_add_up(outer: Int, column: VisitColumn, hauls: [Haul], numbering: Numbering) {
  claim read_inside(outer, column, hauls, numbering)
    == numbered_visits(hauls, numbering).sum(((folder, visit)) => {
      if holds(numbering.outline.parents, outer, folder) { figure_of(visit, column) } else { 0 }
    })
}

proof fn the_same_work_adds_up_the_same(one: Surveyed, other: Surveyed, files: [BundledFile]) {
  spec seen = sighted(one.hauls, one.numbering)
  spec shuffled = sighted(other.hauls, other.numbering)
  spec parents = one.numbering.outline.parents

  require did_the_same_work(one, other), parents == other.numbering.outline.parents

  claim describe(seen, files) == describe(shuffled, files)
  claim every outer: Int, column: VisitColumn {
    read_inside(outer, column, one.hauls, one.numbering)
      == read_inside(outer, column, other.hauls, other.numbering)
  } by {
    visits_add_up(outer, column, one.hauls, one.numbering)
  }

  claim every figure: Figure {
    due(figure, parents, files, seen) == due(figure, parents, files, shuffled)
  } by {
    rules.order_changes_nothing(figure, parents, files, seen, shuffled)
  }

  claim every owner: Int, is_shared: Bool, unit: Unit {
    tallied(one.hauls, owner, is_shared, unit) == tallied(other.hauls, owner, is_shared, unit)
  } by {
    permutation_sum(
      one.hauls.map(haul => haul.by_owner),
      other.hauls.map(haul => haul.by_owner),
      by_owner => owned_by(by_owner, owner, is_shared, unit),
    )
  }
}

proof fn marks_follow_from_the_unreadable(one: Surveyed, other: Surveyed, folder: Int) {
  require one.survey.has_right_marks(one.hauls, one.numbering),
    other.survey.has_right_marks(other.hauls, other.numbering)
  require one.survey.outline == other.survey.outline
  require every inner: u32 {
    one.numbering.was_unreadable(inner, one.hauls)
      == other.numbering.was_unreadable(inner, other.hauls)
  }

  require 0 <= folder < min(one.survey.slots.size, other.survey.slots.size)
  claim if one.survey.totals.unreadable[folder] > 0 { other.survey.totals.unreadable[folder] > 0 }
}
