// What each figure in a plan has to be, given what the walk brought back, and what follows from
// that. Only claims use this.
part of plan

// A walk, and the fate of each folder that it found.
spec data Walked { hauls: List<Haul>, numbering: Numbering, fates: List<Fate> }

spec fn Plan.has_right_figures(self, walked: Walked) -> Bool {
  (every at, step in @steps { step.names == walked.removed_by(at, :names) })
    and every files: List<BundledFile> {
      if describe(sighted(walked.hauls, walked.numbering), files) {
        @frees_what_is_due(walked, files) and @leaves_what_is_due(walked, files)
      }
    }
}

spec fn Plan.frees_what_is_due(self, walked: Walked, files: [BundledFile]) -> Bool {
  (every at: u32 {
    if @steps.get(at) is some(step) {
      step.frees == walked.removed_by(at, :freeable) + walked.due(:freed_by(at), :bytes, files)
    }
  })
    and every owner: Int, unit: Unit {
      owned_by(@freed_by_owner, owner, false, unit) == walked.tallied(owner, false, unit)
        and owned_by(@freed_by_owner, owner, true, unit)
          == walked.tallied(owner, true, unit) + walked.due(:freed_for(owner), unit, files)
    }
}

spec fn Plan.leaves_what_is_due(self, walked: Walked, files: [BundledFile]) -> Bool {
  every unit: Unit {
    amount(@still_used, unit) == walked.due(:still_used, unit, files)
      and amount(@unknown, unit) == walked.due(:unknown, unit, files)
      and amount(@held_unseen, unit) == walked.due(:held_unseen, unit, files)
      and every holder in @holders {
        amount(holder.hold.all, unit) == walked.due(:held_by(holder.folder), unit, files)
          and amount(holder.hold.alone, unit) == walked.due(:alone_in(holder.folder), unit, files)
      }
  }
}

spec fn are_ranked(holders: [Holder], surveyed: Survey) -> Bool {
  (every holder in holders {
    holder.is_incomplete == ((surveyed.totals.unreadable.get(holder.folder) else 0) > 0)
  })
    and every at in 1..holders.size {
      (one, next) = (holders[at - 1], holders[at])
      one.hold.all.bytes > next.hold.all.bytes
        or (one.hold.all.bytes == next.hold.all.bytes and one.folder <= next.folder)
    }
}

spec fn Walked.due(self, effect: Effect, unit: Unit, files: [BundledFile]) -> Int {
  if @fates.size > max_list_size { return 0 }
  due(
    :planned(effect, unit, @fates),
    @numbering.outline.parents,
    files,
    sighted(@hauls, @numbering),
  )
}

// What the visits add up to, in the folders whose names a step removes.
spec fn Walked.removed_by(self, step: Int, column: VisitColumn) -> Int {
  @hauls.sum(haul => removed_in(haul.visits, step, column, @numbering, @fates))
}

spec fn removed_in(
  visits: [Visit],
  step: Int,
  column: VisitColumn,
  numbering: Numbering,
  fates: [Fate],
) -> Int {
  visits.sum(visit => if step_for(numbering.number(visit.folder), fates) == step {
    figure_of(visit, column)
  } else {
    0
  })
}

// The files that needed no shard, from the jobs whose names are all removed.
spec fn Walked.tallied(self, owner: Int, is_shared: Bool, unit: Unit) -> Int {
  opaque
  @hauls.sum(haul => if all_go(folders_of(haul, @numbering), @fates) {
    owned_by(haul.by_owner, owner, is_shared, unit)
  } else {
    0
  })
}

spec fn all_go(folders: [u32], fates: [Fate]) -> Bool {
  every folder in folders { step_for(folder, fates) is not none }
}

spec fn step_for(folder: Int, fates: [Fate]) -> Int? {
  if fates.get(folder) is some(:removed(step)) { Int(step) } else { none }
}

// Whether one of the folders has been deleted by the end of a step.
spec fn any_is_gone(folders: [u32], fates: [Fate], step: Int) -> Bool {
  any folder in folders { step_for(folder, fates) is some(its_own) and its_own <= step }
}
