// What each figure in a survey has to be, given what the walk brought back. Only claims use this.
part of survey

spec fn Survey.is_right_for(self, hauls: [Haul], numbering: Numbering) -> Bool {
  numbering.fits(hauls)
    and @outline == numbering.outline
    and @outline.has_widths(@widths)
    and @slots == numbering.slots
    and @has_right_marks(hauls, numbering)
    and @has_right_names(hauls, numbering)
    and @has_right_credits()
    and every files: List<BundledFile> {
      if describe(sighted(hauls, numbering), files) {
        @frees_what_is_due(files, hauls, numbering)
          and @counts_each_file_once(files, hauls, numbering)
      }
    }
}

// A folder is incomplete exactly when it, or one inside it, was unreadable.
spec fn Survey.has_right_marks(self, hauls: [Haul], numbering: Numbering) -> Bool {
  @totals.unreadable.size == @slots.size
    and (every folder: u32 {
      @unreadable_folders.has(folder) == numbering.was_unreadable(folder, hauls)
    })
    and every outer in 0..@slots.size {
      (@totals.unreadable[outer] > 0)
        == any inner in @unreadable_folders { holds(@outline.parents, outer, inner) }
    }
}

spec fn Survey.has_right_names(self, hauls: [Haul], numbering: Numbering) -> Bool {
  @totals.names.size == @slots.size
    and @totals.apparent.size == @slots.size
    and @totals.folders.size == @slots.size
    and every outer in 0..@slots.size {
      @totals.names[outer] == read_inside(outer, :names, hauls, numbering)
        and @totals.apparent[outer] == read_inside(outer, :apparent, hauls, numbering)
        and @totals.folders[outer]
          == width_of(@outline.parents, outer) + read_inside(outer, :folded, hauls, numbering)
    }
}

// A folder frees its own credit and those of the folders inside it. So its credit is just what it
// frees beyond its subfolders, which the places to tidy are chosen by.
spec fn Survey.has_right_credits(self) -> Bool {
  @credited.size == @slots.size and every outer in 0..@slots.size {
    @totals.freeable.get(outer) == total_inside(@outline.parents, @credited, outer)
  }
}

spec fn Survey.frees_what_is_due(
  self,
  files: [BundledFile],
  hauls: [Haul],
  numbering: Numbering,
) -> Bool {
  @totals.freeable.size == @slots.size and every outer in 0..@slots.size {
    @totals.freeable[outer]
      == read_inside(outer, :freeable, hauls, numbering)
        + due(:freeable(outer), @outline.parents, files, sighted(hauls, numbering))
  }
}

spec fn Survey.counts_each_file_once(
  self,
  files: [BundledFile],
  hauls: [Haul],
  numbering: Numbering,
) -> Bool {
  seen = sighted(hauls, numbering)
  hauls.size > 0 and @by_owner.size == hauls[0].by_owner.size and every unit: Unit {
    amount(@partly_seen, unit) == due(:partly_seen(unit), @outline.parents, files, seen)
      and total_of(@by_owner, unit)
        == hauls.sum(haul => total_of(haul.by_owner, unit))
          + due(:total(unit), @outline.parents, files, seen)
      and every owner, has in @by_owner {
        amount(has.unshared, unit) == tallied(hauls, owner, false, unit)
          and amount(has.shared, unit)
            == tallied(hauls, owner, true, unit)
              + due(:owned(owner, unit), @outline.parents, files, seen)
      }
  }
}

// What the visits to a folder, and to those inside it, add up to.
spec fn read_inside(outer: Int, column: VisitColumn, hauls: [Haul], numbering: Numbering) -> Int {
  hauls.sum(haul => visited_inside(outer, column, haul.visits, numbering))
}

spec fn visited_inside(
  outer: Int,
  column: VisitColumn,
  visits: [Visit],
  numbering: Numbering,
) -> Int {
  visits.sum(visit => {
    if holds(numbering.outline.parents, outer, numbering.number(visit.folder)) {
      figure_of(visit, column)
    } else {
      0
    }
  })
}

// The files that the jobs counted for themselves, since they needed no shard.
spec fn tallied(hauls: [Haul], owner: Int, is_shared: Bool, unit: Unit) -> Int {
  hauls.sum(haul => owned_by(haul.by_owner, owner, is_shared, unit))
}

// A walk, and what `Survey.new` made of it.
pub spec data Surveyed { hauls: List<Haul>, numbering: Numbering, survey: Survey }

// They found the same folders, and made the same visits and sightings, in any order.
spec fn did_the_same_work(one: Surveyed, other: Surveyed) -> Bool {
  finds_all_of(one.hauls, other.hauls)
    and finds_all_of(other.hauls, one.hauls)
    and (every folder: u32 {
      one.numbering.was_unreadable(folder, one.hauls)
        == other.numbering.was_unreadable(folder, other.hauls)
    })
    and is_permutation(
      numbered_visits(one.hauls, one.numbering),
      numbered_visits(other.hauls, other.numbering),
    )
    and is_permutation(sighted(one.hauls, one.numbering), sighted(other.hauls, other.numbering))
    and is_permutation(one.hauls.map(haul => haul.by_owner), other.hauls.map(haul => haul.by_owner))
    and one.survey.by_owner.size == other.survey.by_owner.size
}

// Each visit with its folder's number, in place of the id that one walk gave it.
spec fn numbered_visits(hauls: [Haul], numbering: Numbering) -> [(u32, Visit)] {
  hauls.flat_map(
    haul => haul.visits.map(
      visit => (numbering.number(visit.folder), Visit { ..visit, folder: walk.root_id })
    )
  )
}

pub proof fn order_changes_no_figure(one: Surveyed, other: Surveyed, files: List<BundledFile>) {
  require one.survey.is_right_for(one.hauls, one.numbering)
  require other.survey.is_right_for(other.hauls, other.numbering)
  require did_the_same_work(one, other)
  require files.size <= max_list_size, describe(sighted(one.hauls, one.numbering), files)
  claim one.survey.outline == other.survey.outline
  claim one.survey.totals.folders == other.survey.totals.folders
  claim one.survey.totals.names == other.survey.totals.names
  claim one.survey.totals.apparent == other.survey.totals.apparent
  claim one.survey.totals.freeable == other.survey.totals.freeable
  claim one.survey.by_owner == other.survey.by_owner,
    one.survey.partly_seen == other.survey.partly_seen
  claim every folder in 0..one.survey.slots.size {
    one.survey.is_incomplete(folder) == other.survey.is_incomplete(folder)
  } by {
    marks_follow_from_the_unreadable(one, other, folder)
    marks_follow_from_the_unreadable(other, one, folder)
  }

  order_changes_no_number(one.hauls, one.numbering, other.hauls, other.numbering)
  the_same_work_adds_up_the_same(one, other, files)
  prove one.survey.counts_each_file_once(files, one.hauls, one.numbering)
  prove other.survey.counts_each_file_once(files, other.hauls, other.numbering)
  prove every owner, has in one.survey.by_owner { has == other.survey.by_owner[owner] } by {
    prove amount(has.shared, :files) == amount(other.survey.by_owner[owner].shared, :files)
  }
}
