// Chooses the best places to tidy.
//
// The folders that free the most are always a folder, its parent and its parent's parent, which say
// the same thing three times. So a place has to be where the bytes really are: most of what it
// frees can't be had from its subfolders. That finds a folder of large files, and also a set of
// snapshots that free little one at a time.
//
// A place that overlaps a kept folder is passed over, even if it only holds one. Deleting it would
// delete that too, and sparing that would free less than the place's figure.
import ./outline { Outline, holds, is_in_any, overlaps }
import ./survey { Survey }

pub spec fn is_worth_tidying(survey: Survey, folder: Int) -> Bool {
  freeable = survey.totals.freeable.get(folder) else return false
  from_subfolders = freeable - (survey.credited.get(folder) else 0)
  freeable > 0 and freeable >= 2 * from_subfolders
}

pub spec fn is_below(survey: Survey, within: u32, folder: Int) -> Bool {
  within < folder < within + (survey.widths.get(within) else 0)
}

// It's worth tidying, and isn't inside another such folder.
pub spec fn is_place(survey: Survey, within: u32, folder: Int) -> Bool {
  is_below(survey, within, folder)
    and is_worth_tidying(survey, folder)
    and every outer in within + 1..folder {
      not (is_worth_tidying(survey, outer) and holds(survey.outline.parents, outer, folder))
    }
}

// It's a place, and doesn't hold a kept folder or lie inside one.
pub spec fn is_offered(survey: Survey, within: u32, kept: [u32], folder: Int) -> Bool {
  is_place(survey, within, folder) and not overlaps(survey.outline.parents, kept, folder)
}

// It frees more, or it frees as much and comes first.
pub spec fn is_better(survey: Survey, folder: Int, other: Int) -> Bool {
  freed = survey.totals.freeable.get(folder) else 0
  other_freed = survey.totals.freeable.get(other) else 0
  freed > other_freed or (freed == other_freed and folder < other)
}

// These are the best places on offer, in order. There are `count` of them, unless there are no
// more.
pub spec fn are_best(best: [u32], survey: Survey, within: u32, count: Int, kept: [u32]) -> Bool {
  best.size <= count
    and (every place in best { is_offered(survey, within, kept, place) })
    and (every j in 0..best.size {
      every i in 0..j { is_better(survey, best[i], best[j]) }
    })
    and every other: u32 {
      if is_offered(survey, within, kept, other) and not best.has(other) {
        best.size == count and every place in best { is_better(survey, place, other) }
      }
    }
}

pub fn best_places(survey: Survey, within: u32, count: Size, kept: [u32] = []) -> List<u32> {
  claim result.size <= count, are_apart(survey.outline.parents, result)
  claim are_best(result, survey, within, count, kept)

  // Deleting them all removes nothing from a kept folder.
  claim every place in result {
    every kept_folder in kept {
      every folder: Int {
        not (holds(survey.outline.parents, place, folder)
          and holds(survey.outline.parents, kept_folder, folder))
      }
    }
  } by {
    outline.outer_folders_are_nested(survey.outline.parents, place, kept_folder, folder)
  }

  // Most searches keep nothing, and so needn't mark every folder.
  overlaps_kept: List<Bool> = if kept.is_empty() { [] } else { survey.outline.overlapping(kept) }
  var places = ranked_places(survey, within, place => kept.is_empty() or not overlaps_kept[place])
  prove are_best(places, survey, within, max(places.size, count), kept)
  places.truncate(count)
  places
}

// Returns the places that would be on offer if they didn't hold a kept folder, best first.
pub fn passed_over(survey: Survey, within: u32, kept: [u32]) -> List<u32> {
  spec parents = survey.outline.parents
  claim every folder: u32 {
    result.has(folder)
      == (is_place(survey, within, folder)
        and (any kept_folder in kept { holds(parents, folder, kept_folder) })
        and not is_in_any(parents, kept, folder))
  }

  claim every j in 0..result.size {
    every i in 0..j { is_better(survey, result[i], result[j]) }
  }

  // Keeping hides no place without a word, unless it's within what's kept.
  claim every folder: u32 {
    if is_place(survey, within, folder) and not is_offered(survey, within, kept, folder) {
      result.has(folder) or is_in_any(parents, kept, folder)
    }
  }

  if kept.is_empty() { return [] }

  overlaps_kept = survey.outline.overlapping(kept)
  is_kept = survey.outline.in_any(kept)
  ranked_places(survey, within, place => overlaps_kept[place] and not is_kept[place])
}

// Counts the unreadable folders that may hide a place which would be on offer.
pub fn count_unsearched(survey: Survey, within: u32, kept: [u32]) -> Int {
  claim if survey.outline.has_widths(survey.widths) {
    result == survey.unreadable_folders.count(folder => {
      holds(survey.outline.parents, within, folder)
        and not is_in_any(survey.outline.parents, kept, folder)
    })
  }

  is_kept = survey.outline.in_any(kept)
  survey.unreadable_inside(within).count(folder => not is_kept[folder])
}

// Returns the wanted places, best first.
inline fn ranked_places(survey: Survey, within: u32, is_wanted: fn(u32) -> Bool) -> List<u32> {
  var places = outermost(survey.outline, worth_tidying(survey, within))
  places.retain(place => is_wanted(place))
  places.sort_by_int(place => -survey.totals.freeable[place])
  places
}

spec fn are_rising(folders: [u32]) -> Bool {
  every j in 0..folders.size {
    every i in 0..j { folders[i] < folders[j] }
  }
}

// No folder is inside another.
spec fn are_apart(parents: [u32], folders: [u32]) -> Bool {
  every outer in folders {
    every inner in folders { outer == inner or not holds(parents, outer, inner) }
  }
}

fn worth_tidying(survey: Survey, within: u32) -> List<u32> {
  claim are_rising(result)
  claim every folder: u32 {
    result.has(folder) == (is_below(survey, within, folder) and is_worth_tidying(survey, folder))
  }

  var folders = List<u32>()
  for folder in within + 1..survey.end_of(within) {
    invariant every other: u32 {
      folders.has(other) == (within < other < folder and is_worth_tidying(survey, other))
    }

    freeable = survey.totals.freeable[folder]
    if freeable > 0 and 2 * survey.credited[folder] >= freeable { folders.push(u32(folder)) }
  }

  folders
}

// Leaves out each folder that's inside an earlier one.
fn outermost(shape: Outline, folders: [u32]) -> List<u32> {
  proved require are_rising(folders)
  claim are_apart(shape.parents, result), are_rising(result)
  claim every folder: u32 {
    result.has(folder)
      == (folders.has(folder)
        and every outer in folders { outer == folder or not holds(shape.parents, outer, folder) })
  }

  var outers = List<u32>()
  for done, folder in folders {
    invariant are_apart(shape.parents, outers),
      are_rising(outers),
      cover(shape.parents, outers, folders[..done])

    // If an earlier one held this folder, it would hold the latest too.
    if outers.last() is some(latest) {
      if shape.lowest_holding(latest, folder) == latest { continue }

      prove every earlier in outers { not holds(shape.parents, earlier, folder) } by {
        outline.holds_all_between(shape.parents, earlier, latest, folder)
      }
    }

    outers.push(folder)
  }

  outers
}

// The outer ones are among the folders, and hold them all.
spec fn cover(parents: [u32], outers: [u32], folders: [u32]) -> Bool {
  (every outer in outers { folders.has(outer) }) and every folder in folders {
    any outer in outers { holds(parents, outer, folder) }
  }
}

pub proof fn only_one_list_is_best(
  one: [u32],
  other: [u32],
  survey: Survey,
  within: u32,
  count: Int,
  kept: [u32],
) {
  require are_best(one, survey, within, count, kept), are_best(other, survey, within, count, kept)
  claim one == other
}
