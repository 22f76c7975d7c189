// Chooses the best places to tidy.
//
// The folders that free the most are always a folder, its parent and its parent's parent, which say
// the same thing three times. So a place has to be where the bytes really are: most of what it
// frees can't be had from its subfolders. That finds a folder of large files, and also a set of
// snapshots that free little one at a time.
import ./outline { Outline, holds }
import ./survey { Survey }

// Returns up to `count` places inside a folder, starting with the one that frees the most. Ties are
// in the folders' own order.
pub fn best_places(survey: Survey, within: u32, count: Size) -> List<u32> {
  claim result.size <= count, are_apart(survey.outline.parents, result)

  var places = outermost(survey.outline, worth_tidying(survey, within))
  places.sort_by_int(place => -survey.totals.freeable[place])
  places.truncate(count)
  places
}

// No folder is inside another.
spec fn are_apart(parents: [u32], folders: [u32]) -> Bool {
  every outer in folders {
    every inner in folders { outer == inner or not holds(parents, outer, inner) }
  }
}

fn worth_tidying(survey: Survey, within: u32) -> List<u32> {
  var folders = List<u32>()
  for folder in within + 1..survey.end_of(within) {
    freeable = survey.totals.freeable[folder]
    if freeable > 0 and 2 * survey.credited[folder] >= freeable { folders.push(u32(folder)) }
  }

  folders
}

// Leaves out each folder that's inside an earlier one. They have to be in order.
fn outermost(shape: Outline, folders: [u32]) -> List<u32> {
  claim are_apart(shape.parents, result)

  var kept = List<u32>()
  for folder in folders {
    invariant are_apart(shape.parents, kept)
    invariant every earlier in kept { earlier <= kept[kept.size - 1] }

    // If an earlier one held this folder, it would hold the latest too.
    if kept.last() is some(latest) {
      if shape.lowest_holding(latest, folder) == latest { continue }
      prove every earlier in kept { not holds(shape.parents, earlier, folder) } by {
        outline.holds_all_between(shape.parents, earlier, latest, folder)
      }
    }

    kept.push(folder)
  }

  kept
}
