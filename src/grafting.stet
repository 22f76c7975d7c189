// Puts the surveys of folded folders in those folders' places.
import ./outline { Outline }
import ./survey { Survey, Totals }

pub data Graft { at: u32, inside: Survey }

// One of the figures that a survey has for each folder. Unlike the totals, a folder's credit
// changes with a graft, since some of it goes to its subfolders.
type SurveyColumn = folders | unreadable | names | apparent | freeable | credited

fn figures_in(survey: Survey, column: SurveyColumn) -> [Int] {
  match column {
    :folders => survey.totals.folders
    :unreadable => survey.totals.unreadable
    :names => survey.totals.names
    :apparent => survey.totals.apparent
    :freeable => survey.totals.freeable
    :credited => survey.credited
  }
}

// A folder's new number, which makes room for what's inside the grafts before it.
spec fn moved(folder: Int, grafts: [Graft]) -> Int {
  opaque

  claim result >= folder

  folder
    + grafts.sum(graft => if graft.at < folder { graft.inside.outline.parents.size - 1 } else { 0 })
}

// The kept folders are given their new numbers.
pub fn grafted(survey: Survey, grafts: [Graft], edit kept: [u32]) -> Survey {
  claim result.by_owner == survey.by_owner,
    result.partly_seen == survey.partly_seen,
    result.outline.has_widths(result.widths)

  // Each folder keeps its totals, and each new one has those of its graft.
  claim every column: SurveyColumn {
    are_spliced(figures_in(result, column), survey, grafts, column, survey.outline.parents.size)
  }

  claim every column: SurveyColumn {
    column is :credited or every folder in 0..survey.outline.parents.size {
      figures_in(result, column).get(moved(folder, grafts))
        == figures_in(survey, column).get(folder)
    }
  }

  // It keeps its parent and its slot too, and is still listed if it's unreadable.
  claim are_in_place(
    result.outline.parents, result.slots, survey, grafts, survey.outline.parents.size,
  )
  claim result.unreadable_folders.size == survey.unreadable_folders.size
  claim every i, folder in survey.unreadable_folders {
    result.unreadable_folders[i] == moved(folder, grafts)
  }

  claim every i, folder in kept { folder == moved((old kept)[i], grafts) }

  if not grafts.all(graft => graft.agrees_with(survey)) {
    panic("a folder's totals changed when it was read again")
  }

  if not are_in_order(grafts) { panic("the grafts are in order") }

  (parents, slots, renumbered) = grafted_shape(survey, grafts)
  outline = Outline.of(parents) else panic("an outline's leaves were replaced by outlines")
  for edit folder in kept { folder = renumbered[folder] }
  Survey {
    widths: outline.widths(),
    outline,
    slots,
    unreadable_folders: survey.unreadable_folders.map(folder => renumbered[folder]),
    totals: Totals {
      folders: spliced(survey, grafts, :folders),
      unreadable: spliced(survey, grafts, :unreadable),
      names: spliced(survey, grafts, :names),
      apparent: spliced(survey, grafts, :apparent),
      freeable: spliced(survey, grafts, :freeable),
    },
    credited: spliced(survey, grafts, :credited),
    by_owner: copy survey.by_owner,
    partly_seen: survey.partly_seen,
  }
}

// The folder was first read whole, and has now been read in pieces.
fn Graft.agrees_with(self, survey: Survey) -> Bool {
  claim if result {
    every column: SurveyColumn {
      column is :credited
        or figures_in(@inside, column).get(0) == figures_in(survey, column).get(@at)
    }
  }

  SurveyColumn.all.all(
    column => column is :credited
      or figures_in(@inside, column)[0] == figures_in(survey, column)[@at]
  )
}

fn are_in_order(grafts: [Graft]) -> Bool {
  claim if result { are_rising(grafts) }

  for i in 1..grafts.size {
    if grafts[i - 1].at >= grafts[i].at { return false }
  }

  true
}

// Returns the new parents and slots, and the new number of each folder that was there before.
fn grafted_shape(survey: Survey, grafts: [Graft]) -> (List<u32>, List<Size>, List<u32>) {
  proved require are_rising(grafts)
  claim are_in_place(result.0, result.1, survey, grafts, survey.outline.parents.size)
  claim every folder, number in result.2 { number == moved(folder, grafts) }

  var renumbered = List<u32>(), parents = List<u32>(), slots = List<Size>(), next = 0
  for folder, parent in survey.outline.parents {
    invariant is_next(next, folder, grafts),
      parents.size == moved(folder, grafts),
      slots.size == parents.size
    invariant renumbered.size == folder,
      every earlier, number in renumbered { number == moved(earlier, grafts) }

    number = u32(parents.size)
    renumbered.push(number)
    parents.push(renumbered[parent])
    slots.push(survey.slots[folder])
    if grafts.get(next) is some(graft) and graft.at == folder {
      add_insides(graft.inside, number, edit parents, edit slots)
      next += 1
    }
  }

  (parents, slots, renumbered)
}

fn add_insides(inside: Survey, root: u32, edit parents: List<u32>, edit slots: List<Size>) {
  require inside.slots.size == inside.outline.parents.size
  claim slots == old slots + inside.slots[1..]
  claim parents.size == old parents.size + inside.slots.size - 1,
    parents[..old parents.size] == old parents
  claim every i in 1..inside.slots.size {
    parents[old parents.size + i - 1] == root + inside.outline.parents[i]
  }

  parents.append(inside.outline.parents[1..].map(parent => root + parent))
  slots.extend(inside.slots[1..])
}

// Returns a figure for each folder, with all of a graft's in place of its folder's.
fn spliced(survey: Survey, grafts: [Graft], column: SurveyColumn) -> List<Int> {
  proved require are_rising(grafts)
  claim are_spliced(result, survey, grafts, column, survey.outline.parents.size)

  var figures = List<Int>(), done = 0
  figures.reserve_exact(survey.slots.size + grafts.sum(graft => graft.inside.slots.size - 1))
  own = figures_in(survey, column)[..survey.outline.parents.size]
  for next, graft in grafts {
    invariant done >= 0, is_next(next, done, grafts), figures.size == moved(done, grafts)
    invariant are_spliced(figures, survey, grafts, column, done)

    figures.extend(own[done..graft.at])
    figures.extend(figures_in(graft.inside, column)[..graft.inside.outline.parents.size])
    done = graft.at + 1
  }

  figures.extend(own[done..])
  figures
}

// Of the first `count` folders, each has its graft's figures if it has one, and otherwise its own.
spec fn are_spliced(
  figures: [Int],
  survey: Survey,
  grafts: [Graft],
  column: SurveyColumn,
  count: Int,
) -> Bool {
  (every folder in 0..count {
    grafts.any(graft => graft.at == folder)
      or (figures.get(moved(folder, grafts)) is some(figure)
        and figures_in(survey, column).get(folder) == figure)
  })
    and every graft in grafts {
      graft.at >= count or every inner in 0..graft.inside.outline.parents.size {
        figures.get(moved(graft.at, grafts) + inner) is some(figure)
          and figures_in(graft.inside, column).get(inner) == figure
      }
    }
}

// The first `count` folders, and those in their grafts, have the parents and slots that they had.
spec fn are_in_place(
  parents: [u32],
  slots: [Size],
  survey: Survey,
  grafts: [Graft],
  count: Int,
) -> Bool {
  count <= survey.outline.parents.size
    and slots.size == parents.size
    and (every folder in 0..count {
      number = moved(folder, grafts)
      number < parents.size
        and parents[number] == moved(survey.outline.parents[folder], grafts)
        and survey.slots.get(folder) == slots[number]
    })
    and every graft in grafts {
      root = moved(graft.at, grafts)
      graft.at >= count or every inner in 1..graft.inside.outline.parents.size {
        root + inner < parents.size
          and parents[root + inner] == root + graft.inside.outline.parents[inner]
          and graft.inside.slots.get(inner) == slots[root + inner]
      }
    }
}

spec fn are_rising(grafts: [Graft]) -> Bool {
  every j in 0..grafts.size {
    every i in 0..j { grafts[i].at < grafts[j].at }
  }
}

// `next` is the position of the first graft that isn't before the folder.
spec fn is_next(next: Int, folder: Int, grafts: [Graft]) -> Bool {
  0 <= next <= grafts.size and every i, graft in grafts { (graft.at < folder) == (i < next) }
}
