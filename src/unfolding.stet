// A report shows few folders, so a walk only keeps the totals of small ones, and leaves them
// folded. This goes back for those that may hold one of the best places to tidy.
//
// What a folder frees depends only on what's inside it, so each can be surveyed by itself.
import parallel
import ./outline { Outline }
import ./places
import ./survey { Survey, Totals }
import ./tidying
import ./tree { Tree }
import ./walk { Scope }

// A folded folder is credited with all that it frees, so it ranks at least as high as any place
// inside it would. So the best places are exact once none of them is folded.
pub fn unfold_best_places<T: Tree>(tree: T, edit survey: Survey, within: u32, count: Size) {
  require not survey.is_folded(within)

  // A few levels are usually enough, unless a great many places were asked for.
  wants_few = count < survey.totals.folders[within] / 200
  scope = if wants_few { Scope.new("/", depth: 3) } else { walk.every_folder }

  // Unfolding some runners-up too keeps the rounds few.
  var contenders = count
  while survey.widths[within] < survey.totals.folders[within] {
    best = tidying.best_places(survey, within, contenders)
    if not best.first_items(count).any(place => survey.is_folded(place)) { return }

    folded = best.filter(place => survey.is_folded(place)).sorted()
    survey = unfolded(tree, survey, folded, scope)
    contenders = max(count, best.size * 5 / 4 + 1)
  }
}

// The survey of a folded folder.
data Graft { at: u32, inside: Survey }

// The folders have to be in order. Those before the first keep their numbers.
fn unfolded<T: Tree>(tree: T, survey: Survey, folders: [u32], scope: Scope) -> Survey {
  starts = folders.map(at => (at, places.at_number(tree, survey, at).folder))
  grafts = parallel.map(starts, ((at, folder)) => {
    Graft { at, inside: Survey.new(walk.walk_alone(tree, folder, scope)) }
  })

  var renumbered = List<u32>(), parents = List<u32>(), slots = List<Size>(), next = 0
  for folder, parent in survey.outline.parents {
    number = u32(parents.size)
    renumbered.push(number)
    parents.push(renumbered[parent])
    slots.push(survey.slots[folder])
    if grafts.get(next) is some(graft) and graft.at == folder {
      for inner in graft.inside.outline.parents[1..] { parents.push(number + inner) }
      slots.extend(graft.inside.slots[1..])
      next += 1
    }
  }

  outline = Outline.of(parents) else panic("an outline's leaves were replaced by outlines")
  Survey {
    widths: outline.widths(),
    outline,
    slots,
    unreadable_folders: survey.unreadable_folders.map(folder => renumbered[folder]),
    totals: Totals {
      folders: spliced(survey, grafts, (from, folder) => from.totals.folders[folder]),
      unreadable: spliced(survey, grafts, (from, folder) => from.totals.unreadable[folder]),
      names: spliced(survey, grafts, (from, folder) => from.totals.names[folder]),
      apparent: spliced(survey, grafts, (from, folder) => from.totals.apparent[folder]),
      freeable: spliced(survey, grafts, (from, folder) => from.totals.freeable[folder]),
    },
    credited: spliced(survey, grafts, (from, folder) => from.credited[folder]),
    by_owner: copy survey.by_owner,
    held: survey.held,
  }
}

// Returns a figure for each folder, with all of a graft's in place of its folder's.
fn spliced(survey: Survey, grafts: [Graft], figure: fn(Survey, Int) -> Int) -> List<Int> {
  var figures = List<Int>(), done = 0
  figures.reserve_exact(survey.slots.size + grafts.sum(graft => graft.inside.slots.size - 1))
  for graft in grafts {
    for folder in done..graft.at { figures.push(figure(survey, folder)) }
    for folder in 0..graft.inside.slots.size { figures.push(figure(graft.inside, folder)) }
    done = graft.at + 1
  }

  for folder in done..survey.slots.size { figures.push(figure(survey, folder)) }
  figures
}
