// A report shows few folders, so a walk only keeps the totals of small ones, and leaves them
// folded. This goes back for those that may hold one of the best places to tidy.
//
// What a folder frees depends only on what's inside it, so each can be surveyed by itself.
part proofs/unfolding

import parallel
import ./addresses
import ./grafting { Graft }
import ./memory
import ./outline { holds, overlaps }
import ./survey { Survey }
import ./tidying { are_best, is_below, is_better, is_offered, is_place, is_worth_tidying }
import ./tree { Tree }
import ./walk { Scope }

// These three were tuned for speed. They change how much is unfolded, and so the memory that's
// needed, but never which places are best.
//
// A round usually only has to unfold this many levels of each folder.
const levels_per_round = 3

// But if a place is wanted for every this many folders, most levels would be needed in the end.
// Each folder is then unfolded all at once.
const folders_per_wanted_place = 200

// Each round looks a quarter further down the ranking than the last, which keeps the rounds few.
const places_per_runner_up = 4

// A folded folder is credited with all that it frees, so it ranks at least as high as any place
// inside it would. So the best places are exact once none of them is folded, as
// `folding_hides_no_better_place` shows. It fails if they need more than `room` bytes.
//
// The kept folders are renumbered along with the survey.
pub fn unfold_best_places<T: Tree>(
  tree: T,
  edit survey: Survey,
  within: u32,
  count: Size,
  edit kept: [u32],
  room: Int = memory.unlimited,
) {
  require not survey.is_folded(within)
  claim every best: List<u32> {
    if succeeds and are_best(best, survey, within, count, kept) { are_unfolded(best, survey) }
  }

  claim survey.by_owner == old survey.by_owner, survey.partly_seen == old survey.partly_seen

  wants_few = count < survey.totals.folders[within] / folders_per_wanted_place
  scope = if wants_few { Scope.new("/", depth: levels_per_round) } else { walk.every_folder }
  var contenders = count
  loop {
    invariant contenders >= count

    if not has_folded_inside(survey, within) { return }
    best = tidying.best_places(survey, within, contenders, kept)
    if not best.first_items(count).any(place => survey.is_folded(place)) {
      prove every chosen: List<u32> {
        if are_best(chosen, survey, within, count, kept) { are_unfolded(chosen, survey) }
      } by {
        tidying.only_one_list_is_best(
          chosen,
          best[..min(count, best.size)],
          survey,
          within,
          count,
          kept,
        )
      }

      return
    }

    folded = best.filter(place => survey.is_folded(place)).sorted()
    survey = unfolded(tree, survey, folded, edit kept, scope, room)
    contenders = max(count, best.size + best.size / places_per_runner_up + 1)
  }
}

spec fn is_folded(survey: Survey, folder: Int) -> Bool {
  survey.widths.get(folder) == 1 and (survey.totals.folders.get(folder) else 0) > 1
}

spec fn are_unfolded(folders: [u32], survey: Survey) -> Bool {
  every folder in folders { not is_folded(survey, folder) }
}

fn has_folded_inside(survey: Survey, within: u32) -> Bool {
  claim result or every folder: u32 {
    not (is_below(survey, within, folder) and is_folded(survey, folder))
  }

  for folder in within + 1..survey.end_of(within) {
    if survey.is_folded(folder) { return true }
  }

  false
}

// Two surveys of one tree, of which only `short` has folded folders. For each folder in `whole`,
// `stand_ins` has its number in `short`, or else that of the folded one which it's inside.
pub data Folding { whole: Survey, short: Survey, stand_ins: List<u32> }

pub spec fn Folding.stand_in(self, folder: Int) -> Int {
  if @stand_ins.get(folder) is some(stand_in) { stand_in } else { -1 }
}

// The folders are in the same order, and only the folded ones' insides are missing.
pub spec fn Folding.is_faithful(self) -> Bool {
  @stand_ins.size == @whole.totals.freeable.size
    and @stand_ins.size <= u32.max_value()
    and (every j in 0..@stand_ins.size {
      every i in 0..j { @stand_in(i) <= @stand_in(j) }
    })
    and (every folder in 0..@short.totals.freeable.size {
      any inner in 0..@stand_ins.size { @stand_in(inner) == folder }
    })
    and every folder in 0..@stand_ins.size { @is_faithful_at(folder) }
}

pub spec fn Folding.is_faithful_at(self, folder: Int) -> Bool {
  stand_in = @stand_in(folder)
  freeable = @whole.totals.freeable.get(folder) else return false
  short_freeable = @short.totals.freeable.get(stand_in) else return false
  if is_folded(@short, stand_in) {
    freeable <= short_freeable
      and @short.credited.get(stand_in) == short_freeable
      and every other in 0..@stand_ins.size {
        @stand_in(other) == stand_in
          or not (holds(@whole.outline.parents, folder, other)
            or holds(@short.outline.parents, stand_in, @stand_in(other)))
      }
  } else {
    freeable == short_freeable
      and @whole.credited.get(folder) == @short.credited.get(stand_in)
      and every other in 0..@stand_ins.size {
        (@stand_in(other) == stand_in) == (other == folder)
          and holds(@whole.outline.parents, folder, other)
            == holds(@short.outline.parents, stand_in, @stand_in(other))
      }
  }
}

// The same folders are below `within` in the whole survey, and its stand-in in the short one.
pub spec fn Folding.keeps_below(self, within: u32) -> Bool {
  within < @stand_ins.size and every folder in 0..@stand_ins.size {
    is_below(@whole, within, folder) == is_below(@short, @stand_ins[within], @stand_in(folder))
  }
}

// None of these folders of the whole survey is folded in the short one, or inside one that is.
pub spec fn Folding.shows_all(self, folders: [u32]) -> Bool {
  every folder in folders {
    folder < @stand_ins.size and not is_folded(@short, @stand_in(folder))
  }
}

pub spec fn Folding.in_short(self, folders: [u32]) -> [u32] {
  folders.map(folder => @stand_ins.get(folder) else 0)
}

// If none of the best places or the kept folders is folded, the places are the ones that a survey
// of every folder would give. `kept` is numbered as in the whole survey.
pub proof fn folding_hides_no_better_place(
  folding: Folding,
  within: u32,
  count: Size,
  kept: [u32],
  best: [u32],
) {
  require folding.is_faithful(), folding.keeps_below(within)
  require folding.shows_all(kept)
  require are_best(best, folding.short, folding.stand_ins[within], count, folding.in_short(kept)),
    are_unfolded(best, folding.short)

  spec same = best.map(place => folding.in_whole(place))
  claim every i, place in best { folding.stand_in(same[i]) == place }
  claim are_best(same, folding.whole, within, count, kept)

  prove every i, place in best {
    folding.stand_in(same[i]) == place and is_offered(folding.whole, within, kept, same[i])
  } by {
    each_folder_is_in_the_whole(folding, place)
  }

  // A place that beats a folded folder beats all that are inside it, even in a tie.
  prove every i in 0..best.size {
    every other in 0..folding.stand_ins.size {
      if is_better(folding.short, best[i], folding.stand_in(other)) {
        is_better(folding.whole, same[i], other)
      }
    }
  }

  prove every other: u32 {
    if is_offered(folding.whole, within, kept, other) and not same.has(other) {
      best.size == count and every i in 0..best.size { is_better(folding.whole, same[i], other) }
    }
  } by {
    a_place_has_one_for_a_stand_in(folding, within, other)
  }
}

// There's no telling how large a graft is until it's made, so they're counted after this many.
const grafts_at_once = 64

// The folders have to be in order. Those before the first keep their numbers.
fn unfolded<T: Tree>(
  tree: T,
  survey: Survey,
  folders: [u32],
  edit kept: [u32],
  scope: Scope,
  room: Int,
) -> Survey {
  claim if succeeds {
    result.by_owner == survey.by_owner and result.partly_seen == survey.partly_seen
  }

  var grafts = List<Graft>(), folder_count: Int = survey.slots.size
  for batch in folders.chunks(grafts_at_once) {
    more = parallel.map(batch, at => {
      folder = addresses.at_number(tree, survey, at).folder
      Graft { at, inside: Survey.new(walk.walk_alone(tree, folder, scope)) }
    })

    folder_count += more.sum(graft => graft.inside.slots.size - 1)
    if memory.for_folders(folder_count) > room { fail memory.TooLarge {} }
    grafts.append(more)
  }

  grafting.grafted(survey, grafts, edit kept)
}
