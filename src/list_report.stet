// Writes the list that --tidy asks for.
import ./addresses { Address }
import ./layout { Layout, closing_note, counted, write_places }
import ./survey { Survey }
import ./tidying
import ./tree { Tree }

// Writes only the best places to tidy in `focus`, apart from those that overlap a kept folder, and
// then what it left out.
pub fn write<T: Tree, E>(
  tree: T,
  survey: Survey,
  focus: Address<T.Folder>,
  kept: [u32],
  layout: Layout,
  add: fn([u8]) fails E,
) {
  if layout.top == 0 { return }

  within = u32(focus.number)
  best = tidying.best_places(survey, within, layout.top, kept)
  write_places(tree, survey, best, layout, add)

  passed_over = tidying.passed_over(survey, within, kept)
  if not passed_over.is_empty() { add("\nPassed over for holding a kept folder\n") }
  for number in passed_over { add("  {addresses.at_number(tree, survey, number).path}\n") }

  unsearched = tidying.count_unsearched(survey, within, kept)
  if unsearched > 0 {
    add("\nNot searched: {counted(unsearched, "unreadable folder")}.\n")
  }

  if best.any(place => survey.is_incomplete(place)) { add(closing_note) }
}
