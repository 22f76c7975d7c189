// Writes a plan out, in the report's columns.
import ./addresses
import ./effects { Hold }
import ./layout { Layout, closing_note, counted, empty_table, most_first, unreadable_list }
import ./plan { Plan }
import ./survey { Survey }
import ./tree { Tree }

pub fn write<T: Tree, E>(
  tree: T,
  survey: Survey,
  plan: Plan,
  layout: Layout,
  add: fn([u8]) fails E,
) {
  add(summary(plan, layout))
  add("\nSteps\n")
  write_steps(tree, survey, plan, layout, add)
  add("\nOwners\n{freed_table(tree.owners(), plan, layout)}")
  if layout.top > 0 {
    add("\nHeld by\n")
    write_holders(tree, survey, plan, layout, add)
  }

  if plan.is_incomplete() {
    add(unreadable_list(tree, survey, plan.unreadable_folders, layout))
  }

  if has_mark(plan, layout) { add(closing_note) }
}

// Whenever anything outside "Held by" is marked, so is the still-used line.
fn has_mark(plan: Plan, layout: Layout) -> Bool {
  plan.may_use_more()
    or plan.holders.first_items(layout.top).any(holder => holder.is_incomplete)
    or (0 < layout.top < plan.holders.size and plan.may_have_more_holders())
}

fn summary(plan: Plan, layout: Layout) -> Text {
  freed = plan.freed()
  var text = "If these folders were deleted\n"
  text.add("{layout.size_cell(freed.bytes, plan.is_incomplete())} freed, in ")
  text.add("{counted(freed.files, "file")}\n")
  text.add("{layout.size_cell(plan.still_used.bytes, plan.may_use_more())} still used, by ")
  text.add("{counted(plan.still_used.files, "file")} with a name that stays\n")
  text + layout.partly_seen_line(plan.unknown, "not known to be freed")
}

fn write_steps<T: Tree, E>(
  tree: T,
  survey: Survey,
  plan: Plan,
  layout: Layout,
  add: fn([u8]) fails E,
) {
  add(layout.row("frees ", "so far ", "names ", "folder"))
  var so_far = 0
  for at, step in plan.steps {
    so_far += step.frees
    path = addresses.at_number(tree, survey, step.folder).path
    add(layout.figure_row(step.frees, so_far, step.names, at >= plan.complete_steps, path))
  }
}

fn freed_table(owners: [Text], plan: Plan, layout: Layout) -> Text {
  listed =
    most_first(plan.freed_by_owner).filter(owner => plan.freed_by_owner[owner].total().files > 0)
  if listed.is_empty() { return empty_table }

  var text = layout.row("freed ", "shared ", "files ", "owner")
  for owner in listed {
    text.add(layout.owner_row(plan.freed_by_owner[owner], plan.is_incomplete(), owners[owner]))
  }

  text
}

fn write_holders<T: Tree, E>(
  tree: T,
  survey: Survey,
  plan: Plan,
  layout: Layout,
  add: fn([u8]) fails E,
) {
  if plan.holders.is_empty() { return add(empty_table) }

  add(layout.row("holds ", "alone ", "files ", "folder"))
  for holder in plan.holders.first_items(layout.top) {
    Hold { all, alone } = holder.hold
    is_incomplete = plan.is_incomplete() or holder.is_incomplete
    path = addresses.at_number(tree, survey, holder.folder).path
    add(layout.figure_row(all.bytes, alone.bytes, all.files, is_incomplete, path))
  }

  add(layout.not_listed(plan.holders.size, plan.may_have_more_holders()))
  add(layout.partly_seen_line(plan.held_unseen, "may also be held elsewhere"))
}
