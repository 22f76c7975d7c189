// Writes the report, which shows who is using the disk and what each folder would free.
import ./addresses { Address }
import ./layout { Layout, closing_note, counted, most_first, unreadable_list, write_places }
import ./survey { Survey }
import ./tidying
import ./tree { Tree }

// The summary and the owners are for the whole tree, and the rest is for the folder `focus`.
pub fn write<T: Tree, E>(
  tree: T,
  survey: Survey,
  focus: Address<T.Folder>,
  layout: Layout,
  add: fn([u8]) fails E,
) {
  add(summary(survey, layout))
  add("\nFolders\n{layout.folder_heading()}")
  write_folders(tree, survey, focus, layout, add)
  add("\nOwners\n{owner_table(tree.owners(), survey, layout)}")
  if layout.top > 0 {
    best = tidying.best_places(survey, u32(focus.number), layout.top)
    add("\n")
    write_places(tree, survey, best, layout, add)
  }

  if survey.is_incomplete(focus.number) {
    add(unreadable_list(tree, survey, survey.unreadable_inside(focus.number), layout))
  }

  if survey.is_incomplete(0) { add(closing_note) }
}

fn summary(survey: Survey, layout: Layout) -> Text {
  total = survey.grand_total()
  is_incomplete = survey.is_incomplete(0)
  names = counted(survey.totals.names[0], "name")
  var text = "Walked {names} in {counted(survey.totals.folders[0], "folder")}.\n"
  text.add("{layout.size_cell(total.bytes, is_incomplete)} used by {counted(total.files, "file")}")
  text.add(", counting each once\n")
  text.add(
    "{layout.size_cell(survey.totals.apparent[0], is_incomplete)} apparent, counting each name\n"
  )
  text + layout.partly_seen_line(survey.partly_seen, "not known to be freeable")
}

// Each folder is followed by its subfolders, starting with the one that frees the most.
fn write_folders<T: Tree, E>(
  tree: T,
  survey: Survey,
  focus: Address<T.Folder>,
  layout: Layout,
  add: fn([u8]) fails E,
) {
  var pending: List<(Address<T.Folder>, Int)> = [(focus, 0)]
  while pending.pop() is some((address, depth)) {
    add(layout.folder_row(survey, address.number, address.path))
    if depth == layout.depth { continue }

    var subfolders = addresses.subfolders(tree, survey, address)
    subfolders.sort_by(subfolder => (survey.totals.freeable[subfolder.number], -subfolder.number))
    for subfolder in take subfolders { pending.push((subfolder, depth + 1)) }
  }
}

fn owner_table(owners: [Text], survey: Survey, layout: Layout) -> Text {
  // An unreadable folder may have anybody's files.
  is_incomplete = survey.is_incomplete(0)
  var text = layout.row("used ", "shared ", "files ", "owner")
  for owner in most_first(survey.by_owner) {
    text.add(layout.owner_row(survey.by_owner[owner], is_incomplete, owners[owner]))
  }

  text
}
