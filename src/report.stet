// Writes a survey out for people to read.
import ./places { Place }
import ./survey { Survey }
import ./tidying
import ./tree { Tree }

pub data Layout {
  depth: Size,  // How many levels of subfolders to show.
  top: Size,    // How many places to tidy, and unreadable folders, to list.
  in_bytes: Bool,
}

const units: List<Text> = ["KiB", "MiB", "GiB", "TiB", "PiB", "EiB"]

// The summary and the owners are for the whole tree, and the rest is for the folder `focus`.
pub fn write<T: Tree, E>(
  tree: T,
  survey: Survey,
  focus: Place<T.Folder>,
  layout: Layout,
  add: fn([u8]) fails E,
) {
  add(summary(survey, layout))
  add("\nFolders\n{layout.folder_heading()}")
  write_folders(tree, survey, focus, layout, add)
  add("\nOwners\n{owner_table(tree.owners(), survey, layout)}")
  if layout.top > 0 {
    add("\nBest places to tidy\n")
    write_places(tree, survey, focus, layout, add)
  }

  if survey.is_incomplete(focus.number) {
    add("\nUnreadable folders\n{unreadable_list(tree, survey, focus, layout)}")
  }

  if survey.is_incomplete(0) {
    add("\n+ is incomplete: unreadable folders may hold more.\n")
  }
}

fn summary(survey: Survey, layout: Layout) -> Text {
  total = survey.grand_total()
  is_incomplete = survey.is_incomplete(0)
  names = counted(survey.totals.names[0], "name")
  var text = "Walked {names} in {counted(survey.totals.folders[0], "folder")}.\n"
  text.add("{layout.size_cell(total.bytes, is_incomplete)} used by {counted(total.files, "file")}")
  text.add(", counting each once\n")
  text.add(
    "{layout.size_cell(survey.totals.apparent[0], is_incomplete)} apparent, counting each name\n"
  )
  if survey.held.files > 0 {
    text.add("{layout.size_cell(survey.held.bytes, false)} not known to be freeable, in ")
    text.add("{counted(survey.held.files, "file")} with a name that wasn't seen\n")
  }

  text
}

// Each folder is followed by its subfolders, starting with the one that frees the most.
fn write_folders<T: Tree, E>(
  tree: T,
  survey: Survey,
  focus: Place<T.Folder>,
  layout: Layout,
  add: fn([u8]) fails E,
) {
  var pending: List<(Place<T.Folder>, Int)> = [(focus, 0)]
  while pending.pop() is some((place, depth)) {
    add(layout.folder_row(survey, place.number, place.path))
    if depth == layout.depth { continue }

    var subfolders = places.subfolders(tree, survey, place)
    subfolders.sort_by(subfolder => (survey.totals.freeable[subfolder.number], -subfolder.number))
    for subfolder in take subfolders { pending.push((subfolder, depth + 1)) }
  }
}

fn owner_table(owners: [Text], survey: Survey, layout: Layout) -> Text {
  // An unreadable folder may have anybody's files.
  is_incomplete = survey.is_incomplete(0)
  var text = layout.row("used ", "shared ", "files ", "owner")
  for owner in List
      .filled_by(owners.size, i => i)
      .sorted_by(i => -survey.by_owner[i].total().bytes) {
    holdings = survey.by_owner[owner]
    text.add(
      layout.row(
        layout.size_cell(holdings.total().bytes, is_incomplete),
        layout.size_cell(holdings.shared.bytes, is_incomplete),
        marked(holdings.total().files.with_commas(), is_incomplete),
        owners[owner],
      )
    )
  }

  text
}

fn write_places<T: Tree, E>(
  tree: T,
  survey: Survey,
  focus: Place<T.Folder>,
  layout: Layout,
  add: fn([u8]) fails E,
) {
  best = tidying.best_places(survey, u32(focus.number), layout.top)
  add(if best.is_empty() { "  none\n" } else { layout.folder_heading() })
  for number in best {
    add(layout.folder_row(survey, number, places.at_number(tree, survey, number).path))
  }
}

fn unreadable_list<T: Tree>(
  tree: T,
  survey: Survey,
  focus: Place<T.Folder>,
  layout: Layout,
) -> Text {
  inside =
    survey.unreadable_folders.filter(number => focus.number <= number < survey.end_of(focus.number))
  var text = ""
  for number in inside.first_items(layout.top) {
    text.add("  {places.at_number(tree, survey, number).path}\n")
  }

  if inside.size > layout.top {
    text.add("  {(inside.size - layout.top).with_commas()} not listed\n")
  }

  text
}

fn Layout.folder_heading(self) -> Text { @row("freeable ", "apparent ", "names ", "folder") }

fn Layout.folder_row(self, survey: Survey, number: Int, path: Str) -> Text {
  is_incomplete = survey.is_incomplete(number)
  @row(
    @size_cell(survey.totals.freeable[number], is_incomplete),
    @size_cell(survey.totals.apparent[number], is_incomplete),
    marked(survey.totals.names[number].with_commas(), is_incomplete),
    path,
  )
}

// The columns have fixed widths, so that a million rows can be written as they're made.
fn Layout.row(self, first: Str, second: Str, count: Str, label: Str) -> Text {
  "{first.pad_start(@size_width())} {second.pad_start(@size_width())} {count.pad_start(14)} {label}\n"
}

fn Layout.size_width(self) -> Size {
  if @in_bytes { 18 } else { 13 }
}

fn Layout.size_cell(self, bytes: Int, is_incomplete: Bool) -> Text {
  claim result.ends_with("+") == is_incomplete

  marked(if @in_bytes { "{bytes}" } else { with_unit(bytes) }, is_incomplete)
    .pad_start(@size_width())
}

fn marked(figure: Str, is_incomplete: Bool) -> Text {
  claim result.starts_with(figure), result.ends_with("+") == is_incomplete

  figure + if is_incomplete { "+" } else { " " }
}

fn counted(count: Int, noun: Str) -> Text {
  "{count.with_commas()} {noun}{if count == 1 { "" } else { "s" }}"
}

fn with_unit(bytes: Int) -> Text {
  if bytes < 1024 { return "{bytes} B" }
  power = (u64(bytes).bit_width() - 1) / 10
  tenths = tenths_of(bytes, 1 << (10 * power))
  "{tenths / 10}.{tenths % 10} {units[power - 1]}"
}

fn tenths_of(bytes: Int, unit: Int) -> Int {
  require bytes >= 0, unit > 0

  // It rounds down, so that it never promises more than there is.
  claim result * unit <= 10 * bytes < (result + 1) * unit

  Int(i128(bytes) * 10 / unit)
}
