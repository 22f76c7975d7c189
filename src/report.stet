// Writes a survey out for people to read.
part plan_report

import ./addresses { Address }
import ./effects { Hold }
import ./plan { Plan }
import ./survey { Survey, Totals }
import ./tally { OwnerTotals }
import ./tidying
import ./tree { Tree }

pub data Layout {
  depth: Size,  // How many levels of subfolders to show.
  top: Size,    // How many places to tidy, and unreadable folders, to list.
  in_bytes: Bool,
}

const units: List<Text> = ["KiB", "MiB", "GiB", "TiB", "PiB", "EiB"]
const empty_table = "  none\n"
const closing_note = "\n+ is incomplete: unreadable folders may hold more.\n"

// The summary and the owners are for the whole tree, and the rest is for the folder `focus`.
pub fn write<T: Tree, E>(
  tree: T,
  survey: Survey,
  focus: Address<T.Folder>,
  layout: Layout,
  add: fn([u8]) fails E,
) {
  add(summary(survey, layout))
  add("\nFolders\n{layout.folder_heading()}")
  write_folders(tree, survey, focus, layout, add)
  add("\nOwners\n{owner_table(tree.owners(), survey, layout)}")
  if layout.top > 0 {
    best = tidying.best_places(survey, u32(focus.number), layout.top)
    add("\n")
    write_places(tree, survey, best, layout, add)
  }

  if survey.is_incomplete(focus.number) {
    add(unreadable_list(tree, survey, survey.unreadable_inside(focus.number), layout))
  }

  if survey.is_incomplete(0) { add(closing_note) }
}

// Writes only the best places to tidy in `focus`, apart from those that overlap a kept folder, and
// then what it left out.
pub fn write_list<T: Tree, E>(
  tree: T,
  survey: Survey,
  focus: Address<T.Folder>,
  kept: [u32],
  layout: Layout,
  add: fn([u8]) fails E,
) {
  if layout.top == 0 { return }

  within = u32(focus.number)
  best = tidying.best_places(survey, within, layout.top, kept)
  write_places(tree, survey, best, layout, add)

  passed_over = tidying.passed_over(survey, within, kept)
  if not passed_over.is_empty() { add("\nPassed over for holding a kept folder\n") }
  for number in passed_over { add("  {addresses.at_number(tree, survey, number).path}\n") }

  unsearched = tidying.count_unsearched(survey, within, kept)
  if unsearched > 0 {
    add("\nNot searched: {counted(unsearched, "unreadable folder")}.\n")
  }

  if best.any(place => survey.is_incomplete(place)) { add(closing_note) }
}

fn summary(survey: Survey, layout: Layout) -> Text {
  total = survey.grand_total()
  is_incomplete = survey.is_incomplete(0)
  names = counted(survey.totals.names[0], "name")
  var text = "Walked {names} in {counted(survey.totals.folders[0], "folder")}.\n"
  text.add("{layout.size_cell(total.bytes, is_incomplete)} used by {counted(total.files, "file")}")
  text.add(", counting each once\n")
  text.add(
    "{layout.size_cell(survey.totals.apparent[0], is_incomplete)} apparent, counting each name\n"
  )
  if survey.partly_seen.files > 0 {
    text.add("{layout.size_cell(survey.partly_seen.bytes, false)} not known to be freeable, in ")
    text.add("{counted(survey.partly_seen.files, "file")} with a name that wasn't seen\n")
  }

  text
}

// Each folder is followed by its subfolders, starting with the one that frees the most.
fn write_folders<T: Tree, E>(
  tree: T,
  survey: Survey,
  focus: Address<T.Folder>,
  layout: Layout,
  add: fn([u8]) fails E,
) {
  var pending: List<(Address<T.Folder>, Int)> = [(focus, 0)]
  while pending.pop() is some((address, depth)) {
    add(layout.folder_row(survey, address.number, address.path))
    if depth == layout.depth { continue }

    var subfolders = addresses.subfolders(tree, survey, address)
    subfolders.sort_by(subfolder => (survey.totals.freeable[subfolder.number], -subfolder.number))
    for subfolder in take subfolders { pending.push((subfolder, depth + 1)) }
  }
}

fn owner_table(owners: [Text], survey: Survey, layout: Layout) -> Text {
  // An unreadable folder may have anybody's files.
  is_incomplete = survey.is_incomplete(0)
  var text = layout.row("used ", "shared ", "files ", "owner")
  for owner in most_first(survey.by_owner) {
    text.add(layout.owner_row(survey.by_owner[owner], is_incomplete, owners[owner]))
  }

  text
}

fn most_first(by_owner: [OwnerTotals]) -> List<Int> {
  List.filled_by(by_owner.size, owner => owner).sorted_by(owner => -by_owner[owner].total().bytes)
}

fn write_places<T: Tree, E>(
  tree: T,
  survey: Survey,
  best: [u32],
  layout: Layout,
  add: fn([u8]) fails E,
) {
  add("Best places to tidy\n")
  add(if best.is_empty() { empty_table } else { layout.folder_heading() })
  for number in best {
    add(layout.folder_row(survey, number, addresses.at_number(tree, survey, number).path))
  }
}

fn unreadable_list<T: Tree>(tree: T, survey: Survey, folders: [u32], layout: Layout) -> Text {
  var text = "\nUnreadable folders\n"
  for number in folders.first_items(layout.top) {
    text.add("  {addresses.at_number(tree, survey, number).path}\n")
  }

  text + layout.not_listed(folders.size, false)
}

fn Layout.not_listed(self, rows: Size, is_incomplete: Bool) -> Text {
  if rows <= @top { return "" }

  "  {(rows - @top).with_commas()}{if is_incomplete { "+" } else { "" }} not listed\n"
}

fn Layout.folder_heading(self) -> Text { @row("freeable ", "apparent ", "names ", "folder") }

fn Layout.folder_row(self, survey: Survey, number: Int, path: Str) -> Text {
  Totals { freeable, apparent, names, .. } = survey.totals
  @figure_row(freeable[number], apparent[number], names[number], survey.is_incomplete(number), path)
}

fn Layout.owner_row(self, totals: OwnerTotals, is_incomplete: Bool, owner: Str) -> Text {
  total = totals.total()
  @figure_row(total.bytes, totals.shared.bytes, total.files, is_incomplete, owner)
}

fn Layout.figure_row(
  self,
  first_size: Int,
  second_size: Int,
  count: Int,
  is_incomplete: Bool,
  label: Str,
) -> Text {
  @row(
    @size_cell(first_size, is_incomplete),
    @size_cell(second_size, is_incomplete),
    marked(count.with_commas(), is_incomplete),
    label,
  )
}

// The columns have fixed widths, so that a million rows can be written as they're made.
fn Layout.row(self, first: Str, second: Str, count: Str, label: Str) -> Text {
  "{first.pad_start(@size_width())} {second.pad_start(@size_width())} {count.pad_start(14)} {label}\n"
}

fn Layout.size_width(self) -> Size {
  if @in_bytes { 18 } else { 13 }
}

fn Layout.size_cell(self, bytes: Int, is_incomplete: Bool) -> Text {
  claim result.ends_with("+") == is_incomplete

  marked(if @in_bytes { "{bytes}" } else { with_unit(bytes) }, is_incomplete)
    .pad_start(@size_width())
}

fn marked(figure: Str, is_incomplete: Bool) -> Text {
  claim result.starts_with(figure), result.ends_with("+") == is_incomplete

  figure + if is_incomplete { "+" } else { " " }
}

fn counted(count: Int, noun: Str) -> Text {
  "{count.with_commas()} {noun}{if count == 1 { "" } else { "s" }}"
}

fn with_unit(bytes: Int) -> Text {
  if bytes < 1024 { return "{bytes} B" }
  power = (u64(bytes).bit_width() - 1) / 10
  tenths = tenths_of(bytes, 1 << (10 * power))
  "{tenths / 10}.{tenths % 10} {units[power - 1]}"
}

fn tenths_of(bytes: Int, unit: Int) -> Int {
  require bytes >= 0, unit > 0

  // It rounds down, so that it never promises more than there is.
  claim result * unit <= 10 * bytes < (result + 1) * unit

  Int(i128(bytes) * 10 / unit)
}
