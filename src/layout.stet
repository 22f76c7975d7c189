// The sections, rows and figures that a report, a list and a plan have in common.
import ./addresses
import ./survey { Survey, Totals }
import ./tally { OwnerTotals, Usage }
import ./tree { Tree }

pub data Layout {
  // How many levels of subfolders a report shows. The depth of a plan's holders is in its Request.
  depth: Size,
  top: Size,  // How many places to tidy, holders and unreadable folders to list.
  in_bytes: Bool,
}

const units: List<Text> = ["KiB", "MiB", "GiB", "TiB", "PiB", "EiB"]
pub const empty_table = "  none\n"
pub const closing_note = "\n+ is incomplete: unreadable folders may hold more.\n"

// Returns the owners, starting with the one who has the most bytes.
pub fn most_first(by_owner: [OwnerTotals]) -> List<Int> {
  List.filled_by(by_owner.size, owner => owner).sorted_by(owner => -by_owner[owner].total().bytes)
}

pub fn write_places<T: Tree, E>(
  tree: T,
  survey: Survey,
  best: [u32],
  layout: Layout,
  add: fn([u8]) fails E,
) {
  add("Best places to tidy\n")
  add(if best.is_empty() { empty_table } else { layout.folder_heading() })
  for number in best {
    add(layout.folder_row(survey, number, addresses.at_number(tree, survey, number).path))
  }
}

pub fn unreadable_list<T: Tree>(tree: T, survey: Survey, folders: [u32], layout: Layout) -> Text {
  var text = "\nUnreadable folders\n"
  for number in folders.first_items(layout.top) {
    text.add("  {addresses.at_number(tree, survey, number).path}\n")
  }

  text + layout.not_listed(folders.size, false)
}

pub fn Layout.not_listed(self, rows: Size, is_incomplete: Bool) -> Text {
  if rows <= @top { return "" }

  "  {(rows - @top).with_commas()}{if is_incomplete { "+" } else { "" }} not listed\n"
}

// Says `what` of some files that have a name which wasn't seen, if there are any. It's never
// marked.
pub fn Layout.partly_seen_line(self, usage: Usage, what: Str) -> Text {
  if usage.files == 0 { return "" }

  files = counted(usage.files, "file")
  "{@size_cell(usage.bytes, false)} {what}, in {files} with a name that wasn't seen\n"
}

pub fn Layout.folder_heading(self) -> Text { @row("freeable ", "apparent ", "names ", "folder") }

pub fn Layout.folder_row(self, survey: Survey, number: Int, path: Str) -> Text {
  Totals { freeable, apparent, names, .. } = survey.totals
  @figure_row(freeable[number], apparent[number], names[number], survey.is_incomplete(number), path)
}

pub fn Layout.owner_row(self, totals: OwnerTotals, is_incomplete: Bool, owner: Str) -> Text {
  total = totals.total()
  @figure_row(total.bytes, totals.shared.bytes, total.files, is_incomplete, owner)
}

pub fn Layout.figure_row(
  self,
  first_size: Int,
  second_size: Int,
  count: Int,
  is_incomplete: Bool,
  label: Str,
) -> Text {
  @row(
    @size_cell(first_size, is_incomplete),
    @size_cell(second_size, is_incomplete),
    marked(count.with_commas(), is_incomplete),
    label,
  )
}

// The columns have fixed widths, so that a million rows can be written as they're made.
pub fn Layout.row(self, first: Str, second: Str, count: Str, label: Str) -> Text {
  "{first.pad_start(@size_width())} {second.pad_start(@size_width())} {count.pad_start(14)} {label}\n"
}

fn Layout.size_width(self) -> Size {
  if @in_bytes { 18 } else { 13 }
}

pub fn Layout.size_cell(self, bytes: Int, is_incomplete: Bool) -> Text {
  claim result.ends_with("+") == is_incomplete

  marked(if @in_bytes { "{bytes}" } else { with_unit(bytes) }, is_incomplete)
    .pad_start(@size_width())
}

fn marked(figure: Str, is_incomplete: Bool) -> Text {
  claim result.starts_with(figure), result.ends_with("+") == is_incomplete

  figure + if is_incomplete { "+" } else { " " }
}

pub fn counted(count: Int, noun: Str) -> Text {
  "{count.with_commas()} {noun}{if count == 1 { "" } else { "s" }}"
}

fn with_unit(bytes: Int) -> Text {
  if bytes < 1024 { return "{bytes} B" }
  power = (u64(bytes).bit_width() - 1) / 10
  tenths = tenths_of(bytes, 1 << (10 * power))
  "{tenths / 10}.{tenths % 10} {units[power - 1]}"
}

fn tenths_of(bytes: Int, unit: Int) -> Int {
  require bytes >= 0, unit > 0

  // It rounds down, so that it never promises more than there is.
  claim result * unit <= 10 * bytes < (result + 1) * unit

  Int(i128(bytes) * 10 / unit)
}
