// Reads many of the made-up disk's entries at once. It gives the same totals as `Disk.entry` does
// one at a time.
part of made_up

const max_batch = 1 << 17

// The most names that are read at once.
type BatchSize = Int where 1 <= it <= max_batch

// A folder with this share of the disk is seldom one of the best places to tidy, so it seldom has
// to be read again.
fn batch_size(names: NameCount) -> BatchSize { (names / 4096).clamp(256, max_batch) }

const topic_scales: [u32; 8] = scales_as_row()

fn scales_as_row() -> [u32; 8] {
  var scales = [u32(0); 8]
  for k, topic in Topic.all { scales[k] = topic.scale }
  scales
}

// A range of the numbers of names.
data Span { start: Size, end: Size }

fn Folder.span(self) -> Span { Span { start: @first_name, end: @first_name + @names } }

// Returns the first name of the span's first block.
fn Span.origin(self) -> Size { @start / block_size * block_size }

// `scales` has the scale of each name's topic in the span that's being read, from its origin.
pub type Reader {
  scales: List<u8> = [],
  parents: List<Parent> = [],
  round: Round = Round {},
  backlog: Backlog = Backlog {},
  progress: Progress = Progress {},
}

fn Reader.set_scales(edit self, span: Span, scale: u8) {
  @scales.clear()
  @scales.grow_to((span.end - span.origin()).round_up(64), scale)
}

// Reads some of a folder's own files.
fn Disk.read_files(self, edit reader: Reader, folder: Folder, span: Span, edit tally: Tally) {
  if span.start >= @backups_start { return @read_snapshot(edit reader, folder, span, edit tally) }
  for start in span.start..span.end by @batch_size {
    batch = Span { start, end: min(start + @batch_size, span.end) }
    reader.set_scales(batch, folder.topic.scale)
    @read_blocks(batch, folder.owner, reader.scales, edit tally)
  }
}

fn Disk.read_small_folder(self, edit reader: Reader, folder: Folder, edit tally: Tally) -> Size? {
  is_backup = folder.first_name >= @backups_start
  inside = try @trace_shape(
    edit reader,
    folder,
    heeds_locks: not @ignores_locks,
    sets_scales: not is_backup,
  )
  if is_backup {
    @read_snapshot(edit reader, folder, folder.span(), edit tally)
  } else {
    @read_blocks(folder.span(), folder.owner, reader.scales, edit tally)
  }

  inside
}
