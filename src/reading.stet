// Reads many of the made-up disk's entries at once. It gives the same totals as `Disk.entry` does
// one at a time.
part of made_up

const max_batch = 1 << 17

// The most names that are read at once.
type BatchSize = Int where 1 <= it <= max_batch

// A folder with this share of the disk is seldom one of the best places to tidy, so it seldom has
// to be read again.
fn batch_size(names: NameCount) -> BatchSize { (names / 4096).clamp(256, max_batch) }

const topic_scales: [u32; 8] = arrays.map(Topic.all, topic => u32(topic.scale))

// A range of the numbers of names.
data Span { start: Size, end: Size }

fn Folder.span(self) -> Span { Span { start: @first_name, end: @first_name + @names } }

// Returns the first name of the span's first block.
fn Span.origin(self) -> Size { @start / block_size * block_size }

// `scales` has the scale of each name's topic in the span that's being read, from its origin.
pub type Reader {
  scales: List<u8> = [],
  parents: List<Parent> = [],
  round: Round = Round {},
  progress: Progress = Progress {},
}

fn Reader.set_scales(edit self, span: Span, scale: u8) {
  @scales.clear()
  @scales.grow_to((span.end - span.origin()).round_up(64), scale)
}

// Reads some of a folder's own files.
fn Disk.read_files(self, edit reader: Reader, folder: Folder, span: Span, edit tally: Tally) {
  is_backup = span.start >= @backups_start
  var start = span.start
  while start < span.end {
    if is_backup { @move_to(edit reader, start) }
    end = min(span.end, if is_backup { reader.progress.batch.end } else { start + @batch })
    reader.set_scales(Span { start, end }, folder.topic.scale)
    @read_span(edit reader, Span { start, end }, folder.owner, edit tally)
    start = end
  }
}

fn Disk.read_small_folder(self, edit reader: Reader, folder: Folder, edit tally: Tally) -> Size? {
  if folder.first_name >= @backups_start { @move_to(edit reader, folder.first_name) }
  inside = try @trace_shape(edit reader, folder, heeds_locks: not @ignores_locks)
  @read_span(edit reader, folder.span(), folder.owner, edit tally)
  inside
}

// The reader has to have the span's scales.
fn Disk.read_span(self, edit reader: Reader, span: Span, owner: Owner, edit tally: Tally) {
  if span.start >= @backups_start {
    @read_snapshot(edit reader, span.end, edit tally)
  } else {
    @read_blocks(span, owner, reader.scales, edit tally)
  }
}
