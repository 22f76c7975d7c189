// Reads the names in the backups, a batch at a time. `Disk.backup_file` is the plain version.
//
// A batch is an outermost small folder, or a slice of a large one's own files, so every snapshot is
// divided in the same way. A bundle is those of a batch's files that have the same lifetime.
part of made_up

import parallel

// A file is in the snapshots from its first day up to its end day.
const lifetimes = snapshot_count * (snapshot_count + 1) / 2

const lifetimes_ending_before: [u8; snapshot_count + 1] = [0, 0, 1, 3, 6, 10, 15, 21]

inline fn lifetime(first_day: Int, end_day: Int) -> Int {
  lifetimes_ending_before[end_day] + first_day
}

type ByLifetime = [Usage; lifetimes]

// The folder and the span are the first snapshot's.
data Batch { folder: Folder, span: Span }

fn Disk.list_batches(self, folder: Folder, edit batches: List<Batch>) {
  is_small = folder.names <= @batch_size
  end = folder.first_name + if is_small { folder.names } else { folder.files }
  for start in folder.first_name..end by @batch_size {
    batches.push(Batch { folder, span: Span { start, end: min(start + @batch_size, end) } })
  }

  if is_small { return }
  for slot in 0..folder.subfolders { @list_batches(@subfolder(folder, slot), edit batches) }
}

// Works out the size of each bundle in the backups now, and not again for each of its names. That
// changes no answer.
pub fn Disk.measure_backups(edit self) {
  @bundle_sizes = parallel.map(@batches, batch => {
    var reader = Reader {}
    @count_up_to(edit reader, batch, batch.span.end)
  })
}

// Some names that are all in one batch, as a day and the first snapshot's span.
data Portion { day: Int, batch: Size, span: Span }

// Returns as much of the start of the span as is in one batch.
fn Disk.first_portion(self, span: Span) -> Portion {
  day = (span.start - @backups_start) / @snapshot_names
  (start, end) = (span.start - day * @snapshot_names, span.end - day * @snapshot_names)
  batch = @batches.partition_point(earlier => earlier.span.end <= start)
  Portion { day, batch, span: Span { start, end: min(end, @batches[batch].span.end) } }
}

// `counts` is for the names of a batch that come before `end`.
data Progress { end: Size = 0, counts: ByLifetime = [Usage {}; lifetimes] }

// The span is some of the folder's own files, or all of a small folder.
fn Disk.read_snapshot(self, edit reader: Reader, folder: Folder, span: Span, edit tally: Tally) {
  var rest = span
  while rest.start < rest.end {
    portion = @first_portion(rest)
    rest.start += portion.span.end - portion.span.start
    twin = Folder { ..folder, first_name: folder.first_name - portion.day * @snapshot_names }
    (starts, ends) = @bounds_of(edit reader, twin, portion)
    for first_day in 0..=portion.day {
      for end_day in portion.day + 1..=snapshot_count {
        index = lifetime(first_day, end_day)
        if end_day == first_day + 1 {
          tally.add_unshared(backup_account, ends[index].minus(starts[index]))
        } else if starts[index].files < ends[index].files {
          // These identities come after those of all the files.
          identity = u64(@names + portion.batch * lifetimes + index)
          bundle = Bundle { identity, links: u16(end_day - first_day), owner: backup_account }
          tally.add_sighting(bundle, starts[index], ends[index])
        }
      }
    }
  }
}

// Returns where the portion starts and ends in each of its batch's bundles. If it doesn't follow on
// from the last one that was read, the earlier part of the batch has to be counted first.
fn Disk.bounds_of(
  self,
  edit reader: Reader,
  folder: Folder,
  portion: Portion,
) -> (ByLifetime, ByLifetime) {
  (batch, span) = (@batches[portion.batch], portion.span)
  starts = if span.start == batch.span.start {
    [Usage {}; lifetimes]
  } else if span.start == reader.progress.end {
    reader.progress.counts
  } else {
    @count_up_to(edit reader, batch, span.start)
  }

  if span == batch.span and @bundle_sizes.get(portion.batch) is some(sizes) {
    return (starts, sizes)
  }

  var ends = starts
  @find_scales(edit reader, folder, span)
  @count_by_lifetime(span, reader.scales, edit reader.backlog, edit ends)
  reader.progress = Progress { end: span.end, counts: ends }
  (starts, ends)
}

fn Disk.count_up_to(self, edit reader: Reader, batch: Batch, end: Size) -> ByLifetime {
  span = Span { ..batch.span, end }
  var counts = [Usage {}; lifetimes]
  @find_scales(edit reader, batch.folder, span)
  @count_by_lifetime(span, reader.scales, edit reader.backlog, edit counts)
  counts
}

// A span that goes past the folder's own files has to start where the folder does.
fn Disk.find_scales(self, edit reader: Reader, folder: Folder, span: Span) {
  if span.end <= folder.first_name + folder.files {
    reader.set_scales(span, folder.topic.scale)
  } else {
    _ = @trace_shape(edit reader, folder, heeds_locks: false, sets_scales: true)
  }
}

// Names that have files still to be counted. Each has its distance from `base` in its top 16 bits,
// its scale in the next 8, and then a bit for each of those files' first days.
data Backlog {
  base: Size = 0,
  count: BacklogCount = 0,
  names: [u32; backlog_size] = [0; backlog_size],
}

const backlog_size = 2048

type BacklogCount = Int where 0 <= it <= backlog_size

// Counts the files that are at the names in a span of the first snapshot, on any day.
simd fn Disk.count_by_lifetime(
  self,
  span: Span,
  scales: [u8],
  edit backlog: Backlog,
  edit counts: ByLifetime,
) {
  origin = span.origin()
  for base in origin..span.end by backlog_size {
    backlog.base = base
    for first in base..min(base + backlog_size, span.end) by block_size {
      inside = span.mask_at(first)
      block_scales = scales[first - origin..first - origin + block_size]
      unchanged = @count_unchanged(first, inside, block_scales, edit backlog)
      counts[lifetime(0, snapshot_count)].add(unchanged)
    }

    while backlog.count > 0 { @count_next_copies(edit backlog, edit counts) }
  }
}

// Two thirds of the names have one file all week. This counts a block's, and leaves the others for
// later.
inline fn Disk.count_unchanged(
  self,
  first: Size,
  inside: u32,
  scales: [u8],
  edit backlog: Backlog,
) -> Usage {
  require scales.size == block_size

  distance = u16(first - backlog.base)
  products = block_products(~@key, first)
  var names = [u32(0); block_size], changed: u32 = 0
  for row in 0..2 {
    var days = [u32(0); 16]
    for k in 0..16 { days[k] = first_days(low_bits(products[row][k])) }
    for k in 0..16 {
      at = 16 * row + k
      names[at] = (u32(distance) | u32(at)) << 16 | u32(scales[at]) << 8 | days[k]
    }

    changed |= u32(masks.bitmask_x16(k => days[k] != 1)) << (16 * row)
  }

  var sum = SizeSum {}, others: u64 = inside & changed, count = backlog.count
  sum.add(block_sizes(@key, first, scales, inside & ~changed))
  while others != 0 {
    backlog.names[count] = names[masks.first_set_bit(others)]
    others = masks.clear_first_set_bit(others)
    count += 1
  }

  backlog.count = count
  Usage { files: (inside & ~changed).count_ones(), bytes: sum.total() }
}

// Returns a bit for each day that has a new copy.
inline fn first_days(bits: u32) -> u32 {
  pairs = bits & bits >> 16
  pairs & pairs >> 8 & ((1 << snapshot_count) - 1) | 1
}

// Counts the earliest file that's left at each name, and drops the names that have no more.
inline fn Disk.count_next_copies(self, edit backlog: Backlog, edit counts: ByLifetime) {
  (start, one_day) = (state_at(@key, backlog.base), u32(@snapshot_names))
  var sizes = [u32(0); 16], indexes = [u32(0); 16], left = 0
  for at in 0..backlog.count by 16 {
    for k in 0..16 {
      name = backlog.names[at + k]
      days = name | 1 << snapshot_count
      first_day = days.trailing_zeros() & 7
      end_day = (days & (days -% 1)).trailing_zeros() & 7
      distance = u64(name >> 16) + u64(first_day) * u64(one_day)
      sizes[k] = size_from(product_of(start +% distance *% golden), u8.wrap(name >> 8))
      indexes[k] = u32(lifetime(first_day, end_day))
    }

    for k in 0..min(backlog.count - at, 16) {
      counts[indexes[k]].add(Usage { files: 1, bytes: sizes[k] })
      rest = u32(masks.clear_first_set_bit(backlog.names[at + k]))
      backlog.names[left] = rest
      left += Int(rest & 255 != 0)
    }
  }

  backlog.count = left
}
