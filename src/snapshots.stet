// Reads the names in the backups, a block at a time. `Disk.backup_file` is the plain version.
//
// A snapshot is divided into batches. Each is an outermost small folder, or a slice of a large
// one's own files, so every snapshot is divided in the same way. A bundle is those of a batch's
// files that have the same lifetime.
part of made_up

// The day that a file was copied, times 8, plus the number of days that it was kept.
const lifetimes = 8 * snapshot_count

// `seen` counts the batch's files before the name `next`, by their lifetimes.
data Progress {
  batch: Span = Span { start: 0, end: 0 },
  next: Size = 0,
  seen: [Usage; lifetimes] = [Usage {}; lifetimes],
}

// Makes `number` the next name to read. Unless it already is, or it starts a batch, that means
// counting the earlier part of its batch, which overwrites the reader's scales.
fn Disk.move_to(self, edit reader: Reader, number: Size) {
  if reader.progress.next == number and number < reader.progress.batch.end { return }
  (folder, batch) = @batch_with(number)
  reader.progress = Progress { batch, next: number }
  if number == batch.start { return }

  earlier = Span { start: batch.start, end: number }
  if number <= folder.first_name + folder.files {
    reader.set_scales(earlier, folder.topic.scale)
  } else {
    _ = @trace_shape(edit reader, folder, heeds_locks: false)
  }

  reader.progress.seen = @count_by_lifetime(earlier, reader.scales)
}

fn Disk.batch_with(self, number: Size) -> (Folder, Span) {
  var folder = @fixed[@fixed.size - snapshot_count + @day_of(number)].folder
  while folder.names > @batch {
    files_end = folder.first_name + folder.files
    if number < files_end {
      start = number - (number - folder.first_name) % @batch
      return (folder, Span { start, end: min(start + @batch, files_end) })
    }

    var slot = folder.subfolders - 1
    while @subfolder(folder, slot).first_name > number { slot -= 1 }
    folder = @subfolder(folder, slot)
  }

  (folder, folder.span())
}

fn Disk.day_of(self, number: Size) -> Day { (number - @backups_start) / @snapshot_names }

type Day = Int where 0 <= it < snapshot_count

// Reads on to `end`, which has to be in the same batch.
fn Disk.read_snapshot(self, edit reader: Reader, end: Size, edit tally: Tally) {
  edit progress = reader.progress
  counts = @count_by_lifetime(Span { start: progress.next, end }, reader.scales)
  progress.next = end

  // These identities come after those of all the files.
  first_identity = @names + (progress.batch.start - @backups_start) % @snapshot_names * lifetimes
  for lifetime, files in counts {
    if files.files == 0 { continue }
    start = progress.seen[lifetime]
    progress.seen[lifetime].add(files)
    links = u16(lifetime % 8)
    if links == 1 {
      tally.add_unshared(backup_account, files)
    } else {
      bundle = Bundle { identity: u64(first_identity + lifetime), links, owner: backup_account }
      tally.add_sighting(bundle, start, progress.seen[lifetime])
    }
  }
}

// A batch has at most 2^17 files of less than 2^32 bytes, so an eighth of one can be counted in the
// bits above its bytes.
const count_shift = 48

simd fn Disk.count_by_lifetime(self, span: Span, scales: [u8]) -> [Usage; lifetimes] {
  require span.end - span.start <= max_batch

  (origin, day) = (span.origin(), @day_of(span.start))
  one_day = u64(@snapshot_names) *% golden

  // Names take turns at eight sums, so that an addition seldom waits for the one before. Those that
  // are outside the span go to a lifetime of no days.
  var sums = [[u64(0); 8]; 64]
  for first in origin..span.end by 16 {
    on_first_day = first - day * @snapshot_names
    change_states = states_from(~@key, on_first_day)
    size_states = states_from(@key, on_first_day)
    inside = u32.wrap(bit_range(span.start - first, span.end - first))
    row_scales = scales[first - origin..first - origin + 16]
    var sizes = [u32(0); 16], row_lifetimes = [u32(0); 16]
    for k in 0..16 {
      half_mixed = half_scramble(change_states[k])
      bits = u32.wrap(half_mixed ^ (half_mixed >> 31))
      pairs = bits & bits >> 16
      changes = pairs & pairs >> 8 | 1 | 1 << snapshot_count
      first_day = u32(31 - (changes & ((u32(2) << day) - 1) | 1).leading_zeros())
      end_day = u32((changes & ~((u32(2) << day) - 1)).trailing_zeros())
      sizes[k] = size_from(size_states[k] +% u64(first_day) *% one_day, row_scales[k])
      row_lifetimes[k] = if inside & u32(1) << k != 0 { 7 * first_day + end_day } else { 0 }
    }

    for k in 0..16 {
      edit sum = sums[row_lifetimes[k]][k % 8]
      sum += u64(sizes[k]) | 1 << count_shift
    }
  }

  var counts = [Usage {}; lifetimes]
  for first_day in 0..=day {
    for lifetime in 7 * first_day + day + 1..=7 * first_day + snapshot_count {
      for sum in sums[lifetime] {
        counts[lifetime].add(Usage {
          files: Int(sum >> count_shift),
          bytes: Int(sum % (1 << count_shift)),
        })
      }
    }
  }

  counts
}
