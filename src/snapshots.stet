// Reads the names in the backups, a block at a time. `Disk.backup_file` is the plain version.
//
// A snapshot is divided into batches. Each is an outermost small folder, or a slice of a large
// one's own files, so every snapshot is divided in the same way. A bundle is those of a batch's
// files that have the same lifetime.
part of made_up

// The day that a file was copied, times 8, plus the first day that no longer had it.
const lifetimes = 8 * snapshot_count

// `seen` counts the batch's files before the name `next`, by their lifetimes.
data Progress {
  batch: Span = Span { start: 0, end: 0 },
  next: Size = 0,
  seen: [Usage; lifetimes] = [Usage {}; lifetimes],
}

// Makes `number` the next name to read. Unless it already is, or it starts a batch, that means
// counting the earlier part of its batch, which overwrites the reader's scales.
fn Disk.move_to(self, edit reader: Reader, number: Size) {
  if reader.progress.next == number and number < reader.progress.batch.end { return }
  (folder, batch) = @batch_with(number)
  reader.progress = Progress { batch, next: number }
  if number == batch.start { return }

  earlier = Span { start: batch.start, end: number }
  if number <= folder.first_name + folder.files {
    reader.set_scales(earlier, folder.topic.scale)
  } else {
    _ = @trace_shape(edit reader, folder, heeds_locks: false)
  }

  reader.progress.seen = @count_by_lifetime(earlier, reader.scales)
}

fn Disk.batch_with(self, number: Size) -> (Folder, Span) {
  var folder = @fixed[@fixed.size - snapshot_count + @day_of(number)].folder
  while folder.names > @batch {
    files_end = folder.first_name + folder.files
    if number < files_end {
      start = number - (number - folder.first_name) % @batch
      return (folder, Span { start, end: min(start + @batch, files_end) })
    }

    var slot = folder.subfolders - 1
    while @subfolder(folder, slot).first_name > number { slot -= 1 }
    folder = @subfolder(folder, slot)
  }

  (folder, folder.span())
}

fn Disk.day_of(self, number: Size) -> Day { (number - @backups_start) / @snapshot_names }

type Day = Int where 0 <= it < snapshot_count

// Reads on to `end`, which has to be in the same batch.
fn Disk.read_snapshot(self, edit reader: Reader, end: Size, edit tally: Tally) {
  edit progress = reader.progress
  counts = @count_by_lifetime(Span { start: progress.next, end }, reader.scales)
  progress.next = end

  // These identities come after those of all the files.
  first_identity = @names + (progress.batch.start - @backups_start) % @snapshot_names * lifetimes
  for lifetime, files in counts {
    if files.files == 0 { continue }
    start = progress.seen[lifetime]
    progress.seen[lifetime].add(files)
    links = u16(lifetime % 8 - lifetime / 8)
    if links == 1 {
      tally.add_unshared(backup_account, files)
    } else {
      bundle = Bundle { identity: u64(first_identity + lifetime), links, owner: backup_account }
      tally.add_sighting(bundle, start, progress.seen[lifetime])
    }
  }
}

// A batch has at most 2^17 files of less than 2^32 bytes, so an eighth of one can be counted in the
// bits above its bytes.
const count_shift = 48

const pass_size = 256

type SumIndex = u32 where it < 64 * 8

simd fn Disk.count_by_lifetime(self, span: Span, scales: [u8]) -> [Usage; lifetimes] {
  require span.end - span.start <= max_batch

  (origin, day) = (span.origin(), @day_of(span.start))
  var day_steps = [u64(0); 8]
  for k in 0..8 { day_steps[k] = u64(k) *% u64(@snapshot_names) *% golden }

  // Names take turns at eight sums for each lifetime, so that an addition seldom waits for the one
  // before. The work is done in separate passes for the same reason.
  var sums = [u64(0); 64 * 8]
  var picks = [SumIndex(0); pass_size], states = [u64(0); pass_size], terms = [u64(0); pass_size]
  for base in origin..span.end by pass_size {
    count = min(span.end - base, pass_size)
    for block in 0..count.ceil_div(block_size) {
      at = block * block_size
      on_first_day = base + at - day * @snapshot_names
      (change_start, size_start) = (state_at(~@key, on_first_day), state_at(@key, on_first_day))
      products = block_products(k => change_start +% u64(k) *% golden)
      for row in 0..2 {
        var first_days = [u32(0); 16]
        for k in 0..16 {
          (first_day, end_day) = lifetime_from(low_bits(products[row][k]), day)
          first_days[k] = first_day
          picks[at + 16 * row + k] = first_day << 6 | end_day << 3 | u32(k % 8)
        }

        for k in 0..16 {
          states[at + 16 * row + k] =
            size_start +% u64(16 * row + k) *% golden +% day_steps[first_days[k] & 7]
        }
      }
    }

    for block in 0..count.ceil_div(block_size) {
      at = block * block_size
      block_scales = scales[base - origin + at..base - origin + at + block_size]
      products = block_products(k => states[at + k])
      for row in 0..2 {
        var sizes = [u32(0); 16]
        for k in 0..16 {
          sizes[k] = size_from(products[row][k], block_scales[16 * row + k])
        }

        for k in 0..16 { terms[at + 16 * row + k] = u64(sizes[k]) | 1 << count_shift }
      }
    }

    for at in max(span.start - base, 0)..count { sums[picks[at]] += terms[at] }
  }

  var counts = [Usage {}; lifetimes]
  for first_day in 0..=day {
    for lifetime in 8 * first_day + day + 1..=8 * first_day + snapshot_count {
      for sum in sums.chunk(lifetime, 8) {
        counts[lifetime].add(Usage {
          files: Int(sum >> count_shift),
          bytes: Int(sum % (1 << count_shift)),
        })
      }
    }
  }

  counts
}

// Returns the last day up to `day` that has a new copy of a file, and the first after it.
inline fn lifetime_from(bits: u32, day: Day) -> (u32, u32) {
  pairs = bits & bits >> 16
  changes = pairs & pairs >> 8
  so_far = (u32(2) << day) - 1
  first_day = 31 - (changes & so_far | 1).leading_zeros()
  (u32(first_day), u32((changes & ~so_far | 1 << snapshot_count).trailing_zeros()))
}
