// What one job has made of the files that it's read. A survey and a plan add up the same kinds of
// figures.
import ./rules { Unit, amount }
import ./shards { Unsorted }
import ./tree { File, Owner }

pub data Usage { files: Int = 0, bytes: Int = 0 }

pub fn Usage.add(edit self, more: Usage) {
  @files += more.files
  @bytes += more.bytes
}

pub fn Usage.minus(self, part: Usage) -> Usage {
  Usage { files: @files - part.files, bytes: @bytes - part.bytes }
}

// Each file that was seen is in just one of these, for just one owner.
pub data OwnerTotals { unshared: Usage = Usage {}, shared: Usage = Usage {} }

pub fn OwnerTotals.add(edit self, more: OwnerTotals) {
  @unshared.add(more.unshared)
  @shared.add(more.shared)
}

pub fn OwnerTotals.total(self) -> Usage {
  Usage { files: @unshared.files + @shared.files, bytes: @unshared.bytes + @shared.bytes }
}

pub spec fn total_of(by_owner: [OwnerTotals], unit: Unit) -> Int {
  by_owner.sum(has => amount(has.unshared, unit) + amount(has.shared, unit))
}

pub spec fn owned_by(by_owner: [OwnerTotals], owner: Int, is_shared: Bool, unit: Unit) -> Int {
  has = by_owner.get(owner) else return 0
  amount(if is_shared { has.shared } else { has.unshared }, unit)
}

pub fn sum_of_owners(by_owner: [OwnerTotals]) -> Usage {
  claim every unit: Unit { amount(result, unit) == total_of(by_owner, unit) }

  var total = Usage {}
  for owner in by_owner { total.add(owner.total()) }
  total
}

pub fn add_owner_totals(edit by_owner: [OwnerTotals], more: [OwnerTotals]) {
  require more.size == by_owner.size
  claim every unit: Unit {
    total_of(by_owner, unit) == total_of(old by_owner, unit) + total_of(more, unit)
  }

  claim every owner: Int, is_shared: Bool, unit: Unit {
    owned_by(by_owner, owner, is_shared, unit)
      == owned_by(old by_owner, owner, is_shared, unit) + owned_by(more, owner, is_shared, unit)
  }

  for at, has in more {
    invariant every unit: Unit {
      total_of(by_owner, unit) == total_of(old by_owner, unit) + total_of(more[..at], unit)
    }

    by_owner[at].add(has)
  }
}

// A row of shared files that were linked together, such as an album, so that they have the same
// owner and number of names. It may be just one file. A file is always sighted as part of the same
// bundle, and no other bundle has its identity.
pub data Bundle { identity: u64, links: u16, owner: Owner }

// One name for each of a run of a bundle's files. `start` counts the bundle's files before the run,
// and `end` counts those and the run. `visit` is a position in the visits of the job that saw it.
pub data Sighting { bundle: Bundle, start: Usage, end: Usage, visit: u32 }

// A sighting, and the number of the folder that it counts for, which is only known after the walk.
pub data Located { sighting: Sighting, folder: u32 }

// `freeable` leaves out the files that were sighted, since those are settled after the walk.
pub data Sums { names: Int = 0, apparent: Int = 0, freeable: Int = 0 }

// A visit reads files that all count for one folder. `sums` is for the visit that's under way.
pub data Tally {
  visit: u32 = 0,
  sums: Sums = Sums {},
  sightings: Unsorted = Unsorted.new(),
  by_owner: List<OwnerTotals>,
}

pub spec fn Tally.unshared(self, owner: Int, unit: Unit) -> Int {
  if @by_owner.get(owner) is some(has) { amount(has.unshared, unit) } else { 0 }
}

pub spec fn Tally.has_same_unshared(self, other: Tally) -> Bool {
  every owner: Int, unit: Unit { @unshared(owner, unit) == other.unshared(owner, unit) }
}

pub fn Tally.new(owners: Size) -> Tally { Tally { by_owner: List.filled(owners, OwnerTotals {}) } }

// The files count once for their owner and for nobody else, and the visit's folder frees them. They
// count as apparent once for each of their `links` names.
pub spec fn Tally.has_counted(
  self,
  before: Tally,
  owner: Owner,
  files: OwnerTotals,
  links: Int,
) -> Bool {
  bytes = files.unshared.bytes + files.shared.bytes
  @sums.freeable == before.sums.freeable + bytes
    and @sums.apparent == before.sums.apparent + links * bytes
    and @sums.names == before.sums.names + links * (files.unshared.files + files.shared.files)
    and @sightings == before.sightings
    and owner < @by_owner.size
    and @by_owner.size == before.by_owner.size
    and every anyone, has in @by_owner {
      had = before.by_owner[anyone]
      if anyone != owner {
        has == had
      } else {
        every unit: Unit {
          amount(has.unshared, unit) == amount(had.unshared, unit) + amount(files.unshared, unit)
            and amount(has.shared, unit) == amount(had.shared, unit) + amount(files.shared, unit)
        }
      }
    }
}

// The names count now, and the files are left for their shard to count.
pub spec fn Tally.has_sighted(
  self,
  before: Tally,
  bundle: Bundle,
  start: Usage,
  end: Usage,
) -> Bool {
  @sums.names == before.sums.names + end.files - start.files
    and @sums.apparent == before.sums.apparent + end.bytes - start.bytes
    and @sums.freeable == before.sums.freeable
    and @by_owner == before.by_owner
    and is_permutation(
      @sightings.all(),
      before.sightings.all() + [Sighting { bundle, start, end, visit: @visit }],
    )
}

pub fn Tally.end_visit(edit self) -> Sums {
  claim result == old @sums, @sums == Sums {}, @visit == old @visit + 1

  @visit += 1
  replace(edit @sums, Sums {})
}

// Adds files that have one name each.
pub fn Tally.add_unshared(edit self, owner: Owner, files: Usage) {
  claim @has_counted(old self, owner, OwnerTotals { unshared: files }, 1)

  @add_names(files)
  @sums.freeable += files.bytes
  @by_owner[owner].unshared.add(files)
}

// Adds shared files along with all of their names, which this visit reads. They need no settling.
pub fn Tally.add_enclosed(edit self, owner: Owner, files: Usage, links: Int) {
  claim @has_counted(old self, owner, OwnerTotals { shared: files }, links)

  @add_names(Usage { files: links * files.files, bytes: links * files.bytes })
  @sums.freeable += files.bytes
  @by_owner[owner].shared.add(files)
}

pub inline fn Tally.add_sighting(edit self, bundle: Bundle, start: Usage, end: Usage) {
  require start.files < end.files
  claim @has_sighted(old self, bundle, start, end)

  @add_names(end.minus(start))
  @sightings.add(Sighting { bundle, start, end, visit: @visit })
}

// Adds one name of a file. If it's shared, it's a bundle by itself.
pub fn Tally.add_file(edit self, file: File) {
  File { identity, size, links, owner } = file
  usage = Usage { files: 1, bytes: size }
  if links == 1 {
    @add_unshared(owner, usage)
  } else {
    @add_sighting(Bundle { identity, links, owner }, Usage {}, usage)
  }
}

fn Tally.add_names(edit self, names: Usage) {
  @sums.names += names.files
  @sums.apparent += names.bytes
}
