// What the shared files should come to, worked out one file at a time. Only claims use this.
//
// A walk never has a list of those files, only sightings of runs of them. So its claims are about
// every list of files that the sightings `describe`.
import ./fates { Fate }
import ./outline { holds }
import ./tally { Bundle, Located, Usage }

// No real list is longer than this, but one in a claim can be any size. So a claim has to rule that
// out before it treats such a list as a real one, as it does by putting it in a Figure.
pub const max_list_size = 1 << 48

// `position` is how many of the bundle's files come before this one.
pub data BundledFile { bundle: Bundle, position: Size, size: Size }

pub type Unit = files | bytes

pub spec fn amount(usage: Usage, unit: Unit) -> Int {
  match unit {
    :files => usage.files
    :bytes => usage.bytes
  }
}

pub type Figure =
  | total(Unit)
  | owned(owner: Int, Unit)
  | freeable(folder: Int)
  | partly_seen(Unit)
  | planned(Effect, Unit, fates: List<Fate>)

// What a plan may do to a file.
pub type Effect =
  | freed_by(step: u32)
  | freed_for(owner: Int)
  | still_used
  | unknown
  | held_by(holder: u32)
  | alone_in(holder: u32)
  | held_unseen

pub spec fn Figure.is_in_report(self) -> Bool { self is not :planned(_, _, _) }

pub spec fn Figure.unit(self) -> Unit {
  match self {
    :total(unit) | :owned(_, unit) | :partly_seen(unit) | :planned(_, unit, _) => unit
    :freeable(_) => :bytes
  }
}

// Whether a file counts for a figure, if these are the names that it was seen under.
pub spec fn counts_for(figure: Figure, parents: [u32], bundle: Bundle, names: [Located]) -> Bool {
  names.size > 0 and match figure {
    :total(_) => true
    :owned(owner, _) => bundle.owner == owner
    :freeable(outer) => names.size == bundle.links
      and every name in names { holds(parents, outer, name.folder) }
    :partly_seen(_) => names.size != bundle.links
    :planned(effect, _, fates) => has_effect(effect, fates, bundle, names)
  }
}

// `fates` has what a plan does in each folder.
pub spec fn has_effect(effect: Effect, fates: [Fate], bundle: Bundle, names: [Located]) -> Bool {
  is_all_seen = names.size == bundle.links
  loses_one = any name in names { fate_of(name, fates) is :removed(_) }
  keeps_one = any name in names { fate_of(name, fates) is :stays(_) }
  loses_one and match effect {
    :freed_by(step) => is_all_seen
      and (any name in names { fate_of(name, fates) == :removed(step) })
      and every name in names { fate_of(name, fates) is :removed(other) and other <= step }
    :freed_for(owner) => is_all_seen and not keeps_one and bundle.owner == owner
    :still_used => keeps_one
    :unknown => not is_all_seen and not keeps_one
    :held_by(holder) => any name in names { fate_of(name, fates) == :stays(holder) }
    :alone_in(holder) => is_all_seen and keeps_one and every name in names {
      if fate_of(name, fates) is :stays(other) { other == holder }
    }
    :held_unseen => keeps_one and not is_all_seen
  }
}

pub spec fn fate_of(name: Located, fates: [Fate]) -> Fate {
  fates.get(name.folder) else :stays(name.folder)
}

// Each file that counts for the figure does so once, however many names it has.
pub spec fn due(figure: Figure, parents: [u32], files: [BundledFile], seen: [Located]) -> Int {
  files.sum(file => due_for(figure, parents, file, seen))
}

pub spec fn due_for(figure: Figure, parents: [u32], file: BundledFile, seen: [Located]) -> Int {
  if counts_for(figure, parents, file.bundle, names_of(file, seen)) {
    file.amount(figure.unit())
  } else {
    0
  }
}

pub spec fn BundledFile.amount(self, unit: Unit) -> Int {
  match unit {
    :files => 1
    :bytes => @size
  }
}

pub spec fn names_of(file: BundledFile, seen: [Located]) -> [Located] {
  seen.filter(name => {
    file.is_in(name.sighting.bundle.identity, name.sighting.start.files, name.sighting.end.files)
  })
}

pub spec fn BundledFile.is_in(self, identity: u64, start: Int, end: Int) -> Bool {
  @bundle.identity == identity and start <= @position < end
}

// The sightings tell the truth about these files. A Tree owes that, as `Sighting` says.
pub spec fn describe(seen: [Located], files: [BundledFile]) -> Bool {
  every name in seen { describes(name, files) }
}

pub spec fn describes(name: Located, files: [BundledFile]) -> Bool {
  bundle = name.sighting.bundle
  name.sighting.start.files < name.sighting.end.files
    and is_cut(name.sighting.start, bundle.identity, files)
    and is_cut(name.sighting.end, bundle.identity, files)
    and every file in files {
      if file.bundle.identity == bundle.identity { file.bundle == bundle }
    }
}

// `cut` is exactly the first so many files of a bundle.
pub spec fn is_cut(cut: Usage, identity: u64, files: [BundledFile]) -> Bool {
  cut.files == amount_in(:files, identity, 0, cut.files, files)
    and cut.bytes == amount_in(:bytes, identity, 0, cut.files, files)
}

pub spec fn amount_in(
  unit: Unit,
  identity: u64,
  start: Int,
  end: Int,
  files: [BundledFile],
) -> Int {
  claim result >= 0

  files.sum(file => if file.is_in(identity, start, end) { file.amount(unit) } else { 0 })
}

// The order that names were seen in changes no figure.
pub proof fn order_changes_nothing(
  figure: Figure,
  parents: [u32],
  files: [BundledFile],
  seen: [Located],
  shuffled: [Located],
) {
  require is_permutation(seen, shuffled)
  claim due(figure, parents, files, seen) == due(figure, parents, files, shuffled)

  prove every file in files {
    due_for(figure, parents, file, seen) == due_for(figure, parents, file, shuffled)
  } by {
    prove is_permutation(names_of(file, seen), names_of(file, shuffled))
  }
}

// Sightings of different bundles can be settled apart.
pub proof fn bundles_add_up(
  figure: Figure,
  parents: [u32],
  files: [BundledFile],
  seen: [Located],
  more: [Located],
) {
  require every name in seen {
    every other in more {
      name.sighting.bundle.identity != other.sighting.bundle.identity
    }
  }

  claim due(figure, parents, files, seen + more)
    == due(figure, parents, files, seen) + due(figure, parents, files, more)
}

// A folder is never said to free a file that would outlast it, by a name that's elsewhere or that
// wasn't seen.
pub proof fn no_space_is_falsely_promised(
  outer: Size,
  parents: [u32],
  file: BundledFile,
  seen: [Located],
) {
  require names_of(file, seen).count(name => holds(parents, outer, name.folder)) < file.bundle.links
  claim due_for(:freeable(outer), parents, file, seen) == 0
}
