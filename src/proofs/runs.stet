// Why settling a run of files at once gives what each of them is due.
part of runs

// They're all sightings of one bundle.
spec fn is_group(group: [Located], identity: u64) -> Bool {
  every name in group { name.sighting.bundle.identity == identity }
}

// What's due for the files that come before `end` in their bundles.
spec fn due_before(
  end: Int,
  figure: Figure,
  parents: [u32],
  files: [BundledFile],
  group: [Located],
) -> Int {
  opaque
  files.sum(file => if file.position < end { due_for(figure, parents, file, group) } else { 0 })
}

spec fn adds_up_to<L: Ledger>(
  end: Int,
  before: L,
  after: L,
  parents: [u32],
  group: [Located],
) -> Bool {
  every files: List<BundledFile>, figure: Figure {
    if before.keeps(figure) and describe(group, files) {
      after.entered(figure, parents)
        == before.entered(figure, parents) + due_before(end, figure, parents, files, group)
    }
  }
}

spec fn are_runs(group: [Located]) -> Bool {
  every name in group { 0 <= name.sighting.start.files < name.sighting.end.files }
}

// The first `next` sightings have started by this position, and `covering` is those that go on.
spec fn is_swept(group: [Located], next: Int, position: Int, covering: [Located]) -> Bool {
  0 <= next <= group.size
    and (every i in 0..next { group[i].sighting.start.files <= position })
    and (every i in next..group.size { position <= group[i].sighting.start.files })
    and covering == group[..next].filter(name => name.sighting.end.files > position)
}

spec fn is_next_cut(cut: Usage, covering: [Located], later: [Located]) -> Bool {
  (every name in covering { cut.files <= name.sighting.end.files })
    and (later.is_empty() or cut.files <= later[0].sighting.start.files)
    and ((later.size > 0 and cut == later[0].sighting.start)
      or any name in covering { cut == name.sighting.end })
}

proof fn a_sweep_finds_a_run(
  group: [Located],
  next: Int,
  start: Int,
  end: Usage,
  covering: [Located],
) {
  require are_runs(group)
  require is_swept(group, next, start, covering) and is_next_cut(end, covering, group[next..])
  require every i in next..group.size {
    start < group[next].sighting.start.files <= group[i].sighting.start.files
  }

  claim covering == covering_at(start, group), is_uncut(start, end.files, group)
  claim any name in group { end == name.sighting.start or end == name.sighting.end }
  claim is_swept(
    group,
    next,
    end.files,
    covering.filter(name => name.sighting.end.files > end.files),
  )

  what_has_ended_stays_ended(group[..next], start, end.files)
}

proof fn what_has_ended_stays_ended(started: [Located], start: Int, end: Int) {
  require start <= end
  claim started
      .filter(name => name.sighting.end.files > start)
      .filter(name => name.sighting.end.files > end)
    == started.filter(name => name.sighting.end.files > end)
}

proof fn an_even_bundle_is_one_run(
  figure: Figure,
  parents: [u32],
  files: [BundledFile],
  group: [Located],
) {
  require group.size > 0

  spec first = group[0].sighting

  require is_group(group, first.bundle.identity), describe(group, files)
  require every name in group {
    name.sighting.start == first.start and name.sighting.end == first.end
  }

  claim due(figure, parents, files, group)
    == if counts_for(figure, parents, first.bundle, group) {
      amount(first.end, figure.unit()) - amount(first.start, figure.unit())
    } else {
      0
    }

  prove covering_at(first.start.files, group) == group
  a_gap_is_due_nothing(0, first.start.files, figure, parents, files, group)
  a_run_gets_its_due(first.start, first.end, first.bundle.identity, figure, parents, files, group)
  all_is_due_at_last(first.end.files, figure, parents, files, group)
}

spec fn covering_at(position: Int, group: [Located]) -> [Located] {
  group.filter(name => name.sighting.start.files <= position < name.sighting.end.files)
}

// No sighting starts or ends between these two positions.
spec fn is_uncut(start: Int, end: Int, group: [Located]) -> Bool {
  start <= end and every name in group {
    not start < name.sighting.start.files < end and not start < name.sighting.end.files < end
  }
}

proof fn amounts_add_up(unit: Unit, identity: u64, start: Int, end: Int, files: [BundledFile]) {
  require 0 <= start <= end
  claim amount_in(unit, identity, 0, start, files) + amount_in(unit, identity, start, end, files)
    == amount_in(unit, identity, 0, end, files)
}

proof fn a_run_counts_together(
  start: Int,
  end: Int,
  bundle: Bundle,
  figure: Figure,
  parents: [u32],
  files: [BundledFile],
  group: [Located],
) {
  require is_group(group, bundle.identity), is_uncut(start, end, group)
  require every file in files {
    if file.bundle.identity == bundle.identity { file.bundle == bundle }
  }

  claim due_before(end, figure, parents, files, group)
      - due_before(start, figure, parents, files, group)
    == if counts_for(figure, parents, bundle, covering_at(start, group)) {
      amount_in(figure.unit(), bundle.identity, start, end, files)
    } else {
      0
    }

  if files.last() is some(file) {
    a_run_counts_together(start, end, bundle, figure, parents, files[..files.size - 1], group)
  }
}

proof fn a_run_gets_its_due(
  start: Usage,
  end: Usage,
  identity: u64,
  figure: Figure,
  parents: [u32],
  files: [BundledFile],
  group: [Located],
) {
  require is_group(group, identity), is_uncut(start.files, end.files, group), describe(group, files)
  require is_cut(start, identity, files), is_cut(end, identity, files)

  spec covering = covering_at(start.files, group)
  claim due_before(end.files, figure, parents, files, group)
      - due_before(start.files, figure, parents, files, group)
    == if covering.size > 0 and counts_for(figure, parents, covering[0].sighting.bundle, covering) {
      amount(end, figure.unit()) - amount(start, figure.unit())
    } else {
      0
    }

  if covering.size > 0 {
    a_run_counts_together(
      start.files,
      end.files,
      covering[0].sighting.bundle,
      figure,
      parents,
      files,
      group,
    )
    amounts_add_up(figure.unit(), identity, start.files, end.files, files)
  } else {
    a_gap_is_due_nothing(start.files, end.files, figure, parents, files, group)
  }
}

proof fn a_gap_is_due_nothing(
  start: Int,
  end: Int,
  figure: Figure,
  parents: [u32],
  files: [BundledFile],
  group: [Located],
) {
  require start <= end
  require every name in group {
    name.sighting.end.files <= start or end <= name.sighting.start.files
  }

  claim due_before(end, figure, parents, files, group)
    == due_before(start, figure, parents, files, group)
}

proof fn all_is_due_at_last(
  end: Int,
  figure: Figure,
  parents: [u32],
  files: [BundledFile],
  group: [Located],
) {
  require every name in group { name.sighting.end.files <= end }
  claim due_before(end, figure, parents, files, group) == due(figure, parents, files, group)
}

spec fn in_bundles(seen: [Located], identities: [Int]) -> [Located] {
  seen.filter(name => identities.has(name.sighting.bundle.identity))
}

proof fn one_more_bundle<L: Ledger>(
  first: L,
  before: L,
  after: L,
  parents: [u32],
  seen: [Located],
  done: [Int],
  identity: Int,
) {
  require not done.has(identity), adds_what_is_due(first, before, parents, in_bundles(seen, done))
  require adds_what_is_due(before, after, parents, in_bundle(seen, identity))
  claim adds_what_is_due(first, after, parents, in_bundles(seen, done + [identity]))

  spec earlier = in_bundles(seen, done)
  spec group = in_bundle(seen, identity)
  spec both = in_bundles(seen, done + [identity])
  prove every files: List<BundledFile>, figure: Figure {
    if first.keeps(figure) and describe(both, files) {
      after.entered(figure, parents)
        == first.entered(figure, parents) + due(figure, parents, files, both)
    }
  } by {
    rules.order_changes_nothing(figure, parents, files, both, earlier + group)
    rules.bundles_add_up(figure, parents, files, earlier, group)
  }
}
