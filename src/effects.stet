// Adds up what a plan does to the shared files in one shard. `rules.has_effect` is the plain
// version.
import ./fates { Fate }
import ./outline { Outline }
import ./rules { BundledFile, Effect, Figure, Unit, amount, describe, due, fate_of, has_effect }
import ./runs { Ledger }
import ./tally { Located, Usage }

// The still-used files that have a name left in one holder, and those that have none elsewhere.
pub data Hold { all: Usage = Usage {}, alone: Usage = Usage {} }

pub data Effects {
  freed_by_step: List<Usage>,
  freed_by_owner: List<Usage>,
  still_used: Usage = Usage {},
  unknown: Usage = Usage {},
  by_holder: Map<u32, Hold> = Map(),
  held_unseen: Usage = Usage {},
}

pub spec fn Effects.usage(self, effect: Effect) -> Usage {
  match effect {
    :freed_by(step) => @freed_by_step.get(step) else Usage {}
    :freed_for(owner) => @freed_by_owner.get(owner) else Usage {}
    :still_used => @still_used
    :unknown => @unknown
    :held_by(holder) => hold_of(@by_holder, holder).all
    :alone_in(holder) => hold_of(@by_holder, holder).alone
    :held_unseen => @held_unseen
  }
}

pub spec fn hold_of(by_holder: Map<u32, Hold>, holder: u32) -> Hold {
  by_holder.get(holder) else Hold {}
}

// Each file that was seen counts once for each effect that it has, and for no other.
pub spec fn Effects.are_due(self, seen: [Located], parents: [u32], fates: List<Fate>) -> Bool {
  opaque
  every files: List<BundledFile>, effect: Effect, unit: Unit {
    if describe(seen, files) {
      amount(@usage(effect), unit) == due(:planned(effect, unit, fates), parents, files, seen)
    }
  }
}

pub fn Effects.empty(steps: Size, owners: Size) -> Effects {
  claim every effect: Effect { result.usage(effect) == Usage {} }

  Effects {
    freed_by_step: List.filled(steps, Usage {}),
    freed_by_owner: List.filled(owners, Usage {}),
  }
}

pub fn Effects.new(
  seen: [Located],
  outline: Outline,
  fates: [Fate],
  steps: Size,
  owners: Size,
) -> Effects {
  claim result.are_due(seen, outline.parents, fates)

  var ledger = PlanLedger { fates, effects: Effects.empty(steps, owners) }
  runs.enter_all(edit ledger, seen, outline)
  take ledger.effects
}

pub fn Effects.add(edit self, more: Effects) {
  claim every effect: Effect, unit: Unit {
    amount(@usage(effect), unit)
      == amount((old self).usage(effect), unit) + amount(more.usage(effect), unit)
  }

  add_each(edit @freed_by_step, more.freed_by_step)
  add_each(edit @freed_by_owner, more.freed_by_owner)
  @still_used.add(more.still_used)
  @unknown.add(more.unknown)
  merge_holds(edit @by_holder, more.by_holder)
  @held_unseen.add(more.held_unseen)
}

fn add_each(edit totals: [Usage], more: [Usage]) {
  require more.size == totals.size
  claim every at, total in totals { is_sum(total, (old totals)[at], more[at]) }

  for at, usage in more { totals[at].add(usage) }
}

fn merge_holds(edit by_holder: Map<u32, Hold>, more: Map<u32, Hold>) {
  claim every holder: u32 {
    hold_of(by_holder, holder).is_sum_of(hold_of(old by_holder, holder), hold_of(more, holder))
  }

  for holder, extra in more {
    invariant every other: u32 {
      added = if _rest.has(other) { Hold {} } else { hold_of(more, other) }
      hold_of(by_holder, other).is_sum_of(hold_of(old by_holder, other), added)
    }

    add_hold(edit by_holder, holder, extra)
  }
}

fn add_hold(edit by_holder: Map<u32, Hold>, holder: u32, more: Hold) {
  edit hold = by_holder.get_or_insert(holder, Hold {})
  hold.all.add(more.all)
  hold.alone.add(more.alone)
}

type PlanLedger { fates: [Fate], effects: Effects }

PlanLedger is Ledger {
  spec fn owner_count(self) -> Int { @effects.freed_by_owner.size }

  spec fn keeps(self, figure: Figure) -> Bool {
    figure is :planned(_, _, fates) and fates == @fates
  }

  spec fn entered(self, figure: Figure, _parents: [u32]) -> Int {
    if figure is :planned(effect, unit, _) { amount(@effects.usage(effect), unit) } else { 0 }
  }

  inline fn enter(edit self, run: Usage, covering: [Located], _outline: Outline) {
    @effects.add_run(run, covering, @fates)
  }
}

// Adds files that each have all of these names.
fn Effects.add_run(edit self, run: Usage, names: [Located], fates: [Fate]) {
  claim names.size > 0, @freed_by_owner.size == old @freed_by_owner.size
  claim every effect: Effect, unit: Unit {
    amount(@usage(effect), unit)
      == amount((old self).usage(effect), unit)
        + if has_effect(effect, fates, names[0].sighting.bundle, names) {
          amount(run, unit)
        } else {
          0
        }
  }

  bundle = names[0].sighting.bundle
  step = last_step(names, fates) else return
  is_all_seen = names.size == bundle.links
  if names.any(name => fates[name.folder] is :stays(_)) {
    @still_used.add(run)
    add_holds(edit @by_holder, run, names, fates, is_all_seen)
    if not is_all_seen { @held_unseen.add(run) }
  } else if is_all_seen {
    @freed_by_step[step].add(run)
    @freed_by_owner[bundle.owner].add(run)
  } else {
    @unknown.add(run)
  }
}

// Returns the last step that removes one of the names, if any does.
fn last_step(names: [Located], fates: [Fate]) -> u32? {
  claim is_last_step(result, names, fates)

  var last: u32? = none
  for name in names {
    if fates[name.folder] is :removed(step) { last = max(step, last else step) }
  }

  last
}

fn add_holds(
  edit by_holder: Map<u32, Hold>,
  run: Usage,
  names: [Located],
  fates: [Fate],
  is_all_seen: Bool,
) {
  claim every holder: u32 {
    added = hold_due(holder, run, names, names.size, fates, is_all_seen)
    hold_of(by_holder, holder).is_sum_of(hold_of(old by_holder, holder), added)
  }

  for at, name in names {
    invariant every other: u32 {
      added = hold_due(other, run, names, at, fates, is_all_seen)
      hold_of(by_holder, other).is_sum_of(hold_of(old by_holder, other), added)
    }

    fate = fates[name.folder]
    :stays(holder) = fate else continue
    if names[..at].any(earlier => fates[earlier.folder] == fate) { continue }

    is_alone = is_all_seen
      and not names.any(other => fates[other.folder] is :stays(elsewhere) and elsewhere != holder)
    add_hold(edit by_holder, holder, Hold {
      all: run,
      alone: if is_alone { run } else { Usage {} },
    })
  }
}

// The rest of this file is for proofs.

spec fn is_sum(total: Usage, one: Usage, other: Usage) -> Bool {
  total.files == one.files + other.files and total.bytes == one.bytes + other.bytes
}

spec fn Hold.is_sum_of(self, one: Hold, other: Hold) -> Bool {
  is_sum(@all, one.all, other.all) and is_sum(@alone, one.alone, other.alone)
}

spec fn is_last_step(last: u32?, names: [Located], fates: [Fate]) -> Bool {
  (every name in names { name.folder < fates.size })
    and (if last is some(step) {
      any name in names { fate_of(name, fates) == :removed(step) }
    })
    and every name in names {
      if fate_of(name, fates) is :removed(other) { last is some(step) and other <= step }
    }
}

// What a holder has of a run, once the first `done` of its names have been looked at.
spec fn hold_due(
  holder: u32,
  run: Usage,
  names: [Located],
  done: Int,
  fates: [Fate],
  is_all_seen: Bool,
) -> Hold {
  is_held = any at in 0..min(done, names.size) { fate_of(names[at], fates) == :stays(holder) }
  is_alone = is_all_seen and every name in names {
    if fate_of(name, fates) is :stays(other) { other == holder }
  }

  if is_held {
    Hold { all: run, alone: if is_alone { run } else { Usage {} } }
  } else {
    Hold {}
  }
}
