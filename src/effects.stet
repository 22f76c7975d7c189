// Adds up what a plan does to the shared files in one shard. `rules.has_effect` is the plain
// version.
import ./fates { Fate }
import ./outline { Outline }
import ./rules { BundledFile, Effect, Figure, Unit, amount, describe, due, fate_of, has_effect }
import ./runs { Ledger }
import ./settlement { Located }
import ./tally { Usage }

// The still-used files that have a name left in one holder, and those that have none elsewhere.
pub data Hold { all: Usage = Usage {}, alone: Usage = Usage {} }

pub data Effects {
  freed_by_step: List<Usage>,
  freed_by_owner: List<Usage>,
  still_used: Usage = Usage {},
  unknown: Usage = Usage {},
  by_holder: Map<u32, Hold> = Map(),
}

pub spec fn Effects.usage(self, effect: Effect) -> Usage {
  match effect {
    :freed_by(step) => @freed_by_step.get(step) else Usage {}
    :freed_for(owner) => @freed_by_owner.get(owner) else Usage {}
    :still_used => @still_used
    :unknown => @unknown
    :held_by(holder) => (@by_holder.get(holder) else Hold {}).all
    :alone_in(holder) => (@by_holder.get(holder) else Hold {}).alone
  }
}

// Each file that was seen counts once for each effect that it has, and for no other.
pub spec fn Effects.are_due(self, seen: [Located], parents: [u32], fates: List<Fate>) -> Bool {
  every files: List<BundledFile>, effect: Effect, unit: Unit {
    if describe(seen, files) {
      amount(@usage(effect), unit) == due(:planned(effect, unit, fates), parents, files, seen)
    }
  }
}

pub fn Effects.empty(steps: Size, owners: Size) -> Effects {
  claim every effect: Effect { result.usage(effect) == Usage {} }

  Effects {
    freed_by_step: List.filled(steps, Usage {}),
    freed_by_owner: List.filled(owners, Usage {}),
  }
}

pub fn Effects.new(
  seen: [Located],
  outline: Outline,
  fates: [Fate],
  steps: Size,
  owners: Size,
) -> Effects {
  claim result.are_due(seen, outline.parents, fates)

  var ledger = PlanLedger { fates, effects: Effects.empty(steps, owners) }
  runs.enter_all(edit ledger, seen, outline)
  take ledger.effects
}

pub fn Effects.add(edit self, more: Effects) {
  claim every effect: Effect, unit: Unit {
    amount(@usage(effect), unit)
      == amount((old self).usage(effect), unit) + amount(more.usage(effect), unit)
  }

  for step, freed in more.freed_by_step { @freed_by_step[step].add(freed) }
  for owner, freed in more.freed_by_owner { @freed_by_owner[owner].add(freed) }
  @still_used.add(more.still_used)
  @unknown.add(more.unknown)
  for holder, extra in more.by_holder {
    edit hold = @by_holder.get_or_insert(holder, Hold {})
    hold.all.add(extra.all)
    hold.alone.add(extra.alone)
  }
}

type PlanLedger { fates: [Fate], effects: Effects }

PlanLedger is Ledger {
  spec fn owner_count(self) -> Int { @effects.freed_by_owner.size }

  spec fn keeps(self, figure: Figure) -> Bool {
    figure is :planned(_, _, fates) and fates == @fates
  }

  spec fn entered(self, figure: Figure, _parents: [u32]) -> Int {
    if figure is :planned(effect, unit, _) { amount(@effects.usage(effect), unit) } else { 0 }
  }

  inline fn enter(edit self, run: Usage, covering: [Located], _outline: Outline) {
    @effects.add_run(run, covering, @fates)
  }
}

// Adds files that each have all of these names.
fn Effects.add_run(edit self, run: Usage, names: [Located], fates: [Fate]) {
  claim names.size > 0, @freed_by_owner.size == old @freed_by_owner.size
  claim every effect: Effect, unit: Unit {
    amount(@usage(effect), unit)
      == amount((old self).usage(effect), unit)
        + if has_effect(effect, fates, names[0].sighting.bundle, names) {
          amount(run, unit)
        } else {
          0
        }
  }

  bundle = names[0].sighting.bundle
  step = last_step(names, fates) else return
  is_all_seen = names.size == bundle.links
  if names.any(name => fates[name.folder] is :stays(_)) {
    @still_used.add(run)
    add_holds(edit @by_holder, run, names, fates, is_all_seen)
  } else if is_all_seen {
    @freed_by_step[step].add(run)
    @freed_by_owner[bundle.owner].add(run)
  } else {
    @unknown.add(run)
  }
}

// Returns the last step that removes one of the names, if any does.
fn last_step(names: [Located], fates: [Fate]) -> u32? {
  var last: u32? = none
  for name in names {
    if fates[name.folder] is :removed(step) { last = max(step, last else step) }
  }

  last
}

fn add_holds(
  edit by_holder: Map<u32, Hold>,
  run: Usage,
  names: [Located],
  fates: [Fate],
  is_all_seen: Bool,
) {
  for at, name in names {
    fate = fates[name.folder]
    :stays(holder) = fate else continue
    if names[..at].any(earlier => fates[earlier.folder] == fate) { continue }

    edit hold = by_holder.get_or_insert(holder, Hold {})
    hold.all.add(run)
    if is_all_seen
        and names.all(other => fates[other.folder] is :removed(_) or fates[other.folder] == fate) {
      hold.alone.add(run)
    }
  }
}
