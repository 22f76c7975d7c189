// What a volunteer may rely on a plan to say of any one file, whose seen names are `names`. These
// follow from `rules.has_effect` and `Choice.gives`, which the code is proved to keep to.
import ./fates { Choice, Fate, is_holder, level_of }
import ./outline { holds }
import ./rules { Effect, counts_for, fate_of, has_effect }
import ./tally { Bundle, Located }

// A plan's folders in an outline, and the fates that they give.
pub spec data Chosen { choice: Choice, parents: List<u32>, fates: List<Fate> }

spec fn Chosen.covers(self, names: [Located]) -> Bool {
  names.size > 0
    and every name in names { @choice.gives(@parents, name.folder, fate_of(name, @fates)) }
}

spec fn Chosen.removes(self, name: Located) -> Bool {
  (any deleted in @choice.deleted { holds(@parents, deleted, name.folder) })
    and every kept in @choice.kept { not holds(@parents, kept, name.folder) }
}

// So nothing is freed that has a name in a kept folder, or one that wasn't seen.
pub proof fn it_is_freed_just_if_all_its_names_go(
  chosen: Chosen,
  bundle: Bundle,
  names: [Located],
) {
  require chosen.covers(names)

  spec all_go = names.size == bundle.links and every name in names { chosen.removes(name) }
  claim every owner: Int {
    has_effect(:freed_for(owner), chosen.fates, bundle, names) == (all_go and owner == bundle.owner)
  }

  claim (any step: u32 { has_effect(:freed_by(step), chosen.fates, bundle, names) }) == all_go

  fates_follow_the_paths(chosen, names)
  prove if all_go {
    has_effect(:freed_by(last_step(names, chosen.fates)), chosen.fates, bundle, names)
  }
}

pub proof fn it_counts_once(fates: [Fate], bundle: Bundle, names: [Located]) {
  claim Int(has_effect(:freed_for(bundle.owner), fates, bundle, names))
      + Int(has_effect(:still_used, fates, bundle, names))
      + Int(has_effect(:unknown, fates, bundle, names))
    == Int(any name in names { fate_of(name, fates) is :removed(_) })
  claim every step: u32, other: u32 {
    if has_effect(:freed_by(step), fates, bundle, names)
        and has_effect(:freed_by(other), fates, bundle, names) {
      step == other
    }
  }
}

// `hidden` has the rest of its names, which are behind locks that the plan doesn't delete. Root
// would say just the same of it, unless the plan counts it as having a name that wasn't seen.
pub proof fn a_lock_changes_nothing_without_a_warning(
  fates: [Fate],
  bundle: Bundle,
  names: [Located],
  hidden: [Located],
) {
  require names.size + hidden.size == bundle.links
  require every name in hidden { fate_of(name, fates) is :stays(_) }
  claim has_effect(:unknown, fates, bundle, names)
    or has_effect(:held_unseen, fates, bundle, names)
    or every effect: Effect {
      has_effect(effect, fates, bundle, names) == has_effect(effect, fates, bundle, names + hidden)
    }
}

pub proof fn order_only_changes_the_steps(
  one: Chosen,
  other: Chosen,
  bundle: Bundle,
  names: [Located],
) {
  require one.covers(names), other.covers(names), one.parents == other.parents
  require is_permutation(one.choice.deleted, other.choice.deleted)
  require one.choice.kept == other.choice.kept, one.choice.depth == other.choice.depth
  claim every effect: Effect {
    effect is :freed_by(_)
      or has_effect(effect, one.fates, bundle, names)
        == has_effect(effect, other.fates, bundle, names)
  }

  prove every name in names {
    one.removes(name) or fate_of(name, one.fates) == fate_of(name, other.fates)
  } by {
    a_folder_has_one_holder(one.parents, one.choice.depth, name.folder)
  }
}

pub proof fn one_folder_frees_what_the_report_says(
  chosen: Chosen,
  folder: u32,
  bundle: Bundle,
  names: [Located],
) {
  require chosen.covers(names), chosen.choice.deleted == [folder], chosen.choice.kept.is_empty()
  claim has_effect(:freed_by(0), chosen.fates, bundle, names)
    == counts_for(:freeable(folder), chosen.parents, bundle, names)
}

// The rest of this file is why.

proof fn fates_follow_the_paths(chosen: Chosen, names: [Located]) {
  require chosen.covers(names)
  claim every name in names {
    (fate_of(name, chosen.fates) is :removed(_)) == chosen.removes(name)
  }
}

spec fn last_step(names: [Located], fates: [Fate]) -> u32 {
  claim every name in names {
    if fate_of(name, fates) is :removed(step) { step <= result }
  }

  claim result == 0 or any name in names { fate_of(name, fates) == :removed(result) }

  last = names.last() else return 0
  earlier = last_step(names[..names.size - 1], fates)
  if fate_of(last, fates) is :removed(step) { max(step, earlier) } else { earlier }
}

proof fn a_folder_has_one_holder(parents: [u32], depth: Int, folder: Int) {
  decreases max(folder, 0)
  claim every outer: Int {
    if holds(parents, outer, folder) and outer != folder {
      level_of(parents, outer) < level_of(parents, folder)
    }
  }

  claim every one: Int, other: Int {
    if is_holder(parents, depth, folder, one) and is_holder(parents, depth, folder, other) {
      one == other
    }
  }

  if 0 < folder < parents.size and parents[folder] < folder {
    a_folder_has_one_holder(parents, depth, parents[folder])
  }
}
