// What a plan does to the names that are directly in each folder.
import ./outline { Outline, holds }

// Steps are counted from 0. A name that stays counts for the folder `holder`.
pub type Fate = removed(step: u32) | stays(holder: u32)

// The numbers of a plan's folders. There's a step for each of `deleted`.
pub data Choice { deleted: List<u32>, kept: List<u32>, depth: Size }

pub spec fn Choice.is_kept(self, parents: [u32], folder: Int) -> Bool {
  any kept in @kept { holds(parents, kept, folder) }
}

// The first step that holds a folder removes its names, but keeping always wins.
pub spec fn Choice.gives(self, parents: [u32], folder: Int, fate: Fate) -> Bool {
  match fate {
    :removed(step) => not @is_kept(parents, folder)
      and step < @deleted.size
      and is_first_holding(parents, @deleted, folder, step)
    :stays(holder) => is_holder(parents, @depth, folder, holder)
      and (@is_kept(parents, folder) or is_first_holding(parents, @deleted, folder, @deleted.size))
  }
}

// It holds the folder and is `depth` levels below the root, or else it's the folder, and shallower.
pub spec fn is_holder(parents: [u32], depth: Int, folder: Int, holder: Int) -> Bool {
  holds(parents, holder, folder)
    and level_of(parents, holder) == min(level_of(parents, folder), depth)
}

pub spec fn level_of(parents: [u32], folder: Int) -> Int {
  decreases max(folder, 0)

  if 0 < folder < parents.size and parents[folder] < folder {
    level_of(parents, parents[folder]) + 1
  } else {
    0
  }
}

// `at` is the position of the first of `outers` that holds the folder, or their size if none does.
pub spec fn is_first_holding(parents: [u32], outers: [u32], folder: Int, at: Int) -> Bool {
  0 <= at <= outers.size
    and (at == outers.size or holds(parents, outers[at], folder))
    and every earlier in 0..at { not holds(parents, outers[earlier], folder) }
}

pub fn Choice.fates(self, outline: Outline) -> List<Fate> {
  claim result.size == outline.parents.size
  claim every folder, fate in result { @gives(outline.parents, folder, fate) }

  steps = first_holding(outline, @deleted)
  keepers = first_holding(outline, @kept)
  holders = holders_at(outline, @depth)
  List<Fate>.filled_by(outline.parents.size, folder => {
    is_removed = steps[folder] < @deleted.size and keepers[folder] == @kept.size
    if is_removed { :removed(steps[folder]) } else { :stays(holders[folder]) }
  })
}

fn first_holding(outline: Outline, outers: [u32]) -> List<u32> {
  claim result.size == outline.parents.size
  claim every folder, at in result { is_first_holding(outline.parents, outers, folder, at) }

  var firsts = List.filled(outline.parents.size, u32(outers.size))
  for at, outer in outers {
    invariant every folder, first in firsts {
      (first == outers.size or (first < at and outers[first] == folder))
        and every earlier in 0..min(Int(first), at) { outers[earlier] != folder }
    }

    firsts[outer] = min(firsts[outer], u32(at))
  }

  for folder in 1..firsts.size {
    // A parent comes before its subfolders, so it already has its answer.
    invariant every done in 0..folder {
      is_first_holding(outline.parents, outers, done, firsts[done])
    }

    firsts[folder] = min(firsts[folder], firsts[outline.parents[folder]])
  }

  firsts
}

fn holders_at(outline: Outline, depth: Size) -> List<u32> {
  claim result.size == outline.parents.size
  claim every folder, holder in result { is_holder(outline.parents, depth, folder, holder) }

  var levels: List<u32> = [0], holders: List<u32> = [0]
  for folder in 1..outline.parents.size {
    invariant levels.size == folder, holders.size == folder
    invariant every done, level in levels { level == level_of(outline.parents, done) }

    parent = outline.parents[folder]
    levels.push(levels[parent] + 1)
    holders.push(if levels[parent] < depth { u32(folder) } else { holders[parent] })
  }

  holders
}
