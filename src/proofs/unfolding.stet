// Why a folded folder can stand in for the places inside it.
part of unfolding

spec fn Folding.in_whole(self, folder: Int) -> u32 {
  opaque
  u32.wrap(@stand_ins.find_where(stand_in => stand_in == folder) else 0)
}

proof fn each_folder_is_in_the_whole(folding: Folding, folder: Int) {
  require folding.is_faithful(), 0 <= folder < folding.short.totals.freeable.size
  claim folding.stand_in(folding.in_whole(folder)) == folder
}

proof fn a_place_is_still_one(folding: Folding, within: u32, folder: u32) {
  require folding.is_faithful(), folding.keeps_below(within)
  require is_place(folding.short, folding.stand_ins[within], folding.stand_in(folder))
  require not is_folded(folding.short, folding.stand_in(folder))
  claim is_place(folding.whole, within, folder)

  prove folding.is_faithful_at(folder)
  prove every outer in within + 1..folder {
    not (is_worth_tidying(folding.whole, outer)
      and holds(folding.whole.outline.parents, outer, folder))
  } by {
    prove folding.is_faithful_at(outer)
    prove is_below(folding.short, folding.stand_ins[within], folding.stand_in(outer))
  }
}

proof fn a_place_has_one_for_a_stand_in(folding: Folding, within: u32, folder: u32) {
  require folding.is_faithful(),
    folding.keeps_below(within),
    is_place(folding.whole, within, folder)
  claim is_place(folding.short, folding.stand_ins[within], folding.stand_in(folder))

  prove folding.is_faithful_at(folder)
  prove every outer in folding.stand_in(within) + 1..folding.stand_in(folder) {
    not (is_worth_tidying(folding.short, outer)
      and holds(folding.short.outline.parents, outer, folding.stand_in(folder)))
  } by {
    each_folder_is_in_the_whole(folding, outer)
    prove folding.is_faithful_at(folding.in_whole(outer))
    prove is_below(folding.whole, within, folding.in_whole(outer))
  }
}

proof fn a_lead_is_kept(folding: Folding, folder: u32) {
  require folding.is_faithful(),
    folder < folding.stand_ins.size,
    not is_folded(folding.short, folding.stand_in(folder))
  claim every other in 0..folding.stand_ins.size {
    if is_better(folding.short, folding.stand_in(folder), folding.stand_in(other)) {
      is_better(folding.whole, folder, other)
    }
  } by {
    prove folding.is_faithful_at(folder), folding.is_faithful_at(other)
  }
}
