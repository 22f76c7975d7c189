// Why a folded folder can stand in for the places inside it.
part of unfolding

spec fn Folding.in_whole(self, folder: Int) -> u32 {
  opaque
  u32.wrap(@stand_ins.find_where(stand_in => stand_in == folder) else 0)
}

proof fn each_folder_is_in_the_whole(folding: Folding, folder: Int) {
  require folding.is_faithful(), 0 <= folder < folding.short.totals.freeable.size
  claim folding.stand_in(folding.in_whole(folder)) == folder
}

proof fn a_place_has_one_for_a_stand_in(folding: Folding, within: u32, folder: u32) {
  require folding.is_faithful(),
    folding.keeps_below(within),
    is_place(folding.whole, within, folder)
  claim is_place(folding.short, folding.stand_ins[within], folding.stand_in(folder))
}
