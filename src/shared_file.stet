// What's known of one file that has several names, and the rule for which folder is credited with
// it.
import ./outline { Outline, holds }
import ./tree { Owner }

// It keeps only the lowest and highest numbers of the folders that its names were seen in, so the
// order that they're seen in can't matter.
pub type SharedFile {
  pub readonly size: Size,
  pub readonly links: u16,
  pub readonly owner: Owner,
  seen: u16,
  first: u32,
  last: u32,
  pub readonly folders: ProofOnly<List<u32>>,
}
  claim @seen == @folders.size, @folders.has(@first), @folders.has(@last)
  claim every folder in @folders { @first <= folder <= @last }

pub fn SharedFile.new(size: Size, links: u16, owner: Owner, folder: u32) -> SharedFile {
  claim result.folders == [folder]
  claim result.size == size, result.links == links, result.owner == owner

  SharedFile {
    size,
    links,
    owner,
    seen: 1,
    first: folder,
    last: folder,
    folders: proof_only([folder]),
  }
}

pub fn SharedFile.add_name(edit self, folder: u32) {
  claim @folders == old @folders + [folder]
  claim @size == old @size, @links == old @links, @owner == old @owner

  if @seen >= @links { panic("a file has more names than it says") }
  @seen += 1
  @first = min(@first, folder)
  @last = max(@last, folder)
  @folders = proof_only(@folders + [folder])
}

// Returns the lowest folder that has all of the file's names, or none if some of them weren't seen.
pub fn SharedFile.credited_folder(self, outline: Outline) -> u32? {
  claim (result is none) == (@folders.size != @links)

  // A credit is rolled up to the folders that hold it. Those are the ones that hold every name.
  claim if result is some(credited) {
    every outer: Int {
      holds(outline.parents, outer, credited)
        == every folder in @folders { holds(outline.parents, outer, folder) }
    }
  }

  if @seen != @links { return none }
  outline.lowest_holding(@first, @last)
}
