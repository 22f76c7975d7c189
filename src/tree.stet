// What a walk may ask of a folder tree. As on a real disk, a file says how many names it has, but
// not where the others are.
import ./tally { Tally }

// A position in the tree's list of owners.
pub type Owner = u16

// Every name of one file gives the same File, and no other file has its identity. `links` is how
// many names it has, including any in folders that can't be read.
pub data File { identity: u64, size: Size, links: u16, owner: Owner }

pub type Entry<F> = file(File) | folder(F)

// Some of a folder's slots.
pub data Slots<F> { folder: F, start: Size, end: Size }

pub data Subfolder<F> { slot: Size, folder: F }

pub trait Tree {
  type Folder: Plain

  // The buffers that one thread reads with.
  type Reader: Owned

  pure owners(self) -> List<Text>
  root(self) -> Self.Folder

  // Returns the number of entries in the folder, or none if it can't be read.
  pure open(self, folder: Self.Folder) -> Size?

  // An entry's slot is its position in its folder. Slots can be read in any order, so several
  // threads can share a folder.
  pure entry(self, folder: Self.Folder, slot: Size) -> Entry<Self.Folder>
  pure name(self, folder: Self.Folder, slot: Size) -> Text

  pure new_reader(self) -> Self.Reader

  // Adds the files in the slots to the tally, and the folders to the list, in order.
  pure read_slots(
    self,
    edit reader: Self.Reader,
    slots: Slots<Self.Folder>,
    edit tally: Tally,
    edit subfolders: List<Subfolder<Self.Folder>>,
  )
    claim tally.visit == old tally.visit
    claim every slot in slots.start..slots.end {
      if @entry(slots.folder, slot) returns :folder(folder) {
        any subfolder in subfolders {
          subfolder.slot == slot and identical(subfolder.folder, folder)
        }
      }
    }

  // Adds the files in a folder and in all the folders inside it, and returns how many of those
  // folders there are. It returns none, and adds nothing, if any of them can't be read. It may also
  // do so for any other reason, such as that the folder is too large for one thread.
  pure read_whole(self, edit reader: Self.Reader, folder: Self.Folder, edit tally: Tally) -> Size?
    claim tally.visit == old tally.visit
    claim if result is none { identical(tally, old tally) }
}
