// Gives a survey's folders their paths. A survey keeps no names, since a report shows so few of
// them, so this asks the tree again.
import ./survey { Survey }
import ./tree { Tree }

// A folder as the survey, the tree and a person each know it. The path ends with a slash.
pub data Address<F> { number: Int, folder: F, path: Text }

pub type NotFound = missing(Text) | behind_lock(Text)

pub fn subfolders<T: Tree>(
  tree: T,
  survey: Survey,
  parent: Address<T.Folder>,
) -> List<Address<T.Folder>> {
  var found = List<Address<T.Folder>>(), number = parent.number + 1
  while number < survey.end_of(parent.number) {
    found.push(step_down(tree, survey, parent, number))
    number = survey.end_of(number)
  }

  found
}

pub fn at_number<T: Tree>(tree: T, survey: Survey, number: Int) -> Address<T.Folder> {
  if number == 0 { return Address { number, folder: tree.root(), path: "/" } }
  step_down(tree, survey, at_number(tree, survey, survey.outline.parents[number]), number)
}

// Slashes at the ends of the path, and repeated ones, make no difference.
pub fn at_path<T: Tree>(tree: T, survey: Survey, path: Str) -> Address<T.Folder> {
  var address = at_number(tree, survey, 0)
  for name in path.split('/') {
    if name.is_empty() { continue }
    if tree.open(address.folder) is none { fail NotFound.behind_lock(address.path) }
    wanted = "{address.path}{name}/"
    address = subfolders(tree, survey, address).first_where(subfolder => subfolder.path == wanted)
      else fail NotFound.missing(path)
  }

  address
}

// It fails for the first path that isn't found.
pub fn numbers_of<T: Tree>(tree: T, survey: Survey, paths: [Text]) -> List<u32> {
  paths.map(path => u32(at_path(tree, survey, path).number))
}

fn step_down<T: Tree>(
  tree: T,
  survey: Survey,
  parent: Address<T.Folder>,
  number: Int,
) -> Address<T.Folder> {
  slot = survey.slots[number]
  :folder(folder) = tree.entry(parent.folder, slot) else panic("the walk found a folder here")
  Address { number, folder, path: "{parent.path}{tree.name(parent.folder, slot)}/" }
}
