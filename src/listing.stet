// Goes through a tree on one thread, so that a person or another program can see what's in it.
import ./tree { File, Tree }

pub type Item = folder | unreadable | file(File)

// Visits each folder before what's in it. A folder's path ends with a slash.
pub fn each_item<T: Tree, E>(tree: T, visit: fn(Str, Item) fails E) {
  var pending: List<(Text, T.Folder)> = [("/", tree.root())]
  while pending.pop() is some((path, folder)) {
    entries = tree.open(folder) else {
      visit(path, :unreadable)
      continue
    }

    visit(path, :folder)
    var subfolders = List<(Text, T.Folder)>()
    for slot in 0..entries {
      name = tree.name(folder, slot)
      match tree.entry(folder, slot) {
        :file(file) => visit("{path}{name}", :file(file))
        :folder(subfolder) => subfolders.push(("{path}{name}/", subfolder))
      }
    }

    subfolders.reverse()
    pending.append(subfolders)
  }
}

// Writes a line for each item, with tabs between its fields.
pub fn write<T: Tree, E>(tree: T, add: fn([u8]) fails E) {
  owners = tree.owners()
  each_item(tree, (path, item) => add(match item {
    :folder => "folder\t{path}\n"
    :unreadable => "unreadable\t{path}\n"
    :file(file) =>
      "file\t{path}\t{file.identity}\t{file.links}\t{file.size}\t{owners[file.owner]}\n"
  }))
}
