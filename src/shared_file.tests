fn credit_for(links: u16, folders: [u32]) -> u32? {
  // 0 has 1 and 4, 1 has 2 and 3, and 4 has 5.
  outline = Outline.of([0, 0, 1, 1, 0, 4]) else panic("it's in order")
  var file = SharedFile.new(100, links, 0, folders[0])
  for folder in folders[1..] { file.add_name(folder) }
  file.credited_folder(outline)
}

test credit_for {
  2, [3, 3]    => 3
  2, [3, 2]    => 1
  2, [4, 5]    => 4
  3, [2, 5, 3] => 0
  3, [2, 3]    => none
}
