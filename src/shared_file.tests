import ./samples { six_folders }

fn credit_for(links: u16, folders: [u32]) -> u32? {
  var file = SharedFile.new(100, links, 0, folders[0])
  for folder in folders[1..] { file.add_name(folder) }
  file.credited_folder(six_folders())
}

test credit_for {
  2, [3, 3]    => 3
  2, [3, 2]    => 1
  2, [4, 5]    => 4
  3, [2, 5, 3] => 0
  3, [2, 3]    => none
}
