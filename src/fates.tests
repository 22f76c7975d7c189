import ./samples { six_folders }

fn fates_of(deleted: [u32], kept: [u32], depth: Size) -> List<Fate> {
  Choice { deleted, kept, depth }.fates(six_folders())
}

test "the first step that holds a folder removes its names" {
  expect fates_of([2, 1, 3, 2], [], 0)
    == [:stays(0), :removed(1), :removed(0), :removed(1), :stays(0), :stays(0)]
}

test "keeping wins, whether it's above, at or below a step's folder" {
  expect fates_of([5, 2, 0], [4, 2], 1)
    == [:removed(2), :removed(2), :stays(1), :removed(2), :stays(4), :stays(4)]
}

test "a folder that's shallower than the depth holds its own names" {
  expect fates_of([], [], each(2, 1000)) == List.filled_by(6, folder => Fate.stays(u32(folder)))
}
