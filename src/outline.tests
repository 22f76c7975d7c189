import ./samples { six_folders }

test "the lowest folder that holds two others" {
  expect six_folders().lowest_holding(2, 3) == 1
  expect six_folders().lowest_holding(3, 4) == 0
  expect six_folders().lowest_holding(4, 5) == 4
  expect six_folders().lowest_holding(5, 5) == 5
}

test "a folder overlaps those above it and those inside it" {
  expect six_folders().overlapping([]) == [false, false, false, false, false, false]
  expect six_folders().overlapping([1]) == [true, true, true, true, false, false]
  expect six_folders().overlapping([5, 2, 5]) == [true, true, true, false, true, true]
}

test "amounts roll up to the root" {
  var amounts = [1, 10, 100, 1000, 10_000, 100_000]
  six_folders().roll_up(edit amounts)
  expect amounts == [111_111, 1110, 100, 1000, 110_000, 100_000]
}

test "a numbering that isn't an outline is refused" {
  expect Outline.of([]) is none
  expect Outline.of([0, 1]) is none
  expect Outline.of([0, 0, 0, 1]) is none
}
