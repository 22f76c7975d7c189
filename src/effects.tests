import ./tally { Bundle, Sighting }

const file = Usage { files: 1, bytes: 7 }
const no_effects = Effects.empty(2, 1)

// Returns the effects on a file that has `links` names, and was seen in the folders.
fn effects_on(links: u16, folders: [u32]) -> Effects {
  outline = Outline.of([0, 0, 0, 0, 3]) else panic("it's in order")
  fates: List<Fate> = [:stays(0), :removed(0), :removed(1), :stays(3), :stays(3)]
  bundle = Bundle { identity: 0, links, owner: 0 }
  sighting = Sighting { bundle, start: Usage {}, end: file, visit: 0 }
  Effects.new(folders.map(folder => Located { sighting, folder }), outline, fates, 2, 1)
}

test "a file is freed by the step that removes its last name" {
  expect effects_on(3, [1, 2, 1])
    == Effects { freed_by_step: [Usage {}, file], freed_by_owner: [file] }
}

test "a file that isn't seen to lose a name doesn't count" {
  expect effects_on(each(2, 3), [0, 3]) == no_effects
}

test "a file with a name that wasn't seen isn't freed" {
  expect effects_on(3, [1, 2]) == Effects { ..no_effects, unknown: file }
}

test "a holder counts a file once, and has it alone only if all of its names were seen" {
  links: u16 = each(3, 4)
  hold = Hold { all: file, alone: if links == 3 { file } else { Usage {} } }
  expect effects_on(links, [3, 1, 4]) == Effects {
    ..no_effects,
    still_used: file,
    by_holder: Map.of_pairs([(3, hold)]),
    held_unseen: if links == 3 { Usage {} } else { file },
  }
}

test "neither of a file's two holders has it alone" {
  hold = Hold { all: file }
  expect effects_on(3, [0, 1, 4]).by_holder == Map.of_pairs([(0, hold), (3, hold)])
}
