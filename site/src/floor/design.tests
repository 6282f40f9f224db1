import ../rules/plan { Booth, Step }
import ./grid { place }

// The paint booth is visited three times, and the dryer twice.
pub fn sample(dryer: Place = place(24, 22, :west)) -> Design {
  Design {
    plan: Plan {
      booths: [Booth { kind: :paint }, Booth { kind: :dryer }],
      steps: [0, 1, 0, 1, 0].map(booth => Step { booth, work: 5 }),
      pour_rate: 100,
    },
    places: [place(24, 8), dryer],
    hopper: place(5, 7),
    crate: place(24, 15, :west),
  }
}

test "each visit has its own slot, counted from the booth's left" {
  expect sample().stops() == [
    place(5, 7),
    place(24, 7),
    place(24, 22, :west),
    place(24, 8),
    place(24, 21, :west),
    place(24, 9),
    place(24, 15, :west),
  ]
}

test "a machine is found anywhere on its body, and not on its apron" {
  expect sample().machine_at(Cell { x: 25, y: 10 }) == some(:booth(0))
  expect sample().machine_at(Cell { x: 4, y: 6 }) is some(:hopper)
  expect sample().machine_at(Cell { x: 26, y: 8 }) is none
}

test "machines need room for their aprons" {
  expect sample(place(31, 8)).has_room() and not sample(place(30, 8)).has_room()
  expect sample(place(48, 8)).has_room() and not sample(place(49, 8)).has_room()
}
