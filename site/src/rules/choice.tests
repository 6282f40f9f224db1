import ./lane { Pencil }
import ./plan { Booth, Step }
import ./preference { Preference }

// Booth 0 paints at every step but step 1, and has a different favorite for each preference.
fn plan_with(preference: Preference) -> Plan {
  Plan {
    booths: [Booth { kind: :paint, preference }, Booth { kind: :dryer }, Booth { kind: :sander }],
    steps: [
      Step { booth: 0, work: 5, turn: 3 },
      Step { booth: 1, work: 1 },
      Step { booth: 0, work: 2, turn: 2 },
      Step { booth: 0, work: 9, turn: 1 },
      Step { booth: 0, work: 5, turn: 4 },
    ],
    pour_rate: 0,
  }
}

// Each arrival is a step, when its pencil was last painted, and when it reaches the heap.
fn lanes_after(plan: Plan, arrivals: [(Size, Size, Size)]) -> List<Lane> {
  recipe = plan.recipe()
  var lanes = List.filled_by(recipe.size + 1, step => Lane(recipe[..step]))
  for serial, (step, coated_at, now) in arrivals {
    lanes[step].board(Pencil { serial, history: recipe[..step], coated_at, since: now })
    lanes[step].unload(now, 0)
  }

  lanes
}

fn favorite(preference: Preference, booth: Size = 0) -> (Size, Size)? {
  plan = plan_with(preference)
  lanes = lanes_after(plan, [
    (0, 0, 50), (1, 99, 100), (2, 30, 60), (2, 45, 61), (3, 20, 70), (3, 21, 71), (3, 22, 72),
    (4, 10, 40),
  ])
  choose(plan, lanes, booth).map(pick => (pick.step, pick.place))
}

expect favorite(:nearest_finished) == some((4, 0))
expect favorite(:barest) == some((0, 0))
expect favorite(:newest_coat) == some((2, 1))
expect favorite(:longest_wait) == some((4, 0))
expect favorite(:biggest_heap) == some((3, 0))
expect favorite(:quickest_job) == some((2, 0))
expect favorite(:slowest_job) == some((3, 0))
expect favorite(:own_order) == some((3, 0))
expect favorite(:barest, booth: 1) == some((1, 0))
expect favorite(:barest, booth: 2) is none

test "a tie goes to the earlier step, and then to the longer wait" {
  plan = plan_with(:slowest_job)
  lanes = lanes_after(plan, [(4, 0, 1), (0, 0, 2), (0, 0, 3)])
  expect choose(plan, lanes, 0) == some(Pick { step: 0, place: 0 })
}

test "a pencil that's still on the belt can't be taken" {
  plan = plan_with(:barest)
  var lanes = lanes_after(plan, [])
  lanes[0].board(Pencil { serial: 0, since: 10 })
  lanes[0].unload(29, 20)
  expect choose(plan, lanes, 0) is none
  lanes[0].unload(30, 20)
  expect choose(plan, lanes, 0) is not none
}
