// A pencil is painted, dried, painted again and sanded. The fourth booth has no belts.
fn two_coats(pour_rate: PourRate) -> Plan {
  Plan {
    booths: [
      Booth { kind: :paint },
      Booth { kind: :dryer },
      Booth { kind: :sander },
      Booth { kind: :paint },
    ],
    steps: [
      Step { booth: 0, work: 10 },
      Step { booth: 1, work: 9 },
      Step { booth: 0, work: 26 },
      Step { booth: 2, work: 1 },
    ],
    pour_rate,
  }
}

expect two_coats(100).recipe() == [:coat(1), :drying, :coat(2), :sanding]
expect two_coats(100).visits(0) == [0, 2]
expect two_coats(100).visits(3).is_empty()

test "a booth's load counts every visit to it" {
  expect [0, 1, 2, 3].map(booth => two_coats(50).load_percent(booth)) == [50, 13, 2, 0]
}

test "a booth with exactly enough time isn't overloaded, and one with less is" {
  expect not two_coats(100).is_overloaded(0)
  expect two_coats(101).is_overloaded(0)
  expect not two_coats(101).is_overloaded(1)
}

test "a booth only has the time that its cleaning leaves" {
  // The first booth has half an hour's work, and the last has none.
  var plan = two_coats(50)
  (minutes, load) = each((0, 50), (10, 60), (29, 97), (30, 100))
  for edit booth in plan.booths { booth.cleaning = minutes }
  expect plan.load_percent(0) == load and not plan.is_overloaded(0)
  expect plan.has_time_to_spare(0) == (minutes < 30)
  expect plan.load_percent(3) == 0 and plan.has_time_to_spare(3)
  plan.pour_rate = 51
  expect plan.is_overloaded(0) == (minutes == 30)
}
