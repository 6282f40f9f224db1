import ../helpers { design_after, route_of }
import ../lessons { Lesson }
import ./design { sample }
import ./grid { Heading }

expect route_of(edited(sample(), :add_step(1))) == [0, 1, 0, 1, 0, 1]
expect route_of(edited(sample(), :remove_step(1))) == [0, 0, 1, 0]
expect route_of(design_after(sample(), [:draw_route([]), :add_step(1)])) == [1]

expect edited(sample(), :draw_route([1, 0]))
  == design_after(sample(), [:draw_route([]), :add_step(1), :add_step(0)])

expect edited(sample(), :turn(:booth(0))).places[0] == grid.place(24, 8, :south)

expect edited(sample(), :move(:crate, Cell { x: 40, y: 9 })).crate == grid.place(40, 9, :west)

expect design_after(sample(), [:nudge(:crate, :south), :nudge(:crate, :east)]).crate
  == grid.place(25, 16, :west)

test "a belt that's led to a booth of the same kind hands over its step" {
  expect route_of(design_after(sample(), [:add_booth(:paint), :divert(2, 2)])) == [0, 1, 2, 1, 0]
}

test "a belt that's led to any other booth gains a stop" {
  expect route_of(design_after(sample(), [:add_booth(:sander), :divert(2, 2)]))
    == [0, 1, 2, 0, 1, 0]
  expect route_of(edited(sample(), :divert(1, 1))) == [0, 1, 1, 0, 1, 0]
  expect route_of(edited(sample(), :divert(5, 1))) == [0, 1, 0, 1, 0, 1]
}

test "removing a booth removes its steps, and keeps the other booths' steps" {
  design = edited(sample(), :remove_booth(0))
  expect route_of(design) == [0, 0] and design.plan.booths[0].kind == :dryer
  expect design.places == [grid.place(24, 22, :west)]
}

test "putting a booth's visits in order makes that its preference" {
  plan = edited(sample(), :order_visits(0, [2, 4, 0])).plan
  expect plan.booths[0].preference == :own_order
  expect [2, 4, 0].map(step => plan.steps[step].turn) == [0, 1, 2]
}

test "what can't be built is refused" {
  expect edited(sample(), :move(:hopper, Cell { x: 22, y: 8 })) fails Refusal.no_room
  expect edited(sample(), :move(:hopper, Cell { x: -4, y: 8 })) fails Refusal.no_room

  roomy = edited(sample(), :move(:crate, Cell { x: 5, y: 25 }))
  expect design_after(roomy, List.filled(4, Edit.add_step(0))).plan.steps.size == 9
  expect design_after(roomy, List.filled(5, Edit.add_step(0))) fails Refusal.too_many_coats
  expect design_after(roomy, List.filled(6, Edit.add_step(1))) fails Refusal.too_many_visits

  dryers = List.filled(8, Edit.add_booth(:dryer))
  expect design_after(sample(), dryers[..7]).places.size == 9
  expect design_after(sample(), dryers) fails Refusal.too_many_booths
}

test "a route can have 28 steps, and no more" {
  var design = Design {
    ..sample(),
    plan: Plan { booths: List.filled(5, Booth { kind: :dryer }), steps: [], pour_rate: 0 },
    places: List.filled_by(5, k => grid.place(6 + 9 * k, 24)),
  }

  for step in 0..28 { design = edited(design, :add_step(step % 5)) }
  expect edited(design, :add_step(4)) fails Refusal.too_many_steps
}

// Eight dryers stand in two rows of four, and share the longest route.
fn two_rows(first: Place, across: Int, down: Int) -> Design {
  Design {
    plan: Plan {
      booths: List.filled(8, Booth { kind: :dryer }),
      steps: List.filled_by(28, k => Step { booth: k % 8, work: 1 }),
      pour_rate: 0,
    },
    places: List.filled_by(8, k => {
      grid.place(first.cell.x + across * (k % 4), first.cell.y + down * (k / 4), first.heading)
    }),
    hopper: grid.place(3, 1),
    crate: grid.place(48, 30),
  }
}

test "a ninth booth can be added to two rows of four" {
  design = two_rows(grid.place(8, 8, :south), 11, 12)
  expect design.has_room() and edited(design, :add_booth(:paint)).places.size == 9
}

test "there's room for one more, however the two rows are spaced" {
  set_time_limit(2m)
  first = grid.place(each(6..10), each(6..10), each(Heading.east, Heading.south))
  design = two_rows(first, each(10..13), each(10..14))
  if not design.has_room() { return }
  added = edited(design, :add_booth(:paint))
  expect added.places[..8] == design.places and added.places.size == 9
}

test "a new step comes last in its booth's own order" {
  plan = design_after(sample(), [:order_visits(1, [3, 1]), :divert(0, 1)]).plan
  expect plan.visits(1).sorted_by(step => plan.steps[step].turn) == [4, 2, 0]
}

// Each step, with the place of its booth in place of a number.
fn stations(design: Design) -> List<(Place, Booth, Work, Size)> {
  plan = design.plan
  plan.steps.map(step => (design.places[step.booth], plan.booths[step.booth], step.work, step.turn))
}

test "whichever booth is removed, every other step stays at its own" {
  (design, booth) = (Lesson.big_jobs_first.design(), each(0..5))
  expect stations(edited(design, :remove_booth(booth)))
    == stations(design).filter(station => station.0 != design.places[booth])
}

test "any machine can be turned, and no other turns with it" {
  design = sample()
  turned = each(design.machines())
  roomy = design_after(design, [:move(:crate, Cell { x: 40, y: 15 }), :turn(turned)])
  for machine in design.machines() {
    heading = design.place_of(machine).heading
    expect roomy.place_of(machine).heading
      == if machine == turned { heading.right() } else { heading }
  }
}

test "only moves of the same slider are undone together" {
  expect Edit.set_work(2, 9).continues(:set_work(2, 8)) and Edit.pour(9).continues(:pour(8))
  expect not Edit.set_work(2, 9)
    .continues(each<Edit?>(:set_work(1, 8), :set_work(3, 8), :pour(8), none))
  expect Edit.set_cleaning(1, 4).continues(:set_cleaning(1, 2))
  expect not Edit.set_cleaning(1, 4).continues(each<Edit>(:set_cleaning(0, 2), :set_work(1, 2)))
  expect not Edit.add_step(0).continues(:add_step(0))
}

test "nudges are undone together only if they're of the same machine" {
  expect Edit.nudge(:hopper, :east).continues(:nudge(:hopper, :south))
  expect not Edit.nudge(:hopper, :east).continues(:nudge(each<Machine>(:crate, :booth(0)), :east))
}

test "every lesson starts within the limits" { expect inspect(each(Lesson.all).design()) succeeds }
