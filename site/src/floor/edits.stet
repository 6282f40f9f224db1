// The changes that a student can make to a design. One that can't be built is refused.
import ../rules/plan { Booth, Cleaning, Kind, Plan, PourRate, Step, Work, coats_in, most_coats }
import ../rules/preference { Preference }
import ./design { Design, Footprint, Machine }
import ./grid { Area, Cell, Heading, Place, columns, rows }

const most_booths = 9
const most_visits = 7
const most_steps = 28

// The seconds that a new step takes.
const usual_work: Work = 4

pub type Edit =
  | pour(PourRate)
  | prefer(booth: Size, preference: Preference)
  | set_cleaning(booth: Size, minutes: Cleaning)
  | order_visits(booth: Size, steps: List<Size>)
  | set_work(step: Size, work: Work)
  | move(machine: Machine, to: Cell)
  | nudge(machine: Machine, heading: Heading)
  | turn(Machine)
  | add_booth(Kind)
  | remove_booth(Size)
  | add_step(Size)
  | divert(belt: Size, booth: Size)
  | remove_step(Size)
  | draw_route(booths: List<Size>)

// Whether this is the same slider as last time, or the same machine under the keys, moving on. The
// two are then undone together.
pub fn Edit.continues(self, last: Edit?) -> Bool {
  match (self, last else return false) {
    (:pour(_), :pour(_)) => true
    (:set_work(step, _), :set_work(last_step, _)) => step == last_step
    (:set_cleaning(booth, _), :set_cleaning(last_booth, _)) => booth == last_booth
    (:nudge(machine, _), :nudge(last_machine, _)) => machine == last_machine
    else => false
  }
}

pub table Refusal | reason: Str {
  no_room         | "There isn't room for that. Machines need some clear floor around them."
  too_many_coats  | "Seven coats is as yellow as a pencil gets."
  too_many_visits | "A booth has room for only seven belts."
  too_many_steps  | "A route can't have more than 28 steps."
  too_many_booths | "The factory can't afford more than nine booths."
}

pub fn edited(take design: Design, change: Edit) -> Design fails Refusal {
  claim if succeeds { is_within_limits(result.plan) and result.has_room() }

  // A setting goes to the booth or the step that it's for, and changes no other.
  spec was = old design.plan
  claim if succeeds and change is :pour(rate) { result.plan == Plan { ..was, pour_rate: rate } }
  claim if succeeds and change is :prefer(chosen, preference) {
    result.plan.steps == was.steps and every k, booth in was.booths {
      result.plan.booths[k] == if k == chosen { Booth { ..booth, preference } } else { booth }
    }
  }

  claim if succeeds and change is :set_cleaning(chosen, cleaning) {
    result.plan.steps == was.steps and every k, booth in was.booths {
      result.plan.booths[k] == if k == chosen { Booth { ..booth, cleaning } } else { booth }
    }
  }

  claim if succeeds and change is :set_work(chosen, work) {
    result.plan.booths == was.booths and every k, step in was.steps {
      result.plan.steps[k] == if k == chosen { Step { ..step, work } } else { step }
    }
  }

  match change {
    :pour(rate) => design.plan.pour_rate = rate
    :prefer(booth, preference) => design.plan.booths[booth].preference = preference
    :set_cleaning(booth, minutes) => design.plan.booths[booth].cleaning = minutes
    :order_visits(booth, steps) => order_visits(edit design, booth, steps)
    :set_work(step, work) => design.plan.steps[step].work = work
    :move(machine, to) => put(edit design, machine, Place { ..design.place_of(machine), cell: to })
    :nudge(machine, heading) => nudge(edit design, machine, heading)
    :turn(machine) => turn(edit design, machine)
    :add_booth(kind) => design = with_booth(design, kind)
    :remove_booth(booth) => design = without_booth(design, booth)
    :add_step(booth) => insert_step(edit design, design.plan.steps.size, booth)
    :divert(belt, booth) => divert(edit design, belt, booth)
    :remove_step(step) => _ = design.plan.steps.remove(step)
    :draw_route(booths) => draw_route(edit design, booths)
  }

  inspect(design)
  design
}

// The limits as README.md gives them.
pub spec fn is_within_limits(plan: Plan) -> Bool {
  plan.booths.size <= 9
    and plan.steps.size <= 28
    and plan.steps.count(step => plan.booths[step.booth].kind == :paint) <= 7
    and every booth in 0..plan.booths.size { plan.visit_count(booth) <= 7 }
}

// For a design that no edit has made, which may have any numbers in it. A machine that's far enough
// outside the walls would overflow the check for room.
pub fn can_be_built(design: Design) -> Bool {
  claim if result { is_within_limits(design.plan) and design.has_room() }

  places = design.places + [design.hopper, design.crate]
  if not places.all(place => place.cell.is_on_floor()) { return false }
  inspect(design) catch _ { return false }
  true
}

fn inspect(design: Design) fails Refusal {
  claim succeeds == (is_within_limits(design.plan) and design.has_room())

  plan = design.plan
  if plan.booths.size > most_booths { fail Refusal.too_many_booths }
  if plan.steps.size > most_steps { fail Refusal.too_many_steps }
  if coats_in(plan.recipe()) > most_coats { fail Refusal.too_many_coats }
  if plan.steps.any(step => plan.visits(step.booth).size > most_visits) {
    fail Refusal.too_many_visits
  }

  if not design.has_room() { fail Refusal.no_room }
}

fn order_visits(edit design: Design, booth: Size, steps: [Size]) {
  design.plan.booths[booth].preference = :own_order
  for turn, step in steps { design.plan.steps[step].turn = turn }
}

fn put(edit design: Design, machine: Machine, place: Place) {
  match machine {
    :hopper => design.hopper = place
    :crate => design.crate = place
    :booth(booth) => design.places[booth] = place
  }
}

fn nudge(edit design: Design, machine: Machine, heading: Heading) {
  place = design.place_of(machine)
  put(edit design, machine, Place { ..place, cell: place.cell.toward(heading) })
}

fn turn(edit design: Design, machine: Machine) {
  place = design.place_of(machine)
  put(edit design, machine, Place { ..place, heading: place.heading.right() })
}

// A new step comes last in its booth's own order.
fn insert_step(edit design: Design, position: Size, booth: Size) {
  turn = (design.plan.steps.map(step => step.turn).max() else 0) + 1
  design.plan.steps.insert(position, Step { booth, work: usual_work, turn })
}

fn draw_route(edit design: Design, booths: [Size]) {
  design.plan.steps.clear()
  for position, booth in booths { insert_step(edit design, position, booth) }
}

// A belt that's led to another booth of the same kind hands its step over. Otherwise that booth is
// an extra stop on the way.
pub fn hands_over(plan: Plan, belt: Size, booth: Size) -> Bool {
  next = plan.steps.get(belt)?.booth else booth
  next != booth and plan.booths[next].kind == plan.booths[booth].kind
}

fn divert(edit design: Design, belt: Size, booth: Size) {
  if hands_over(design.plan, belt, booth) {
    design.plan.steps[belt].booth = booth
  } else {
    insert_step(edit design, belt, booth)
  }
}

// A new booth is set down as far as it can be from the other machines. It's only turned, or put
// near a wall, if there's no other room for it.
fn with_booth(take design: Design, kind: Kind) -> Design fails Refusal {
  taken = design.machines().map(machine => design.footprint(machine).clearance())
  middle = Area.between(Cell { x: 5, y: 5 }, Cell { x: columns - 6, y: rows - 6 })
  place = places_clear_of(taken).max_by(place => {
    gap = taken.map(area => area.gap_to(place.cell)).min() else 0
    (place.heading == :east, middle.has(place.cell), gap)
  }) else fail Refusal.no_room

  Design {
    ..design,
    plan: Plan { ..design.plan, booths: design.plan.booths + [Booth { kind }] },
    places: design.places + [place],
  }
}

// Everywhere that a booth with no visits could stand.
fn places_clear_of(taken: [Area]) -> List<Place> {
  cells = Area.between(Cell { x: 0, y: 0 }, Cell { x: columns - 1, y: rows - 1 }).cells()
  places = cells.flat_map(cell => [Place { cell }, Place { cell, heading: :south }])
  places.filter(place => {
    needed = Footprint { place, slots: 1 }.clearance()
    needed.is_on_floor() and not taken.any(area => area.overlaps(needed))
  })
}

// The booth's steps go with it, and the later booths move up a number.
fn without_booth(design: Design, booth: Size) -> Design {
  plan = design.plan
  steps = plan.steps
    .filter(step => step.booth != booth)
    .map(step => if step.booth > booth { Step { ..step, booth: step.booth - 1 } } else { step })
  Design {
    ..design,
    plan: Plan { ..plan, booths: plan.booths[..booth] + plan.booths[booth + 1..], steps },
    places: design.places[..booth] + design.places[booth + 1..],
  }
}
