// What the student's pointer is holding, and which edits its moves ask for.
import shading { Vec2 }
import ./floor/design { Design, Machine }
import ./floor/edits { Edit, Refusal }
import ./floor/grid { Cell }
import ./pen { MoreSteps, NewRoute }
import ./world { World }

pub type Tool = arrange | draw_belts

// A machine is held at `offset` from its own cell. The last two are the pen's strokes.
pub type Grip =
  | floor
  | machine(machine: Machine, offset: Vec2)
  | belt(Size)
  | new_route(NewRoute)
  | more_steps(MoreSteps)

// All that can come between a press and its lift. Each of these ends a stroke from the hopper, so
// that nothing comes of it. Some also take away whatever else is held, since the pointer has gone,
// or the thing itself may have. A change of tool or lesson does too, by starting a new hand.
pub table Interruption    | ends_any_grip: Bool {
  canceled_by_device      | true
  second_finger_on_floor  | true
  second_finger_elsewhere | false
  booth_or_step_removed   | true
  other_edit              | false
  undo_or_redo            | true
  nothing_to_undo_or_redo | false
  help_or_notebook        | false
}

// The edits that a move asks for, and why any visits were left out of its draft.
pub data Outcome { edits: List<Edit> = [], refusals: List<Refusal> = [] }

// `at` is none while the pointer is off the canvas, and `grip` is none while it isn't pressed.
pub type Hand {
  pub readonly tool: Tool = :arrange,
  pub readonly at: Vec2? = none,
  pub readonly grip: Grip? = none,
}

pub fn Hand.new(tool: Tool = :arrange) -> Hand { Hand { tool } }

// What the hand is holding, or else what a press would take hold of.
pub fn Hand.target(self, world: World) -> Grip? {
  if @grip is some(grip) { return grip }
  at = try @at
  if @tool == :draw_belts { return :more_steps(MoreSteps.hovering()) }
  if world.design.machine_at(Cell.nearest(at)) is some(machine) {
    return :machine(machine, at - world.design.place_of(machine).cell.center())
  }

  if world.tracks.find_last_where(track => track.covers(at)) is some(belt) { return :belt(belt) }
  :floor
}

fn Hand.is_drawing_route(self) -> Bool { @grip is some(:new_route(_)) }

// A press asks for no edit, since it may be the first finger of a pinch.
pub fn Hand.press(edit self, world: World, at: Vec2) {
  (@at, @grip) = (at, none)
  @grip = match @tool {
    :arrange => @target(world)
    :draw_belts => stroke_from(world.design, Cell.nearest(at))
  }
}

fn stroke_from(design: Design, pressed: Cell) -> Grip {
  if design.machine_at(pressed) is some(:hopper) { return :new_route(NewRoute(design)) }
  :more_steps(MoreSteps(design, pressed))
}

// A quick stroke can cross a booth between two events, so the pen looks all along it.
pub fn Hand.move(edit self, design: Design, to: Vec2) -> Outcome {
  // A stroke from the hopper changes nothing while the pen is down, wherever it goes.
  claim if old @is_drawing_route() { result.edits.is_empty() and @is_drawing_route() }

  from = replace(edit @at, to) else to
  var outcome = Outcome {}
  samples = ((to - from).length() * 2).to_int_clamped(1, 200)
  for sample in 1..=samples {
    cell = Cell.nearest(from.mix(to, F32(sample) / F32(samples)))
    if edit @grip is some(:more_steps(stroke)) { outcome.edits += stroke.reach(design, cell) }
    if edit @grip is some(:new_route(stroke)) {
      stroke.reach(design, cell) catch refusal { outcome.refusals.push(refusal) }
    }
  }

  outcome
}

// The edit that letting go now would ask for.
pub fn Hand.pending(self, design: Design) -> Edit? {
  at = try @at
  match try @grip {
    :machine(machine, offset) => {
      cell = Cell.nearest(at - offset)
      if cell == design.place_of(machine).cell { none } else { :move(machine, cell) }
    }
    :belt(belt) => match design.machine_at(Cell.nearest(at)) {
      some(:booth(booth)) => :divert(belt, booth)
      else => none
    }
    :floor | :new_route(_) | :more_steps(_) => none
  }
}

// A stroke that ends at the crate finishes the route, so the pen is put down.
pub fn Hand.let_go(edit self) -> List<Edit> {
  // It's one change, so no route runs, or is kept for Undo, but the old one and the new.
  claim if old @is_drawing_route() { result.size == 1 }

  (edits, is_finished): (List<Edit>, Bool) = match @grip.take() {
    some(:new_route(stroke)) => ([stroke.lift()], stroke.is_on_crate())
    some(:more_steps(stroke)) => (stroke.lift(), stroke.is_on_crate())
    else => return []
  }

  if is_finished { @tool = :arrange }
  edits
}

pub fn Hand.interrupt(edit self, by: Interruption) {
  claim not @is_drawing_route()

  if by.ends_any_grip or @is_drawing_route() { @grip = none }
}

pub fn Hand.leave(edit self) {
  if @grip is none { @at = none }
}
