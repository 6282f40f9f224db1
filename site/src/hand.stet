// What the student's pointer is holding, and which edits its moves ask for.
import shading { Vec2 }
import ./floor/design { Design, Machine }
import ./floor/edits { Edit, Refusal, edited }
import ./floor/grid { Area, Cell }
import ./floor/track { Track }
import ./world { World, tracks_for }

pub type Tool = arrange | draw_belts

// A machine is held at `offset` from its own cell.
pub type Grip = floor | machine(machine: Machine, offset: Vec2) | belt(Size) | pen(Stroke)

// `start` is the machine that the pen was pressed on, until that has been acted on. `over` is the
// one that it's on now, and `pass` is the booth that it's going through. A stroke from the hopper
// is only acted on when it's lifted, so it has a `draft` from its first booth until then.
pub data Stroke {
  start: Machine? = none,
  over: Machine? = none,
  pass: Pass? = none,
  draft: Draft? = none,
}

// The design as it would be if the pen were lifted, and the belts that would lead to its steps.
pub data Draft { design: Design, belts: List<Track> }

// The edits that a move asks for, and why any visits were left out of its draft.
pub data Outcome { edits: List<Edit> = [], refusals: List<Refusal> = [] }

// `body` is the floor that the booth covered when the pen went in.
pub data Pass { booth: Size, body: Area }

// `at` is none while the pointer is off the canvas, and `grip` is none while it isn't pressed.
pub type Hand {
  pub readonly tool: Tool = :arrange,
  pub readonly at: Vec2? = none,
  pub readonly grip: Grip? = none,
}

pub fn Hand.new(tool: Tool = :arrange) -> Hand { Hand { tool } }

// What the hand is holding, or else what a press would take hold of.
pub fn Hand.target(self, world: World) -> Grip? {
  if @grip is some(grip) { return grip }
  at = try @at
  if @tool == :draw_belts { return :pen(Stroke {}) }
  if world.design.machine_at(Cell.nearest(at)) is some(machine) {
    return :machine(machine, at - world.design.place_of(machine).cell.center())
  }

  if world.tracks.find_last_where(track => track.covers(at)) is some(belt) { return :belt(belt) }
  :floor
}

// Whether the pen is down, and was pressed on the hopper.
pub fn Hand.is_drawing_route(self) -> Bool {
  @grip is some(:pen(stroke)) and stroke.start is some(:hopper)
}

// A press asks for no edit, since it may be the first finger of a pinch.
pub fn Hand.press(edit self, world: World, at: Vec2) {
  (@at, @grip) = (at, none)
  @grip = @target(world)
  if @grip is some(:pen(_)) { @grip = :pen(Stroke(world.design, Cell.nearest(at))) }
}

// A quick stroke can cross a booth between two events, so the pen looks all along it.
pub fn Hand.move(edit self, design: Design, to: Vec2) -> Outcome {
  // A stroke from the hopper changes nothing while the pen is down, wherever it goes.
  claim if old @is_drawing_route() { result.edits.is_empty() and @is_drawing_route() }

  from = replace(edit @at, to) else to
  var outcome = Outcome {}
  samples = ((to - from).length() * 2).to_int_clamped(1, 200)
  for sample in 1..=samples {
    if edit @grip is some(:pen(stroke)) {
      cell = Cell.nearest(from.mix(to, F32(sample) / F32(samples)))
      outcome.edits += stroke.reach(design, cell) catch refusal {
        outcome.refusals.push(refusal)
        continue
      }
    }
  }

  outcome
}

fn Stroke.new(design: Design, cell: Cell) -> Stroke {
  start = design.machine_at(cell)
  pass: Pass? = if start is some(:booth(booth)) { Pass(design, booth) } else { none }
  Stroke { start, over: start, pass }
}

fn Pass.new(design: Design, booth: Size) -> Pass {
  Pass { booth, body: design.footprint(:booth(booth)).body() }
}

// Each pass through a booth is one step. A hand can waver at the booth's edge, and the step can
// make the booth a cell wider, so a pass only ends once the pen is further away than that.
fn Stroke.reach(edit self, design: Design, cell: Cell) -> List<Edit> fails Refusal {
  if @pass is some(pass) and pass.body.gap_to(cell) > 1 { @pass = none }
  @over = design.machine_at(cell) else @draft?.design.machine_at(cell)
  some(:booth(booth)) = @over else return []
  if @pass is some(pass) and pass.booth == booth { return [] }
  @pass = Pass(@widest_at(design, booth), booth)
  if @start is some(:hopper) {
    @draft = Draft(edited(design, :draw_route(@route() + [booth])))
    return []
  }

  edits = @opening_edits() + [Edit.add_step(booth)]
  @start = none
  edits
}

// A booth is shown both as it stands and as it's drafted, and the pen goes by the wider.
fn Stroke.widest_at(self, design: Design, booth: Size) -> Design {
  draft = @draft else return design
  if @route().count(it => it == booth) > design.plan.visits(booth).size {
    draft.design
  } else {
    design
  }
}

fn Stroke.route(self) -> List<Size> {
  draft = @draft else return []
  draft.design.plan.steps.map(step => step.booth)
}

fn Draft.new(design: Design) -> Draft {
  Draft { design, belts: tracks_for(design)[..design.plan.steps.size] }
}

// A stroke from the hopper is a whole new route, and one from a booth begins with a visit to it.
fn Stroke.opening_edits(self) -> List<Edit> {
  match @start {
    some(:hopper) => [:draw_route(@route())]
    some(:booth(booth)) => [:add_step(booth)]
    some(:crate) | none => []
  }
}

// The edit that letting go now would ask for.
pub fn Hand.pending(self, design: Design) -> Edit? {
  at = try @at
  match try @grip {
    :machine(machine, offset) => {
      cell = Cell.nearest(at - offset)
      if cell == design.place_of(machine).cell { none } else { :move(machine, cell) }
    }
    :belt(belt) => match design.machine_at(Cell.nearest(at)) {
      some(:booth(booth)) => :divert(belt, booth)
      else => none
    }
    :floor | :pen(_) => none
  }
}

// A stroke that ends at the crate finishes the route, so the pen is put down.
pub fn Hand.let_go(edit self) -> List<Edit> {
  // It's one change, so no route runs, or is kept for Undo, but the old one and the new.
  claim if old @is_drawing_route() { result.size == 1 }

  some(:pen(stroke)) = @grip.take() else return []
  if stroke.over is some(:crate) { @tool = :arrange }
  stroke.opening_edits()
}

// The design may have changed under the hand, so whatever it held may be gone.
pub fn Hand.lose_grip(edit self) { @grip = none }

pub fn Hand.leave(edit self) {
  if @grip is none { @at = none }
}
