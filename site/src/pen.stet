// The pen's two kinds of stroke. One from the hopper drafts a whole new route, which is only asked
// for when the pen is lifted. Any other adds steps to the route that's running, as it goes.
import ./floor/design { Design, Footprint, Machine }
import ./floor/edits { Edit, Refusal, edited }
import ./floor/grid { Area, Cell }
import ./floor/track { Track }
import ./world { tracks_for }

// ## Passing through booths

// `body` is the floor that the booth covered when the pen went in.
data Pass { booth: Size, body: Area }

// `over` is the machine that the pen is on, and `pass` is the booth that it's going through.
type Nib { over: Machine? = none, pass: Pass? = none }

// Each pass through a booth is one visit. A hand can waver at the booth's edge, and the visit can
// make the booth a cell wider, so a pass only ends once the pen is further away than that. Returns
// the booth if this move begins a pass, which takes it to be as wide as `footprint_of` says.
fn Nib.move(edit self, to: Cell, over: Machine?, footprint_of: fn(Size) -> Footprint) -> Size? {
  if @pass is some(pass) and pass.body.gap_to(to) > 1 { @pass = none }
  @over = over
  some(:booth(booth)) = over else return none
  if @pass?.booth == booth { return none }
  @pass = Pass { booth, body: footprint_of(booth).body() }
  booth
}

// ## A stroke from the hopper

// `draft` is the design as it would be if the pen were lifted, and `belts` lead to its steps.
pub type NewRoute {
  nib: Nib = Nib {},
  pub readonly draft: Design,
  pub readonly belts: List<Track> = [],
}

pub fn NewRoute.new(take design: Design) -> NewRoute {
  design.plan.steps.clear()
  NewRoute { draft: design }
}

// A visit that's refused is left out of the draft, and the stroke goes on.
pub fn NewRoute.reach(edit self, design: Design, cell: Cell) fails Refusal {
  over = design.machine_at(cell) else @draft.machine_at(cell)
  booth = @nib.move(cell, over, booth => wider_footprint(design, @draft, booth)) else return
  @draft = edited(design, :draw_route(@booths() + [booth]))
  @belts = tracks_for(@draft)[..@draft.plan.steps.size]
}

// A booth is shown both as it stands and as it's drafted, and the pen goes by the wider.
fn wider_footprint(design: Design, draft: Design, booth: Size) -> Footprint {
  (standing, drafted) = (design.footprint(:booth(booth)), draft.footprint(:booth(booth)))
  if drafted.slots > standing.slots { drafted } else { standing }
}

fn NewRoute.booths(self) -> List<Size> { @draft.plan.steps.map(step => step.booth) }

pub fn NewRoute.lift(self) -> Edit { :draw_route(@booths()) }
pub fn NewRoute.is_on_crate(self) -> Bool { @nib.over is some(:crate) }

// ## A stroke from anywhere else

// `owed` is the booth that the pen was pressed on, until its visit has been asked for. A press may
// be the first finger of a pinch, so that waits until the pen reaches another visit, or is lifted.
pub type MoreSteps { nib: Nib = Nib {}, pub readonly owed: Size? = none }

pub fn MoreSteps.new(design: Design, pressed: Cell) -> MoreSteps {
  var stroke = MoreSteps {}
  stroke.owed = stroke.enter(design, pressed)
  stroke
}

// A pen that isn't pressed yet.
pub fn MoreSteps.hovering() -> MoreSteps { MoreSteps {} }

pub fn MoreSteps.reach(edit self, design: Design, cell: Cell) -> List<Edit> {
  booth = @enter(design, cell) else return []
  if @owed.take() is some(first) {
    [:add_step(first), :add_step(booth)]
  } else {
    [:add_step(booth)]
  }
}

fn MoreSteps.enter(edit self, design: Design, cell: Cell) -> Size? {
  @nib.move(cell, design.machine_at(cell), booth => design.footprint(:booth(booth)))
}

pub fn MoreSteps.lift(self) -> List<Edit> { [:add_step(@owed else return [])] }
pub fn MoreSteps.is_on_crate(self) -> Bool { @nib.over is some(:crate) }
