// The chalk marks that show what's selected, and what the hand is about to do.
import gpu
import graphics { RenderPass }
import shading { Quad, Rgb, Rgba, Vec2, fract, srgb, white }
import ../floor/design { Design, Machine }
import ../floor/edits { edited }
import ../floor/grid { Area, Cell }
import ../floor/track { Piece }
import ../hand { Hand }
import ../pen { MoreSteps, NewRoute }
import ../world { World }
import ./belts
import ./ink { Ink, box_distance }

const refused = srgb(0xff4b40)

data Outline { center: Vec2, half_size: Vec2, color: Rgb, fill: F32 }

// A dashed line, which is straight or a part of a belt.
data Dashes { piece: Piece, strength: F32 }

pub type Marks { outlines: List<Outline> = [], dashes: List<Dashes> = [] }

pub fn Marks.new(world: World, hand: Hand, selected: Machine?) -> Marks {
  var marks = Marks {}
  if selected is some(machine) {
    marks.outline(world.design.footprint(machine).body(), white, 0)
  }

  at = hand.at else return marks
  match hand.target(world) else :floor {
    :machine(machine, _) => marks.show_move(world.design, hand, machine)
    :belt(belt) => marks.show_belt(world, belt, if hand.grip is none { none } else { at })
    :new_route(stroke) => marks.show_new_route(world.design, stroke, at)
    :more_steps(stroke) => marks.show_more_steps(world.design, stroke, at)
    :floor => {}
  }

  marks
}

// A ghost of the machine follows the hand, and is red where there's no room for it.
fn Marks.show_move(edit self, design: Design, hand: Hand, machine: Machine) {
  footprint = design.footprint(machine)
  some(:move(_, cell)) = hand.pending(design) else {
    @outline(footprint.body(), white, 0.05)
    return
  }

  ghost = footprint.moved_to(cell).body()
  _ = edited(design, :move(machine, cell)) catch _ {
    @outline(ghost, refused, 0.3)
    return
  }

  @outline(ghost, white, 0.15)
}

fn Marks.show_belt(edit self, world: World, belt: Size, pulled_to: Vec2?) {
  for piece in world.tracks[belt].pieces { @dashes.push(Dashes { piece, strength: 0.5 }) }
  at = pulled_to else return
  stops = world.design.stops()
  @line(stops[belt].cell.center(), at)
  @line(at, stops[belt + 1].cell.center())
  if world.design.machine_at(Cell.nearest(at)) is some(:booth(booth)) {
    @outline(world.design.footprint(:booth(booth)).body(), white, 0.15)
  }
}

// The pen trails a line from the stop that its next booth would follow.
fn Marks.show_more_steps(edit self, design: Design, stroke: MoreSteps, at: Vec2) {
  from = match stroke.owed {
    some(booth) => design.places[booth]
    none => design.stops()[design.plan.steps.size]
  }

  @line(from.cell.center(), at)
  @show_machine_at(design, at)
}

// A new route is chalked over the old one, with each of its booths as wide as it will be.
fn Marks.show_new_route(edit self, design: Design, stroke: NewRoute, at: Vec2) {
  for belt in stroke.belts {
    for piece in belt.pieces { @dashes.push(Dashes { piece, strength: 1 }) }
  }

  for booth in 0..stroke.draft.places.size {
    if stroke.draft.plan.visits(booth).is_empty() { continue }
    @outline(stroke.draft.footprint(:booth(booth)).body(), white, 0.05)
  }

  @line(stroke.draft.stops()[stroke.belts.size].cell.center(), at)
  @show_machine_at(design, at)
}

fn Marks.show_machine_at(edit self, design: Design, at: Vec2) {
  if design.machine_at(Cell.nearest(at)) is some(machine) {
    @outline(design.footprint(machine).body(), white, 0.15)
  }
}

fn Marks.outline(edit self, area: Area, color: Rgb, fill: F32) {
  half_size = area.last.center() - area.center() + 0.85
  @outlines.push(Outline { center: area.center(), half_size, color, fill })
}

fn Marks.line(edit self, from: Vec2, to: Vec2) {
  heading = (to - from).normalize() else return
  piece = Piece { start: from, heading, bend: 0, length: (to - from).length(), offset: 0 }
  @dashes.push(Dashes { piece, strength: 1 })
}

pub fn Marks.draw(self, edit pass: RenderPass, ink: Ink) {
  pass.draw_quads(
    gpu.Buffer.of(@outlines),
    :alpha,
    outline => Quad.rectangle(outline.center, outline.half_size * 2 + 0.5, 0),
    (pixel, outline) => outline.color_at(pixel.position_2d(), ink),
  )
  pass.draw_quads(
    gpu.Buffer.of(@dashes),
    :alpha,
    dashes => belts.quad_around(dashes.piece),
    (pixel, dashes) => dashes.color_at(pixel.position_2d(), ink),
  )
}

fn Outline.color_at(self, point: Vec2, ink: Ink) -> Rgba {
  edge = box_distance(point - @center, @half_size, 0.7)
  @color.with_alpha(max(ink.line(edge, 0.09) * 0.85, ink.inside(edge) * @fill))
}

fn Dashes.color_at(self, point: Vec2, ink: Ink) -> Rgba? {
  on_line = @piece.locate(point)
  if not (0 <= on_line.x <= @piece.length) { return none }
  dash = ink.line(fract(@piece.offset + on_line.x - ink.time * 2) - 0.5, 0.65)
  white.with_alpha(ink.line(on_line.y, 0.2) * dash * @strength)
}
