// Where the pencils of a heap lie. A heap spreads back from the mouth of its slot, and a pencil's
// spot depends only on how many are under it, so the rest keep still as the heap grows and shrinks.
import math { tau }
import shading { Vec2, direction, fract, sqrt, vec2 }
import ./design { Design }
import ./grid { columns, rows }
import ./track { Pose }

// `lean` is from -1 for a booth's leftmost slot to 1 for its rightmost, so that its heaps fan out.
pub data Pile { mouth: Vec2, heading: Vec2, lean: F32 }

// The crate comes after the last step. It has a heap only just after the route has been shortened.
pub fn Pile.at_step(design: Design, step: Size) -> Pile {
  (slot, footprint) = if step == design.plan.steps.size {
    (design.crate, design.footprint(:crate))
  } else {
    (design.slot_of(step), design.footprint(:booth(design.plan.steps[step].booth)))
  }

  heading = slot.heading.vector()
  off_center = (slot.cell.center() - footprint.body().center()).dot(heading.perpendicular())
  Pile {
    mouth: slot.cell.center() - heading * 2.2,
    heading,
    lean: off_center / max(F32(footprint.slots - 1) / 2, 1),
  }
}

pub fn radius(count: Size) -> F32 { 0.25 * sqrt(F32(count)) }

pub fn Pile.center(self, count: Size) -> Vec2 {
  inside_walls(@mouth + vec2(-0.72, @lean * 0.8).rotate(@heading) * radius(count))
}

// Each pencil lands anywhere on the heap as it then was, which piles them deepest near the mouth.
pub fn Pile.spot(self, index: Size) -> Pose {
  scatter = direction(jitter(index, 1) * tau) * (sqrt(jitter(index, 2)) * radius(index))
  Pose {
    at: inside_walls(@center(index) + (scatter * vec2(0.9, 1.1)).rotate(@heading)),
    heading: direction(jitter(index, 3) * tau),
  }
}

// A number from 0 to 1 that looks random. Each `series` gives an unrelated one.
pub fn jitter(index: Size, series: F32) -> F32 {
  fract(F32((F64(index) * 12.9898 + F64(series) * 78.233).sin() * 437.585))
}

// A heap that reaches a wall folds back on itself.
fn inside_walls(at: Vec2) -> Vec2 {
  (near, far) = (vec2(0.3, 0.3), vec2(F32(columns), F32(rows)) - 1.3)
  far - (far - near - (at - near).abs()).abs()
}
