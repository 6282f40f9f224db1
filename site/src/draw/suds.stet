// The suds that cover a booth while it's being cleaned. A bubble has no state, since the time says
// how far it has swollen.
import gpu
import graphics { RenderPass }
import shading { Quad, Rgba, Vec2, fract, mix, smoothstep, srgb, vec2, white }
import ../floor/grid { Cell, columns }
import ../floor/pile { jitter }
import ../world { World }
import ./ink { Ink, shadow_direction }

const bubbles_per_cell = 4
const soap = srgb(0xc9f1ff)

data Bubble { at: Vec2, radius: F32, opacity: F32 }

pub fn draw(edit pass: RenderPass, world: World, ink: Ink) {
  pass.draw_quads(
    gpu.Buffer.of(bubbles(world, ink.time)),
    :alpha,
    bubble => Quad.square(bubble.at, bubble.radius + ink.pixel),
    (pixel, bubble) => bubble.color_at(pixel.position_2d(), ink),
  )
}

fn bubbles(world: World, time: F32) -> List<Bubble> {
  var all = List<Bubble>()
  for booth in 0..world.design.places.size {
    if not world.factory.is_being_cleaned(booth) { continue }
    for cell in world.design.footprint(:booth(booth)).body().cells() {
      for k in 0..bubbles_per_cell { all.push(bubble_on(cell, k, time)) }
    }
  }

  all
}

fn bubble_on(cell: Cell, k: Size, time: F32) -> Bubble {
  seed = (cell.y * columns + cell.x) * bubbles_per_cell + k
  age = fract(time * 0.8 + jitter(seed, 1))
  Bubble {
    at: cell.center() + (vec2(jitter(seed, 2), jitter(seed, 3)) - 0.5) * 1.3,
    radius: mix(0.25, 0.65, jitter(seed, 4)) * mix(0.5, 1, age),
    opacity: smoothstep(0, 0.15, age) * smoothstep(1, 0.92, age),
  }
}

// It's clearest in the middle, and has a glint on the side that faces the light.
fn Bubble.color_at(self, point: Vec2, ink: Ink) -> Rgba {
  distance = (point - @at).length()
  glint = smoothstep(0.3, 0.1, ((point - @at) / @radius + shadow_direction * 0.45).length())
  shine = max(smoothstep(0.6, 1, distance / @radius), glint)
  soap.mix(white, shine)
    .with_alpha(ink.inside(distance - @radius) * mix(0.35, 0.95, shine) * @opacity)
}
