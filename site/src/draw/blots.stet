// The stains, which soak into the concrete like ink, and leave a tide mark wherever they pause.
import gpu
import graphics { RenderPass }
import shading { Quad, Rgba, Vec2, exp, fract, mix, noise, saturate, sin, smoothstep, srgb, vec2 }
import ../floor/grid
import ../floor/stains { Stain }
import ./ink { Ink, box_distance }

const pale = srgb(0x70507f)
const deep = srgb(0x2a0f3c)
const sheen = srgb(0xe2a6ff)

data Blot { center: Vec2, half_size: Vec2, reach: F32, is_wet: Bool }

pub fn draw(edit pass: RenderPass, stains: [Stain], ink: Ink) {
  pass.draw_quads(
    gpu.Buffer.of(stains.map(stain => Blot(stain))),
    :alpha,
    blot => Quad.rectangle(blot.center, (blot.half_size + blot.reach / 0.45 + 0.5) * 2, 0),
    (pixel, blot) => blot.color_at(pixel.position_2d(), ink),
  )
}

fn Blot.new(stain: Stain) -> Blot {
  (center, corner) = (stain.under.center(), stain.under.last.center())
  Blot { center, half_size: corner - center + 0.5, reach: stain.reach(), is_wet: stain.is_wet }
}

fn Blot.color_at(self, point: Vec2, ink: Ink) -> Rgba? {
  // The concrete soaks it up faster in some places than in others.
  grain = noise(point * 0.31) * 0.9
    + noise(point.rotate(vec2(0.7, 0.5))) * 0.35
    + noise(point.rotate(vec2(1.5, 2))) * 0.13
    + noise(point.rotate(vec2(5, 3))) * 0.04
  soaked = box_distance(point - @center, @half_size, 1.5) * (0.45 + grain)
  depth = @reach - soaked
  if depth < -ink.pixel or not grid.has_point(point) { return none }

  tide_marks = fract(soaked * 0.8).powi(4) * 0.5
  rim = exp(-max(depth, 0) * 5)
  strength = saturate(smoothstep(-1, 4, depth) * 0.7 + tide_marks + rim * 0.75)
  ripple = if @is_wet {
    smoothstep(0.75, 1, sin(soaked * 2.2 - ink.time * 2.5)) * 0.1
  } else {
    0
  }

  pale
    .mix(deep, strength)
    .mix(sheen, ripple)
    .with_alpha(mix(0.5, 0.92, strength) * ink.inside(-depth))
}
