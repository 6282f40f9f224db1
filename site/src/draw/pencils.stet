// What one pencil looks like.
import gpu
import graphics { RenderPass }
import shading { Quad, Rgb, Rgba, Vec2, mix, saturate, sign, srgb, white }
import ../floor/track { Pose }
import ../rules/plan { Treatment, coats_in }
import ./ink { Ink, facing, over_shadow, shadow_direction, soft_shadow, yellow }

const half_length: F32 = 0.8
const half_width: F32 = 0.095
const point_length: F32 = 0.32

const wood = srgb(0xf0cfa4)
const graphite = srgb(0x2a2a30)
const ferrule = srgb(0xc9d1d3)
const eraser = srgb(0xf08a8f)

// `gloss` is 1 for wet paint. A pencil gets its eraser when it has been through every step.
pub data Finish { color: Rgb, gloss: F32, has_eraser: Bool }

pub fn Finish.after(history: [Treatment], is_finished: Bool) -> Finish {
  gloss: F32 = match history.last() else :sanding {
    :coat(_) => 1
    :drying => 0.35
    :sanding => 0
  }

  Finish { color: yellow(coats_in(history)), gloss, has_eraser: is_finished }
}

// `light` is below 1 for a pencil that's in the shade of others. `height` is above 0 in the air.
pub data Stick { pose: Pose, finish: Finish, light: F32 = 1, height: F32 = 0 }

pub fn draw(edit pass: RenderPass, sticks: [Stick], ink: Ink) {
  pass.draw_quads(
    gpu.Buffer.of(sticks),
    :premultiplied,
    stick => stick.quad(ink),
    (pixel, stick) => stick.color_at(pixel.position_2d(), ink),
  )
}

fn Stick.scale(self) -> F32 { 1 + @height * 0.35 }

fn Stick.drop(self) -> F32 { 0.07 + @height * 0.35 }

fn Stick.quad(self, ink: Ink) -> Quad {
  margin = @drop() + 0.08 + ink.pixel
  Quad {
    center: @pose.at,
    across: @pose.heading * (half_length * @scale() + margin),
    down: @pose.heading.perpendicular() * (half_width * @scale() + margin),
  }
}

// The distance to a pencil that lies along x, with its point ahead.
fn outline(at: Vec2) -> F32 {
  width = half_width * saturate((half_length - at.x) / point_length)
  max(at.y.abs() - width, at.x.abs() - half_length)
}

fn Stick.color_at(self, point: Vec2, ink: Ink) -> Rgba {
  at = facing(point - @pose.at, @pose.heading) / @scale()
  away_from_light = facing(shadow_direction, @pose.heading)

  // Three of its six sides show. `tilt` is how far this one is turned toward the light.
  tilt = -away_from_light.y * sign(at.y) * ink.inside(half_width * 0.42 - at.y.abs())
  shine = white * (@finish.gloss * 0.22 * saturate(tilt))
  color =
    (@material_at(at.x, ink) * (1 + tilt * mix(0.15, 0.42, saturate(-tilt * 9))) + shine) * @light
  shadow = soft_shadow(outline(at - away_from_light * @drop()), 0.08) * 0.42
  over_shadow(color, ink.inside(outline(at)), shadow)
}

fn Stick.material_at(self, along: F32, ink: Ink) -> Rgb {
  sharpened = @finish.color
    .mix(wood, ink.inside(half_length - point_length - along))
    .mix(graphite, ink.inside(half_length - 0.12 - along))
  if not @finish.has_eraser { return sharpened }
  sharpened
    .mix(ferrule, ink.inside(along + half_length - 0.3))
    .mix(eraser, ink.inside(along + half_length - 0.17))
}
