// The hopper that the cedar comes from, and the crate that finished pencils go into.
import gpu
import graphics { RenderPass }
import shading { Quad, Rgb, Rgba, Vec2, direction, fract, noise, sin, smoothstep, srgb, vec2 }
import ../floor/grid { Place }
import ../floor/pile { jitter }
import ../floor/track { Pose }
import ../world { World }
import ./ink { Ink, box_distance, facing, over_shadow, shadow_direction, soft_shadow }
import ./pencils { Finish, Stick }

// A crate holds a gross, in layers of two rows of twelve. Then an empty one takes its place.
const gross = 144

const half_size = vec2(2, 1.6)
const zinc = srgb(0xaab8bd)
const pine = srgb(0x9a6a42)

data Bin { at: Vec2, heading: Vec2, is_crate: Bool }

pub fn draw(edit pass: RenderPass, world: World, ink: Ink) {
  (hopper, crate) = (Bin(world.design.hopper, false), Bin(world.design.crate, true))
  pass.draw_quads(
    gpu.Buffer.of([hopper, crate]),
    :premultiplied,
    bin => Quad.square(bin.at, 3),
    (pixel, bin) => bin.color_at(pixel.position_2d(), ink),
  )
  pencils.draw(edit pass, hopper.cedar(world, ink.time) + crate.packed(world), ink)
}

fn Bin.new(place: Place, is_crate: Bool) -> Bin {
  Bin { at: place.cell.center(), heading: place.heading.vector(), is_crate }
}

// The hopper is fuller after a barrow, and shakes while it pours.
fn Bin.cedar(self, world: World, time: F32) -> List<Stick> {
  factory = world.factory
  shake: F32 = if factory.tipped > 0 { 0.12 } else { F32(factory.plan.pour_rate) * 0.0002 }
  count = 46 + min(factory.tipped / 3, 110)
  List.filled_by(count, k => {
    spread =
      vec2(jitter(k, 1) - 0.5, jitter(k, 2) - 0.5) * (vec2(1.8, 2) + F32(max(k - 46, 0)) / 70)
    turn = (jitter(k, 3) - 0.5) * (0.5 + F32(k) / 90) + sin(time * 19 + F32(k)) * shake
    Stick {
      pose: Pose { at: @at + spread.rotate(@heading), heading: @heading.rotate(direction(turn)) },
      finish: Finish.after([], false),
      light: 0.55 + 0.5 * F32(k) / F32(count),
    }
  })
}

fn Bin.packed(self, world: World) -> List<Stick> {
  finish = Finish.after(world.factory.recipe, true)
  count = world.factory.shipped % gross
  List.filled_by(count, k => {
    (side, row) = (F32(k / 12 % 2) * 2 - 1, F32(k % 12) - 5.5)
    offset = vec2(side * 0.86, row * 0.215).rotate(@heading)
    Stick {
      pose: Pose { at: @at + offset, heading: @heading * (F32(k / 24 % 2) * 2 - 1) },
      finish,
      light: if count - k <= 12 { 1.05 } else { 0.72 },
    }
  })
}

fn Bin.distance_to(self, point: Vec2) -> F32 {
  box_distance(facing(point - @at, @heading), half_size, if @is_crate { 0.08 } else { 0.7 })
}

fn Bin.color_at(self, point: Vec2, ink: Ink) -> Rgba {
  edge = @distance_to(point)
  at = facing(point - @at, @heading)
  material = if @is_crate { planks(at, ink) } else { zinc }
  inner_light = 0.1 + 0.14 * smoothstep(-0.2, -0.7, @distance_to(point - shadow_direction * 0.3))
  color = material.mix(material * inner_light, ink.inside(edge + 0.24))
  shadow = soft_shadow(@distance_to(point - shadow_direction * 0.35), 0.4) * 0.7
  over_shadow(color, ink.inside(edge), shadow)
}

fn planks(at: Vec2, ink: Ink) -> Rgb {
  gap = ink.line(fract(at.y / 0.8 + 0.5) - 0.5, 0.06)
  pine * ((0.8 + noise(at * vec2(1.5, 14)) * 0.5) * (1 - gap * 0.5))
}
