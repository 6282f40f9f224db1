// The booths. Each has a window over every slot, which lights up while that slot has the booth's
// attention, and one head that slides between them.
import gpu
import graphics { RenderPass }
import shading {
  Quad, Rgb, Rgba, Vec2, fract, mix, noise, round, saturate, sin, smoothstep, srgb, vec2, white,
}
import ../rules/plan { Kind, coats_in }
import ../world { World }
import ./ink { Ink, box_distance, facing, over_shadow, shadow_direction, soft_shadow, yellow }

const half_length: F32 = 1.6
const half_window = vec2(1.05, 0.35)

const iron = srgb(0x1a2226)
const steel = srgb(0xdde5e6)
const alarm = srgb(0xff3b30)
const lamp_green = srgb(0x6dffa8)
const lamp_violet = srgb(0xe08cff)
const ember = srgb(0xff5a1f)
const sandpaper = srgb(0xc9a27a)

table enamel(kind: Kind) -> u32 {
  :paint  => 0x3f86c9
  :dryer  => 0xb5533c
  :sander => 0x4f9d74
}

// `first_slot` is the middle of the leftmost slot, and `head` is how many slots the head is from
// it.
data Housing {
  first_slot: Vec2,
  heading: Vec2,
  slots: F32,
  head: F32,
  color: Rgb,
  is_overloaded: Bool,
  is_starved: Bool,
}

// `color` is that of the pencils that come out.
pub data Slot { at: Vec2, heading: Vec2, kind: Kind, color: Rgb, activity: F32 }

pub fn draw(edit pass: RenderPass, world: World, ink: Ink) {
  pass.draw_quads(
    gpu.Buffer.of(slots(world)),
    :alpha,
    slot => Quad.stroke(slot.at - slot.heading * 0.7, slot.at + slot.heading * 0.7, 0.45),
    (pixel, slot) => slot.color_at(pixel.position_2d(), ink),
  )
  pass.draw_quads(
    gpu.Buffer.of(housings(world)),
    :premultiplied,
    housing => housing.quad(),
    (pixel, housing) => housing.color_at(pixel.position_2d(), ink),
  )
}

// A slot's activity fades slowly, but none may show while its booth is being cleaned.
pub fn slots(world: World) -> List<Slot> {
  plan = world.design.plan
  List.filled_by(plan.steps.size, step => {
    (place, booth) = (world.design.slot_of(step), plan.steps[step].booth)
    Slot {
      at: place.cell.center(),
      heading: place.heading.vector(),
      kind: plan.booths[booth].kind,
      color: yellow(coats_in(world.factory.lanes[step + 1].history)),
      activity: if world.factory.is_being_cleaned(booth) { 0 } else { world.motion.activity[step] },
    }
  })
}

fn housings(world: World) -> List<Housing> {
  // Each booth is striped just when it's asked for more than an hour's work and cleaning an hour.
  claim result.size == world.factory.plan.booths.size
  claim every booth, housing in result {
    housing.is_overloaded == (world.factory.plan.work_and_cleaning(booth) > 3600)
  }

  plan = world.design.plan
  List.filled_by(plan.booths.size, booth => {
    footprint = world.design.footprint(:booth(booth))
    Housing {
      first_slot: footprint.slot(0).cell.center(),
      heading: footprint.place.heading.vector(),
      slots: F32(footprint.slots),
      head: world.motion.heads[booth],
      color: srgb(enamel(plan.booths[booth].kind)),
      is_overloaded: plan.is_overloaded(booth),
      is_starved: world.starved_booths().has(booth),
    }
  })
}

// What shows through a slot's window: a mist of paint, glowing coils or a spinning drum.
fn Slot.color_at(self, point: Vec2, ink: Ink) -> Rgba {
  at = facing(point - @at, @heading)
  busy = saturate(@activity * 2.2)
  (works, density) = match @kind {
    :paint => (@color, 0.45 + noise(at * 3.5 + @at - vec2(ink.time * 5, 0)) * 0.55)
    :dryer => (ember * 1.3, 0.3 + 0.7 * ink.line(at.y - sin(at.x * 15) * 0.2, 0.2))
    :sander => (sandpaper, 0.5 + 0.5 * smoothstep(0.3, 0.7, fract(at.x * 3 + at.y - ink.time * 4)))
  }

  iron.mix(works, density * mix(0.05, 1, busy)).with_alpha(mix(0.6, 0.9, busy))
}

fn Housing.center(self) -> Vec2 { @first_slot + @heading.perpendicular() * ((@slots - 1) / 2) }

fn Housing.half_size(self) -> Vec2 { vec2(half_length, @slots / 2 + 0.85) }

fn Housing.quad(self) -> Quad {
  reach = @half_size() + 1.2
  Quad { center: @center(), across: @heading * reach.x, down: @heading.perpendicular() * reach.y }
}

fn Housing.distance_to(self, point: Vec2) -> F32 {
  box_distance(facing(point - @center(), @heading), @half_size(), 0.45)
}

fn Housing.color_at(self, point: Vec2, ink: Ink) -> Rgba {
  edge = @distance_to(point)
  at = facing(point - @first_slot, @heading)
  nearest_slot = round(at.y).clamp(0, @slots - 1)
  window = box_distance(vec2(at.x, at.y - nearest_slot), half_window, 0.16)

  // The rim is bright where it faces the light, and dark on the other side.
  bevel =
    (@distance_to(point - shadow_direction * 0.05) - edge) * 20 * smoothstep(-0.24, -0.1, edge)
  paint = (@color * (0.9 + bevel * 0.55 + noise(point * 2.5) * 0.14)).mix(
    iron,
    ink.inside(window - 0.05) * 0.7,
  )
  shadow = soft_shadow(@distance_to(point - shadow_direction * 0.45), 0.45) * 0.7
  body = over_shadow(
    @with_lamp(paint, at, ink),
    ink.inside(edge) * ink.inside(-window),
    shadow * ink.inside(-edge),
  )

  @with_head(@with_warning(body, point, edge, ink), at, ink)
}

// The lamp is green, or violet while the booth is starved.
fn Housing.with_lamp(self, paint: Rgb, at: Vec2, ink: Ink) -> Rgb {
  distance = (at - vec2(0.85, -0.88)).length()
  light = if @is_starved { lamp_violet } else { lamp_green }
  vent = box_distance(
    vec2(at.x.abs() - 0.7, (at.y - @slots + 0.14).abs() - 0.11),
    vec2(0.35, 0.04),
    0.04,
  )
  paint
    .mix(iron, ink.inside(min(distance - 0.25, vent)) * 0.85)
    .mix(light, ink.inside(distance - 0.17))
}

// An overloaded booth is ringed with red and white stripes.
fn Housing.with_warning(self, body: Rgba, point: Vec2, edge: F32, ink: Ink) -> Rgba {
  if not @is_overloaded { return body }
  stripe = ink.line(fract((point.x + point.y) * 0.7 - ink.time * 0.6) - 0.5, 0.4)
  body.mix(alarm.mix(white, stripe).opaque(), ink.line(edge - 0.3, 0.4))
}

fn Housing.with_head(self, body: Rgba, at: Vec2, ink: Ink) -> Rgba {
  rail = box_distance(vec2(at.x, at.y - (@slots - 1) / 2), vec2(0.09, @slots / 2 + 0.45), 0.09)
  head = box_distance(vec2(at.x, at.y - @head), vec2(0.4, 0.46), 0.16)
  nozzle = vec2(at.x, at.y - @head).length()
  metal = (steel * (1 - smoothstep(-0.14, 0, head) * 0.45)).mix(iron, ink.line(nozzle - 0.16, 0.09))
  body
    .mix((steel * 0.4).opaque(), ink.inside(rail))
    .mix(iron.opaque(), soft_shadow(head - 0.06, 0.14) * 0.7)
    .mix(metal.opaque(), ink.inside(head))
}
