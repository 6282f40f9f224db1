// The belts. Each has rails of the color that its pencils are.
import gpu
import graphics { RenderPass }
import shading { Quad, Rgb, Rgba, Vec2, fract, srgb }
import ../floor/track { Piece }
import ../rules/plan { coats_in }
import ../world { World }
import ./ink { Ink, over_shadow, shadow_direction, soft_shadow, yellow }

const half_width: F32 = 0.36
const rubber = srgb(0x1b2429)
const tread = srgb(0x2b373d)
const steel = srgb(0x46565c)

// The treads are this many cells apart.
const tread_spacing = 2

data Stretch { piece: Piece, color: Rgb }

pub fn draw(edit pass: RenderPass, world: World, ink: Ink) {
  var stretches = List<Stretch>()
  for lane, belt in world.tracks {
    color = yellow(coats_in(world.factory.lanes[lane].history))
    for piece in belt.pieces { stretches.push(Stretch { piece, color }) }
  }

  // The treads repeat, so the clock can be cut down to a size that an F32 holds exactly.
  moved = track.distance_in(F32(F64(world.factory.now % 3600) + world.spare))
  pass.draw_quads(
    gpu.Buffer.of(stretches),
    :premultiplied,
    stretch => quad_around(stretch.piece),
    (pixel, stretch) => stretch.color_at(pixel.position_2d(), moved, ink),
  )
}

pub fn quad_around(piece: Piece) -> Quad {
  end = piece.pose_at(piece.length).at
  Quad.stroke(piece.start, end, if piece.bend == 0 { 0.7 } else { 1.2 })
}

fn Stretch.color_at(self, at: Vec2, moved: F32, ink: Ink) -> Rgba? {
  on_belt = @piece.locate(at)
  if not (-0.001 <= on_belt.x <= @piece.length + 0.001) { return none }
  across = on_belt.y.abs()

  // The treads are chevrons, which point the way that the belt runs.
  along = (@piece.offset + on_belt.x - moved + across * 0.9) / F32(tread_spacing)
  surface = rubber.mix(tread, ink.line((fract(along) - 0.5) * F32(tread_spacing), 0.3))
  rail = steel.mix(@color, 0.22)
  color = rail.mix(surface, ink.inside(across - half_width + 0.06))
  shadow = soft_shadow(@piece.locate(at - shadow_direction * 0.13).y.abs() - half_width, 0.12)
  over_shadow(color, ink.inside(across - half_width), shadow * 0.5)
}
