// The concrete floor, its walls, and the daylight that falls on it.
import graphics { RenderPass }
import shading { Rgb, Vec2, floor, fract, noise, smoothstep, srgb, vec2 }
import ../floor/grid { columns, rows }
import ./ink { Ink, box_distance }

const concrete = srgb(0x4f6a72)
const wall = srgb(0x2c3c44)
const daylight = srgb(0x66736e)
pub const outside = srgb(0x141c21)

const slab_size: F32 = 4
const half_floor = vec2(F32(columns), F32(rows)) / 2

pub fn draw(edit pass: RenderPass, ink: Ink) {
  pass.fill(pixel => color_at(pixel.position_2d() + 0.5, ink))
}

// `at` is measured from the floor's corner.
fn color_at(at: Vec2, ink: Ink) -> Rgb {
  to_wall = box_distance(at - half_floor, half_floor, 0.4)
  shade = 0.62 + 0.38 * smoothstep(0, -2.6, to_wall)
  lit = (concrete + daylight * skylights(at, ink.time)) * (slabs(at, ink) * shade)
  outside.mix(wall, ink.inside(to_wall - 0.35)).mix(lit, ink.inside(to_wall))
}

// Each slab was poured on a different day, and has its own shade.
fn slabs(at: Vec2, ink: Ink) -> F32 {
  to_edge = ((at / slab_size).map(fract) - 0.5).abs()
  seam = ink.line((0.5 - max(to_edge.x, to_edge.y)) * slab_size, 0.06)
  batch = noise((at / slab_size).map(floor) * 7.3)
  mottle = noise(at.rotate(vec2(0.4, 0.3))) * 0.12 + noise(at.rotate(vec2(7, 5))) * 0.06
  (0.84 + batch * 0.12 + mottle) * (1 - seam * 0.35)
}

// Slanting panes of sunlight, which creep across the floor.
fn skylights(at: Vec2, time: F32) -> F32 {
  slanted = vec2(at.x + at.y * 0.45 - time * 0.05, at.y + 2.5)
  window = ((slanted / vec2(19, 18)).map(fract) - 0.5) * vec2(19, 18)
  frame = smoothstep(0.5, -0.5, box_distance(window, vec2(5, 5.5), 0.3))
  bars = smoothstep(0.05, 0.45, window.x.abs()) * smoothstep(0.05, 0.45, window.y.abs())
  frame * bars * 0.26
}
