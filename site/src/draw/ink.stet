// The colors and shapes that all of the shaders share.
import shading { Rgb, Rgba, Vec2, black, saturate, smoothstep, srgb, vec2 }

// Bare cedar, and then a pencil after each of its seven coats. style.css has these too.
const coat_colors: [u32; 8] = [
  0xd39a70, 0xfaf2c4, 0xfbec98, 0xfce468, 0xfdd83a, 0xfcc718, 0xf9b406, 0xf49f00,
]

pub fn yellow(coats: Size) -> Rgb { srgb(coat_colors[coats]) }

// The light comes from the top left, so shadows fall this way.
pub const shadow_direction = vec2(0.55, 0.83)

// What a shader needs to know about the frame. `pixel` is the width of one, in cells, and `time` is
// the viewer's seconds at the usual speed, so it stands still when the factory does.
pub data Ink { pixel: F32, time: F32 }

// How much of a pixel a shape covers, if its edge is this far away. Inside it, that's negative.
pub fn Ink.inside(self, distance: F32) -> F32 { saturate(0.5 - distance / @pixel) }

// The same for a line, whose middle is this far away.
pub fn Ink.line(self, distance: F32, width: F32) -> F32 {
  @inside(distance.abs() - max(width, @pixel) / 2) * saturate(width / @pixel)
}

// The distance to a rectangle with rounded corners, which is centered on the origin.
pub fn box_distance(at: Vec2, half_size: Vec2, radius: F32) -> F32 {
  corner = at.abs() - half_size + radius
  corner.max(Vec2.zero()).length() + min(max(corner.x, corner.y), 0) - radius
}

// A point as something that faces `heading` sees it, with x ahead and y to its right.
pub fn facing(offset: Vec2, heading: Vec2) -> Vec2 {
  vec2(offset.dot(heading), offset.dot(heading.perpendicular()))
}

pub fn soft_shadow(distance: F32, blur: F32) -> F32 { smoothstep(blur, -blur, distance) }

// A shape over its own shadow, for the blend :premultiplied.
pub fn over_shadow(color: Rgb, coverage: F32, shadow: F32) -> Rgba {
  black.with_alpha(shadow).mix(color.opaque(), coverage)
}
