// Which part of the floor the canvas shows. Its sizes are in CSS pixels.
import shading { Camera2d, Vec2, vec2 }
import extra/gestures { Motion, Placement }
import ./grid { columns, rows }

// The cells that are left showing around the walls.
const margin = 1.0
const most_zoom = 8.0

pub type Camera { pub readonly width: F64, pub readonly height: F64, placement: Placement }

// The whole floor, in the middle of a canvas of this size.
pub fn Camera.new(width: F64, height: F64) -> Camera {
  scale = min(width / (F64(columns) + 2.0 * margin), height / (F64(rows) + 2.0 * margin))
  x = (width - F64(columns - 1) * scale) / 2.0
  y = (height - F64(rows - 1) * scale) / 2.0
  Camera { width, height, placement: Placement { x, y, scale } }
}

pub fn Camera.resize(edit self, width: F64, height: F64) {
  if (width, height) != (@width, @height) { self = Camera(width, height) }
}

// Pans or zooms, but never shows more than the whole floor's view does.
pub fn Camera.follow(edit self, motion: Motion) {
  whole = Camera(@width, @height).placement
  @placement.follow(motion, min_scale: whole.scale, max_scale: whole.scale * most_zoom)
  zoom = @placement.scale / whole.scale
  @placement.x = max(min(@placement.x, whole.x * zoom), @width - (@width - whole.x) * zoom)
  @placement.y = max(min(@placement.y, whole.y * zoom), @height - (@height - whole.y) * zoom)
}

pub fn Camera.to_floor(self, x: F64, y: F64) -> Vec2 {
  (across, down) = @placement.point_under(x, y)
  vec2(F32(across), F32(down))
}

pub fn Camera.to_canvas(self, at: Vec2) -> (F64, F64) {
  (@placement.x + F64(at.x) * @placement.scale, @placement.y + F64(at.y) * @placement.scale)
}

pub fn Camera.visible(self) -> Camera2d {
  top_left = @to_floor(0.0, 0.0)
  Camera2d { top_left, size: @to_floor(@width, @height) - top_left }
}
