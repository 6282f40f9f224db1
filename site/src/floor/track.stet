// The shape of a belt: straight runs, joined by quarter circles.
import math { pi }
import shading { Vec2, direction, sign, vec2 }
import ../rules/lane { Travel }
import ./grid { Cell }

const widest_turn: F32 = 1.5

// The factory's seconds that a pencil takes to ride one cell.
const seconds_per_cell: F32 = 30

// `bend` is 0 for a straight run. For a turn it's 1 over the radius, and is positive to the right.
// `offset` is how far along the belt the piece begins.
pub data Piece { start: Vec2, heading: Vec2, bend: F32, length: F32, offset: F32 }

pub data Pose { at: Vec2, heading: Vec2 }

pub fn Piece.pose_at(self, distance: F32) -> Pose {
  if @bend == 0 {
    return Pose { at: @start + @heading * distance, heading: @heading }
  }

  heading = @heading.rotate(direction(distance * @bend))
  Pose { at: @pivot() - heading.perpendicular() / @bend, heading }
}

fn Piece.pivot(self) -> Vec2 { @start + @heading.perpendicular() / @bend }

// How far a point is along the piece (x), and to the right of its middle (y).
pub fn Piece.locate(self, point: Vec2) -> Vec2 {
  right = @heading.perpendicular()
  if @bend == 0 {
    return vec2((point - @start).dot(@heading), (point - @start).dot(right))
  }

  spoke = point - @pivot()
  angle = spoke.dot(@heading).atan2(spoke.dot(right) * -sign(@bend))
  vec2(angle / @bend.abs(), 1 / @bend - spoke.length() * sign(@bend))
}

pub type Track { pub readonly pieces: List<Piece> = [], pub readonly length: F32 = 0 }

// `cells` is a belt from the router.
pub fn Track.new(cells: [Cell]) -> Track {
  corners = corners_of(cells)
  var track = Track {}, start = corners[0]
  for k in 1..corners.size - 1 {
    (inward, outward) = (corners[k] - corners[k - 1], corners[k + 1] - corners[k])
    radius = min(widest_turn, min(inward.length(), outward.length()) / 2)
    heading = inward.normalize_or_zero()
    turn_start = corners[k] - heading * radius
    track.add_run(start, turn_start)
    track.add(turn_start, heading, sign(inward.cross(outward)) / radius, radius * pi / 2)
    start = corners[k] + outward.normalize_or_zero() * radius
  }

  track.add_run(start, corners[corners.size - 1])
  track
}

// Both ends, and each cell where the belt turns.
fn corners_of(cells: [Cell]) -> List<Vec2> {
  var corners: List<Vec2> = [cells[0].center()]
  for k in 1..cells.size - 1 {
    is_turn = cells[k - 1].x != cells[k + 1].x and cells[k - 1].y != cells[k + 1].y
    if is_turn { corners.push(cells[k].center()) }
  }

  corners + [cells[cells.size - 1].center()]
}

fn Track.add_run(edit self, from: Vec2, to: Vec2) {
  if from != to {
    @add(from, (to - from).normalize_or_zero(), 0, (to - from).length())
  }
}

fn Track.add(edit self, start: Vec2, heading: Vec2, bend: F32, length: F32) {
  @pieces.push(Piece { start, heading, bend, length, offset: @length })
  @length += length
}

pub fn Track.travel_seconds(self) -> Travel {
  (@length * seconds_per_cell).to_int_clamped(1, 99_999)
}

// How far any belt moves in this many of the factory's seconds.
pub fn distance_in(seconds: F32) -> F32 { seconds / seconds_per_cell }

pub fn Track.pose_at(self, distance: F32) -> Pose {
  piece = @pieces[@pieces.find_last_where(piece => piece.offset <= distance) else 0]
  piece.pose_at(distance - piece.offset)
}

// Whether a point is within half a cell of the belt's middle.
pub fn Track.covers(self, point: Vec2) -> Bool {
  @pieces.any(piece => {
    on_piece = piece.locate(point)
    0 <= on_piece.x <= piece.length and on_piece.y.abs() <= 0.5
  })
}
