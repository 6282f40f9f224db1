// Four cells east, four south and four east again, which is a turn to the right and then the left.
fn dogleg() -> Track {
  Track(List.filled_by(13, k => Cell { x: min(k, 4) + max(k - 8, 0), y: (k - 4).clamp(0, 4) }))
}

fn is_near(a: Vec2, b: Vec2) -> Bool { (a - b).length() < 0.001 }

test "rounding two corners shortens a belt" {
  expect (dogleg().length - (6 + 1.5 * pi)).abs() < 0.001
  expect dogleg().travel_seconds() == 321
}

test "a track runs from its first cell to its last, with no jumps" {
  track = dogleg()
  expect is_near(track.pose_at(0).at, vec2(0, 0))
  expect is_near(track.pose_at(track.length).at, vec2(8, 4))
  for k in 0..1000 {
    here = track.pose_at(F32(k) / 100)
    expect is_near(track.pose_at(F32(k + 1) / 100).at, here.at + here.heading / 100)
  }
}

test "a point beside a piece is located where it was put" {
  for piece in dogleg().pieces {
    pose = piece.pose_at(0.5)
    expect is_near(piece.locate(pose.at + pose.heading.perpendicular() * 0.3), vec2(0.5, 0.3))
  }
}

expect dogleg().covers(vec2(4.3, 2)) and dogleg().covers(vec2(3.6, 0.4))
expect not dogleg().covers(vec2(5, 2)) and not dogleg().covers(vec2(9, 4))
