test "the whole floor fits in the middle of a wide canvas" {
  camera = Camera(1000.0, 340.0)
  expect camera.to_canvas(vec2(25.5, 15.5)) == (500.0, 170.0)
  expect camera.to_canvas(vec2(0, 0)) == (245.0, 15.0)
  expect camera.to_floor(245.0, 15.0) == vec2(0, 0)
  expect camera.visible().size == vec2(100, 34)
}

test "zooming keeps the point under the pointer, and zooming out shows the whole floor again" {
  var camera = Camera(1000.0, 340.0)
  camera.follow(Motion { x: 245.0, y: 15.0, scale: 2.0 })
  expect camera.to_canvas(vec2(1, 1)) == (265.0, 35.0)
  camera.follow(Motion { x: 900.0, y: 300.0, scale: 0.001 })
  expect camera == Camera(1000.0, 340.0)
}

test "the floor can't be dragged out of sight" {
  var camera = Camera(540.0, 340.0)
  camera.follow(Motion { x: 0.0, y: 0.0, scale: 2.0 })
  camera.follow(Motion { x: 0.0, y: 0.0, dx: -9999.0, dy: 9999.0 })
  expect camera.visible().top_left == vec2(25.5, -1.5)
}

test "it zooms in no more than eight times" {
  var camera = Camera(1000.0, 340.0)
  camera.follow(Motion { x: 500.0, y: 170.0, scale: 1000.0 })
  expect camera.visible().size == vec2(12.5, 4.25)
}
