test "the whole floor fits in the middle of a wide canvas" {
  camera = Camera(1000.0, 340.0)
  expect camera.to_canvas(vec2(25.5, 15.5)) == (500.0, 170.0)
  expect camera.to_canvas(vec2(0, 0)) == (245.0, 15.0)
  expect camera.to_floor(245.0, 15.0) == vec2(0, 0)
  expect camera.visible().size == vec2(100, 34)
}
