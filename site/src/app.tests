// These open the page in a tab that has a GPU, and look at the picture.
import shading { vec2 }
import test_tabs { BrowserTab, TestColor, css, open_blank_tab, wait }
import ./floor/camera { Camera }

with test_tabs

fn open_factory() -> BrowserTab {
  tab = open_blank_tab()
  tab.add_gpu()
  tab.resize(1100, 700)
  tab.visit("/")
  wait(50ms)
  tab
}

// Where a point of the floor is on the canvas, when all of it is showing.
fn on_canvas(tab: BrowserTab, x: F32, y: F32) -> (F64, F64) {
  canvas = tab.bounding_box(css("canvas"))
  Camera(canvas.width, canvas.height).to_canvas(vec2(x, y))
}

fn color_at(tab: BrowserTab, x: F32, y: F32) -> TestColor {
  (across, down) = on_canvas(tab, x, y)
  tab.color_at(css("canvas"), across, down)
}

fn is_concrete(it: TestColor) -> Bool { 50 < it.r < it.g < 150 and (it.b - it.g).abs() < 14 }
fn is_rubber(it: TestColor) -> Bool { it.r < it.b < 70 }

test "belts run over a concrete floor, and round its corners" {
  set_time_limit(2m)
  tab = open_factory()
  expect is_concrete(color_at(tab, 26, 2)) and is_concrete(color_at(tab, 21, 14))
  expect is_rubber(color_at(tab, 30, 5)) and is_rubber(color_at(tab, 46, 16))
  expect is_rubber(color_at(tab, 45.56, 5.44)) and is_concrete(color_at(tab, 46.2, 4.8))
}

fn is_green(it: TestColor) -> Bool { it.g > it.r + 50 and it.g > it.b + 20 }
fn is_blue(it: TestColor) -> Bool { it.b > it.r + 100 and it.b > it.g + 40 }
fn is_brick(it: TestColor) -> Bool { it.r > it.g + 70 and it.g > it.b > 40 }

test "each kind of booth stands in its place, in its own color" {
  set_time_limit(2m)
  tab = open_factory()
  expect is_green(color_at(tab, 14.3, 4.2))
  expect is_blue(color_at(tab, 36.3, 4.2))
  expect is_brick(color_at(tab, 26.7, 27.8))
}
