// What the page's tests share. Those for the notebook are in book_helpers.tests.
import shading { vec2 }
import test_tabs { BrowserTab, TestColor, css, open_blank_tab, wait }
import ../floor/camera { Camera }

// ## Opening the page

// A test that sets any of these runs in Chromium. The floor only takes the pointer if there's a
// GPU.
pub data Device { size: (Int, Int)? = none, has_gpu: Bool = false, has_touch: Bool = false }

pub const desktop = Device { size: (1100, 700), has_gpu: true }

// It's long enough for the page to find its GPU, and to measure and draw the floor.
const first_frames = 50ms

fn load_on(device: Device) -> BrowserTab {
  tab = open_blank_tab()
  if device.has_gpu { tab.add_gpu() }
  if device.has_touch { tab.add_touch_screen() }
  if device.size is some((width, height)) { tab.resize(width, height) }
  tab.visit("/")
  tab
}

// The first lesson, running and drawn. With no GPU, `open_tab("/")` is enough.
pub fn open_drawn() -> BrowserTab {
  tab = load_on(desktop)
  wait(first_frames)
  tab
}

// A lesson at its opening, paused. Nothing is drawn until the test asks, since that's slow.
pub fn open_paused(lesson: Str, on: Device = Device {}) -> BrowserTab {
  tab = load_on(on)
  if on.has_gpu { tab.set_gpu_drawing(false) }
  if on.has_touch { tab.tap("Pause") } else { tab.click("Pause") }
  tab.type("Lesson", lesson)
  if on.has_gpu { wait(first_frames) }
  tab
}

// ## The panel and the tags

// On belts and in booths, waiting, shipped, swept up, and poured in.
pub fn ledger(tab: BrowserTab) -> List<Text> { tab.texts(css(".ledger dd")) }

pub fn clock_and_ledger(tab: BrowserTab) -> List<Text> { tab.texts(css(".clock")) + ledger(tab) }
pub fn loads(tab: BrowserTab) -> List<Text> { tab.texts(css(".tag .load")) }

pub const cleaning_slider = "Minutes of cleaning an hour"

pub fn being_cleaned(tab: BrowserTab) -> List<Text> { tab.texts(css(".tag:has(.being-cleaned) b")) }

pub fn prefer(tab: BrowserTab, booth: Str, preference: Str) {
  tab.click(css(".tag", showing: booth))
  tab.type("Who goes first", preference)
}

pub fn do_tags_overlap(tab: BrowserTab) -> Bool {
  tags = List.filled_by(tab.count(css(".tag")), k => {
    tab.bounding_boxes(css(".tag:nth-of-type({k + 1}), .tag:nth-of-type({k + 1}) .flag"))
  })

  for k, tag in tags {
    if tags[..k].any(other => other.any(box => tag.any(part => part.overlaps(box)))) { return true }
  }

  false
}

// ## The mouse and fingers
// A place is given as the point of the floor that's there when all of it is showing.

pub fn on_canvas(tab: BrowserTab, x: F32, y: F32) -> (F64, F64) {
  canvas = tab.bounding_box(css("canvas"))
  Camera(canvas.width, canvas.height).to_canvas(vec2(x, y))
}

pub fn point(tab: BrowserTab, x: F32, y: F32) {
  (across, down) = on_canvas(tab, x, y)
  tab.point_at(css("canvas"), across, down)
}

// Presses at the first point, and drags through the others without letting go.
pub fn drag(tab: BrowserTab, points: [(F32, F32)]) {
  for index, (x, y) in points {
    point(tab, x, y)
    if index == 0 { tab.pointer_down() }
  }
}

pub fn touch(tab: BrowserTab, x: F32, y: F32, finger: Int = 1) {
  (across, down) = on_canvas(tab, x, y)
  tab.finger_down(css("canvas"), across, down, finger: finger)
}

pub fn slide(tab: BrowserTab, x: F32, y: F32, finger: Int = 1) {
  (across, down) = on_canvas(tab, x, y)
  tab.finger_move(css("canvas"), across, down, finger: finger)
}

// ## The picture

// Runs the factory without drawing it, and then draws a frame.
pub fn skip(tab: BrowserTab, time: Duration) {
  tab.set_gpu_drawing(false)
  tab.set_frame_rate(10)
  wait(time)
  tab.set_gpu_drawing(true)
  wait(100ms)
}

pub fn color_at(tab: BrowserTab, x: F32, y: F32) -> TestColor {
  (across, down) = on_canvas(tab, x, y)
  tab.color_at(css("canvas"), across, down)
}

// The colors at 25 points of a belt that runs across the floor.
pub fn stretch(tab: BrowserTab, x: F32, y: F32) -> List<TestColor> {
  List.filled_by(25, k => color_at(tab, x + F32(k) / 4, y + F32(k % 3 - 1) * 0.12))
}

pub fn is_concrete(it: TestColor) -> Bool { 50 < it.r < it.g < 150 and (it.b - it.g).abs() < 14 }
pub fn is_rubber(it: TestColor) -> Bool { it.r < it.b < 70 }
pub fn is_blue(it: TestColor) -> Bool { it.b > it.r + 100 and it.b > it.g + 40 }
pub fn is_chalk(it: TestColor) -> Bool { min(it.r, min(it.g, it.b)) > 200 }
