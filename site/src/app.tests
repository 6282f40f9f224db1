// These open the page and look at the picture. The page's other tests are in ui/.
import test_tabs { BrowserTab, TestColor, css, open_tab }
import ./ui/page_helpers {
  cleaning_slider, color_at, desktop, drag, is_blue, is_chalk, is_concrete, is_rubber, loads,
  open_drawn, open_paused, point, skip, stretch,
}

with test_tabs

test "belts run over a concrete floor, and round its corners" {
  set_time_limit(8m)
  tab = open_drawn()
  expect is_concrete(color_at(tab, 26, 2)) and is_concrete(color_at(tab, 31, 14))

  // The outermost lap is empty just now.
  expect is_rubber(color_at(tab, 25, 5)) and is_rubber(color_at(tab, 46, 16))
  expect is_rubber(color_at(tab, 45.56, 26.56)) and is_concrete(color_at(tab, 46.4, 27.1))
}

fn is_green(it: TestColor) -> Bool { it.g > it.r + 50 and it.g > it.b + 20 }
fn is_brick(it: TestColor) -> Bool { it.r > it.g + 70 and it.g > it.b > 40 }

test "each kind of booth stands in its place, in its own color" {
  set_time_limit(8m)
  tab = open_drawn()
  expect is_green(color_at(tab, 14.3, 4.2))
  expect is_blue(color_at(tab, 38.25, 10))
  expect is_brick(color_at(tab, 26.7, 27.8))
}

// The colors at 25 points of a square of floor, which is two cells wide.
fn patch(tab: BrowserTab, x: F32, y: F32) -> List<TestColor> {
  List.filled_by(25, k => color_at(tab, x + F32(k % 5 - 2) / 2, y + F32(k / 5 - 2) / 2))
}

fn is_cedar(it: TestColor) -> Bool { it.r > it.g + 25 and it.g > it.b + 15 and it.b > it.r / 3 }
fn is_cream(it: TestColor) -> Bool { it.r > 190 and it.r - it.g < 15 and 20 < it.g - it.b < 70 }
fn is_deep_yellow(it: TestColor) -> Bool { it.r > it.g > 110 and it.b < it.g / 2 }

test "pencils ride in as bare cedar, deepen coat by coat, and heap up behind a booth" {
  set_time_limit(8m)
  tab = open_drawn()
  expect stretch(tab, 20, 11).count(is_deep_yellow) >= 8
  expect patch(tab, 11, 13).count(is_deep_yellow) >= 12
  expect patch(tab, 33, 3).count(is_cedar) >= 8
  expect patch(tab, 31, 19).count(is_deep_yellow) == 0

  // Two hours on, the heap has sloshed from the sander to the dryer.
  skip(tab, 20s)
  expect patch(tab, 11, 13).count(is_deep_yellow) == 0
  expect patch(tab, 31, 19).count(is_deep_yellow) >= 12
  expect stretch(tab, 20, 5).count(is_cedar) >= 4
  expect stretch(tab, 14, 27).count(is_cream) >= 4
}

test "the hopper is full of cedar, and the crate has finished pencils" {
  set_time_limit(8m)
  tab = open_drawn()
  expect patch(tab, 3, 5).count(is_cedar) >= 10
  expect patch(tab, 26, 16).count(is_deep_yellow) >= 8
}

fn is_stain(it: TestColor) -> Bool { it.b > it.r > it.g }

test "the floor is stained around a booth that has starved" {
  set_time_limit(8m)
  tab = open_drawn()
  expect is_stain(color_at(tab, 37, 13.5)) and is_stain(color_at(tab, 37, 2.8))
  expect is_concrete(color_at(tab, 48, 2))
}

fn is_alarm_red(it: TestColor) -> Bool { it.r > 240 and it.g < 90 }

test "an overloaded booth is striped, until one of its belts is dragged to the spare" {
  set_time_limit(8m)
  tab = open_paused("5. Too much work", on: desktop)
  skip(tab, 0s)
  expect List.filled_by(12, k => color_at(tab, 26.9 + F32(k) / 5, 5.35)).any(is_alarm_red)

  drag(tab, [(24, 14), (20, 14), (14, 18)])
  tab.pointer_up()
  skip(tab, 0s)
  expect loads(tab) == ["92%", "67%", "56%", "31%"]
  expect not List.filled_by(12, k => color_at(tab, 26.9 + F32(k) / 5, 5.35)).any(is_alarm_red)
}

// Whether each of the first lesson's booths has stripes along its top.
fn stripes(tab: BrowserTab) -> List<Bool> {
  skip(tab, 0s)
  tops: List<(F32, F32)> = [(15, 3.35), (37, 3.35), (26, 19.35)]
  tops.map(((x, y)) => {
    List.filled_by(12, k => color_at(tab, x - 1.1 + F32(k) / 5, y)).any(is_alarm_red)
  })
}

test "each booth's stripes and flag follow its own load" {
  set_time_limit(8m)
  tab = open_paused("1. Seven coats", on: desktop)

  // A pencil takes 31 seconds of the sander, 32 of the paint booth and 29 of the dryer.
  tab.type("Pencils an hour", "113")
  expect stripes(tab) == [false, true, false]
  expect tab.texts(css(".tag:has(.too-much) b")) == ["Paint booth"]
  tab.type("Pencils an hour", "125")
  tab.type("Seconds for step 16", "1")
  expect stripes(tab) == [false, true, true]
  expect tab.texts(css(".tag:has(.too-much) b")) == ["Paint booth", "Dryer"]
}

fn is_refusal_red(it: TestColor) -> Bool { it.r > 200 and it.g < 130 and it.b < 130 }

// The colors across the left edge of a one-slot booth's outline.
fn outline_at(tab: BrowserTab, x: F32, y: F32) -> List<TestColor> {
  skip(tab, 0s)
  List.filled_by(7, k => color_at(tab, x - 2 + F32(k) * 0.05, y))
}

test "a dragged booth's outline is red where there's no room, and white where there is" {
  set_time_limit(8m)
  tab = open_paused("6. Empty floor", on: desktop)
  drag(tab, [(20, 8), (32, 16)])
  crowded = outline_at(tab, 32, 16)
  expect crowded.any(is_refusal_red) and not crowded.any(is_chalk)
  point(tab, 28, 16)
  roomy = outline_at(tab, 28, 16)
  expect roomy.any(is_chalk) and not roomy.any(is_refusal_red)
}

fn is_steel(it: TestColor) -> Bool {
  min(it.r, min(it.g, it.b)) > 170 and (it.r - it.b).abs() < 40
}

test "a booth shows where it's working, and whether it's starved or selected" {
  set_time_limit(8m)
  tab = open_drawn()

  // The sander's head is over its last slot, and the paint booth is spraying in its second.
  expect is_steel(color_at(tab, 15.28, 11)) and not is_steel(color_at(tab, 15.28, 5))
  expect color_at(tab, 36.3, 6).r > 180 and color_at(tab, 36.3, 9).r < 100

  // Some of the spray drifts over the blue enamel beside that slot, and none beside a far one.
  expect color_at(tab, 38.25, 5.6).r > color_at(tab, 38.25, 9.6).r + 10

  (fed, starved) = (color_at(tab, 15.85, 4.12), color_at(tab, 25.15, 27.88))
  expect fed.g > fed.r + 80 and starved.b > starved.r > starved.g + 50
  expect is_chalk(color_at(tab, 15, 12.85)) and not is_chalk(color_at(tab, 37, 12.85))
}

fn is_suds(it: TestColor) -> Bool { it.b > 215 and it.g > 200 and it.r > 160 }

test "a booth is covered in suds while it's being cleaned" {
  set_time_limit(8m)
  tab = open_paused("2. There and back", on: desktop)
  tab.type(cleaning_slider, "10")
  tab.click("1×")
  skip(tab, 10500ms)
  expect patch(tab, 21, 10.5).count(is_suds) >= 12 and patch(tab, 30, 21.5).count(is_suds) <= 3
  skip(tab, 1500ms)
  expect patch(tab, 21, 10.5).count(is_suds) <= 3
}

test "the floor can be mopped and zoomed, and outlasts the loss of the GPU" {
  set_time_limit(8m)
  tab = open_drawn()
  tab.click("Pause")
  tab.click("Mop the floor")
  tab.lose_gpu(missing_for: 1s)
  skip(tab, 5s)
  expect is_concrete(color_at(tab, 37, 13.5)) and is_blue(color_at(tab, 38.25, 10))

  // Zooming in on the crate makes it cover the floor that was beside it.
  expect is_concrete(color_at(tab, 30, 16))
  point(tab, 26, 16)
  for _ in 0..5 { tab.scroll_by(css("canvas"), 0.0, -300.0) }
  skip(tab, 0s)
  expect List.filled_by(25, k => color_at(tab, 30, 15 + F32(k) * 0.08)).count(is_deep_yellow) >= 12
}

test "a browser with no GPU is told so" {
  expect open_tab("/").is_visible("The factory floor needs a browser that has WebGPU.")
}
