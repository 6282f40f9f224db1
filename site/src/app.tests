// These open the page in a tab that has a GPU, and look at the picture.
import shading { vec2 }
import test_tabs { BoundingBox, BrowserTab, TestColor, css, wait }
import ./lessons { Lesson }
import ./ui/helpers {
  Device, cleaning_slider, desktop, drag, ledger, loads, on_canvas, open_drawn, open_paused, point,
  slide, touch,
}

with test_tabs

fn color_at(tab: BrowserTab, x: F32, y: F32) -> TestColor {
  (across, down) = on_canvas(tab, x, y)
  tab.color_at(css("canvas"), across, down)
}

fn is_concrete(it: TestColor) -> Bool { 50 < it.r < it.g < 150 and (it.b - it.g).abs() < 14 }
fn is_rubber(it: TestColor) -> Bool { it.r < it.b < 70 }

test "belts run over a concrete floor, and round its corners" {
  set_time_limit(8m)
  tab = open_drawn()
  expect is_concrete(color_at(tab, 26, 2)) and is_concrete(color_at(tab, 31, 14))

  // The outermost lap is empty just now.
  expect is_rubber(color_at(tab, 25, 5)) and is_rubber(color_at(tab, 46, 16))
  expect is_rubber(color_at(tab, 45.56, 26.56)) and is_concrete(color_at(tab, 46.4, 27.1))
}

fn is_green(it: TestColor) -> Bool { it.g > it.r + 50 and it.g > it.b + 20 }
fn is_blue(it: TestColor) -> Bool { it.b > it.r + 100 and it.b > it.g + 40 }
fn is_brick(it: TestColor) -> Bool { it.r > it.g + 70 and it.g > it.b > 40 }

test "each kind of booth stands in its place, in its own color" {
  set_time_limit(8m)
  tab = open_drawn()
  expect is_green(color_at(tab, 14.3, 4.2))
  expect is_blue(color_at(tab, 38.25, 10))
  expect is_brick(color_at(tab, 26.7, 27.8))
}

// Runs the factory without drawing it, and then draws a frame.
fn skip(tab: BrowserTab, time: Duration) {
  tab.set_gpu_drawing(false)
  tab.set_frame_rate(10)
  wait(time)
  tab.set_gpu_drawing(true)
  wait(100ms)
}

// The colors at 25 points of a square of floor, which is two cells wide.
fn patch(tab: BrowserTab, x: F32, y: F32) -> List<TestColor> {
  List.filled_by(25, k => color_at(tab, x + F32(k % 5 - 2) / 2, y + F32(k / 5 - 2) / 2))
}

// The colors at 25 points of a belt that runs across the floor.
fn stretch(tab: BrowserTab, x: F32, y: F32) -> List<TestColor> {
  List.filled_by(25, k => color_at(tab, x + F32(k) / 4, y + F32(k % 3 - 1) * 0.12))
}

fn is_cedar(it: TestColor) -> Bool { it.r > it.g + 25 and it.g > it.b + 15 and it.b > it.r / 3 }
fn is_cream(it: TestColor) -> Bool { it.r > 190 and it.r - it.g < 15 and 20 < it.g - it.b < 70 }
fn is_deep_yellow(it: TestColor) -> Bool { it.r > it.g > 110 and it.b < it.g / 2 }

test "pencils ride in as bare cedar, deepen coat by coat, and heap up behind a booth" {
  set_time_limit(8m)
  tab = open_drawn()
  expect stretch(tab, 20, 11).count(is_deep_yellow) >= 8
  expect patch(tab, 11, 13).count(is_deep_yellow) >= 12
  expect patch(tab, 33, 3).count(is_cedar) >= 8
  expect patch(tab, 31, 19).count(is_deep_yellow) == 0

  // Two hours on, the heap has sloshed from the sander to the dryer.
  skip(tab, 20s)
  expect patch(tab, 11, 13).count(is_deep_yellow) == 0
  expect patch(tab, 31, 19).count(is_deep_yellow) >= 12
  expect stretch(tab, 20, 5).count(is_cedar) >= 4
  expect stretch(tab, 14, 27).count(is_cream) >= 4
}

test "the hopper is full of cedar, and the crate has finished pencils" {
  set_time_limit(8m)
  tab = open_drawn()
  expect patch(tab, 3, 5).count(is_cedar) >= 10
  expect patch(tab, 26, 16).count(is_deep_yellow) >= 8
}

fn is_stain(it: TestColor) -> Bool { it.b > it.r > it.g }

test "the floor is stained around a booth that has starved" {
  set_time_limit(8m)
  tab = open_drawn()
  expect is_stain(color_at(tab, 37, 13.5)) and is_stain(color_at(tab, 37, 2.8))
  expect is_concrete(color_at(tab, 48, 2))
}

fn is_alarm_red(it: TestColor) -> Bool { it.r > 240 and it.g < 90 }
fn is_chalk(it: TestColor) -> Bool { min(it.r, min(it.g, it.b)) > 200 }

test "an overloaded booth is striped, until one of its belts is dragged to the spare" {
  set_time_limit(8m)
  tab = open_paused("5. Too much work", on: desktop)
  skip(tab, 0s)
  expect List.filled_by(12, k => color_at(tab, 26.9 + F32(k) / 5, 5.35)).any(is_alarm_red)

  drag(tab, [(24, 14), (20, 14), (14, 18)])
  tab.pointer_up()
  skip(tab, 0s)
  expect loads(tab) == ["92%", "67%", "56%", "31%"]
  expect not List.filled_by(12, k => color_at(tab, 26.9 + F32(k) / 5, 5.35)).any(is_alarm_red)
}

// Whether each of the first lesson's booths has stripes along its top.
fn stripes(tab: BrowserTab) -> List<Bool> {
  skip(tab, 0s)
  tops: List<(F32, F32)> = [(15, 3.35), (37, 3.35), (26, 19.35)]
  tops.map(((x, y)) => {
    List.filled_by(12, k => color_at(tab, x - 1.1 + F32(k) / 5, y)).any(is_alarm_red)
  })
}

test "each booth's stripes and flag follow its own load" {
  set_time_limit(8m)
  tab = open_paused("1. Seven coats", on: desktop)

  // A pencil takes 31 seconds of the sander, 32 of the paint booth and 29 of the dryer.
  tab.type("Pencils an hour", "113")
  expect stripes(tab) == [false, true, false]
  expect tab.texts(css(".tag:has(.too-much) b")) == ["Paint booth"]
  tab.type("Pencils an hour", "125")
  tab.type("Seconds for step 16", "1")
  expect stripes(tab) == [false, true, true]
  expect tab.texts(css(".tag:has(.too-much) b")) == ["Paint booth", "Dryer"]
}

test "a stroke of the pen lays belts through the booths" {
  set_time_limit(8m)
  tab = open_paused("6. Empty floor", on: desktop)
  tab.click("Draw belts")
  drag(tab, [(4, 8), (30, 8), (36, 16), (20, 8), (10, 14)])
  skip(tab, 0s)
  expect List.filled_by(9, k => color_at(tab, 11 + F32(k) * 0.2, 13.5 - F32(k) * 0.1)).any(is_chalk)

  point(tab, 5, 23)
  tab.pointer_up()
  skip(tab, 0s)
  expect loads(tab) == ["23%", "12%", "0%"]
  expect is_rubber(color_at(tab, 12, 8)) and tab.count(css(".hint")) == 0
}

test "the pen starts a new route from the hopper, and from nowhere else" {
  set_time_limit(8m)
  tab = open_paused("2. There and back", on: desktop)
  tab.click("Draw belts")
  drag(tab, [(13, 25), (15, 27)])
  tab.pointer_up()
  expect loads(tab) == ["67%", "67%"] and tab.is_disabled("Undo")

  drag(tab, [(5, 10), (21, 10), (46, 11)])
  tab.pointer_up()
  expect loads(tab) == ["12%", "0%"] and tab.count(css(".hint")) == 0
}

test "no bare cedar is shipped while the pen is on its way from the hopper to a booth" {
  set_time_limit(8m)
  tab = open_paused("1. Seven coats", on: desktop)
  tab.click("Draw belts")
  tab.click("⅛×")
  drag(tab, [(3, 5), (8, 6)])
  wait(300ms)
  point(tab, 15, 8)
  tab.pointer_up()
  expect loads(tab) == ["12%", "0%", "0%"]

  // The 86 bare pencils still wait, as do 280 that are just sanded. Only two finished ones have
  // joined the 88 in the crate.
  expect ledger(tab)[1..3] == ["366", "90"]
}

test "a booth can be dragged, but not onto another, and a tap on the hopper tips in a barrow" {
  set_time_limit(8m)
  tab = open_paused("6. Empty floor", on: desktop)
  drag(tab, [(20, 8), (35, 15)])
  tab.pointer_up()
  expect tab.has_text(css(".toasts"), "There isn't room for that.")
  drag(tab, [(20, 8), (44, 6)])
  tab.pointer_up()
  drag(tab, [(4, 8)])
  tab.pointer_up()
  tab.click("1×")
  skip(tab, 2s)
  expect is_blue(color_at(tab, 43.3, 5.2)) and is_concrete(color_at(tab, 20, 8))
  expect (ledger(tab)[4].to_int() else 0) > 300
}

fn is_refusal_red(it: TestColor) -> Bool { it.r > 200 and it.g < 130 and it.b < 130 }

// The colors across the left edge of a one-slot booth's outline.
fn outline_at(tab: BrowserTab, x: F32, y: F32) -> List<TestColor> {
  skip(tab, 0s)
  List.filled_by(7, k => color_at(tab, x - 2 + F32(k) * 0.05, y))
}

test "a dragged booth's outline is red where there's no room, and white where there is" {
  set_time_limit(8m)
  tab = open_paused("6. Empty floor", on: desktop)
  drag(tab, [(20, 8), (32, 16)])
  crowded = outline_at(tab, 32, 16)
  expect crowded.any(is_refusal_red) and not crowded.any(is_chalk)
  point(tab, 28, 16)
  roomy = outline_at(tab, 28, 16)
  expect roomy.any(is_chalk) and not roomy.any(is_refusal_red)
}

fn is_steel(it: TestColor) -> Bool {
  min(it.r, min(it.g, it.b)) > 170 and (it.r - it.b).abs() < 40
}

test "a booth shows where it's working, and whether it's starved or selected" {
  set_time_limit(8m)
  tab = open_drawn()

  // The sander's head is over its last slot, and the paint booth is spraying in its second.
  expect is_steel(color_at(tab, 15.28, 11)) and not is_steel(color_at(tab, 15.28, 5))
  expect color_at(tab, 36.3, 6).r > 180 and color_at(tab, 36.3, 9).r < 100

  // Some of the spray drifts over the blue enamel beside that slot, and none beside a far one.
  expect color_at(tab, 38.25, 5.6).r > color_at(tab, 38.25, 9.6).r + 10

  (fed, starved) = (color_at(tab, 15.85, 4.12), color_at(tab, 25.15, 27.88))
  expect fed.g > fed.r + 80 and starved.b > starved.r > starved.g + 50
  expect is_chalk(color_at(tab, 15, 12.85)) and not is_chalk(color_at(tab, 37, 12.85))
}

fn is_suds(it: TestColor) -> Bool { it.b > 215 and it.g > 200 and it.r > 160 }

test "a booth is covered in suds while it's being cleaned" {
  set_time_limit(8m)
  tab = open_paused("2. There and back", on: desktop)
  tab.type(cleaning_slider, "10")
  tab.click("1×")
  skip(tab, 10500ms)
  expect patch(tab, 21, 10.5).count(is_suds) >= 12 and patch(tab, 30, 21.5).count(is_suds) <= 3
  skip(tab, 1500ms)
  expect patch(tab, 21, 10.5).count(is_suds) <= 3
}

test "the floor can be mopped and zoomed, and outlasts the loss of the GPU" {
  set_time_limit(8m)
  tab = open_drawn()
  tab.click("Pause")
  tab.click("Mop the floor")
  tab.lose_gpu(missing_for: 1s)
  skip(tab, 5s)
  expect is_concrete(color_at(tab, 37, 13.5)) and is_blue(color_at(tab, 38.25, 10))

  // Zooming in on the crate makes it cover the floor that was beside it.
  expect is_concrete(color_at(tab, 30, 16))
  point(tab, 26, 16)
  for _ in 0..5 { tab.scroll_by(css("canvas"), 0.0, -300.0) }
  skip(tab, 0s)
  expect List.filled_by(25, k => color_at(tab, 30, 15 + F32(k) * 0.08)).count(is_deep_yellow) >= 12
}

test "each tag hangs beside its booth, and the page fits a phone" {
  set_time_limit(8m)
  tab = open_drawn()
  tab.resize(390, 800)
  skip(tab, 0s)
  expect not tab.overflows_horizontally(css("html"))
  canvas = tab.bounding_box(css("canvas"))
  tag = tab.bounding_box(css(".tag", showing: "Paint booth"))
  (x, y) = on_canvas(tab, 37, 3.1)
  expect (tag.x + tag.width / 2.0 - canvas.x - x).abs() < 1.0
  expect (tag.y + tag.height - canvas.y - y).abs() < 1.0
}

fn do_tags_overlap(tab: BrowserTab) -> Bool {
  tags = List.filled_by(tab.count(css(".tag")), k => {
    tab.bounding_boxes(css(".tag:nth-of-type({k + 1}), .tag:nth-of-type({k + 1}) .flag"))
  })

  for k, tag in tags {
    if tags[..k].any(other => other.any(box => tag.any(part => part.overlaps(box)))) { return true }
  }

  false
}

test "no two tags overlap as a lesson opens on a phone, and nor do their flags" {
  set_time_limit(8m)
  tab = open_paused("6. Empty floor", on: desktop)
  tab.resize(390, 800)
  wait(50ms)
  for lesson in Lesson.all {
    tab.type("Lesson", lesson.label())
    expect not do_tags_overlap(tab)
  }
}

fn is_on_stage(tab: BrowserTab, target: Str) -> Bool {
  (stage, box) = (tab.bounding_box(css(".stage")), tab.bounding_box(target))
  stage.x - 0.5 <= box.x
    and box.x + box.width <= stage.x + stage.width + 0.5
    and stage.y - 0.5 <= box.y
    and box.y + box.height <= stage.y + stage.height + 0.5
}

test "an overloaded booth's flag still shows when it stands against a wall" {
  set_time_limit(8m)
  tab = open_paused("5. Too much work", on: desktop)
  drag(tab, [(28, 8), (28, 2)])
  tab.pointer_up()
  expect is_on_stage(tab, css(".too-much"))
}

test "a booth that's overloaded and being cleaned shows both flags whole, on a phone" {
  set_time_limit(8m)
  tab = open_paused("4. Big jobs first", on: desktop)
  tab.resize(390, 800)
  wait(50ms)

  // These three hang to the north, the south and the west.
  tags = [1, 4, 5].map(k => ".tag:nth-of-type({k})")
  for tag in tags {
    tab.click(css(tag))
    tab.type(cleaning_slider, "30")
  }

  tab.click("1×")
  skip(tab, 11s)
  for tag in tags {
    (one, other) = (css("{tag} .too-much"), css("{tag} .being-cleaned"))
    expect is_on_stage(tab, one) and is_on_stage(tab, other)
    expect not tab.bounding_box(one).overlaps(tab.bounding_box(other))
  }
}

test "the hint for Draw belts covers no tag, and doesn't move the floor" {
  set_time_limit(8m)
  tab = open_paused("1. Seven coats", on: desktop)
  for width in [1100, 861, 390] {
    tab.resize(width, 700)
    tab.press_in(css("canvas"), "a")
    skip(tab, 0s)
    floor = tab.bounding_box(css("canvas"))
    tab.click("Draw belts")
    hint = tab.bounding_box(css(".hint"))
    expect not tab.bounding_boxes(css("canvas, .tag, .flag, .plot")).any(box => box.overlaps(hint))
    expect hint.y + hint.height <= 700.0 and tab.bounding_box(css("canvas")) == floor
  }
}

test "tabbing to a tag that's out of view doesn't take the floor off the page" {
  set_time_limit(8m)
  tab = open_paused("1. Seven coats", on: desktop)
  for _ in 0..5 { tab.press_in(css("canvas"), "+") }
  for _ in 0..3 { tab.press("tab") }
  expect is_on_stage(tab, css("canvas"))
}

test "a tag is whole, and clear of its booth, at every wall and on a phone too" {
  set_time_limit(8m)
  tab = open_paused("6. Empty floor", on: desktop)
  tab.resize(each(1100, 390), 800)
  skip(tab, 0s)
  tag = css(".tag", showing: "Paint booth")
  for button in ["Draw belts", tag, "Arrange"] { tab.click(button) }
  tab.type("Seconds for step 1", "40")

  // With each turn, the tag's side faces the next of these walls.
  corners: List<(F32, F32)> = [(3, 1), (50, 3), (48, 30), (1, 28)]
  for (x, y) in corners {
    tab.click("Arrange")
    drag(tab, [(20, 8), (x, y)])
    tab.pointer_up()
    expect is_on_stage(tab, tag) and is_on_stage(tab, css(".too-much"))
    (canvas, (across, down)) = (tab.bounding_box(css("canvas")), on_canvas(tab, x, y))
    middle = BoundingBox {
      x: canvas.x + across - 2.0,
      y: canvas.y + down - 2.0,
      width: 4.0,
      height: 4.0,
    }

    expect not tab.bounding_box(tag).overlaps(middle)
    drag(tab, [(x, y), (20, 8)])
    tab.pointer_up()
    tab.press("t")
  }

  expect not tab.has_text(css(".toasts"), "There isn't room for that.")
}

test "whichever tag is tabbed to, it and the floor are both in view, at any zoom" {
  set_time_limit(8m)
  tab = open_paused("4. Big jobs first", on: desktop)
  for _ in 0..3 {
    for _ in 0..2 { tab.press_in(css("canvas"), "+") }
    for _ in 0..5 {
      tab.press("tab")
      expect is_on_stage(tab, css("canvas")) and is_on_stage(tab, css(".tag:focus"))
    }
  }
}

// ## Fingers

// The empty floor's paint booth stands at (20, 8), and its tag hangs at (20, 6.1).
fn is_tag_at(tab: BrowserTab, x: F32, y: F32) -> Bool {
  (canvas, tag) =
    (tab.bounding_box(css("canvas")), tab.bounding_box(css(".tag", showing: "Paint booth")))
  (across, down) = on_canvas(tab, x, y)
  (tag.x + tag.width / 2.0 - canvas.x - across).abs() < 1.0
    and (tag.y + tag.height - canvas.y - down).abs() < 1.0
}

test "a pinch zooms about the fingers, and one finger then pans" {
  set_time_limit(8m)
  tab = open_paused("6. Empty floor", on: desktop)
  touch(tab, 24, 11)
  touch(tab, 28, 11, finger: 2)
  slide(tab, 22, 11)
  slide(tab, 30, 11, finger: 2)
  for finger in [1, 2] { tab.finger_up(finger: finger) }

  // Everything is now twice as far from (26, 11).
  skip(tab, 0s)
  expect is_tag_at(tab, 14, 1.2)
  expect is_blue(color_at(tab, 11.2, 6.8)) and is_concrete(color_at(tab, 20, 8))

  touch(tab, 26, 13)
  slide(tab, 29, 18)
  tab.finger_up()
  expect is_tag_at(tab, 17, 6.2)

  // However far the fingers close, it only goes back to the whole floor.
  touch(tab, 20, 28)
  touch(tab, 44, 28, finger: 2)
  slide(tab, 23, 28, finger: 2)
  for finger in [1, 2] { tab.finger_up(finger: finger) }
  expect is_tag_at(tab, 20, 6.1) and tab.is_disabled("Undo")
}

test "one finger moves a booth, unless a second one lands or the touch is interrupted" {
  set_time_limit(8m)
  tab = open_paused("6. Empty floor", on: desktop)
  touch(tab, 20, 8)
  slide(tab, 28, 8)
  touch(tab, 44, 8, finger: 2)
  tab.finger_up(finger: 2)
  slide(tab, 28, 9)
  tab.finger_up()
  expect is_tag_at(tab, 20, 6.1) and tab.is_disabled("Undo")

  touch(tab, 20, 8)
  slide(tab, 28, 8)
  tab.cancel_touch()
  expect is_tag_at(tab, 20, 6.1) and tab.count(css(".holding")) == 0

  touch(tab, 20, 8)
  slide(tab, 28, 8)
  tab.finger_up()
  expect is_tag_at(tab, 28, 6.1)
}

test "a second finger that's off the floor doesn't stop a booth from being moved" {
  set_time_limit(8m)
  tab = open_paused("6. Empty floor", on: desktop)
  touch(tab, 20, 8)
  slide(tab, 28, 8)
  tab.finger_down(css(".chart"), 20.0, 20.0, finger: 2)
  for finger in [2, 1] { tab.finger_up(finger: finger) }
  expect is_tag_at(tab, 28, 6.1)
}

test "a pinch draws no belts, though a finger crosses a booth" {
  set_time_limit(8m)
  tab = open_paused("2. There and back", on: desktop)
  tab.click("Draw belts")
  touch(tab, 13, 10)
  touch(tab, 40, 10, finger: 2)
  slide(tab, 21, 10)
  slide(tab, 26, 10)
  for finger in [2, 1] { tab.finger_up(finger: finger) }
  expect loads(tab) == ["67%", "67%"]
  expect ledger(tab)[3] == "0"
}

test "a pinch or an interrupted touch draws nothing, though it begins on the hopper or a booth" {
  set_time_limit(8m)
  tab = open_paused("2. There and back", on: desktop)
  tab.click("Draw belts")
  machines: List<F32> = [5, 21]
  for x in machines {
    touch(tab, x, 10)
    slide(tab, x + 2, 11)
    touch(tab, 13, 20, finger: 2)
    for finger in [2, 1] { tab.finger_up(finger: finger) }
    touch(tab, x, 10)
    tab.cancel_touch()
  }

  expect ledger(tab) == ["72", "745", "83", "0", "900"] and tab.is_disabled("Undo")
}

test "the mouse pans a zoomed floor, but not once it has lost hold of a booth" {
  set_time_limit(8m)
  tab = open_paused("6. Empty floor", on: desktop)
  tab.type("Pencils an hour", "50")
  touch(tab, 20, 12)
  touch(tab, 20, 16, finger: 2)
  slide(tab, 20, 20, finger: 2)
  for finger in [1, 2] { tab.finger_up(finger: finger) }
  expect is_tag_at(tab, 20, 0.2)
  drag(tab, [(30, 10), (33, 16)])
  tab.pointer_up()
  expect is_tag_at(tab, 23, 6.2)

  // Undo takes the booth out of the hand, and the rest of that drag does nothing.
  drag(tab, [(23, 10), (26, 10)])
  tab.press("control+z")
  point(tab, 29, 12)
  tab.pointer_up()
  expect is_tag_at(tab, 23, 6.2) and tab.is_visible("100 an hour")
}

test "the keys can move a booth, and that doesn't pan the floor" {
  set_time_limit(8m)
  tab = open_paused("6. Empty floor", on: desktop)
  for key in ["+", "shift+right", "shift+right", "shift+down", "0"] {
    tab.press_in(css("canvas"), key)
  }

  expect is_tag_at(tab, 22, 7.1)
  tab.click("Undo")
  expect is_tag_at(tab, 20, 6.1) and tab.is_disabled("Undo")

  tab.press_in(css("canvas"), "+")
  zoomed = tab.bounding_box(css(".tag", showing: "Dryer"))
  tab.press("shift+left")
  expect tab.bounding_box(css(".tag", showing: "Dryer")) == zoomed
}

test "the keys zoom, pan and show the whole floor again" {
  set_time_limit(8m)
  tab = open_paused("6. Empty floor", on: desktop)
  tab.press_in(css("canvas"), "+")
  zoomed = tab.bounding_box(css(".tag", showing: "Paint booth"))
  expect not is_tag_at(tab, 20, 6.1)
  tab.press("left")
  expect tab.bounding_box(css(".tag", showing: "Paint booth")).x > zoomed.x
  tab.press("0")
  expect is_tag_at(tab, 20, 6.1)
}

// ## A stroke from the hopper

// Runs a paused floor for an hour, by the keys, and pauses it again.
fn pass_hour(tab: BrowserTab) {
  tab.set_frame_rate(10)
  tab.press("p")
  wait(10s)
  tab.press("p")
  wait(200ms)
}

test "a stroke from the hopper keeps the pencils that suit it, and is one step of Undo" {
  set_time_limit(8m)
  tab = open_paused("5. Too much work", on: desktop)
  (end, riding, swept) = each((vec2(12, 7), "22", "108"), (vec2(28, 8), "33", "97"))
  tab.click("Draw belts")
  drag(tab, [(3, 7), (12, 7), (end.x, end.y)])
  tab.pointer_up()
  expect ledger(tab) == [riding, "364", "206", swept, "700"]
  tab.click("Undo")
  expect loads(tab) == ["123%", "67%", "56%", "0%"] and tab.is_disabled("Undo")
}

test "the old route runs while the pen is held, and stays if the touch is interrupted" {
  set_time_limit(8m)
  tab = open_paused("5. Too much work", on: desktop)
  tab.click("Draw belts")
  touch(tab, 3, 7)
  slide(tab, 12, 7)
  pass_hour(tab)
  expect ledger(tab) == ["171", "332", "297", "0", "800"]
  if each(true, false) {
    tab.cancel_touch()
    expect ledger(tab) == ["171", "332", "297", "0", "800"] and tab.is_disabled("Undo")
  } else {
    slide(tab, 28, 8)
    tab.finger_up()
    expect ledger(tab) == ["33", "322", "297", "148", "800"]
  }
}

// The finger is lifted afterward, and any sheet that has opened is closed.
fn interrupt_stroke(tab: BrowserTab, interrupt: fn()) {
  tab.click("Draw belts")
  touch(tab, 3, 7)
  slide(tab, 12, 7)
  interrupt()
  tab.finger_up()
  tab.press("escape")
  expect ledger(tab) == ["130", "364", "206", "0", "700"]
  expect loads(tab) == ["123%", "67%", "56%", "0%"]
}

test "whatever interrupts a stroke from the hopper, nothing comes of it" {
  set_time_limit(8m)
  tab = open_paused("5. Too much work", on: desktop)
  for place in ["canvas", ".tag:nth-of-type(2)", ".chart"] {
    interrupt_stroke(tab, () => {
      tab.finger_down(css(place), 20.0, 20.0, finger: 2)
      tab.finger_up(finger: 2)
    })
  }

  for key in ["control+z", "control+shift+z", "?", "o", "a"] {
    interrupt_stroke(tab, () => tab.press(key))
  }

  // Another edit is still made, and is all that there is to undo.
  expect tab.is_disabled("Undo")
  interrupt_stroke(tab, () => tab.press("shift+up"))
  tab.click("Undo")
  expect tab.is_disabled("Undo")
}

test "the route so far is chalked on the floor, and its eighth coat is refused with a notice" {
  set_time_limit(8m)
  tab = open_paused("6. Empty floor", on: desktop)
  tab.click("Draw belts")
  skip(tab, 0s)
  expect not stretch(tab, 9, 8).any(is_chalk)
  drag(tab, [(4, 8), (20, 8), (20, 14)])
  skip(tab, 0s)
  expect stretch(tab, 9, 8).any(is_chalk) and loads(tab) == ["0%", "0%", "0%"]

  for k in 0..7 {
    point(tab, 20, if k % 2 == 0 { 1 } else { 16 })
  }

  expect tab.has_text(css(".toasts"), "Seven coats is as yellow as a pencil gets.")
  point(tab, 36, 16)
  tab.pointer_up()
  expect loads(tab) == ["78%", "12%", "0%"]
}

test "one Undo of a new route ships no bare cedar, and a route that's retraced loses no pencil" {
  set_time_limit(8m)
  tab = open_paused("2. There and back", on: desktop)
  tab.click("Draw belts")
  drag(tab, [(5, 10), (21, 10)])
  tab.pointer_up()
  expect ledger(tab) == ["14", "71", "83", "732", "900"]
  tab.click("Undo")
  expect loads(tab) == ["67%", "67%"]
  pass_hour(tab)
  expect ledger(tab) == ["63", "122", "83", "732", "1,000"]

  for button in ["Start over", "Draw belts"] { tab.click(button) }
  drag(tab, [(5, 10), (21, 10), (30, 22), (38, 22), (30, 22), (21, 10), (46, 11)])
  tab.pointer_up()
  expect ledger(tab) == ["72", "745", "83", "0", "900"] and loads(tab) == ["23%", "23%"]
}

test "a stroke from the hopper that reaches no booth leaves no route, once it's lifted" {
  set_time_limit(8m)
  tab = open_paused("1. Seven coats", on: desktop)
  tab.click("Draw belts")
  drag(tab, [(3, 5), (6, 20)])
  expect ledger(tab) == ["235", "1,177", "88", "0", "1,500"]
  tab.pointer_up()
  swept: List<Text> = ["10", "86", "88", "1,316", "1,500"]
  expect tab.texts(css(".mood")) == ["No route"] and ledger(tab) == swept
  tab.click("Undo")
  expect loads(tab) == ["87%", "89%", "81%"] and ledger(tab) == swept and tab.is_disabled("Undo")
}

test "a barrow, the mop and selecting a machine don't interrupt a stroke from the hopper" {
  set_time_limit(8m)
  tab = open_paused("5. Too much work", on: desktop)
  tab.click("Draw belts")
  drag(tab, [(3, 7), (12, 7)])
  for key in ["b", "m", "n"] { tab.press(key) }
  expect tab.texts(css(".title h2")) == ["Dryer"]
  tab.pointer_up()
  expect ledger(tab) == ["22", "364", "206", "108", "700"]
  expect loads(tab) == ["0%", "0%", "12%", "0%"]
}

test "a stroke from a booth adds each step as it's drawn, and an interruption takes none back" {
  set_time_limit(8m)
  tab = open_paused("2. There and back", on: desktop)
  tab.click("Draw belts")
  touch(tab, 30, 22)
  slide(tab, 21, 10)
  expect loads(tab) == ["78%", "78%"]
  if each(true, false) { tab.finger_up() } else { tab.cancel_touch() }
  expect loads(tab) == ["78%", "78%"] and ledger(tab) == ["72", "745", "83", "0", "900"]
  tab.click("Undo")
  expect loads(tab) == ["67%", "78%"]
  tab.click("Undo")
  expect loads(tab) == ["67%", "67%"]
}

// ## A phone on its side

fn is_in_window(tab: BrowserTab, target: Str, height: Int) -> Bool {
  box = tab.bounding_box(target)
  -0.5 <= box.y and box.y + box.height <= F64(height) + 0.5
}

// Swipes along the window's right edge until the target is in view.
fn swipe_to(tab: BrowserTab, target: Str, height: Int) {
  for _ in 0..20 {
    if is_in_window(tab, target, height) { return }
    page = tab.bounding_box(css("main"))
    (x, y) = (page.width - 6.0, F64(height) / 2.0 - page.y)
    tab.finger_down(css("main"), x, y)
    tab.finger_move(
      css("main"),
      x,
      y + if tab.bounding_box(target).y < 0.0 { 150.0 } else { -150.0 },
    )
    tab.finger_up()
  }

  panic("no swipe brought it into view")
}

test "sideways, each lesson's floor fits the screen, and a finger can reach the panel and come back" {
  set_time_limit(8m)
  (width, height) = each((844, 390), (667, 375), (932, 430))
  tab = open_paused("1. Seven coats", on: Device {
    ..desktop,
    size: (width, height),
    has_touch: true,
  })

  for lesson in Lesson.all {
    tab.type("Lesson", lesson.label())
    swipe_to(tab, "Pause", height)
    expect is_in_window(tab, css("canvas"), height) and not tab.overflows_horizontally(css("html"))
    expect on_canvas(tab, 0, 31.5).1 - on_canvas(tab, 0, -0.5).1 >= 240.0
    expect not do_tags_overlap(tab)
  }

  for target in ["Pencils an hour", css(".plot"), "Pause"] { swipe_to(tab, target, height) }
}
