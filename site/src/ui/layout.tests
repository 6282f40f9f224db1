// Where the toolbar, the floor, the strip and the panel go, in windows of each size.
import test_tabs { BrowserTab, css, open_tab }
import ../floor/camera { Camera }
import ../floor/grid { Cell, rows }
import ../lessons { Lesson }
import ./page_helpers { Device, desktop, do_tags_overlap, on_canvas, open_paused, skip }

with test_tabs

// Where one part of the page is, as seen from another.
fn side_of(tab: BrowserTab, part: Str, from: Str) -> Str {
  (box, other) = (tab.bounding_box(css(part)), tab.bounding_box(css(from)))
  if box.y >= other.y + other.height - 0.5 { return "below" }
  if box.overlaps(other) or box.y + box.height <= other.y { "elsewhere" } else { "beside" }
}

test "a window's size decides where the strip and the panel go, and whether tags give preferences" {
  set_time_limit(2m)
  tab = open_paused("1. Seven coats", on: Device { has_touch: true })
  for (width, height, strip, panel, has_preferences) in [
    (1024, 561, "below", "beside", true),
    (1024, 560, "below", "below", false),
    (800, 600, "below", "below", false),
    (1200, 500, "beside", "below", false),
  ] {
    tab.resize(width, height)
    expect side_of(tab, ".chart", from: ".stage") == strip
    for part in [".stage", ".chart"] { expect side_of(tab, "aside", from: part) == panel }
    expect tab.is_visible(css(".tag small", text: "Barest first")) == has_preferences
  }
}

// The sizes are on each side of where a window becomes small. Only a strip that can grow is made
// taller by the hint for Draw belts.
test "the tags and the strip take a window to be small just when its panel is below the floor" {
  set_time_limit(4m)
  tab = open_paused("1. Seven coats")
  for (width, height) in [(860, 900), (861, 900), (860, 561), (861, 561), (861, 560), (1400, 560)] {
    tab.resize(width, height)
    is_small = side_of(tab, "aside", from: ".stage") == "below"
    expect is_small == (width == 860 or height == 560)
    expect tab.is_visible(css(".tag small", text: "Barest first")) == not is_small

    tab.click("Arrange")
    without_hint = tab.bounding_box(css(".figure")).height
    tab.click("Draw belts")
    expect (tab.bounding_box(css(".figure")).height > without_hint) == is_small
  }
}

// The sizes are those of phones and tablets, and each side of where the layout changes. A finger
// needs 44 pixels.
test "in any window, the floor fits, and leaves a finger room to scroll the page by" {
  set_time_limit(8m)
  tab = open_paused("1. Seven coats", on: Device { has_touch: true })
  for width in [360, 390, 568, 667, 740, 844, 860, 861, 932, 1024, 1400] {
    for height in [320, 375, 430, 500, 560, 561, 600, 690, 850] {
      tab.resize(width, height)
      stage = tab.bounding_box(css(".stage"))
      (spare_width, spare_height) = (F64(width) - stage.width, F64(height) - stage.height)
      expect spare_height >= 0.0 and max(spare_width, spare_height) >= 44.0
      expect not tab.overflows_horizontally(css("html"))
      if width > height and width >= 568 {
        camera = Camera(stage.width, stage.height)
        (top, bottom) = (Cell { x: 0, y: 0 }, Cell { x: 0, y: rows })
        expect camera.to_canvas(bottom.center()).1 - camera.to_canvas(top.center()).1 >= 240.0
      }
    }
  }
}

test "the floor is as wide as an upright phone, and beside the panel on a desktop" {
  set_time_limit(2m)
  tab = open_paused("1. Seven coats")
  tab.resize(390, 800)
  upright = tab.bounding_box(css(".stage"))
  expect (upright.x, upright.width, upright.height.round()) == (0.0, 390.0, 265.0)
  tab.resize(1400, 850)
  (stage, panel) = (tab.bounding_box(css(".stage")), tab.bounding_box(css("aside")))
  expect (panel.x, panel.height, stage.x, stage.width) == (0.0, 850.0, 336.0, 1064.0)
}

test "a phone shows the clock, beside the speeds" {
  set_time_limit(2m)
  tab = open_tab("/")
  for width in [320, 390, 560] {
    tab.resize(width, 800)
    expect tab.texts(css(".clock")) == ["Day 1, 12:00"]
    (clock, speeds) = (tab.bounding_box(css(".clock")), tab.bounding_box(css("[aria-label=Speed]")))
    expect 0.0 <= clock.x and clock.x + clock.width <= speeds.x
    expect not tab.overflows_horizontally(css("html, .clock"))
  }
}

// ## A floor that keeps still

test "the strip keeps its height when the verdict changes, so the floor doesn't jump" {
  set_time_limit(2m)
  tab = open_paused("1. Seven coats")
  for width in [320, 461, 861, 1091, 1401] {
    tab.resize(width, 800)
    tab.type("Pencils an hour", "100")
    sloshing = tab.bounding_box(css(".chart")).height
    tab.type("Pencils an hour", "113")
    expect tab.bounding_box(css(".chart")).height == sloshing
  }
}

test "the hint for Draw belts covers no tag, and doesn't move the floor" {
  set_time_limit(8m)
  tab = open_paused("1. Seven coats", on: desktop)
  for width in [1100, 861, 390] {
    tab.resize(width, 700)
    tab.press_in(css("canvas"), "a")
    skip(tab, 0s)
    floor = tab.bounding_box(css("canvas"))
    tab.click("Draw belts")
    hint = tab.bounding_box(css(".hint"))
    expect not tab.bounding_boxes(css("canvas, .tag, .flag, .plot")).any(box => box.overlaps(hint))
    expect hint.y + hint.height <= 700.0 and tab.bounding_box(css("canvas")) == floor
  }
}

// ## A phone on its side

fn is_in_window(tab: BrowserTab, target: Str, height: Int) -> Bool {
  box = tab.bounding_box(target)
  -0.5 <= box.y and box.y + box.height <= F64(height) + 0.5
}

// Swipes along the window's right edge until the target is in view.
fn swipe_to(tab: BrowserTab, target: Str, height: Int) {
  for _ in 0..20 {
    if is_in_window(tab, target, height) { return }
    page = tab.bounding_box(css("main"))
    (x, y) = (page.width - 6.0, F64(height) / 2.0 - page.y)
    tab.finger_down(css("main"), x, y)
    tab.finger_move(
      css("main"),
      x,
      y + if tab.bounding_box(target).y < 0.0 { 150.0 } else { -150.0 },
    )
    tab.finger_up()
  }

  panic("no swipe brought it into view")
}

test "sideways, each lesson's floor fits the screen, and a finger can reach the panel and come back" {
  set_time_limit(8m)
  (width, height) = each((844, 390), (667, 375), (932, 430))
  tab = open_paused("1. Seven coats", on: Device {
    ..desktop,
    size: (width, height),
    has_touch: true,
  })

  for lesson in Lesson.all {
    tab.type("Lesson", lesson.label())
    swipe_to(tab, "Pause", height)
    expect is_in_window(tab, css("canvas"), height) and not tab.overflows_horizontally(css("html"))
    expect on_canvas(tab, 0, 31.5).1 - on_canvas(tab, 0, -0.5).1 >= 240.0
    expect not do_tags_overlap(tab)
  }

  for target in ["Pencils an hour", css(".plot"), "Pause"] { swipe_to(tab, target, height) }
}
