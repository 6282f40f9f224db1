// These read the page's words and work its controls. They have no GPU, so the floor isn't drawn.
import test_tabs { BrowserTab, css, open_tab, wait }
import ../floor/camera { Camera }
import ../floor/grid { Cell, rows }
import ./helpers { Device, ledger, loads, open_paused }

with test_tabs

test "the ledger counts an hour's cedar and a barrow" {
  tab = open_tab("/")
  tab.type("Lesson", "6. Empty floor")
  expect ledger(tab) == ["0", "0", "0", "0", "0"]
  tab.type("Pencils an hour", "0")
  tab.click("Tip in a barrow of 300")
  wait(1200ms)
  expect ledger(tab) == ["300", "0", "0", "0", "300"]
  wait(9s)
  expect ledger(tab) == ["0", "0", "300", "0", "300"]
  expect tab.is_visible("0 an hour")
}

test "the clock follows the chosen speed" {
  tab = open_tab("/")
  expect tab.texts(css(".clock")) == ["Day 1, 12:00"]
  wait(5400ms)
  expect tab.texts(css(".clock")) == ["Day 1, 12:30"]
  tab.click("Pause")
  wait(5s)
  expect tab.texts(css(".clock")) == ["Day 1, 12:30"]
  tab.click("10×")
  wait(1100ms)
  expect tab.texts(css(".clock")) == ["Day 1, 13:30"]
  tab.click("Start over")
  expect tab.texts(css(".clock")) == ["Day 1, 12:00"]
}

test "a phone shows the clock, beside the speeds" {
  set_time_limit(2m)
  tab = open_tab("/")
  for width in [320, 390, 560] {
    tab.resize(width, 800)
    expect tab.texts(css(".clock")) == ["Day 1, 12:00"]
    (clock, speeds) = (tab.bounding_box(css(".clock")), tab.bounding_box(css("[aria-label=Speed]")))
    expect 0.0 <= clock.x and clock.x + clock.width <= speeds.x
    expect not tab.overflows_horizontally(css("html, .clock"))
  }
}

test "a browser with no GPU is told so" {
  expect open_tab("/").is_visible("The factory floor needs a browser that has WebGPU.")
}

test "the strip under the floor gives the verdict, and charts the heaps" {
  tab = open_tab("/")
  expect tab.texts(css(".mood")) == ["Sloshing"] and tab.texts(css(".plot .top")) == ["1,250"]
  expect tab.attribute(css(".plot svg"), "aria-label")
    == "At most 1201 pencils have been waiting, in samples five minutes apart"

  // No pencil with seven coats has had to wait for long, and plenty of bare ones have.
  expect (tab.attribute(css("polygon.coat-7"), "points") else "").ends_with("288,1250 288,1250")
  expect not (tab.attribute(css("polygon.coat-0"), "points") else "").ends_with("288,1250 288,1250")

  tab.type("Pencils an hour", "113")
  expect tab.texts(css(".mood")) == ["Overloaded"]
  tab.type("Pencils an hour", "112")
  expect tab.texts(css(".mood")) == ["Sloshing"]
}

test "the chart has a key to its colors, and its hours are marked where they fall" {
  set_time_limit(2m)
  tab = open_tab("/")
  expect tab.texts(css(".key")) == ["Coats bare 1 2 3 4 5 6 7"]
  for coats in 1..=7 { expect tab.texts(css(".key .coat-{coats}")) == ["{coats}"] }
  expect tab.texts(css(".hours small")) == ["24 h ago", "18 h ago", "12 h ago", "6 h ago", "now"]

  // The lesson opens after twelve hours, so that's where its heaps begin.
  (middle, heaps) =
    (tab.bounding_box(css(".hours :nth-child(3)")), tab.bounding_box(css("polygon.coat-0")))
  expect (middle.x + middle.width / 2.0 - heaps.x).abs() < 3.0
}

test "the verdict's sentence says how many have waited while it's sloshing, but not once it's overloaded" {
  tab = open_tab("/")
  expect tab.texts(css(".chart p")) == [
    "Sloshing Up to 1,208 pencils have waited at once in the last four hours, though every booth has time to spare.",
  ]
  tab.type("Pencils an hour", "113")
  expect tab.texts(css(".chart p"))
    == ["Overloaded A booth is asked for more work than it has time for."]
}

test "a calm floor's sentence says how many have waited too" {
  set_time_limit(2m)
  tab = open_paused("2. There and back")
  tab.type("Pencils an hour", "0")
  tab.set_frame_rate(10)
  tab.click("10×")
  wait(18s)
  expect tab.texts(css(".chart p")) == ["Calm No pencil has waited in the last four hours."]
}

test "a booth that's asked for exactly all of its time has none to spare" {
  tab = open_paused("2. There and back")
  tab.type("Seconds for step 4", "34")
  expect loads(tab) == ["100%", "67%"] and tab.count(css(".tag.overloaded")) == 0
  expect tab.texts(css(".chart p")) == [
    "Sloshing Up to 746 pencils have waited at once in the last four hours, and a booth has no time to spare.",
  ]
}

test "a booth whose load is only rounded up to 100% has time to spare" {
  tab = open_paused("2. There and back")
  tab.type("Seconds for step 4", "33")
  tab.type("Pencils an hour", "102")
  expect loads(tab) == ["100%", "68%"]
  expect tab.texts(css(".chart p"))[0].ends_with("hours, though every booth has time to spare.")
}

test "the strip keeps its height when the verdict changes, so the floor doesn't jump" {
  set_time_limit(2m)
  tab = open_paused("1. Seven coats")
  for width in [320, 461, 861, 1091, 1401] {
    tab.resize(width, 800)
    tab.type("Pencils an hour", "100")
    sloshing = tab.bounding_box(css(".chart")).height
    tab.type("Pencils an hour", "113")
    expect tab.bounding_box(css(".chart")).height == sloshing
  }
}

// The sizes are those of phones and tablets, and each side of where the layout changes. A finger
// needs 44 pixels.
test "in any window, the floor fits, and leaves a finger room to scroll the page by" {
  set_time_limit(8m)
  tab = open_paused("1. Seven coats", on: Device { has_touch: true })
  for width in [360, 390, 568, 667, 740, 844, 860, 861, 932, 1024, 1400] {
    for height in [320, 375, 430, 500, 560, 561, 600, 690, 850] {
      tab.resize(width, height)
      stage = tab.bounding_box(css(".stage"))
      (spare_width, spare_height) = (F64(width) - stage.width, F64(height) - stage.height)
      expect spare_height >= 0.0 and max(spare_width, spare_height) >= 44.0
      expect not tab.overflows_horizontally(css("html"))
      if width > height and width >= 568 {
        camera = Camera(stage.width, stage.height)
        (top, bottom) = (Cell { x: 0, y: 0 }, Cell { x: 0, y: rows })
        expect camera.to_canvas(bottom.center()).1 - camera.to_canvas(top.center()).1 >= 240.0
      }
    }
  }
}

test "the floor is as wide as an upright phone, and beside the panel on a desktop" {
  set_time_limit(2m)
  tab = open_paused("1. Seven coats")
  tab.resize(390, 800)
  upright = tab.bounding_box(css(".stage"))
  expect (upright.x, upright.width, upright.height.round()) == (0.0, 390.0, 265.0)
  tab.resize(1400, 850)
  (stage, panel) = (tab.bounding_box(css(".stage")), tab.bounding_box(css("aside")))
  expect (panel.x, panel.height, stage.x, stage.width) == (0.0, 850.0, 336.0, 1064.0)
}

// Where one part of the page is, as seen from another.
fn side_of(tab: BrowserTab, part: Str, from: Str) -> Str {
  (box, other) = (tab.bounding_box(css(part)), tab.bounding_box(css(from)))
  if box.y >= other.y + other.height - 0.5 { return "below" }
  if box.overlaps(other) or box.y + box.height <= other.y { "elsewhere" } else { "beside" }
}

test "a window's size decides where the strip and the panel go, and whether tags give preferences" {
  set_time_limit(2m)
  tab = open_paused("1. Seven coats", on: Device { has_touch: true })
  for (width, height, strip, panel, has_preferences) in [
    (1024, 561, "below", "beside", true),
    (1024, 560, "below", "below", false),
    (800, 600, "below", "below", false),
    (1200, 500, "beside", "below", false),
  ] {
    tab.resize(width, height)
    expect side_of(tab, ".chart", from: ".stage") == strip
    for part in [".stage", ".chart"] { expect side_of(tab, "aside", from: part) == panel }
    expect tab.is_visible(css(".tag small", text: "Barest first")) == has_preferences
  }
}
