// The strip's verdict, its sentence and its chart.
import test_tabs { css, open_tab, wait }
import ./page_helpers { loads, open_paused }

with test_tabs

test "the strip under the floor gives the verdict, and charts the heaps" {
  tab = open_tab("/")
  expect tab.texts(css(".chart .verdict")) == ["Sloshing"]
    and tab.texts(css(".plot .top")) == ["1,250"]
  expect tab.attribute(css(".plot svg"), "aria-label")
    == "At most 1201 pencils have been waiting, in samples five minutes apart"

  // No pencil with seven coats has had to wait for long, and plenty of bare ones have.
  expect (tab.attribute(css("polygon.coat-7"), "points") else "").ends_with("288,1250 288,1250")
  expect not (tab.attribute(css("polygon.coat-0"), "points") else "").ends_with("288,1250 288,1250")

  tab.type("Pencils an hour", "113")
  expect tab.texts(css(".chart .verdict")) == ["Overloaded"]
  tab.type("Pencils an hour", "112")
  expect tab.texts(css(".chart .verdict")) == ["Sloshing"]
}

test "the chart has a key to its colors, and its hours are marked where they fall" {
  set_time_limit(2m)
  tab = open_tab("/")
  expect tab.texts(css(".key")) == ["Coats bare 1 2 3 4 5 6 7"]
  for coats in 1..=7 { expect tab.texts(css(".key .coat-{coats}")) == ["{coats}"] }
  expect tab.texts(css(".hours small")) == ["24 h ago", "18 h ago", "12 h ago", "6 h ago", "now"]

  // The lesson opens after twelve hours, so that's where its heaps begin.
  (middle, heaps) =
    (tab.bounding_box(css(".hours :nth-child(3)")), tab.bounding_box(css("polygon.coat-0")))
  expect (middle.x + middle.width / 2.0 - heaps.x).abs() < 3.0
}

test "the verdict's sentence says how many have waited while it's sloshing, but not once it's overloaded" {
  tab = open_tab("/")
  expect tab.texts(css(".chart p")) == [
    "Sloshing Up to 1,208 pencils have waited at once in the last four hours, though every booth has time to spare.",
  ]
  tab.type("Pencils an hour", "113")
  expect tab.texts(css(".chart p"))
    == ["Overloaded A booth is asked for more work than it has time for."]
}

test "a calm floor's sentence says how many have waited too" {
  set_time_limit(2m)
  tab = open_paused("2. There and back")
  tab.type("Pencils an hour", "0")
  tab.set_frame_rate(10)
  tab.click("10×")
  wait(18s)
  expect tab.texts(css(".chart p")) == ["Calm No pencil has waited in the last four hours."]
}

test "a booth that's asked for exactly all of its time has none to spare" {
  tab = open_paused("2. There and back")
  tab.type("Seconds for step 4", "34")
  expect loads(tab) == ["100%", "67%"] and tab.count(css(".tag.overloaded")) == 0
  expect tab.texts(css(".chart p")) == [
    "Sloshing Up to 746 pencils have waited at once in the last four hours, and a booth has no time to spare.",
  ]
}

test "a booth whose load is only rounded up to 100% has time to spare" {
  tab = open_paused("2. There and back")
  tab.type("Seconds for step 4", "33")
  tab.type("Pencils an hour", "102")
  expect loads(tab) == ["100%", "68%"]
  expect tab.texts(css(".chart p"))[0].ends_with("hours, though every booth has time to spare.")
}
