// Moving machines and the camera, by the mouse, fingers and keys.
import test_tabs { BrowserTab, css }
import ./page_helpers {
  color_at, desktop, drag, is_blue, is_concrete, ledger, on_canvas, open_paused, point, skip, slide,
  touch,
}

with test_tabs

// The empty floor's paint booth stands at (20, 8), and its tag hangs at (20, 6.1).
fn is_tag_at(tab: BrowserTab, x: F32, y: F32) -> Bool {
  (canvas, tag) =
    (tab.bounding_box(css("canvas")), tab.bounding_box(css(".tag", showing: "Paint booth")))
  (across, down) = on_canvas(tab, x, y)
  (tag.x + tag.width / 2.0 - canvas.x - across).abs() < 1.0
    and (tag.y + tag.height - canvas.y - down).abs() < 1.0
}

// ## The mouse

test "a booth can be dragged, but not onto another, and a tap on the hopper tips in a barrow" {
  set_time_limit(8m)
  tab = open_paused("6. Empty floor", on: desktop)
  drag(tab, [(20, 8), (35, 15)])
  tab.pointer_up()
  expect tab.has_text(css(".toasts"), "There isn't room for that.")
  drag(tab, [(20, 8), (44, 6)])
  tab.pointer_up()
  drag(tab, [(4, 8)])
  tab.pointer_up()
  tab.click("1×")
  skip(tab, 2s)
  expect is_blue(color_at(tab, 43.3, 5.2)) and is_concrete(color_at(tab, 20, 8))
  expect (ledger(tab)[4].to_int() else 0) > 300
}

test "the mouse pans a zoomed floor, but not once it has lost hold of a booth" {
  set_time_limit(8m)
  tab = open_paused("6. Empty floor", on: desktop)
  tab.type("Pencils an hour", "50")
  touch(tab, 20, 12)
  touch(tab, 20, 16, finger: 2)
  slide(tab, 20, 20, finger: 2)
  for finger in [1, 2] { tab.finger_up(finger: finger) }
  expect is_tag_at(tab, 20, 0.2)
  drag(tab, [(30, 10), (33, 16)])
  tab.pointer_up()
  expect is_tag_at(tab, 23, 6.2)

  // Undo takes the booth out of the hand, and the rest of that drag does nothing.
  drag(tab, [(23, 10), (26, 10)])
  tab.press("control+z")
  point(tab, 29, 12)
  tab.pointer_up()
  expect is_tag_at(tab, 23, 6.2) and tab.is_visible("100 an hour")
}

// ## Fingers

test "a pinch zooms about the fingers, and one finger then pans" {
  set_time_limit(8m)
  tab = open_paused("6. Empty floor", on: desktop)
  touch(tab, 24, 11)
  touch(tab, 28, 11, finger: 2)
  slide(tab, 22, 11)
  slide(tab, 30, 11, finger: 2)
  for finger in [1, 2] { tab.finger_up(finger: finger) }

  // Everything is now twice as far from (26, 11).
  skip(tab, 0s)
  expect is_tag_at(tab, 14, 1.2)
  expect is_blue(color_at(tab, 11.2, 6.8)) and is_concrete(color_at(tab, 20, 8))

  touch(tab, 26, 13)
  slide(tab, 29, 18)
  tab.finger_up()
  expect is_tag_at(tab, 17, 6.2)

  // However far the fingers close, it only goes back to the whole floor.
  touch(tab, 20, 28)
  touch(tab, 44, 28, finger: 2)
  slide(tab, 23, 28, finger: 2)
  for finger in [1, 2] { tab.finger_up(finger: finger) }
  expect is_tag_at(tab, 20, 6.1) and tab.is_disabled("Undo")
}

test "one finger moves a booth, unless a second one lands or the touch is interrupted" {
  set_time_limit(8m)
  tab = open_paused("6. Empty floor", on: desktop)
  touch(tab, 20, 8)
  slide(tab, 28, 8)
  touch(tab, 44, 8, finger: 2)
  tab.finger_up(finger: 2)
  slide(tab, 28, 9)
  tab.finger_up()
  expect is_tag_at(tab, 20, 6.1) and tab.is_disabled("Undo")

  touch(tab, 20, 8)
  slide(tab, 28, 8)
  tab.cancel_touch()
  expect is_tag_at(tab, 20, 6.1) and tab.count(css(".holding")) == 0

  touch(tab, 20, 8)
  slide(tab, 28, 8)
  tab.finger_up()
  expect is_tag_at(tab, 28, 6.1)
}

test "a second finger that's off the floor doesn't stop a booth from being moved" {
  set_time_limit(8m)
  tab = open_paused("6. Empty floor", on: desktop)
  touch(tab, 20, 8)
  slide(tab, 28, 8)
  tab.finger_down(css(".chart"), 20.0, 20.0, finger: 2)
  for finger in [2, 1] { tab.finger_up(finger: finger) }
  expect is_tag_at(tab, 28, 6.1)
}

// ## The keys

test "the keys can move a booth, and that doesn't pan the floor" {
  set_time_limit(8m)
  tab = open_paused("6. Empty floor", on: desktop)
  for key in ["+", "shift+right", "shift+right", "shift+down", "0"] {
    tab.press_in(css("canvas"), key)
  }

  expect is_tag_at(tab, 22, 7.1)
  tab.click("Undo")
  expect is_tag_at(tab, 20, 6.1) and tab.is_disabled("Undo")

  tab.press_in(css("canvas"), "+")
  zoomed = tab.bounding_box(css(".tag", showing: "Dryer"))
  tab.press("shift+left")
  expect tab.bounding_box(css(".tag", showing: "Dryer")) == zoomed
}

test "the keys zoom, pan and show the whole floor again" {
  set_time_limit(8m)
  tab = open_paused("6. Empty floor", on: desktop)
  tab.press_in(css("canvas"), "+")
  zoomed = tab.bounding_box(css(".tag", showing: "Paint booth"))
  expect not is_tag_at(tab, 20, 6.1)
  tab.press("left")
  expect tab.bounding_box(css(".tag", showing: "Paint booth")).x > zoomed.x
  tab.press("0")
  expect is_tag_at(tab, 20, 6.1)
}
