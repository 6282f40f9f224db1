// Draw belts, as the page does it. ../pen.tests has the strokes by themselves.
import shading { vec2 }
import test_tabs { BrowserTab, css, wait }
import ./page_helpers {
  color_at, desktop, drag, is_chalk, is_rubber, ledger, loads, open_paused, point, skip, slide,
  stretch, touch,
}

with test_tabs

// ## A stroke from the hopper

test "a stroke of the pen lays belts through the booths" {
  set_time_limit(8m)
  tab = open_paused("6. Empty floor", on: desktop)
  tab.click("Draw belts")
  drag(tab, [(4, 8), (30, 8), (36, 16), (20, 8), (10, 14)])
  skip(tab, 0s)
  expect List.filled_by(9, k => color_at(tab, 11 + F32(k) * 0.2, 13.5 - F32(k) * 0.1)).any(is_chalk)

  point(tab, 5, 23)
  tab.pointer_up()
  skip(tab, 0s)
  expect loads(tab) == ["23%", "12%", "0%"]
  expect is_rubber(color_at(tab, 12, 8)) and tab.count(css(".hint")) == 0
}

test "the pen starts a new route from the hopper, and from nowhere else" {
  set_time_limit(8m)
  tab = open_paused("2. There and back", on: desktop)
  tab.click("Draw belts")
  drag(tab, [(13, 25), (15, 27)])
  tab.pointer_up()
  expect loads(tab) == ["67%", "67%"] and tab.is_disabled("Undo")

  drag(tab, [(5, 10), (21, 10), (46, 11)])
  tab.pointer_up()
  expect loads(tab) == ["12%", "0%"] and tab.count(css(".hint")) == 0
}

test "the route so far is chalked on the floor, and its eighth coat is refused with a notice" {
  set_time_limit(8m)
  tab = open_paused("6. Empty floor", on: desktop)
  tab.click("Draw belts")
  skip(tab, 0s)
  expect not stretch(tab, 9, 8).any(is_chalk)
  drag(tab, [(4, 8), (20, 8), (20, 14)])
  skip(tab, 0s)
  expect stretch(tab, 9, 8).any(is_chalk) and loads(tab) == ["0%", "0%", "0%"]

  for k in 0..7 {
    point(tab, 20, if k % 2 == 0 { 1 } else { 16 })
  }

  expect tab.has_text(css(".toasts"), "Seven coats is as yellow as a pencil gets.")
  point(tab, 36, 16)
  tab.pointer_up()
  expect loads(tab) == ["78%", "12%", "0%"]
}

test "no bare cedar is shipped while the pen is on its way from the hopper to a booth" {
  set_time_limit(8m)
  tab = open_paused("1. Seven coats", on: desktop)
  tab.click("Draw belts")
  tab.click("⅛×")
  drag(tab, [(3, 5), (8, 6)])
  wait(300ms)
  point(tab, 15, 8)
  tab.pointer_up()
  expect loads(tab) == ["12%", "0%", "0%"]

  // The 86 bare pencils still wait, as do 280 that are just sanded. Only two finished ones have
  // joined the 88 in the crate.
  expect ledger(tab)[1..3] == ["366", "90"]
}

test "a stroke from the hopper keeps the pencils that suit it, and is one step of Undo" {
  set_time_limit(8m)
  tab = open_paused("5. Too much work", on: desktop)
  (end, riding, swept) = each((vec2(12, 7), "22", "108"), (vec2(28, 8), "33", "97"))
  tab.click("Draw belts")
  drag(tab, [(3, 7), (12, 7), (end.x, end.y)])
  tab.pointer_up()
  expect ledger(tab) == [riding, "364", "206", swept, "700"]
  tab.click("Undo")
  expect loads(tab) == ["123%", "67%", "56%", "0%"] and tab.is_disabled("Undo")
}

test "a stroke from the hopper that reaches no booth leaves no route, once it's lifted" {
  set_time_limit(8m)
  tab = open_paused("1. Seven coats", on: desktop)
  tab.click("Draw belts")
  drag(tab, [(3, 5), (6, 20)])
  expect ledger(tab) == ["235", "1,177", "88", "0", "1,500"]
  tab.pointer_up()
  swept: List<Text> = ["10", "86", "88", "1,316", "1,500"]
  expect tab.texts(css(".chart .verdict")) == ["No route"] and ledger(tab) == swept
  tab.click("Undo")
  expect loads(tab) == ["87%", "89%", "81%"] and ledger(tab) == swept and tab.is_disabled("Undo")
}

// Runs a paused floor for an hour, by the keys, and pauses it again.
fn pass_hour(tab: BrowserTab) {
  tab.set_frame_rate(10)
  tab.press("p")
  wait(10s)
  tab.press("p")
  wait(200ms)
}

test "one Undo of a new route ships no bare cedar, and a route that's retraced loses no pencil" {
  set_time_limit(8m)
  tab = open_paused("2. There and back", on: desktop)
  tab.click("Draw belts")
  drag(tab, [(5, 10), (21, 10)])
  tab.pointer_up()
  expect ledger(tab) == ["14", "71", "83", "732", "900"]
  tab.click("Undo")
  expect loads(tab) == ["67%", "67%"]
  pass_hour(tab)
  expect ledger(tab) == ["63", "122", "83", "732", "1,000"]

  for button in ["Start over", "Draw belts"] { tab.click(button) }
  drag(tab, [(5, 10), (21, 10), (30, 22), (38, 22), (30, 22), (21, 10), (46, 11)])
  tab.pointer_up()
  expect ledger(tab) == ["72", "745", "83", "0", "900"] and loads(tab) == ["23%", "23%"]
}

// ## Interruptions

test "the old route runs while the pen is held, and stays if the touch is interrupted" {
  set_time_limit(8m)
  tab = open_paused("5. Too much work", on: desktop)
  tab.click("Draw belts")
  touch(tab, 3, 7)
  slide(tab, 12, 7)
  pass_hour(tab)
  expect ledger(tab) == ["171", "332", "297", "0", "800"]
  if each(true, false) {
    tab.cancel_touch()
    expect ledger(tab) == ["171", "332", "297", "0", "800"] and tab.is_disabled("Undo")
  } else {
    slide(tab, 28, 8)
    tab.finger_up()
    expect ledger(tab) == ["33", "322", "297", "148", "800"]
  }
}

// The finger is lifted afterward, and any sheet that has opened is closed.
fn interrupt_stroke(tab: BrowserTab, interrupt: fn()) {
  tab.click("Draw belts")
  touch(tab, 3, 7)
  slide(tab, 12, 7)
  interrupt()
  tab.finger_up()
  tab.press("escape")
  expect ledger(tab) == ["130", "364", "206", "0", "700"]
  expect loads(tab) == ["123%", "67%", "56%", "0%"]
}

test "whatever interrupts a stroke from the hopper, nothing comes of it" {
  set_time_limit(8m)
  tab = open_paused("5. Too much work", on: desktop)
  for place in ["canvas", ".tag:nth-of-type(2)", ".chart"] {
    interrupt_stroke(tab, () => {
      tab.finger_down(css(place), 20.0, 20.0, finger: 2)
      tab.finger_up(finger: 2)
    })
  }

  for key in ["control+z", "control+shift+z", "?", "o", "a"] {
    interrupt_stroke(tab, () => tab.press(key))
  }

  interrupt_stroke(tab, () => tab.click("Start over"))

  // Another edit is still made, and is all that there is to undo.
  expect tab.is_disabled("Undo")
  interrupt_stroke(tab, () => tab.press("shift+up"))
  tab.click("Undo")
  expect tab.is_disabled("Undo")
}

test "a barrow, the mop and selecting a machine don't interrupt a stroke from the hopper" {
  set_time_limit(8m)
  tab = open_paused("5. Too much work", on: desktop)
  tab.click("Draw belts")
  drag(tab, [(3, 7), (12, 7)])
  for key in ["b", "m", "n"] { tab.press(key) }
  expect tab.texts(css(".title h2")) == ["Dryer"]
  tab.pointer_up()
  expect ledger(tab) == ["22", "364", "206", "108", "700"]
  expect loads(tab) == ["0%", "0%", "12%", "0%"]
}

test "a stroke from a booth adds each step as it's drawn, and an interruption takes none back" {
  set_time_limit(8m)
  tab = open_paused("2. There and back", on: desktop)
  tab.click("Draw belts")
  touch(tab, 30, 22)
  slide(tab, 21, 10)
  expect loads(tab) == ["78%", "78%"]
  if each(true, false) { tab.finger_up() } else { tab.cancel_touch() }
  expect loads(tab) == ["78%", "78%"] and ledger(tab) == ["72", "745", "83", "0", "900"]
  tab.click("Undo")
  expect loads(tab) == ["67%", "78%"]
  tab.click("Undo")
  expect loads(tab) == ["67%", "67%"]
}

test "a pinch draws no belts, though a finger crosses a booth" {
  set_time_limit(8m)
  tab = open_paused("2. There and back", on: desktop)
  tab.click("Draw belts")
  touch(tab, 13, 10)
  touch(tab, 40, 10, finger: 2)
  slide(tab, 21, 10)
  slide(tab, 26, 10)
  for finger in [2, 1] { tab.finger_up(finger: finger) }
  expect loads(tab) == ["67%", "67%"]
  expect ledger(tab)[3] == "0"
}

test "a pinch or an interrupted touch draws nothing, though it begins on the hopper or a booth" {
  set_time_limit(8m)
  tab = open_paused("2. There and back", on: desktop)
  tab.click("Draw belts")
  machines: List<F32> = [5, 21]
  for x in machines {
    touch(tab, x, 10)
    slide(tab, x + 2, 11)
    touch(tab, 13, 20, finger: 2)
    for finger in [2, 1] { tab.finger_up(finger: finger) }
    touch(tab, x, 10)
    tab.cancel_touch()
  }

  expect ledger(tab) == ["72", "745", "83", "0", "900"] and tab.is_disabled("Undo")
}
