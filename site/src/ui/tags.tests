// Where the booths' tags hang. What they say is in inspector.tests.
import test_tabs { BoundingBox, BrowserTab, css, wait }
import ../lessons { Lesson }
import ./page_helpers {
  cleaning_slider, desktop, do_tags_overlap, drag, on_canvas, open_drawn, open_paused, skip,
}

with test_tabs

test "each tag hangs beside its booth, and the page fits a phone" {
  set_time_limit(8m)
  tab = open_drawn()
  tab.resize(390, 800)
  skip(tab, 0s)
  expect not tab.overflows_horizontally(css("html"))
  canvas = tab.bounding_box(css("canvas"))
  tag = tab.bounding_box(css(".tag", showing: "Paint booth"))
  (x, y) = on_canvas(tab, 37, 3.1)
  expect (tag.x + tag.width / 2.0 - canvas.x - x).abs() < 1.0
  expect (tag.y + tag.height - canvas.y - y).abs() < 1.0
}

test "no two tags overlap as a lesson opens on a phone, and nor do their flags" {
  set_time_limit(8m)
  tab = open_paused("6. Empty floor", on: desktop)
  tab.resize(390, 800)
  wait(50ms)
  for lesson in Lesson.all {
    tab.type("Lesson", lesson.label())
    expect not do_tags_overlap(tab)
  }
}

fn is_on_stage(tab: BrowserTab, target: Str) -> Bool {
  (stage, box) = (tab.bounding_box(css(".stage")), tab.bounding_box(target))
  stage.x - 0.5 <= box.x
    and box.x + box.width <= stage.x + stage.width + 0.5
    and stage.y - 0.5 <= box.y
    and box.y + box.height <= stage.y + stage.height + 0.5
}

test "an overloaded booth's flag still shows when it stands against a wall" {
  set_time_limit(8m)
  tab = open_paused("5. Too much work", on: desktop)
  drag(tab, [(28, 8), (28, 2)])
  tab.pointer_up()
  expect is_on_stage(tab, css(".too-much"))
}

test "a booth that's overloaded and being cleaned shows both flags whole, on a phone" {
  set_time_limit(8m)
  tab = open_paused("4. Big jobs first", on: desktop)
  tab.resize(390, 800)
  wait(50ms)

  // These three hang to the north, the south and the west.
  tags = [1, 4, 5].map(k => ".tag:nth-of-type({k})")
  for tag in tags {
    tab.click(css(tag))
    tab.type(cleaning_slider, "30")
  }

  tab.click("1×")
  skip(tab, 11s)
  for tag in tags {
    (one, other) = (css("{tag} .too-much"), css("{tag} .being-cleaned"))
    expect is_on_stage(tab, one) and is_on_stage(tab, other)
    expect not tab.bounding_box(one).overlaps(tab.bounding_box(other))
  }
}

test "a tag is whole, and clear of its booth, at every wall and on a phone too" {
  set_time_limit(8m)
  tab = open_paused("6. Empty floor", on: desktop)
  tab.resize(each(1100, 390), 800)
  skip(tab, 0s)
  tag = css(".tag", showing: "Paint booth")
  for button in ["Draw belts", tag, "Arrange"] { tab.click(button) }
  tab.type("Seconds for step 1", "40")

  // With each turn, the tag's side faces the next of these walls.
  corners: List<(F32, F32)> = [(3, 1), (50, 3), (48, 30), (1, 28)]
  for (x, y) in corners {
    tab.click("Arrange")
    drag(tab, [(20, 8), (x, y)])
    tab.pointer_up()
    expect is_on_stage(tab, tag) and is_on_stage(tab, css(".too-much"))
    (canvas, (across, down)) = (tab.bounding_box(css("canvas")), on_canvas(tab, x, y))
    middle = BoundingBox {
      x: canvas.x + across - 2.0,
      y: canvas.y + down - 2.0,
      width: 4.0,
      height: 4.0,
    }

    expect not tab.bounding_box(tag).overlaps(middle)
    drag(tab, [(x, y), (20, 8)])
    tab.pointer_up()
    tab.press("t")
  }

  expect not tab.has_text(css(".toasts"), "There isn't room for that.")
}

test "tabbing to a tag that's out of view doesn't take the floor off the page" {
  set_time_limit(8m)
  tab = open_paused("1. Seven coats", on: desktop)
  for _ in 0..5 { tab.press_in(css("canvas"), "+") }
  for _ in 0..3 { tab.press("tab") }
  expect is_on_stage(tab, css("canvas"))
}

test "whichever tag is tabbed to, it and the floor are both in view, at any zoom" {
  set_time_limit(8m)
  tab = open_paused("4. Big jobs first", on: desktop)
  for _ in 0..3 {
    for _ in 0..2 { tab.press_in(css("canvas"), "+") }
    for _ in 0..5 {
      tab.press("tab")
      expect is_on_stage(tab, css("canvas")) and is_on_stage(tab, css(".tag:focus"))
    }
  }
}
