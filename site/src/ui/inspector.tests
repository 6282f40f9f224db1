import shading { Vec2 }
import test_tabs { BrowserTab, css, open_tab, wait }
import ../floor/camera { Camera }
import ../hand { Hand }
import ../lessons { Lesson }
import ../world { World }
import ./panel { open_paused }

with test_tabs

fn open_lesson(title: Str) -> BrowserTab {
  tab = open_tab("/")
  tab.type("Lesson", title)
  tab
}

test "each booth's tag has its load and its preference" {
  tab = open_tab("/")
  expect tab.texts(css(".tag b")) == ["Sander", "Paint booth", "Dryer"]
  expect tab.texts(css(".tag .load")) == ["87%", "89%", "81%"]
  expect tab.texts(css(".tag small"))
    == ["Nearest to finished first", "Newest coat first", "Barest first"]
  expect tab.texts(css(".tag:has(.starved) b")) == ["Dryer"]
}

test "a booth is marked for just as long as it's asked for too much" {
  tab = open_lesson("2. There and back")
  expect tab.texts(css(".visit .name")) == ["Coat 1", "Coat 2"]
  tab.type("Seconds for step 4", "34")
  expect tab.is_visible("Asked to work 100% of its time.") and not tab.is_visible("Too much work")
  tab.type("Seconds for step 4", "35")
  expect tab.texts(css(".tag:has(.too-much) b")) == ["Paint booth"]
  tab.type("Pencils an hour", "97")
  expect not tab.is_visible("Too much work")
}

test "changing one preference calms the floor" {
  set_time_limit(2m)
  tab = open_lesson("2. There and back")
  tab.click(css(".tag", showing: "Dryer"))
  expect tab.texts(css(".visit .name")) == ["Dry coat 1", "Dry coat 1"]
  tab.type("Who goes first", "Nearest to finished first")
  tab.click("10×")
  tab.set_frame_rate(10)
  wait(25s)
  expect tab.texts(css(".mood")) == ["Calm"]
}

test "the inspector shows each visit's heap" {
  tab = open_tab("/")
  expect tab.texts(css(".visit .name"))[..2] == ["Sand cedar", "Sand coat 1"]
  heaps = tab.texts(css(".visit .waiting"))
  expect heaps[0] == "86" and heaps[2..] == ["214", "85", "127", "288", "68"]
}

test "dragging a visit gives a booth its own order" {
  tab = open_lesson("2. There and back")
  tab.focus(css(".visits li:first-child button:not(.drop)"))
  for key in ["space", "down", "space"] { tab.press(key) }
  expect tab.texts(css(".visit .name")) == ["Coat 2", "Coat 1"]
  expect tab.texts(css(".tag small"))[0] == "My own order"
}

test "removing a booth sweeps up the pencils that have been through it" {
  tab = open_lesson("2. There and back")
  tab.click("Pause")
  tab.click("Remove booth")
  expect tab.texts(css(".tag b")) == ["Dryer"] and tab.count(css(".visit")) == 0
  expect tab.texts(css(".ledger dd"))[3] != "0"
}

// ## Leading a belt from a visit's list

fn visit_named(title: Str) -> Text { css(".visit button", text: title) }

test "the keys alone can hand a coat to the spare paint booth" {
  tab = open_paused("5. Too much work")
  ledger = tab.texts(css(".ledger dd"))
  tab.focus("Who goes first")
  for _ in 0..2 { tab.press("tab") }
  expect tab.is_focused(visit_named("Coat 1"))
  for key in ["enter", "end"] { tab.press(key) }
  expect tab.is_focused("Hand to Paint booth 2")
  tab.press("enter")
  expect tab.texts(css(".tag .load")) == ["92%", "67%", "56%", "31%"]
  expect tab.count(css(".tag.overloaded")) == 0
  expect tab.texts(css(".ledger dd")) == ledger and ledger[3] == "0"
  expect tab.texts(css(".title h2")) == ["Paint booth 2"] and tab.is_focused(visit_named("Coat 1"))

  tab.press("control+z")
  expect tab.texts(css(".tag .load")) == ["123%", "67%", "56%", "0%"]
  expect tab.count(css(".tag.overloaded")) == 1 and tab.is_disabled("Undo")
}

fn row_of(step: Size) -> Text { ".visit:has([aria-label='Remove step {step + 1}'])" }
fn list_of(step: Size) -> Text { css("{row_of(step)} [aria-haspopup]") }

fn select_booth(tab: BrowserTab, booth: Size) {
  tab.press_in(css(".tag:nth-of-type({booth + 1})"), "enter")
}

// Returns what the choice said.
fn lead_by_keys(tab: BrowserTab, step: Size, booth: Size) -> Text {
  tab.press_in(list_of(step), "enter")
  for _ in 0..booth { tab.press("down") }
  choice = tab.texts(css("[role=menuitem]:focus"))[0]
  tab.press("enter")
  choice
}

// With no GPU, the camera keeps the size that it starts with.
fn point(tab: BrowserTab, at: Vec2) {
  (across, down) = Camera(960.0, 600.0).to_canvas(at)
  tab.point_at(css("canvas"), across, down)
}

fn lead_by_mouse(tab: BrowserTab, world: World, step: Size, booth: Size) {
  on_belt = world.tracks[step].pieces.map(piece => piece.start).first_where(at => {
    var hand = Hand()
    hand.press(world, at)
    hand.grip is some(:belt(belt)) and belt == step
  }) else panic("every belt can be taken hold of")

  point(tab, on_belt)
  tab.pointer_down()
  point(tab, world.design.places[booth].cell.center())
  tab.pointer_up()
}

// The ledger, the tags, any refusal, and every booth's visits with their steps, heaps and seconds.
fn all_shown(tab: BrowserTab) -> List<Text> {
  var shown = tab.texts(css(".ledger dd, .tag, .toast"))
  for booth in 0..tab.count(css(".tag")) {
    select_booth(tab, booth)
    shown += tab.texts(css(".title h2, .visit"))
    shown += List.filled_by(tab.count(css(".visit")), k => {
      tab.attribute(css(".visits li:nth-child({k + 1}) input"), "aria-label")
        else panic("a slider has a label")
    })
  }

  shown
}

test "whichever belt is led to whichever booth, its list does just what dragging does" {
  set_time_limit(4m)
  lesson = each(Lesson.there_and_back, Lesson.too_much_work)
  world = World(lesson.design())
  plan = world.design.plan
  (step, booth) = (each(0..plan.steps.size), each(0..plan.booths.size))
  title = "{Int(lesson) + 1}. {lesson.title}"
  (keys, mouse) = (open_paused(title), open_paused(title))
  select_booth(keys, plan.steps[step].booth)
  _ = lead_by_keys(keys, step, booth)
  lead_by_mouse(mouse, world, step, booth)
  expect all_shown(keys) == all_shown(mouse)

  for tab in [keys, mouse] { tab.press("control+z") }
  expect all_shown(keys) == all_shown(mouse) and keys.is_disabled("Undo")
}
