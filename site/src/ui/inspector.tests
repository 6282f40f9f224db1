import test_tabs { BrowserTab, css, open_tab, wait }
import ../hand { Hand }
import ../lessons { Lesson }
import ../names { booth_name }
import ../world { World }
import ./page_helpers { Device, being_cleaned, cleaning_slider, drag, ledger, loads, open_paused }

with test_tabs

test "each booth's tag has its load and its preference" {
  tab = open_tab("/")
  expect tab.texts(css(".tag b")) == ["Sander", "Paint booth", "Dryer"]
  expect loads(tab) == ["87%", "89%", "81%"]
  expect tab.texts(css(".tag small"))
    == ["Nearest to finished first", "Newest coat first", "Barest first"]
  expect tab.texts(css(".tag:has(.starved) b")) == ["Dryer"]
}

test "a booth is marked for just as long as it's asked for too much" {
  tab = open_tab("/")
  tab.type("Lesson", "2. There and back")
  expect tab.texts(css(".visit .name")) == ["Coat 1", "Coat 2"]
  tab.type("Seconds for step 4", "34")
  expect tab.is_visible("Asked to work 100% of its time.") and not tab.is_visible("Too much work")
  tab.type("Seconds for step 4", "35")
  expect tab.texts(css(".tag:has(.too-much) b")) == ["Paint booth"]
  tab.type("Pencils an hour", "97")
  expect not tab.is_visible("Too much work")
}

test "changing one preference calms the floor" {
  set_time_limit(2m)
  tab = open_tab("/")
  tab.type("Lesson", "2. There and back")
  tab.click(css(".tag", showing: "Dryer"))
  expect tab.texts(css(".visit .name")) == ["Dry coat 1", "Dry coat 1"]
  tab.type("Who goes first", "Nearest to finished first")
  tab.click("10×")
  tab.set_frame_rate(10)
  wait(25s)
  expect tab.texts(css(".chart .verdict")) == ["Calm"]
}

test "the inspector shows each visit's heap" {
  tab = open_tab("/")
  expect tab.texts(css(".visit .name"))[..2] == ["Sand cedar", "Sand coat 1"]
  heaps = tab.texts(css(".visit .waiting"))
  expect heaps[0] == "86" and heaps[2..] == ["214", "85", "127", "288", "68"]
}

test "dragging a visit gives a booth its own order" {
  tab = open_tab("/")
  tab.type("Lesson", "2. There and back")
  tab.focus("Move Coat 1")
  for key in ["space", "down", "space"] { tab.press(key) }
  expect tab.texts(css(".visit .name")) == ["Coat 2", "Coat 1"]
  expect tab.texts(css(".tag small"))[0] == "My own order"
}

test "removing a booth sweeps up the pencils that have been through it" {
  tab = open_paused("2. There and back")
  tab.click("Remove booth")
  expect tab.texts(css(".tag b")) == ["Dryer"] and tab.count(css(".visit")) == 0
  expect ledger(tab)[3] != "0"
}

// ## Cleaning

// Each booth's setting. The last booth is left selected.
fn cleanings(tab: BrowserTab) -> List<Text> {
  List.filled_by(tab.count(css(".tag")), booth => {
    select_booth(tab, booth)
    tab.value(cleaning_slider)
  })
}

test "no booth of any lesson is cleaned" {
  set_time_limit(2m)
  expect cleanings(open_paused(each(Lesson.all).label())).all(minutes => minutes == "0")
}

test "the cleaning slider's moves are undone together, and a new booth's is at 0" {
  set_time_limit(2m)
  tab = open_paused("1. Seven coats")
  for minutes in ["2", "4"] { tab.type(cleaning_slider, minutes) }
  expect tab.texts(css(".minutes")) == ["4"]
  tab.click("Undo")
  expect tab.value(cleaning_slider) == "0" and tab.is_disabled("Undo")
  tab.click("Redo")
  expect tab.value(cleaning_slider) == "4"

  tab.click("Add")
  tab.click(css("[role=menuitem]", text: "Dryer"))
  expect tab.value(cleaning_slider) == "0" and cleanings(tab) == ["4", "0", "0", "0"]
  tab.click("Start over")
  expect cleanings(tab) == ["0", "0", "0"]
}

test "two booths' cleanings are undone one at a time" {
  tab = open_paused("2. There and back")
  tab.type(cleaning_slider, "5")
  select_booth(tab, 1)
  tab.type(cleaning_slider, "7")
  tab.click("Undo")
  expect cleanings(tab) == ["5", "0"]
}

test "cleaning raises a booth's load, until it's marked for too much work" {
  tab = open_paused("2. There and back")
  tab.type(cleaning_slider, "10")
  expect ledger(tab) == ["72", "745", "83", "0", "900"]
  expect tab.is_visible("Asked to work 80% of its 50 minutes.")
  tab.type(cleaning_slider, "20")
  expect loads(tab) == ["100%", "67%"] and not tab.is_visible("Too much work")
  tab.type(cleaning_slider, "21")
  expect loads(tab) == ["103%", "67%"] and tab.texts(css(".chart .verdict")) == ["Overloaded"]
  expect tab.texts(css(".tag:has(.too-much) b")) == ["Paint booth"]
}

// An hour takes ten seconds.
test "a booth's tag says so for just as long as it's being cleaned" {
  set_time_limit(2m)
  tab = open_paused("2. There and back")
  tab.type(cleaning_slider, "10")
  tab.click("1×")
  wait(9900ms)
  expect not tab.is_visible("Cleaning")
  wait(300ms)
  expect being_cleaned(tab) == ["Paint booth"] and tab.is_visible("Cleaning")

  // Neither Undo nor a longer setting moves its end, and a booth that's overloaded says both.
  if each(true, false) {
    tab.click("Undo")
  } else {
    tab.type(cleaning_slider, "30")
    expect tab.texts(css(".tag.overloaded .flag")) == ["Too much work", "Cleaning"]
  }

  wait(1400ms)
  expect being_cleaned(tab) == ["Paint booth"]
    and tab.count(css(".tag:has(.being-cleaned) .starved")) == 0
  wait(200ms)
  expect not tab.is_visible("Cleaning")
}

test "the word for cleaning goes with its booth when an earlier one is removed" {
  set_time_limit(2m)
  tab = open_paused("5. Too much work")
  select_booth(tab, 3)
  tab.type(cleaning_slider, "30")
  tab.click("1×")
  wait(11s)
  expect being_cleaned(tab) == ["Paint booth 2"]
  select_booth(tab, 0)
  tab.click("Remove booth")
  expect being_cleaned(tab) == ["Paint booth"]
  select_booth(tab, 2)
  tab.click("Remove booth")
  expect tab.texts(css(".tag b")) == ["Dryer", "Sander"] and being_cleaned(tab) == []
}

test "the keys can set a booth's cleaning, from 0 to 30" {
  set_time_limit(2m)
  tab = open_paused("2. There and back")
  tab.focus("Remove step 4")
  tab.press("tab")
  expect tab.is_focused(cleaning_slider)
  for (key, minutes) in [
    ("right", "1"), ("end", "30"), ("right", "30"), ("left", "29"), ("control+z", "0"),
  ] {
    tab.press(key)
    expect tab.texts(css(".minutes")) == [minutes] and tab.value(cleaning_slider) == minutes
  }
}

test "a finger can set a booth's cleaning on a phone" {
  set_time_limit(2m)
  tab = open_paused("1. Seven coats", on: Device { size: (390, 800), has_touch: true })
  tab.tap(cleaning_slider)
  expect tab.texts(css(".minutes")) == ["15"] and not tab.overflows_horizontally(css("html, aside"))
  tab.resize(320, 800)
  expect not tab.overflows_horizontally(css("aside"))
}

// ## Leading a belt from a visit's list

fn visit_named(title: Str) -> Text { css(".visit button", text: title) }

test "the keys alone can hand a coat to the spare paint booth" {
  tab = open_paused("5. Too much work")
  opening = ledger(tab)
  tab.focus("Who goes first")
  for _ in 0..2 { tab.press("tab") }
  expect tab.is_focused(visit_named("Coat 1"))
  for key in ["enter", "end"] { tab.press(key) }
  expect tab.is_focused("Hand to Paint booth 2")
  tab.press("enter")
  expect loads(tab) == ["92%", "67%", "56%", "31%"]
  expect tab.count(css(".tag.overloaded")) == 0
  expect ledger(tab) == opening and opening[3] == "0"
  expect tab.texts(css(".title h2")) == ["Paint booth 2"] and tab.is_focused(visit_named("Coat 1"))

  tab.press("control+z")
  expect loads(tab) == ["123%", "67%", "56%", "0%"]
  expect tab.count(css(".tag.overloaded")) == 1 and tab.is_disabled("Undo")
}

fn row_of(step: Size) -> Text { ".visit:has([aria-label='Remove step {step + 1}'])" }
fn list_of(step: Size) -> Text { css("{row_of(step)} [aria-haspopup]") }

fn select_booth(tab: BrowserTab, booth: Size) {
  tab.press_in(css(".tag:nth-of-type({booth + 1})"), "enter")
}

// Returns what the choice said.
fn lead_by_keys(tab: BrowserTab, step: Size, booth: Size) -> Text {
  tab.press_in(list_of(step), "enter")
  for _ in 0..booth { tab.press("down") }
  choice = tab.texts(css("[role=menuitem]:focus"))[0]
  tab.press("enter")
  choice
}

fn lead_by_mouse(tab: BrowserTab, world: World, step: Size, booth: Size) {
  middles = world.tracks[step].pieces.map(piece => piece.pose_at(piece.length / 2).at)
  on_belt = middles.first_where(at => {
    var hand = Hand()
    hand.press(world, at)
    hand.grip is some(:belt(belt)) and belt == step
  }) else panic("every belt can be taken hold of")

  on_booth = world.design.places[booth].cell.center()
  drag(tab, [(on_belt.x, on_belt.y), (on_booth.x, on_booth.y)])
  tab.pointer_up()
}

// The ledger, the tags, any refusal, and every booth's visits with their steps, heaps and seconds.
fn all_shown(tab: BrowserTab) -> List<Text> {
  var shown = ledger(tab) + tab.texts(css(".tag, .toast"))
  for booth in 0..tab.count(css(".tag")) {
    select_booth(tab, booth)
    shown += tab.texts(css(".title h2, .visit"))
    shown += List.filled_by(tab.count(css(".visit")), k => {
      tab.attribute(css(".visits li:nth-child({k + 1}) input"), "aria-label")
        else panic("a slider has a label")
    })
  }

  shown
}

// The last belt goes first, so that each still has pencils to sweep up.
test "whichever belt is led to whichever booth, its list does just what dragging does" {
  set_time_limit(40m)
  lesson = each(Lesson.there_and_back, Lesson.too_much_work)
  world = World(lesson.design())
  plan = world.design.plan
  title = lesson.label()
  (keys, mouse) = (open_paused(title), open_paused(title, on: Device { has_gpu: true }))
  for step, visit in reverse plan.steps {
    for booth in 0..plan.booths.size {
      select_booth(keys, visit.booth)
      choice = lead_by_keys(keys, step, booth)

      // The choice said what it would do, and the focus has stayed with the visit.
      (name, own_name) = (booth_name(plan, booth), booth_name(plan, visit.booth))
      if choice == "Hand to {name}" {
        expect keys.texts(css(".title h2")) == [name] and keys.is_focused(list_of(step))
      } else {
        expect choice == "Stop first at {name}"
        expect keys.texts(css(".title h2")) == [own_name] and keys.is_focused(list_of(step + 1))
      }

      lead_by_mouse(mouse, world, step, booth)
      expect all_shown(keys) == all_shown(mouse)
      for tab in [keys, mouse] { tab.press("control+z") }
      expect keys.is_disabled("Undo")
    }
  }

  expect all_shown(keys) == all_shown(mouse)
}

test "a stop can go in before a visit, which keeps the focus" {
  tab = open_paused("2. There and back")
  expect lead_by_keys(tab, step: 3, booth: 1) == "Stop first at Dryer"
  expect ledger(tab) == ["37", "745", "83", "35", "900"]
  expect tab.is_focused(visit_named("Coat 2")) and tab.is_focused(list_of(4))
  expect [1, 5].map(step => tab.value("Seconds for step {step}")) == ["2", "22"]
  select_booth(tab, 1)
  expect [2, 3, 4].map(step => tab.value("Seconds for step {step}")) == ["22", "2", "4"]
}

test "a drying that's added before another counts as one that the waiting pencils have had" {
  tab = open_paused("2. There and back")
  select_booth(tab, 1)
  expect lead_by_keys(tab, step: 1, booth: 1) == "Stop first at Dryer"
  expect ledger(tab) == ["37", "745", "83", "35", "900"]
  expect tab.texts(css(".visit .seconds")) == ["4 s", "22 s", "2 s"]
  expect tab.texts(css(".visit .waiting")) == ["0", "0", "674"]
}

test "a choice that's refused changes nothing, and leaves the focus on its visit" {
  tab = open_paused("1. Seven coats")
  before = all_shown(tab)
  select_booth(tab, 0)
  expect lead_by_keys(tab, step: 0, booth: 1) == "Stop first at Paint booth"
  expect tab.has_text(css(".toasts"), "Seven coats is as yellow as a pencil gets.")
  expect tab.is_focused(visit_named("Sand cedar"))
  wait(1m)
  expect all_shown(tab) == before and tab.is_disabled("Undo")
}

test "looking through a list changes nothing, even by keys that are shortcuts elsewhere" {
  set_time_limit(2m)
  (tab, untouched) = (open_paused("5. Too much work"), open_paused("5. Too much work"))
  tab.press_in(visit_named("Coat 2"), "enter")
  expect tab.texts(css("[role=menuitem]")) == [
    "Stop first at Paint booth 1",
    "Stop first at Dryer",
    "Stop first at Sander",
    "Hand to Paint booth 2",
  ]
  for key in "down up end home shift+down shift+up h a n d t o p b m".split(' ') { tab.press(key) }
  tab.press(each("escape", "tab"))
  expect tab.count(css("[role=menuitem]")) == 0 and tab.is_disabled("Undo")
  wait(1s)
  expect tab.texts(css("aside, .toolbar, .stage"))
    == untouched.texts(css("aside, .toolbar, .stage"))

  // A barrow would only show once the factory runs.
  for either in [tab, untouched] { either.click("1×") }
  wait(1s)
  expect all_shown(tab) == all_shown(untouched)
}

test "a visit's name, heap and seconds are clear of each other on a phone, and its list fits" {
  set_time_limit(2m)
  tab = open_paused("1. Seven coats")
  tab.resize(320, 700)
  for step in [0, 18] {
    parts = [".name", "[aria-haspopup] svg", ".waiting", "input", ".seconds", ".drop"]
    boxes = parts.map(part => tab.bounding_box(css("{row_of(step)} {part}")))
    for k in 1..boxes.size { expect boxes[k - 1].x + boxes[k - 1].width <= boxes[k].x }
    expect boxes[3].width >= 48.0
    for part in ["[aria-haspopup]", ".waiting", ".seconds"] {
      expect not tab.overflows_horizontally(css("{row_of(step)} {part}"))
    }
  }

  tab.click(list_of(18))
  list = tab.bounding_box(css("[role=menu]"))
  expect list.x >= 0.0 and list.x + list.width <= 320.0 and list.y + list.height <= 700.0
  expect not tab.overflows_horizontally(css("html"))
    and not tab.overflows_horizontally(css("aside"))
}
