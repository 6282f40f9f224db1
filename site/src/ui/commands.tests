import test_tabs { BrowserTab, css, open_tab, wait }
import ./page_helpers { cleaning_slider, clock_and_ledger, ledger, loads, open_paused, prefer }

with test_tabs

test "a slider's moves are undone together, and other changes one at a time" {
  tab = open_tab("/")
  expect tab.is_disabled("Undo")
  for rate in ["90", "80", "50"] { tab.type("Pencils an hour", rate) }
  tab.click("Remove booth")
  expect loads(tab) == ["45%", "41%"]
  tab.click("Undo")
  expect loads(tab) == ["44%", "45%", "41%"]
  tab.click("Undo")
  expect tab.is_visible("100 an hour") and tab.is_disabled("Undo")
  tab.click("Redo")
  expect tab.is_visible("50 an hour")
}

test "a route can be drawn from the keyboard, up to its seventh coat" {
  tab = open_tab("/")
  tab.type("Lesson", "6. Empty floor")
  tab.focus(css(".tag", showing: "Paint booth"))
  tab.press("d")
  for _ in 0..8 { tab.press("enter") }
  expect tab.texts(css(".visit .name")) == List.filled_by(7, k => "Coat {k + 1}")
  expect tab.has_text(css(".toasts"), "Seven coats is as yellow as a pencil gets.")
}

test "every machine can be selected, and turned or moved each way, by the keys alone" {
  set_time_limit(4m)
  tab = open_tab("/")
  tab.type("Lesson", "6. Empty floor")
  tab.focus(css("canvas"))
  for name in ["Dryer", "Sander", "Hopper", "Crate", "Paint booth"] {
    tab.press("n")
    expect tab.texts(css(".title h2")) == [name]
    for key in ["t", "shift+up", "shift+down", "shift+left", "shift+right"] {
      tab.press(key)
      expect tab.is_enabled("Undo")
      tab.press("control+z")
      expect tab.is_disabled("Undo")
    }
  }
}

test "a new booth is selected, and undoing it leaves nothing selected" {
  tab = open_tab("/")
  tab.click("Add")
  tab.click(css("[role=menuitem]", text: "Dryer"))
  expect tab.texts(css(".title h2")) == ["Dryer 2"]
  tab.click("Undo")
  expect tab.count(css(".title h2")) == 0 and tab.count(css(".tag")) == 3
}

test "a route that was drawn isn't lost by a slip of the lesson list" {
  set_time_limit(2m)
  tab = open_tab("/")
  tab.type("Lesson", "6. Empty floor")
  tab.click("Draw belts")
  for name in ["Paint booth", "Dryer", "Paint booth"] { tab.click(css(".tag", showing: name)) }
  tab.press_in("Lesson", "up")
  expect tab.value("Lesson") == "too_much_work" and tab.is_enabled("Undo")
  tab.click("Undo")
  expect tab.value("Lesson") == "empty_floor"
  expect loads(tab) == ["23%", "12%", "0%"]
}

test "a floor that had no booths left comes back with none selected" {
  tab = open_tab("/")
  tab.type("Lesson", "6. Empty floor")
  for name in ["Paint booth", "Dryer", "Sander"] {
    tab.click(css(".tag", showing: name))
    tab.click("Remove booth")
  }

  for button in ["Start over", "Undo"] { tab.click(button) }
  expect tab.count(css(".tag")) == 0 and tab.count(css(".title h2")) == 0
}

test "a design from before Start over opens afresh, with its lesson's head start" {
  set_time_limit(2m)
  tab = open_paused("2. There and back")
  prefer(tab, "Dryer", "Nearest to finished first")
  for button in ["Start over", "Undo"] { tab.click(button) }
  expect clock_and_ledger(tab) == ["Day 1, 06:00", "124", "16", "760", "0", "900"]

  // The change of preference was within that opening, so the floor runs on through its Undo.
  tab.click("Undo")
  expect tab.texts(css(".tag small"))[1] == "Barest first"
  expect clock_and_ledger(tab) == ["Day 1, 06:00", "124", "16", "760", "0", "900"]
  for _ in 0..2 { tab.click("Redo") }
  expect clock_and_ledger(tab) == ["Day 1, 06:00", "72", "745", "83", "0", "900"]
}

test "a slider's moves are undone together only within one opening of a lesson" {
  set_time_limit(2m)
  tab = open_paused("1. Seven coats")
  tab.type("Pencils an hour", "90")
  if each(true, false) { tab.click("Start over") } else { tab.type("Lesson", "6. Empty floor") }
  tab.type("Pencils an hour", "80")
  for rate in ["100", "90"] {
    tab.click("Undo")
    expect tab.value("Pencils an hour") == rate
  }
}

// The lesson, the pour and the booths.
type Sight = (Text, Text, List<Text>)

fn design_shown(tab: BrowserTab) -> Sight {
  (tab.value("Lesson"), tab.value("Pencils an hour"), tab.texts(css(".tag b")))
}

type Deed = pour | add_booth | next_lesson | start_over

test "Undo goes back through every design that was made, and Redo comes forward again" {
  set_time_limit(8m)
  tab = open_paused("6. Empty floor")
  var made = List<Sight>()
  for deed in [Deed.pour, each(Deed.all[1..]), each(Deed.all), each(Deed.all[1..])] {
    match deed {
      :pour => tab.type("Pencils an hour", "{50 + made.size}")
      :add_booth => {
        tab.click("Add")
        tab.click(css("[role=menuitem]", text: "Dryer"))
      }
      :next_lesson => tab.press_in("Lesson", "up")
      :start_over => tab.click("Start over")
    }

    if deed is :pour | :add_booth { made.push(design_shown(tab)) }
  }

  var seen: List<Sight> = [design_shown(tab)]
  while tab.is_enabled("Undo") {
    tab.click("Undo")
    seen.insert(0, design_shown(tab))
  }

  expect seen.filter(design => made.has(design)) == made
  for design in seen[1..] {
    tab.click("Redo")
    expect design_shown(tab) == design
  }
}

test "Undo goes back just 100 changes" {
  set_time_limit(4m)
  tab = open_paused("6. Empty floor")
  for pour in 1..=51 {
    tab.type("Pencils an hour", "{pour}")
    tab.type(cleaning_slider, "{1 + pour % 2}")
  }

  for _ in 0..100 { tab.click("Undo") }
  expect tab.is_disabled("Undo") and tab.value("Pencils an hour") == "1"
  expect tab.value(cleaning_slider) == "2"
}

test "the help sheet opens and closes" {
  tab = open_tab("/")
  tab.press("?")
  expect tab.is_visible("Tip in a barrow of cedar")
  tab.click("Back to the floor")
  expect not tab.is_visible("Tip in a barrow of cedar")
}

test "the help sheet explains trials, and lists their keys" {
  tab = open_tab("/")
  tab.press("?")
  expect tab.has_text(css(".help p"), "trying a design is how to keep it")
  expect tab.has_text(css(".keys"), "Try for five days")
    and tab.has_text(css(".keys"), "Open the notebook")
}

test "the help sheet explains cleaning" {
  tab = open_tab("/")
  tab.press("?")
  expect tab.has_text(css(".help p"), "Give a booth minutes of cleaning, and as each hour strikes")
}

test "the help sheet opens at its top, though it's taller than the window" {
  set_time_limit(2m)
  tab = open_tab("/")
  tab.resize(1100, 700)
  tab.press("?")
  expect tab.bounding_box(css(".help h2")).y > tab.bounding_box(css(".help")).y
}

test "the page survives being poked at random" {
  set_time_limit(8m)
  tab = open_tab("/")
  tab.type("Lesson", "5. Too much work")
  tab.run_random_steps(80)
}

test "an unused dryer never shows in the ledger, however it comes and goes" {
  set_time_limit(2m)
  lesson = each("2. There and back", "3. Fair shares")
  (plain, changed) = (open_paused(lesson), open_paused(lesson))
  opening = ledger(plain)
  changed.click("Add")
  changed.click(css("[role=menuitem]", text: "Dryer"))
  for button in ["Remove booth", "Undo", "Undo", "Redo"] { changed.click(button) }
  for tab in [plain, changed] { tab.click("1×") }
  wait(10s)
  expect changed.count(css(".tag")) == plain.count(css(".tag")) + 1
  expect ledger(changed) == ledger(plain)
  expect ledger(plain) != opening
}
