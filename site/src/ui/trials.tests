import test_tabs { BrowserTab, becomes_true, css, open_tab, wait }
import ./panel { open_paused }

with test_tabs

pub fn await_trial(tab: BrowserTab) {
  expect becomes_true(10s, () => tab.count(css("progress")) == 0)
}

pub fn try_it(tab: BrowserTab) {
  tab.click("Try for five days")
  await_trial(tab)
}

// The titles of the notebook's trials. It's left closed.
pub fn listed(tab: BrowserTab) -> List<Text> {
  if tab.count(css(".book")) == 0 { tab.click("Notebook") }
  titles = tab.texts(css(".book h3"))
  tab.click("Close the notebook")
  titles
}

test "a trial shows its progress, and then its verdict" {
  set_time_limit(2m)
  tab = open_paused("2. There and back")
  tab.click("Try for five days")
  expect tab.is_visible("Trying day 1 of 5") and tab.is_focused("Trying day 1 of 5")
  expect becomes_true(10s, () => tab.has_text(css(".try"), "Trying day 4 of 5"))
  expect 72 <= (tab.attribute(css("progress"), "value")?.to_int() else 0) < 96
  await_trial(tab)
  expect tab.is_visible("Trial 1 is “Sloshing”.") and tab.count(css(".book")) == 0
  tab.click("Show it")
  expect tab.texts(css("article:focus h3")) == ["Trial 1"]
}

test "a design with no route is refused" {
  tab = open_paused("6. Empty floor")
  try_it(tab)
  expect tab.is_visible("Draw some belts first.") and listed(tab) == []
}

test "one trial runs at a time" {
  set_time_limit(2m)
  tab = open_paused("2. There and back")
  tab.click("Try for five days")
  tab.type("Pencils an hour", "60")
  tab.press_in(css(".try"), "enter")
  wait(5s)
  expect listed(tab) == ["Trial 1"]
}

test "a design that the notebook has is just shown, even after a reload" {
  set_time_limit(2m)
  tab = open_paused("2. There and back")
  try_it(tab)
  tab.type("Pencils an hour", "60")
  try_it(tab)
  tab.click("Undo")
  tab.click("Try for five days")
  expect tab.texts(css("article[aria-current=true] h3")) == ["Trial 1"]
  expect listed(tab) == ["Trial 2", "Trial 1"]

  tab.reload()
  expect tab.value("Lesson") == "seven_coats"
  tab.type("Lesson", "2. There and back")
  tab.type("Pencils an hour", "60")
  tab.click("Try for five days")
  expect tab.texts(css("article[aria-current=true] h3")) == ["Trial 2"]
}

test "two tabs that try at the same time share the notebook, and never a number" {
  set_time_limit(2m)
  (one, other) = (open_paused("2. There and back"), open_paused("2. There and back"))
  is_same_design = each(true, false)
  if not is_same_design { other.type("Pencils an hour", "60") }
  for tab in [one, other] { tab.click("Try for five days") }
  wait(5s)
  for tab in [one, other] {
    expect listed(tab) == if is_same_design { ["Trial 1"] } else { ["Trial 2", "Trial 1"] }
  }
}
