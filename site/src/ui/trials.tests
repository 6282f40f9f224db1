import json
import test_tabs { BrowserTab, becomes_true, css, wait }
import ../helpers { poured_at }
import ./book_helpers { await_trial, listed, reload_paused, try_it }
import ./page_helpers { open_paused }

with test_tabs

test "a trial shows its progress, and then its verdict" {
  set_time_limit(2m)
  tab = open_paused("2. There and back")
  tab.click("Try for five days")
  expect tab.is_visible("Trying day 1 of 5") and tab.is_focused("Trying day 1 of 5")
  expect becomes_true(10s, () => tab.has_text(css(".try"), "Trying day 4 of 5"))
  expect 72 <= (tab.attribute(css("progress"), "value")?.to_int() else 0) < 96
  await_trial(tab)
  expect tab.is_visible("Trial 1 is “Sloshing”.") and tab.count(css(".book")) == 0
  tab.click("Show it")
  expect tab.texts(css("article:focus h3")) == ["Trial 1"]
}

test "a design with no route is refused" {
  tab = open_paused("6. Empty floor")
  try_it(tab)
  expect tab.is_visible("Draw some belts first.") and listed(tab) == []
}

test "one trial runs at a time" {
  set_time_limit(2m)
  tab = open_paused("2. There and back")
  tab.click("Try for five days")
  tab.type("Pencils an hour", "60")
  tab.press_in(css(".try"), "enter")
  wait(5s)
  expect listed(tab) == ["Trial 1"]
}

test "a reload ends the trial that's running" {
  set_time_limit(2m)
  tab = open_paused("2. There and back")
  tab.click("Try for five days")
  expect tab.count(css("progress")) == 1
  reload_paused(tab)
  wait(5s)
  expect tab.count(css("progress")) == 0 and listed(tab) == []
}

test "a design that the notebook has is just shown, even after a reload" {
  set_time_limit(2m)
  tab = open_paused("2. There and back")
  try_it(tab)
  tab.type("Pencils an hour", "60")
  try_it(tab)
  tab.click("Undo")
  tab.click("Try for five days")
  expect tab.texts(css("article[aria-current=true] h3")) == ["Trial 1"]
  expect listed(tab) == ["Trial 2", "Trial 1"]

  tab.reload()
  expect tab.value("Lesson") == "seven_coats"
  tab.type("Lesson", "2. There and back")
  tab.type("Pencils an hour", "60")
  tab.click("Try for five days")
  expect tab.texts(css("article[aria-current=true] h3")) == ["Trial 2"]
}

test "two tabs that try at the same time share the notebook, and never a number" {
  set_time_limit(2m)
  (one, other) = (open_paused("2. There and back"), open_paused("2. There and back"))
  is_same_design = each(true, false)
  if not is_same_design { other.type("Pencils an hour", "60") }
  for tab in [one, other] { tab.click("Try for five days") }
  wait(5s)
  for tab in [one, other] {
    expect listed(tab) == if is_same_design { ["Trial 1"] } else { ["Trial 2", "Trial 1"] }
  }
}

// While storage is full, each tab keeps its writes to itself. They go with its next save, which is
// to discard a scrap.
fn try_unheard(tabs: [BrowserTab], rates: [Text]) {
  for k, tab in tabs { tab.type("Pencils an hour", rates[k]) }
  tabs[0].set_storage_full(true)
  for tab in tabs { tab.click("Try for five days") }
  for tab in tabs { await_trial(tab) }
  for tab in tabs { expect tab.is_visible("Trial 1 is “Calm”.") }
  tabs[0].set_storage_full(false)
  for tab in tabs {
    tab.store_file("trials/scrap", "scrap".bytes)
    for button in ["Notebook", "Discard what's damaged"] { tab.click(button) }
  }

  wait(1s)
}

// Each trial's title and pour. The notebook is left open.
fn pours_listed(tab: BrowserTab) -> List<Text> {
  if tab.count(css(".book")) == 0 { tab.click("Notebook") }
  tab.texts(css(".book h3, .book .setting span:last-child"))
}

test "two trials that end before their tabs have heard of each other are both kept" {
  set_time_limit(4m)
  (one, other) = (open_paused("2. There and back"), open_paused("2. There and back"))
  try_unheard([one, other], ["40", "41"])
  both = pours_listed(one)
  expect both.sorted() == ["Pour 40 an hour", "Pour 41 an hour", "Trial 1", "Trial 2"]
  expect pours_listed(other) == both
  for tab in [one, other] {
    reload_paused(tab)
    expect pours_listed(tab) == both
  }

  (removed, left) = each((1, both[..2]), (2, both[2..]))
  for button in ["Remove trial {removed}", "Remove"] { one.click(button) }
  wait(1s)
  expect pours_listed(one) == left and pours_listed(other) == left
  other.click("Close the notebook")
  other.type("Pencils an hour", "42")
  try_it(other)
  expect listed(one) == ["Trial 3", left[0]]
}

// Another tab's trial turns up, with the same number as this tab's and a key that wins the tie.
fn lose_tie(tab: BrowserTab) {
  tab.store_file("trials/1-0", json.encode(poured_at(1)).bytes)
  wait(100ms)
}

test "a trial that takes a new number is announced again, and Show it finds it" {
  set_time_limit(2m)
  tab = open_paused("2. There and back")
  try_it(tab)
  lose_tie(tab)
  expect tab.texts(css(".toast")) == ["Trial 2 is “Sloshing”. Show it ×"]
  tab.click("Show it")
  expect tab.texts(css("article:focus :is(h3, .verdict)")) == ["Trial 2", "Sloshing"]
}

test "the trial that's removed is the one that was asked about, though its number has changed" {
  set_time_limit(2m)
  tab = open_paused("2. There and back")
  try_it(tab)
  for button in ["Notebook", "Remove trial 1"] { tab.click(button) }
  lose_tie(tab)
  tab.click("Remove")
  expect pours_listed(tab) == ["Trial 1", "Pour 1 an hour"]
}
