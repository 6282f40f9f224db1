import test_tabs { css }
import ./book_helpers { await_trial, cured_figures, figures_shown, read_in, try_it }
import ./page_helpers { clock_and_ledger, open_paused, prefer }

with test_tabs

test "three trials of seven coats are listed newest first, and leave the floor as it was" {
  set_time_limit(4m)
  tab = open_paused("1. Seven coats")
  try_it(tab)
  expect tab.is_disabled("Undo")
  for preference in ["Barest first", "Quickest job first"] {
    for booth in ["Sander", "Paint booth", "Dryer"] { prefer(tab, booth, preference) }
    try_it(tab)
  }

  tab.click("Notebook")
  expect tab.texts(css(".trial h3")) == ["Trial 3", "Trial 2", "Trial 1"]
  expect figures_shown(tab, 1) == [
    "Sloshing",
    "1,759 2,397 3,055 3,779 4,336",
    "761 1,889 1,624 2,009 1,809",
    "2,476 min 331 min",
  ]
  expect figures_shown(tab, 2)
    == ["Calm", "1,983 1,937 1,019 93 32", "204 3,323 3,321 2,492 2,399", "337 min 331 min"]
  expect figures_shown(tab, 3)
    == ["Calm", "294 21 19 18 18", "2,128 2,415 2,401 2,398 2,400", "334 min 331 min"]
  expect read_in(tab, 1, ".name") == ["Sander", "Paint booth", "Dryer"]
  expect read_in(tab, 1, ".preference")
    == ["Nearest to finished first", "Newest coat first", "Barest first"]
  expect read_in(tab, 1, ".shares") == [
    "Worked 71% of day 5 Load 87%",
    "Worked 77% of day 5 Load 89%",
    "Worked 71% of day 5 Load 81%",
  ]
  for number in [2, 3] {
    expect read_in(tab, number, ".shares")
      == [87, 89, 81].map(share => "Worked {share}% of day 5 Load {share}%")
  }

  expect tab.texts(css(".scale")) == ["4,500", "4,500", "4,500"]
    and tab.count(css(".trial .flag")) == 0
  expect clock_and_ledger(tab) == ["Day 1, 12:00", "235", "1,177", "88", "0", "1,500"]
}

test "a trial that shipped nothing on day 5 has a dash for its time" {
  set_time_limit(2m)
  tab = open_paused("2. There and back")
  try_it(tab)
  tab.click("Notebook")
  expect figures_shown(tab, 1)
    == ["Sloshing", "1,258 2,055 3,177 3,312 4,597", "1,678 1,776 807 3,380 0", "– 56 min"]
  expect read_in(tab, 1, ".shares")
    == ["Worked 6% of day 5 Load 67%", "Worked 100% of day 5 Load 67%"]

  // The chart ends at the last hour's 4,597, which is 153 below the top of its scale.
  expect (tab.attribute(css(".trial polyline"), "points") else "").ends_with(" 119.5,153 120,153")
}

test "an overloaded booth is marked in its own trial, and not in the one that relieves it" {
  set_time_limit(4m)
  tab = open_paused("4. Big jobs first")
  try_it(tab)
  tab.type("Lesson", "5. Too much work")
  try_it(tab)
  tab.click(css(".visit button", text: "Coat 1"))
  tab.click("Hand to Paint booth 2")
  try_it(tab)
  tab.click("Notebook")
  expect tab.texts(css(".trial .verdict")) == ["Calm", "Overloaded", "Choked"]
  expect read_in(tab, 1, "tbody tr:last-child") == ["5 4,841 668"]
  expect tab.count(css(".trial .flag")) == 1
  expect read_in(tab, 2, ".overloaded .name") == ["Paint booth 1 Too much work"]
  shares = read_in(tab, 2, ".shares")
  expect shares[0] == "Worked 100% of day 5 Load 123%" and shares[3] == "Worked 0% of day 5 Load 0%"
  expect read_in(tab, 3, ".journey dd") == ["121 min", "117 min"]
}

test "a trial is of the design at the press, whatever is done while it runs" {
  set_time_limit(2m)
  tab = open_paused("2. There and back")
  prefer(tab, "Dryer", "Nearest to finished first")
  tab.click("Try for five days")
  tab.type("Pencils an hour", "60")
  tab.click("Tip in a barrow of 300")
  tab.type("Lesson", "3. Fair shares")
  expect tab.count(css("progress")) == 1
  await_trial(tab)
  tab.click("Notebook")
  expect read_in(tab, 1, ".setting") == ["2. There and back Pour 100 an hour"]
  expect figures_shown(tab, 1) == cured_figures
}

test "a booth's own order is spelled out" {
  set_time_limit(2m)
  tab = open_paused("2. There and back")
  prefer(tab, "Paint booth", "My own order")
  try_it(tab)
  tab.click("Notebook")
  expect read_in(tab, 1, ".preference") == ["My own order: Coat 1, Coat 2", "Barest first"]
}
