import json
import test_tabs { BrowserTab, css }
import ../helpers { longest_design, made_up }
import ./book_helpers {
  await_trial, cured_figures, figures_shown, open_with_trials, remove, try_it,
}
import ./page_helpers { ledger, loads, open_paused, prefer }

with test_tabs

fn compare(tab: BrowserTab) {
  tab.click("Notebook")
  tab.click("Compare")
}

test "it takes two trials to compare" {
  set_time_limit(2m)
  tab = open_with_trials(each(0, 1))
  compare(tab)
  expect tab.is_visible("It takes two trials to compare. Change something, and try that.")
}

test "any two trials can be compared, on a scale that suits those two" {
  set_time_limit(4m)
  tab = open_paused("2. There and back")
  try_it(tab)
  prefer(tab, "Dryer", "Nearest to finished first")
  try_it(tab)
  tab.type("Pencils an hour", "0")
  try_it(tab)
  compare(tab)
  expect tab.texts(css(".trial h3")) == ["Trial 2", "Trial 3"]
  expect tab.texts(css(".scale")) == ["500", "500"]

  tab.type("Trial on the right", "Trial 1: Sloshing, There and back")
  expect tab.texts(css(".trial h3")) == ["Trial 2", "Trial 1"]
  expect figures_shown(tab, 2) == cured_figures and figures_shown(tab, 1)[0] == "Sloshing"
  for (number, ending) in [(1, " 120,153"), (2, " 120,4747")] {
    chart = "[aria-label='Trial {number}'] .plot svg"
    expect tab.attribute(css(chart), "viewBox") == "0 0 120 4750"
    expect (tab.attribute(css("{chart} polyline"), "points") else "").ends_with(ending)
  }

  // A trial that's removed gives its side to another.
  tab.click("Trials")
  remove(tab, 2)
  tab.click("Compare")
  expect tab.texts(css(".trial h3")) == ["Trial 3", "Trial 1"]
}

// This is README.md's example.
test "fair shares sloshes, two preferences calm it, and its two trials share a scale" {
  set_time_limit(4m)
  tab = open_paused("3. Fair shares")
  expect loads(tab) == ["89%", "87%", "92%"] and ledger(tab)[1] == "671"
  expect tab.texts(css(".chart .verdict")) == ["Sloshing"]
  try_it(tab)
  expect tab.is_visible("Trial 1 is “Sloshing”.")
  prefer(tab, "Paint booth", "Nearest to finished first")
  prefer(tab, "Dryer", "Quickest job first")
  try_it(tab)
  expect tab.is_visible("Trial 2 is “Calm”.")
  compare(tab)
  expect figures_shown(tab, 1)
    == ["Sloshing", "673 831 1,034 1,206 1,376", "1,987 2,138 2,253 2,182 2,235", "826 min 103 min"]
  expect figures_shown(tab, 2)
    == ["Calm", "315 92 11 10 9", "2,431 2,495 2,399 2,400 2,402", "104 min 103 min"]
  expect tab.texts(css(".scale")) == ["1,500", "1,500"]
}

test "a trial that ends during a comparison can be shown" {
  set_time_limit(2m)
  tab = open_with_trials(2)
  tab.click("Try for five days")
  compare(tab)
  await_trial(tab)
  tab.click("Show it")
  expect tab.texts(css(".trial[aria-current=true] h3")) == ["Trial 3"]
}

test "the notebook fits a phone, where two trials are still side by side and level" {
  set_time_limit(4m)
  tab = open_with_trials(1)
  var long = made_up(2, :big_jobs_first, longest_design(work: 40))
  long.design.plan.booths[0].preference = :own_order
  long.design.plan.booths[0].cleaning = 30
  long.figures.peaks = [5000; 120]
  long.figures.shipped = [3840; 5]
  tab.store_file("trials/2", json.encode(long).bytes)
  tab.click("Notebook")
  for width in [320, 390, 600, 1100] {
    tab.resize(width, 700)
    for leaf in ["Trials", "Compare"] {
      tab.click(leaf)
      book = tab.bounding_box(css(".book"))
      expect book.x >= 0.0 and book.x + book.width <= F64(width) and book.y + book.height <= 700.0
      expect not tab.overflows_horizontally(css(".book, .leaves, .trial, .days"))
    }

    charts = tab.bounding_boxes(css(".trial .plot"))
    expect charts[0].y == charts[1].y and charts[0].height == charts[1].height
    expect charts[0].x + charts[0].width < charts[1].x
  }
}
