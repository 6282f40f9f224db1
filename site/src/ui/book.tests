import test_tabs { BrowserTab, css, in_row, open_tab, wait }
import ../helpers { KeyForm }
import ./book_helpers {
  await_trial, cured_figures, figures_shown, listed, open_with_trials, read_in, reload_paused,
  remove, try_it,
}
import ./page_helpers {
  being_cleaned, cleaning_slider, clock_and_ledger, loads, open_paused, prefer,
}

with test_tabs

fn put_on_floor(tab: BrowserTab, number: Int) {
  tab.click("Notebook")
  tab.click(in_row("Trial {number}", "Put on the floor"))
}

test "a trial outlasts a reload, and one Undo takes it off the floor again" {
  set_time_limit(4m)
  tab = open_paused("2. There and back")
  prefer(tab, "Dryer", "Nearest to finished first")
  try_it(tab)
  reload_paused(tab)
  tab.click("Notebook")
  expect figures_shown(tab, 1) == cured_figures
  tab.click("Put on the floor")
  cured: List<Text> = ["Day 1, 06:00", "124", "16", "760", "0", "900"]
  expect tab.value("Lesson") == "there_and_back" and clock_and_ledger(tab) == cured
  expect tab.count(css(".book")) == 0 and tab.is_focused(css("canvas"))

  tab.click("Undo")
  expect tab.value("Lesson") == "seven_coats" and tab.is_disabled("Undo")
  expect clock_and_ledger(tab) == ["Day 1, 12:00", "235", "1,177", "88", "0", "1,500"]
  expect listed(tab) == ["Trial 1"]
  tab.click("Redo")
  expect clock_and_ledger(tab) == cured

  // What's then done to the design on the floor doesn't reach the trial.
  tab.type("Pencils an hour", "60")
  tab.click("Notebook")
  expect figures_shown(tab, 1) == cured_figures
  expect read_in(tab, 1, ".setting") == ["2. There and back Pour 100 an hour"]
}

test "trials run with their cleaning, which is listed, saved and put back on the floor" {
  set_time_limit(6m)
  tab = open_paused("2. There and back")
  prefer(tab, "Dryer", "Nearest to finished first")
  try_it(tab)
  for booth in ["Paint booth", "Dryer"] {
    tab.click(css(".tag", showing: booth))
    tab.type(cleaning_slider, "10")
    try_it(tab)
  }

  reload_paused(tab)
  tab.click("Notebook")
  expect figures_shown(tab, 1) == cured_figures and read_in(tab, 1, ".cleaned") == []
  expect figures_shown(tab, 2)
    == ["Sloshing", "304 170 168 168 168", "2,482 2,410 2,429 2,361 2,405", "127 min 56 min"]
  expect figures_shown(tab, 3)
    == ["Calm", "345 104 98 98 98", "2,586 2,400 2,400 2,400 2,400", "77 min 56 min"]
  expect read_in(tab, 2, "li:has(.cleaned) .name") == ["Paint booth"]
  expect read_in(tab, 2, ".cleaned") == ["Cleaned 10 min an hour"]
  expect read_in(tab, 3, ".cleaned") == ["Cleaned 10 min an hour", "Cleaned 10 min an hour"]
  expect read_in(tab, 3, ".shares")[1] == "Worked 67% of day 5 Load 80%"

  tab.click(in_row("Trial 2", "Put on the floor"))
  expect clock_and_ledger(tab) == ["Day 1, 06:00", "101", "190", "609", "0", "900"]
  expect being_cleaned(tab) == ["Paint booth"] and tab.value(cleaning_slider) == "10"
}

test "a trial of the lesson that's open starts it afresh, and so does Undo" {
  set_time_limit(2m)
  tab = open_with_trials(1)
  tab.type("Lesson", "2. There and back")
  tab.type("Pencils an hour", "0")
  tab.click("1×")
  wait(4s)
  tab.click("Pause")
  put_on_floor(tab, 1)
  expect tab.is_visible("1 an hour") and clock_and_ledger(tab)[5] == "306"
  tab.click("Undo")
  expect tab.is_visible("0 an hour") and tab.texts(css(".clock")) == ["Day 1, 06:00"]
  expect clock_and_ledger(tab)[5] == "300"
}

test "a removed trial's number isn't used again, even after a reload" {
  set_time_limit(4m)
  tab = open_paused("2. There and back")
  try_it(tab)
  tab.type("Pencils an hour", "60")
  try_it(tab)
  tab.click("Undo")
  tab.click("Try for five days")
  expect tab.count(css(".toast"), showing: "Trial 2") == 1
  remove(tab, 2)
  expect tab.count(css(".toast")) == 0 and listed(tab) == ["Trial 1"]
  reload_paused(tab)
  try_it(tab)
  expect listed(tab) == ["Trial 3", "Trial 1"]
}

test "a trial stays unless its removal is confirmed, and the focus stays in the notebook" {
  set_time_limit(2m)
  tab = open_with_trials(2)
  tab.click("Notebook")
  tab.click("Remove trial 1")
  tab.press("escape")
  expect tab.texts(css(".trial h3")) == ["Trial 2", "Trial 1"] and tab.is_focused("Remove trial 1")
  remove(tab, 1)
  expect tab.texts(css(".trial h3")) == ["Trial 2"] and tab.count(css(".book :focus")) == 1
}

test "a full notebook refuses a new design, and shows one that it has" {
  set_time_limit(4m)
  tab = open_with_trials(20)
  tab.type("Lesson", "2. There and back")
  try_it(tab)
  expect tab.is_visible("The notebook is full. Remove a trial first.")
  tab.type("Pencils an hour", "7")
  tab.click("Try for five days")
  expect tab.texts(css(".trial:focus h3")) == ["Trial 7"] and tab.is_visible("20 of 20 trials")
  (trial, book) = (tab.bounding_box(css(".trial:focus")), tab.bounding_box(css(".leaves")))
  expect book.y <= trial.y and trial.y + trial.height <= book.y + book.height

  // These were put there with no last number, so only the trial that's removed had it.
  remove(tab, 20)
  tab.click("Close the notebook")
  tab.type("Pencils an hour", "100")
  try_it(tab)
  expect listed(tab)[..2] == ["Trial 21", "Trial 19"]
}

test "of two tabs that try for the last place at the same time, one is refused" {
  set_time_limit(4m)
  (one, other) = (open_with_trials(19), open_paused("2. There and back"))
  for tab in [one, other] { tab.click("Try for five days") }
  wait(3s)
  expect [one, other].count(tab => tab.is_visible("The notebook is full. Remove a trial first."))
    == 1
  for tab in [one, other] { expect listed(tab).size == 20 }
}

// Presses Tab until the target has the focus, and then presses a key.
fn tab_to(tab: BrowserTab, target: Str, key: Str) {
  for _ in 0..20 {
    if tab.is_focused(target) { return tab.press(key) }
    tab.press("tab")
  }

  panic("Tab never reached it")
}

test "the keys alone can try, compare, remove and put on the floor" {
  set_time_limit(4m)
  tab = open_with_trials(2)
  tab.press("f")
  await_trial(tab)
  tab.press("o")
  tab_to(tab, "Trials", "right")
  tab_to(tab, "Trial on the left", "down")
  expect tab.texts(css(".trial h3")) == ["Trial 1", "Trial 3"]
  for key in ["shift+tab", "escape", "o"] { tab.press(key) }
  tab_to(tab, "Remove trial 3", "enter")
  tab_to(tab, "Remove", "enter")
  expect tab.texts(css(".trial h3")) == ["Trial 2", "Trial 1"]
  tab_to(tab, in_row("Trial 1", "Put on the floor"), "enter")
  expect tab.is_visible("1 an hour") and tab.value("Lesson") == "there_and_back"
}

fn floor_shown(tab: BrowserTab) -> List<Text> {
  clock_and_ledger(tab) + tab.texts(css(".tag, .title h2, .rate, .chart p, [aria-pressed=true]"))
}

test "trying, comparing and removing change nothing on a running floor, or in its Undo" {
  set_time_limit(4m)
  (busy, idle) = (open_with_trials(2), open_tab("/", browser: "another"))
  idle.click("Pause")
  for tab in [busy, idle] {
    tab.type("Lesson", "2. There and back")
    prefer(tab, "Dryer", "Nearest to finished first")
    tab.type("Pencils an hour", "90")
    tab.click("1×")
  }

  busy.click("Try for five days")
  await_trial(busy)
  busy.click("Try for five days")
  for leaf in ["Compare", "Trials"] { busy.click(leaf) }
  remove(busy, 3)

  // The floor's own keys do nothing while the notebook is over it.
  for key in ["b", "control+z", "escape"] { busy.press(key) }
  wait(1s)
  expect floor_shown(busy) == floor_shown(idle) and clock_and_ledger(idle)[0] != "Day 1, 06:00"

  // The slider's moves on either side of the trial are still one step.
  for tab in [busy, idle] { tab.type("Pencils an hour", "80") }
  for button in ["Pause", "Undo", "Undo", "Redo"] {
    for tab in [busy, idle] { tab.click(button) }
    expect floor_shown(busy) == floor_shown(idle)
  }

  expect busy.is_visible("100 an hour") and listed(busy) == ["Trial 2", "Trial 1"]
  try_it(busy)
  expect busy.is_enabled("Redo")
}

// ## What's saved

fn damage(tab: BrowserTab, number: Int, part: Str, into: Str) {
  saved = tab.stored_file("trials/{number}")?.text() else ""
  expect saved.contains(part)
  tab.store_file("trials/{number}", saved.replace(part, into).bytes)
}

test "trials open with their numbers under either form of key, and new ones follow on" {
  set_time_limit(4m)
  tab = open_with_trials(3, keys: each(KeyForm.all))
  expect listed(tab) == ["Trial 3", "Trial 2", "Trial 1"] and tab.count(css(".toast")) == 0
  remove(tab, 3)
  reload_paused(tab)
  try_it(tab)
  reload_paused(tab)
  expect listed(tab) == ["Trial 4", "Trial 2", "Trial 1"]
}

test "a trial that was saved before booths were cleaned still opens, and is still known" {
  set_time_limit(2m)
  tab = open_with_trials(1)
  damage(tab, 1, `,"cleaning":0`, "")
  reload_paused(tab)
  tab.type("Lesson", "2. There and back")
  tab.type("Pencils an hour", "1")
  tab.click("Try for five days")
  expect tab.texts(css(".trial:focus h3")) == ["Trial 1"]
    and tab.count(css(".cleaned, .toast")) == 0
}

test "a damaged trial is left out with a notice, and the others stay" {
  set_time_limit(4m)
  tab = open_with_trials(3)
  harms: List<(Text, Text)> = [
    (`"booth":1`, `"booth":2`),
    (`"figures":`, ""),
    (`"x":30,"y":22`, `"x":21,"y":10`),
    (`"x":30`, `"x":9223372036854775807`),
    (`"pour_rate":2`, `"pour_rate":161`),
    (`"cleaning":0`, `"cleaning":31`),
    (`"worked":[0,`, `"worked":[`),
    (`"peaks":[0,`, `"peaks":[`),
    ("there_and_back", "round_and_round"),
  ]
  (part, into) = harms[each(0..9)]
  damage(tab, 2, part, into)
  reload_paused(tab)
  expect loads(tab) == ["87%", "89%", "81%"]
  expect tab.texts(css(".toast")) == ["One saved trial is damaged, and was left out. ×"]
  expect listed(tab) == ["Trial 3", "Trial 1"]
}

test "damaged trials stay saved until they're discarded, and their numbers aren't used again" {
  set_time_limit(4m)
  tab = open_with_trials(3)
  expect tab.count(css(".toast")) == 0
  for number in [2, 3] { damage(tab, number, `"booth":1`, `"booth":2`) }
  reload_paused(tab)
  tab.click("Notebook")
  expect tab.texts(css(".alert span")) == ["2 saved trials are damaged, and were left out."]
  expect tab.stored_file("trials/3") is not none
  tab.click("Discard what's damaged")
  expect tab.count(css(".alert")) == 0
  reload_paused(tab)
  expect tab.count(css(".toast")) == 0
  try_it(tab)
  expect listed(tab) == ["Trial 4", "Trial 1"]
}

test "trials that can't be saved are still listed, and the student is told" {
  set_time_limit(4m)
  tab = open_paused("2. There and back")
  tab.set_storage_full(true)
  for rate in ["10", "20"] {
    tab.type("Pencils an hour", rate)
    try_it(tab)
  }

  expect tab.is_visible("Your changes couldn't be saved on this device.")
  expect listed(tab) == ["Trial 2", "Trial 1"]
}
