// What the page's tests of trials and the notebook share.
import json
import test_tabs { BrowserTab, becomes_true, css, open_tab }
import ../helpers { KeyForm, key_in, poured_at }

pub fn reload_paused(tab: BrowserTab) {
  tab.reload()
  tab.click("Pause")
}

// Each is of the second lesson, poured at as many an hour as its number. Their keys are of the old
// form unless the test says otherwise, so that it can find each in storage by its number.
pub fn open_with_trials(count: Size, keys: KeyForm = :bare) -> BrowserTab {
  tab = open_tab("/")
  for number in 1..=count {
    trial = poured_at(number)
    tab.store_file("trials/{key_in(keys, trial)}", json.encode(trial).bytes)
  }

  reload_paused(tab)
  tab
}

pub fn await_trial(tab: BrowserTab) {
  expect becomes_true(10s, () => tab.count(css("progress")) == 0)
}

pub fn try_it(tab: BrowserTab) {
  tab.click("Try for five days")
  await_trial(tab)
}

// The titles of the notebook's trials. It's left closed.
pub fn listed(tab: BrowserTab) -> List<Text> {
  if tab.count(css(".book")) == 0 { tab.click("Notebook") }
  titles = tab.texts(css(".book h3"))
  tab.click("Close the notebook")
  titles
}

pub fn remove(tab: BrowserTab, number: Int) {
  if tab.count(css(".book")) == 0 { tab.click("Notebook") }
  tab.click("Remove trial {number}")
  tab.click("Remove")
}

pub fn read_in(tab: BrowserTab, number: Int, selector: Str) -> List<Text> {
  tab.texts(css("[aria-label='Trial {number}'] {selector}"))
}

// A trial's verdict, most waiting, shipped and minutes.
pub fn figures_shown(tab: BrowserTab, number: Int) -> List<Text> {
  parts = [".verdict", "tbody tr > :nth-child(2)", "tbody tr > :nth-child(3)", ".journey dd"]
  parts.map(part => read_in(tab, number, part).join(" "))
}

// "2. There and back", once its dryer takes the nearest to finished first.
pub const cured_figures: List<Text> = [
  "Calm",
  "290 3 3 3 3",
  "2,605 2,400 2,400 2,400 2,400",
  "57 min 56 min",
]
