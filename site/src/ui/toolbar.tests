import test_tabs { css, open_tab, wait }

with test_tabs

test "the clock follows the chosen speed" {
  tab = open_tab("/")
  expect tab.texts(css(".clock")) == ["Day 1, 12:00"]
  wait(5400ms)
  expect tab.texts(css(".clock")) == ["Day 1, 12:30"]
  tab.click("Pause")
  wait(5s)
  expect tab.texts(css(".clock")) == ["Day 1, 12:30"]
  tab.click("10×")
  wait(1100ms)
  expect tab.texts(css(".clock")) == ["Day 1, 13:30"]
  tab.click("Start over")
  expect tab.texts(css(".clock")) == ["Day 1, 12:00"]
}
