import test_tabs { open_tab, wait }
import ./page_helpers { ledger }

with test_tabs

test "the ledger counts an hour's cedar and a barrow" {
  tab = open_tab("/")
  tab.type("Lesson", "6. Empty floor")
  expect ledger(tab) == ["0", "0", "0", "0", "0"]
  tab.type("Pencils an hour", "0")
  tab.click("Tip in a barrow of 300")
  wait(1200ms)
  expect ledger(tab) == ["300", "0", "0", "0", "300"]
  wait(9s)
  expect ledger(tab) == ["0", "0", "300", "0", "300"]
  expect tab.is_visible("0 an hour")
}
