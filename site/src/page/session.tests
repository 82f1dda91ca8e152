import test_tabs { open_tab }

with test_tabs

test "a click that changes nothing isn't a step, and what was undone can still be redone" {
  tab = open_tab("/")
  tab.press_in("Tarn, $0", "enter")
  tab.click("Demolish")
  tab.click("Undo")
  tab.click("The whole island")
  expect tab.is_enabled("Redo") and tab.is_disabled("Undo")
}
