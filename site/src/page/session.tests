import test_tabs { BrowserTab, open_tab }

with test_tabs

test "a click that changes nothing isn't a step, and what was undone can still be redone" {
  tab = open_tab("/")
  tab.press_in("Tarn, $0", "enter")
  tab.click("Demolish")
  tab.click("Undo")
  tab.click("The whole island")
  expect tab.is_enabled("Redo") and tab.is_disabled("Undo")
}

fn asks_before_a_reload(tab: BrowserTab) -> Bool {
  tab.reload()
  tab.browser_messages() == ["Leave site?"]
}

test "the browser asks before a student's work is thrown away, even if it's only there to redo" {
  tab = open_tab("/")
  tab.press_in("Saltmarsh, $60", "enter")
  if each(true, false) { tab.click("Demolish") } else { tab.type("Capacity", "50") }
  if each(true, false) { tab.click("Undo") }
  expect asks_before_a_reload(tab)
}

test "it doesn't ask if the student has only looked" {
  tab = open_tab("/")
  tab.press_in("Saltmarsh, $60", "enter")
  tab.click("Calm")
  expect not asks_before_a_reload(tab)
}
