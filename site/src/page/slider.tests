import test_tabs { BrowserTab, css, wait }
import ./steps { drag_finger, net, open_paused, place_of, tap_at }

with test_tabs

// Swipes up from near the left end of a slider, and returns whether the side panel moved.
fn swipe_up(tab: BrowserTab, slider: Str) -> Bool {
  y = tab.bounding_box(slider).height / 2
  tab.finger_down(slider, 12, y)
  before = tab.bounding_box(css("h1")).y
  tab.finger_move(slider, 12, y - 150)
  tab.finger_up()
  tab.bounding_box(css("h1")).y < before - 100
}

fn open_saltmarsh() -> BrowserTab {
  tab = open_paused(1024, 600, has_touch: true)
  drag_finger(tab, place_of("Tarn"), place_of("Southsea"))
  tap_at(tab, place_of("Saltmarsh"))
  tab
}

test "a swipe from a station's slider scrolls the panel, and leaves the station alone" {
  tab = open_saltmarsh()
  expect swipe_up(tab, each("Capacity", "Cost of a unit"))
  expect (tab.value("Capacity"), tab.value("Cost of a unit"), net(tab)) == ("45", "60", "+$8,797")
  tab.reload()
  wait(250ms)
  tap_at(tab, place_of("Saltmarsh"))
  expect (tab.value("Capacity"), tab.value("Cost of a unit"), net(tab)) == ("45", "60", "+$8,797")
}

test "after a swipe, a sideways drag still sets the slider, as one step to undo" {
  set_time_limit(2m)
  tab = open_saltmarsh()
  expect swipe_up(tab, "Capacity")
  tab.scroll_by(css("aside"), 0, -3000)
  box = tab.bounding_box("Capacity")
  tab.finger_down("Capacity", 12, box.height / 2)
  tab.finger_move("Capacity", 8 + (box.width - 16) * 60 / 80, box.height / 2)
  expect (tab.value("Capacity"), net(tab)) == ("60", "+$4,777")
  tab.finger_up()
  expect (tab.value("Capacity"), net(tab)) == ("60", "+$4,777")
  tab.tap("Undo")
  expect (tab.value("Capacity"), net(tab)) == ("45", "+$8,797")
}

test "on a phone, a swipe from the chart or a town's slider keeps the time, the town and the redo" {
  tab = open_paused(390, 800, has_touch: true)
  drag_finger(tab, place_of("Tarn"), place_of("Southsea"))
  tab.tap("Undo")
  expect swipe_up(tab, "Time of day") and tab.texts(css(".time")) == ["Day 1, 16:00"]

  tap_at(tab, place_of("Kingsmouth"))
  expect swipe_up(tab, "Peak demand")
  expect tab.value("Peak demand") == "70" and tab.is_disabled("Undo")
  tab.tap("Redo")
  expect net(tab) == "+$8,797"
}
