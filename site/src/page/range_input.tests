import test_tabs { BrowserTab, css, wait }
import ./steps {
  demolish, drag_finger, net, open_card, open_paused, place_of, reading, string, tap_at,
}

with test_tabs

// Swipes up from near the left end of a slider, and returns whether the side panel moved.
fn swipe_up(tab: BrowserTab, slider: Str) -> Bool {
  y = tab.bounding_box(slider).height / 2
  tab.finger_down(slider, 12, y)
  before = tab.bounding_box(css("h1")).y
  tab.finger_move(slider, 12, y - 150)
  tab.finger_up()
  tab.bounding_box(css("h1")).y < before - 100
}

fn open_saltmarsh() -> BrowserTab {
  tab = open_paused(1024, 600, has_touch: true)
  drag_finger(tab, place_of("Tarn"), place_of("Southsea"))
  tap_at(tab, place_of("Saltmarsh"))
  tab
}

test "a swipe from a station's slider scrolls the panel, and leaves the station alone" {
  tab = open_saltmarsh()
  expect swipe_up(tab, each("Capacity", "Cost of a unit"))
  expect (tab.value("Capacity"), tab.value("Cost of a unit"), net(tab)) == ("45", "60", "+$8,797")
  tab.reload()
  wait(250ms)
  tap_at(tab, place_of("Saltmarsh"))
  expect (tab.value("Capacity"), tab.value("Cost of a unit"), net(tab)) == ("45", "60", "+$8,797")
}

test "after a swipe, a sideways drag still sets the slider, as one step to undo" {
  set_time_limit(2m)
  tab = open_saltmarsh()
  expect swipe_up(tab, "Capacity")
  tab.scroll_by(css("aside"), 0, -3000)
  box = tab.bounding_box("Capacity")
  tab.finger_down("Capacity", 12, box.height / 2)
  tab.finger_move("Capacity", 8 + (box.width - 16) * 60 / 80, box.height / 2)
  expect (tab.value("Capacity"), net(tab)) == ("60", "+$4,777")
  tab.finger_up()
  expect (tab.value("Capacity"), net(tab)) == ("60", "+$4,777")
  tab.tap("Undo")
  expect (tab.value("Capacity"), net(tab)) == ("45", "+$8,797")
}

test "on a phone, a swipe from the chart or a town's slider keeps the time, the town and the redo" {
  tab = open_paused(390, 800, has_touch: true)
  drag_finger(tab, place_of("Tarn"), place_of("Southsea"))
  tab.tap("Undo")
  expect swipe_up(tab, "Time of day") and tab.texts(css(".time")) == ["Day 1, 16:00"]

  tap_at(tab, place_of("Kingsmouth"))
  expect swipe_up(tab, "Peak demand")
  expect tab.value("Peak demand") == "70" and tab.is_disabled("Undo")
  tab.tap("Redo")
  expect net(tab) == "+$8,797"
}

// The clock is running, and there's a card with every kind of control, and steps to undo and redo.
// No time passes during a swipe.
fn open_busy_page(width: Int, height: Int) -> BrowserTab {
  tab = open_paused(width, height, has_touch: true)
  string(tab, "Tarn", "Southsea")
  demolish(tab, "Cinderby")
  tab.click("Undo")
  open_card(tab, "Saltmarsh")
  tab.click("Play")
  tab
}

// It stays in the window's corner as the page scrolls.
const bar = css("main > header")

// Each is the places that a finger goes through, in pixels from where it lands: up, down, on a
// slant, after a wobble to the side, up and then across, and up and back again.
const swipes: List<List<(F64, F64)>> = [
  [(0, -60)],
  [(0, 60)],
  [(40, -60)],
  [(6, 1), (8, -60)],
  [(0, -40), (90, -40)],
  [(0, -40), (0, 0)],
]

// At the window's edge, a finger goes the other way.
fn moved(from: F64, distance: F64, room: Int) -> F64 {
  if 0 < from + distance < F64(room) { from + distance } else { from - distance }
}

test "off the map, no swipe up or down changes the map, what's kept, the steps or the time" {
  set_time_limit(5m)

  // In the last of these there's nothing to scroll.
  (width, height) = each((1024, 600), (390, 800), (1280, 1600))
  tab = open_busy_page(width, height)
  began = reading(tab)

  // A new slider has to be added here.
  sliders = ["Capacity", "Cost of a unit", "Hour of the prices", "Time of day"]
  expect tab.count(css("input")) == sliders.size
  for control in sliders[..] + ["Other end", "Demolish", "Redo", "Calm"] {
    for path in swipes {
      tab.finger_down(control, 20, 8)
      expect reading(tab) == began
      box = tab.bounding_box(control)
      for (across, down) in path {
        tab.finger_move(bar, moved(box.x + 20, across, width), moved(box.y + 8, down, height))
      }

      tab.finger_up()
      expect reading(tab) == began
    }
  }
}

test "a tap, a sideways drag, the mouse and the keys all set the time, even just after a swipe" {
  set_time_limit(2m)
  tab = open_paused(390, 800, has_touch: true)
  chart = "Time of day"
  hour = tab.bounding_box(chart).width / 24
  expect swipe_up(tab, chart)
  tab.press_in(chart, "right")
  expect tab.texts(css(".time")) == ["Day 1, 16:05"]

  tab.scroll_by(bar, 0, -3000)
  expect swipe_up(tab, chart)
  tab.finger_down(chart, 3.5 * hour, 20)
  tab.finger_up()
  expect tab.has_text(css(".time"), "Day 1, 03:")

  // Once it's sliding, a finger may stray up or down.
  tab.finger_down(chart, 6.5 * hour, 20)
  tab.finger_move(chart, 9.5 * hour, 25)
  expect tab.has_text(css(".time"), "Day 1, 09:")
  tab.finger_move(chart, 10.5 * hour, -80)
  tab.finger_up()
  expect tab.has_text(css(".time"), "Day 1, 10:")

  tab.point_at(chart, 12.5 * hour, 20)
  tab.pointer_down()
  expect tab.has_text(css(".time"), "Day 1, 12:")
  tab.point_at(chart, 13.5 * hour, -80)
  expect tab.has_text(css(".time"), "Day 1, 13:")
  tab.pointer_up()
}

test "a second finger that lands on the chart during a swipe doesn't set the time" {
  tab = open_paused(390, 800, has_touch: true)
  tab.finger_down(css("h1"), 200, 10)
  tab.finger_move(bar, 200, 650)
  tab.finger_down("Time of day", 40, 20, finger: 2)
  tab.finger_up(finger: 2)
  tab.finger_up()
  expect tab.texts(css(".time")) == ["Day 1, 16:00"]
}
