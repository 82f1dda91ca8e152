import shading { vec2 }
import test_tabs { BrowserTab, css }
import ./steps { canvas, open_paused, pixel_of, place_of }

with test_tabs

// A test's page doesn't coast, so these are the events that a real one gets.
fn touch(tab: BrowserTab, target: Str, at: (F64, F64), is_coasting: Bool) {
  if is_coasting { tab.fire_event(css("aside"), "scroll") }
  tab.finger_down(target, at.0, at.1)
  if is_coasting { tab.fire_event(css("aside"), "scrollend") }
  tab.finger_up()
}

test "a finger that stops a scroll sets no time and cuts nothing, and the next one does" {
  tab = open_paused(390, 800, has_touch: true)
  tab.tap("Cut")
  for is_coasting in [true, false] {
    touch(tab, "Time of day", (40, 20), is_coasting)
    touch(tab, canvas, pixel_of(tab, place_of("Tarn")), is_coasting)
    expect tab.has_text(css(".time"), "16:00") == is_coasting
    expect tab.is_disabled("Undo") == is_coasting
  }
}

test "a finger that stops a scroll builds nothing, but it opens a card, and the keys still build" {
  tab = open_paused(390, 800, has_touch: true)
  tab.click("Bare land")
  tab.tap("Town")
  touch(tab, canvas, pixel_of(tab, vec2(40, 50)), true)
  expect tab.count(css(".site")) == 0

  // The sight is in the middle of the map.
  tab.press_in("Aim at the map", "enter")
  expect tab.count(css(".site")) == 1
  tab.press_in("Close", "enter")
  expect tab.count(css(".inspector")) == 0
  touch(tab, canvas, pixel_of(tab, vec2(80, 50)), true)
  expect tab.has_text(css(".inspector h2"), "Ashby")
}
