// What a class does from a first visit, paused at 16:00 on day 1, and all that it should see.
import shading { vec2 }
import test_tabs { BrowserTab, css }
import ./steps {
  amounts, canvas, click_at, drag, hold_line, label, net, open_paused, pixel_of, place_of, string,
  view_of,
}

with test_tabs

fn open_strung() -> BrowserTab {
  tab = open_paused(1280, 780)
  drag(tab, place_of("Tarn"), place_of("Southsea"))
  tab
}

test "the first lesson in README.md runs as it's told" {
  tab = open_paused(1280, 780)
  expect tab.is_visible("One full line splits the country: $0 at West Gap, $60 at East Gap.")
  expect tab.texts(css(".full")) == ["Full · 30"] and label(tab, "Tarn") == "$0 Tarn"

  hold_line(tab, place_of("Tarn"), place_of("Southsea"))
  expect tab.texts(css(".quote")) == ["Saves $11,805 today, for $3,008"]
  tab.pointer_up()
  expect label(tab, "Tarn") == "$10 Tarn" and net(tab) == "+$8,797"
  expect tab.texts(css("tbody tr")).has("Tarn town −$710") and tab.count(css(".outcome")) == 15

  click_at(tab, place_of("Tarn"))
  expect tab.has_text(css(".why"), "One more unit would come from Sealsand, for $10.")
  tab.click("Undo")
  expect label(tab, "Tarn") == "$0 Tarn"
}

test "a strand from Tarn to Southsea touches 16 parties, which can be sorted by gain or by name" {
  tab = open_strung()
  expect tab.is_visible("4 full lines split the country, and prices run from $0 to $60.")
  by_gain = tab.texts(css("tbody tr"))
  expect by_gain.size == 16
  expect (by_gain[0], by_gain[15]) == ("Kingsmouth town +$44,360", "Saltmarsh gas −$27,000")

  tab.click(css("th button", showing: "Who"))
  by_name = tab.texts(css("tbody tr"))
  expect by_name == by_gain.sorted()
  expect (by_name[0], by_name[15]) == ("Cinderby oil −$3,600", "Westhaven town −$1,630")
}

test "a pylon's card traces its price and has nothing to slide, and looking at it is no step" {
  tab = open_strung()
  click_at(tab, place_of("West Gap"))
  expect tab.texts(css(".inspector h2")) == ["$10 West Gap Pylon"]
  expect tab.texts(css(".doing")) == ["It passes on every unit that it gets."]
  expect tab.has_text(css(".why"), "would come from Sealsand, for $10.")
  expect tab.count(css(".slider")) == 0

  tab.click("Close")
  expect tab.count(css(".inspector")) == 0 and net(tab) == "+$8,797"
  tab.click("Undo")
  expect tab.is_disabled("Undo")
}

test "a town that's refused leaves its tool in hand, and one that's built brings back the copper" {
  tab = open_paused(1280, 780)
  tab.click("Town")
  click_at(tab, place_of("Tarn") - vec2(0, 6))
  expect tab.is_visible("That's too close to another site.")
  expect tab.count(css(".site")) == 20 and tab.is_disabled("Undo")
  expect tab.attribute("Town", "aria-pressed") == "true"

  click_at(tab, vec2(26, 82))
  expect tab.texts(css(".inspector h2")) == ["$300 Ashby Town"]
  expect tab.attribute("String copper", "aria-pressed") == "true"
}

test "with Cut, a pinch that begins on Tarn only zooms" {
  tab = open_paused(1280, 780, has_touch: true)
  tab.tap("Cut")
  (x, y) = pixel_of(tab, place_of("Tarn"))
  tab.finger_down(canvas, x, y)
  tab.finger_down(canvas, x + 100, y, finger: 2)
  tab.finger_move(canvas, x + 200, y, finger: 2)
  tab.finger_up(finger: 2)
  tab.finger_up()
  expect (view_of(tab).1 - 2).abs() < 0.01
  expect tab.count(css(".site")) == 20 and tab.is_disabled("Undo")
}

test "with Cut, only the left button demolishes" {
  tab = open_paused(1280, 780)
  (sea, middle) = (vec2(3, 40), vec2(80, 50))
  drag(tab, sea, sea + middle - place_of("Tarn"))
  tab.click("Cut")
  tab.right_click(canvas)
  expect tab.count(css(".site")) == 20 and tab.is_disabled("Undo")
  click_at(tab, middle)
  expect label(tab, "Tarn") is none and net(tab) == "+$14,638"
}

// It uses the keys, which a test presses in half the time of a click.
test "the last 200 steps can be undone, and no more" {
  set_time_limit(10m)
  tab = open_paused(1280, 780)
  string(tab, "Tarn", "Southsea")
  tab.click("Line to Southsea")
  for _ in 0..100 {
    tab.press_in("Add a strand", "enter")
    tab.press_in("Take one off", "enter")
  }

  for _ in 0..199 { tab.press("control+z") }
  expect net(tab) == "+$11,099"
  tab.click("Undo")
  expect net(tab) == "+$8,797" and tab.is_disabled("Undo")
  expect tab.texts(css(".doing")) == ["It carries 10 of 10 units toward Southsea."]
}

test "of two full lines in a row one is tagged, and nothing is saved until both are widened" {
  tab = open_paused(1280, 780)
  (tarn, fox_hill, southsea) = (place_of("Tarn"), vec2(72, 61.5), place_of("Southsea"))
  drag(tab, tarn, fox_hill)
  drag(tab, fox_hill, southsea)
  expect amounts(tab, "dd")[0] == 11_805 and label(tab, "Fox Hill") == "$60 Fox Hill"
  expect tab.texts(css(".full")).count(tag => tag == "Full · 10") == 1

  hold_line(tab, tarn, fox_hill)
  expect tab.has_text(css(".quote"), "Saves $0 today")
  tab.pointer_up()
  hold_line(tab, fox_hill, southsea)
  expect tab.has_text(css(".quote"), "Saves $5,310 today")
  tab.pointer_up()
  expect amounts(tab, "dd")[0] == 17_115
}

test "a line that ends a blackout between two half hours is quoted as saving nothing" {
  tab = open_paused(1280, 780)
  tab.click("Bare land")
  tab.type("Time of day", "1140")
  (town, first, second) = (vec2(40, 50), vec2(52, 50), vec2(28, 50))
  tab.click("Town")
  click_at(tab, town)
  tab.type("Peak demand", "40")
  tab.click("Gas station")
  click_at(tab, first)
  tab.type("Capacity", "39")
  for _ in 0..4 { drag(tab, first, town) }
  expect tab.is_visible("Blackout: 1 of 40 units unmet") and tab.count(css(".bar .part-unmet")) == 2

  tab.click("Gas station")
  click_at(tab, second)
  hold_line(tab, second, town)
  expect tab.has_text(css(".quote"), "Saves $0 today")
  tab.pointer_up()
  expect tab.is_visible("All 40 units met") and tab.count(css(".bar .part-unmet")) == 0
}
