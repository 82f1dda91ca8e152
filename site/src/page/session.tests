import json
import shading { vec2 }
import test_tabs { BrowserTab, css, open_blank_tab, open_tab, wait }
import ../land/by_name
import ../land/kept { KeptMap }
import ./steps { amounts, click_at, demolish, drag, label, open_card, open_page, place_of, string }

with test_tabs

test "a click that changes nothing isn't a step, and what was undone can still be redone" {
  tab = open_tab("/")
  tab.press_in("Tarn, $0", "enter")
  tab.click("Demolish")
  tab.click("Undo")
  tab.click("The whole island")
  expect tab.is_enabled("Redo") and tab.is_disabled("Undo")
}

fn asks_before_a_reload(tab: BrowserTab) -> Bool {
  asked = tab.browser_messages().size
  tab.reload()
  wait(250ms)
  tab.browser_messages()[asked..] == ["Leave site?"]
}

// All that the page says of its map at 18:30.
fn evening_figures(tab: BrowserTab) -> List<List<Text>> {
  tab.type("Time of day", "1110")
  [".labels", "header:has(.supply)", ".chart", ".against", "dd", "tbody tr"].map(
    part => tab.texts(css(part))
  )
}

test "a reload opens on the same map, at a first visit's time, wind and zoom" {
  tab = open_page()
  first_place = tab.bounding_box(css(".site", showing: "Tarn"))
  demolish(tab, "West Gap")
  string(tab, "Tarn", "East Gap")
  tab.type("Time of day", "1110")
  tab.click("Gale")
  tab.press_in("Aim at the map", "+")
  expect not asks_before_a_reload(tab)
  expect tab.is_visible("Day 1, 16:00") and tab.attribute("Changing", "aria-pressed") == "true"
  expect tab.bounding_box(css(".site", showing: "Tarn")).y == first_place.y
  expect label(tab, "West Gap") is none and amounts(tab, "dd")[3] == -31_373
  expect tab.is_disabled("Undo") and tab.count(css(".toast")) == 0
  open_card(tab, "Tarn")
  expect tab.is_visible("Line to East Gap")

  left = evening_figures(tab)
  tab.click("Two towns")
  tab.click("Undo")
  expect not asks_before_a_reload(tab) and evening_figures(tab) == left
}

test "every kind of change is kept, and so is an undo or a redo" {
  set_time_limit(2m)
  tab = open_page()
  var seen = Set<List<List<Text>>>()
  for step in 0..11 {
    match step {
      0 => drag(tab, place_of("Southsea"), vec2(70, 76))
      1 => {
        tab.click("Town")
        click_at(tab, vec2(26, 82))
      }
      2 | 3 => {
        open_card(tab, "Saltmarsh")
        tab.type(if step == 2 { "Capacity" } else { "Cost of a unit" }, "80")
      }
      4 => {
        tab.click("Cut")
        click_at(tab, vec2(82, 45.5))
      }
      5 => demolish(tab, "Saltmarsh")
      6 => tab.click("Judge from here")
      7 => {
        demolish(tab, "Tarn")
        tab.click("Back to baseline")
      }
      8 => tab.click("Two towns")
      else => {
        string(tab, "Tarn", "Kingsmouth")
        tab.click("Bare land")
        tab.click("Undo")
        if step == 10 { tab.click("Redo") }
      }
    }

    left = evening_figures(tab)
    expect not asks_before_a_reload(tab) and evening_figures(tab) == left
    seen.add(left)
  }

  // Going back gave the map of the step before.
  expect seen.size == 10
}

test "open tabs keep their own maps, and the one that was changed last is kept" {
  (first, second) = (open_page(), open_page())
  string(first, "Tarn", "Southsea")
  expect second.count(css("dd")) == 0
  demolish(second, "Saltmarsh")
  expect label(first, "Saltmarsh") is not none and amounts(first, "dd")[0] == 11_805
  expect amounts(open_page(), "dd") == [-95_880, -14_144, -13_500, -68_236]
  expect not asks_before_a_reload(second) and asks_before_a_reload(first)
}

test "a tab that changes nothing leaves the kept map alone, and doesn't ask" {
  (idle, busy) = (open_page(), open_page())
  demolish(busy, "Saltmarsh")
  idle.press_in("Calm", "control+z")
  idle.press("control+shift+z")
  idle.click("The whole island")
  idle.click("Town")
  click_at(idle, vec2(70, 88))
  expect not asks_before_a_reload(idle) and amounts(idle, "dd")[3] == -68_236
}

test "a tab asks even if it was asleep when another's map was kept" {
  tab = open_page()
  demolish(tab, "Saltmarsh")
  tab.hide()
  tab.store(:local, "map", json.encode(KeptMap.of(Start.bare.country())), is_heard: false)
  tab.show()
  expect asks_before_a_reload(tab)
}

test "if a changed map can't be stored, the browser asks before it's thrown away" {
  tab = open_page()
  if each(true, false) { string(tab, "Tarn", "Southsea") }
  tab.set_storage_full(true)
  open_card(tab, "Saltmarsh")
  if each(true, false) { tab.click("Demolish") } else { tab.type("Capacity", "50") }
  expect asks_before_a_reload(tab)
}

test "it asks for a map that an undo has brought back, if that can't be stored" {
  tab = open_page()
  demolish(tab, "Saltmarsh")
  tab.reload()
  tab.click("Bare land")
  tab.set_storage_full(true)
  tab.click("Undo")
  expect asks_before_a_reload(tab)
}

test "it doesn't ask once the map is the kept one again" {
  tab = open_page()
  string(tab, "Tarn", "Southsea")
  tab.set_storage_full(true)
  demolish(tab, "Saltmarsh")
  if each(true, false) {
    tab.set_storage_full(false)
    demolish(tab, "Tarn")
  } else {
    tab.click("Undo")
  }

  expect not asks_before_a_reload(tab)
}

test "it doesn't ask for a starting map whose changes have all been undone" {
  (tab, other) = (open_page(), open_page())
  demolish(tab, "Saltmarsh")
  tab.click("Undo")
  demolish(other, "Tarn")
  expect not asks_before_a_reload(tab)
}

test "it doesn't ask if the student has only looked" {
  tab = open_tab("/")
  tab.press_in("Saltmarsh, $60", "enter")
  tab.click("Calm")
  expect not asks_before_a_reload(tab)
}

fn visit_with(text: Str) -> BrowserTab {
  tab = open_blank_tab()
  tab.set_frame_rate(2)
  tab.store(:local, "map", text)
  tab.visit("/")
  tab
}

const apology = "The kept map couldn't be read, so this is the whole island."

test "if what's kept isn't a map that a student could make, the whole island opens and says so" {
  set_time_limit(2m)
  var towns = Start.two_towns.country()
  by_name.string(edit towns, "Gale Head", "Saltmarsh")
  good = json.encode(KeptMap.of(towns))

  // This is how that line is written.
  line = `{"from":0,"to":4,"strands":1}`
  tab = visit_with(good)
  expect tab.count(css(".labels .site")) == 5 and not tab.is_visible(apology)

  for text in [
    "not a map",
    "",
    "null",
    "\{}",
    good.first_bytes(200),
    "[".repeat(100_000),
    good.replace(line, `{"from":0,"to":5,"strands":1}`),
    good.replace(line, `{"from":0,"to":4,"strands":7}`),
    good.replace(line, `{"from":4,"to":4,"strands":1}`),
    good.replace(line, List.filled(50_000, line).join(",")),
    good.replace(`"cost":60`, `"cost":299`),
    good.replace(`"x":124`, `"x":1e999`),
  ] {
    tab.store(:local, "map", text)
    tab.reload()
    wait(10s)
    expect tab.count(css(".labels .site")) == 20 and tab.is_visible(apology)
  }

  // The next change is kept as usual.
  demolish(tab, "Saltmarsh")
  tab.reload()
  expect tab.count(css(".labels .site")) == 19 and not tab.is_visible(apology)
}

// The whole island with a bigger Saltmarsh, as it was written before there were baselines.
fn old_map() -> Text {
  var made = Start.island.country()
  by_name.adjust(edit made, "Saltmarsh", :size(60))
  (sites, wires) = (json.encode(made.sites), json.encode(made.wires))
  "\{\"sites\":{sites},\"wires\":{wires},\"all_sites\":{sites},\"first_wires\":{wires}}"
}

test "a map that was kept before there were baselines is judged against its start" {
  tab = visit_with(old_map())
  expect amounts(tab, "dd") == [3120, 0, 4500, -1380] and tab.count(css(".toast")) == 0

  // It's still known as the kept map, though it's written differently.
  tab.set_storage_full(true)
  demolish(tab, "Tarn")
  tab.click("Undo")
  expect not asks_before_a_reload(tab) and amounts(tab, "dd")[3] == -1380
}

test "a baseline with a town in the sea, or a line of seven strands, can't be read" {
  var made = Start.bare.country()
  made.string(made.build(:town, vec2(40, 50)), made.build(:gas, vec2(50, 50)))
  made.judge_from_here()
  by_name.demolish(edit made, "Ashby")
  good = json.encode(KeptMap.of(made))
  tab = visit_with(good)
  expect tab.count(css(".labels .site")) == 1 and not tab.is_visible(apology)

  for text in [
    good.replace(`"x":40,"y":50`, `"x":70,"y":88`),
    good.replace(`"strands":1`, `"strands":7`),
  ] {
    tab.store(:local, "map", text)
    tab.reload()
    expect tab.count(css(".labels .site")) == 20 and tab.is_visible(apology)
    expect tab.count(css("dd")) == 0
  }
}
