import shading { vec2 }
import test_tabs { BoundingBox, BrowserTab, css, wait }
import ../land/maps { Start }
import ./steps {
  canvas, click_at, demolish, drag, fit_window, hold_line, is_inside, label, open_page, open_view,
  pixel_of, place_of, reading, slide, string, switch_to, view_of, whole_window, windows,
}

with test_tabs

const strip = css(".strip")

fn fills(tab: BrowserTab, width: Int, height: Int) -> Bool {
  window = whole_window(width, height)
  tab.bounding_box(canvas) == window and tab.bounding_box(css("html")) == window
}

test "the map fills a projector and has all its names, and the page comes back as it began" {
  tab = open_view(:laptop)
  (began, map) = (tab.screen(), tab.bounding_box(canvas))
  expect (map.width.round(), map.height.round()) == (625.0, 366.0)

  switch_to(tab, "Map only")
  expect fills(tab, 1024, 600) and not tab.overflows_horizontally(css("html"))
  expect tab.texts(css(".name")) == Start.island.country().sites.map(site => site.name)
  expect label(tab, "West Gap") == "$0 West Gap" and label(tab, "East Gap") == "$60 East Gap"
  expect tab.texts(css(".full")) == ["Full · 30"]
  expect tab.texts(strip) == ["Day 1, 16:00 Show everything"]
  expect tab.texts(css("header, .tools, .advice, footer, aside")).is_empty()

  switch_to(tab, "Show everything")
  expect tab.screen() == began and tab.bounding_box(canvas) == map and tab.is_disabled("Undo")
}

test "Tab reaches the strip, the ring and the labels, and nothing that's been put away" {
  set_time_limit(2m)
  tab = open_view(:laptop)
  click_at(tab, place_of("Tarn"))
  switch_to(tab, "Map only")
  var reached = Set<Text>()
  for _ in 0..30 {
    tab.press("tab")
    if tab.count(css(":focus")) == 0 { continue }
    expect tab.count(css(".picture :focus")) == 1 and fills(tab, 1024, 600)
    reached.add(tab.name_of(css(":focus")))
  }

  expect reached.size == 25
  for name in ["Pause", "Play", "Fast", "Show everything", "Aim at the map", "Tarn, $0"] {
    expect reached.has(name)
  }
}

test "undo and redo work by the keys, and the next visit shows everything" {
  tab = open_view(:laptop)
  drag(tab, place_of("Tarn"), place_of("Southsea"))
  switch_to(tab, "Map only")
  tab.press("control+z")
  expect label(tab, "Tarn") == "$0 Tarn" and tab.texts(css(".full")) == ["Full · 30"]
  expect fills(tab, 1024, 600)

  tab.press("control+shift+z")
  tab.reload()
  wait(250ms)
  expect tab.is_visible("Map only") and tab.count(strip) == 0 and tab.is_visible("+$8,797")
}

test "Escape drops a line that's being dragged, and the next brings the rest back" {
  tab = open_view(:projector)
  hold_line(tab, place_of("Tarn"), place_of("Southsea"))
  expect tab.count(css(".quote")) == 1

  // Holding the key down is still one press.
  tab.key_down("escape")
  tab.key_repeat("escape")
  tab.key_up("escape")
  tab.pointer_up()
  expect fills(tab, 1024, 600) and label(tab, "Tarn") == "$0 Tarn"

  tab.press("escape")
  expect tab.is_focused("Map only") and tab.is_disabled("Undo")
}

test "with everything showing, Escape puts the tool down and leaves the focus alone" {
  tab = open_view(:laptop)
  tab.click("Cut")
  tab.press_in("Calm", "escape")
  expect tab.attribute("String copper", "aria-pressed") == "true" and tab.is_focused("Calm")
}

test "going in picks up the copper, and a site that's clicked has its card afterward" {
  tab = open_view(:laptop)
  tab.click("Cut")
  switch_to(tab, "Map only")
  hold_line(tab, place_of("Tarn"), place_of("Southsea"))
  expect tab.texts(css(".quote")) == ["Saves $11,805 today, for $3,008"]
  tab.pointer_up()
  expect label(tab, "Tarn") == "$10 Tarn" and label(tab, "Kingsmouth") == "$60 Kingsmouth"
  expect outcome_of(tab, "Tarn") == "−" and outcome_of(tab, "Kingsmouth") == "+"
  expect tab.texts(css(".full")).size == 4 and outcome_of(tab, "Little Holm") == "+"
  everything = tab.bounding_boxes(css(".pin > *, .strip"))
  for mark in tab.bounding_boxes(css(".full, .outcome")) {
    expect everything.count(other => other.overlaps(mark)) == 1
  }

  click_at(tab, place_of("Kingsmouth"))
  expect fills(tab, 1024, 600)
  tab.press("escape")
  expect tab.has_text(css(".inspector h2"), "Kingsmouth")
  expect tab.texts(css(".net dd")) == ["+$8,797"]
}

fn outcome_of(tab: BrowserTab, name: Str) -> Text {
  tab.texts(css(".pin:has([aria-label^='{name},']) + .pin .outcome")).join("")
}

test "the strip plays and pauses the clock, in the wind that was chosen" {
  tab = open_view(:laptop)
  tab.click("Gale")
  tab.type("Time of day", "750")
  switch_to(tab, "Map only")
  expect label(tab, "Tarn") == "$0 Tarn" and label(tab, "Kingsmouth") == "$5 Kingsmouth"
  tab.click("Play")
  wait(5.1s)
  tab.click("Pause")
  expect tab.texts(css(".time")) == ["Day 1, 13:30"]

  switch_to(tab, "Show everything")
  wait(2s)
  expect tab.texts(css(".time")) == ["Day 1, 13:30"]
  expect ["Pause", "Gale"].all(button => tab.attribute(button, "aria-pressed") == "true")
}

test "going in and out from the keyboard keeps the view, and passes the focus" {
  tab = open_view(:laptop)
  (sea, middle) = (vec2(3, 40), place_of("Crow Cross"))
  drag(tab, sea, sea + vec2(80, 50) - middle)
  tab.press_in("Aim at the map", "+")
  labels = tab.bounding_boxes(css(".site"))

  tab.press_in("Map only", "enter")
  wait(200ms)
  (seen, zoom) = view_of(tab)
  expect fills(tab, 1024, 600) and tab.is_focused("Show everything")
  expect (seen - middle).length() < 0.5 and (zoom - 2).abs() < 0.01

  tab.press("enter")
  wait(200ms)
  expect tab.bounding_boxes(css(".site")) == labels and tab.is_focused("Map only")
}

test "in any window, by mouse or by finger, both buttons and the strip with its blackout are in sight" {
  set_time_limit(2m)
  tab = open_page(has_touch: each(true, false))
  tab.type("Time of day", "1110")
  for (width, height) in windows {
    fit_window(tab, width, height)
    window = whole_window(width, height)
    expect is_inside(tab.bounding_box("Map only"), tab.bounding_box(css("header")))
    expect is_inside(tab.bounding_box("Map only"), window)

    switch_to(tab, "Map only")
    (box, parts) = (tab.bounding_box(strip), tab.bounding_boxes(css(".strip :is(b, button, p)")))
    expect fills(tab, width, height) and is_inside(box, window)
    expect parts.size == 6 and parts.all(part => is_inside(part, box))
    expect not tab.bounding_box(css(".no-gpu")).overlaps(box)
    switch_to(tab, "Show everything")
  }
}

test "on a projector, the strip covers no site or label of the island, even in a blackout" {
  tab = open_view(:laptop)
  drag(tab, place_of("Tarn"), place_of("Southsea"))
  if each(false, true) {
    tab.click("Calm")
    tab.type("Time of day", "1140")
  }

  switch_to(tab, "Map only")
  (box, labels) = (tab.bounding_box(strip), tab.bounding_boxes(css(".pin > *, .labels .short")))
  expect labels.size > 20 and not labels.any(other => other.overlaps(box))

  // A mile is six pixels, and no site is six miles in radius.
  for site in Start.island.country().sites {
    (x, y) = pixel_of(tab, site.at)
    expect not BoundingBox { x: x - 36, y: y - 36, width: 72, height: 72 }.overlaps(box)
  }
}

test "the strip counts a blackout whose town is out of sight, for as long as it lasts" {
  tab = open_view(:laptop)
  tab.type("Time of day", "1110")
  switch_to(tab, "Map only")
  expect tab.texts(css(".labels .short")) == ["1 unmet"]
  drag(tab, vec2(3, 40), vec2(83, 40))
  expect tab.count(css(".labels .short")) == 0
  expect tab.texts(css(".supply")) == ["Blackout: 1 of 175 units unmet"]

  controls = tab.bounding_box("Pause")
  tab.click("Fast")
  wait(5s)
  expect tab.texts(css(".supply")).is_empty() and tab.bounding_box("Pause") == controls
}

test "going in and out changes no map, baseline, step, time, wind or price" {
  set_time_limit(2m)
  tab = open_view(:laptop)
  string(tab, "Tarn", "Southsea")
  tab.click("Judge from here")
  slide(tab, "Saltmarsh", "Capacity", 30)
  demolish(tab, "Gale Head")
  tab.click("Undo")
  tab.click(css("th button", showing: "Who"))
  tab.click("Calm")
  tab.type("Time of day", "1140")
  (began, prices) = (reading(tab), tab.texts(css(".labels .price")))
  for way_out in ["enter", "escape"] {
    switch_to(tab, "Map only")
    expect tab.texts(css(".labels .price")) == prices
    tab.press(way_out)
    wait(200ms)
    expect reading(tab) == began
  }

  tab.click("Redo")
  expect label(tab, "Gale Head") is none and tab.is_disabled("Redo")
  for _ in 0..4 { tab.click("Undo") }
  expect tab.is_disabled("Undo") and tab.is_visible("Judging against “The whole island”")
}

test "a clock that's running keeps its speed, in and out" {
  tab = open_view(:laptop)
  tab.click("Fast")
  for (button, time) in [("Map only", "Day 1, 18:00"), ("Show everything", "Day 1, 20:00")] {
    tab.click(button)
    wait(2.5s)
    expect tab.texts(css(".time")) == [time] and tab.attribute("Fast", "aria-pressed") == "true"
  }
}
