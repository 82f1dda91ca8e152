import shading { vec2 }
import test_tabs { css, wait }
import ./steps {
  canvas, click_at, drag, fit_window, label, open_page, pixel_of, place_of, point_at, view_of,
  windows,
}

with test_tabs

test "the wheel zooms in on the pointer, and the labels go along" {
  tab = open_page()
  (left, right) = (css(".site", showing: "West Gap"), css(".site", showing: "East Gap"))
  before = tab.bounding_box(right).x - tab.bounding_box(left).x
  point_at(tab, vec2(82, 45))
  tab.scroll_by(canvas, 0, -300)
  expect tab.bounding_box(right).x - tab.bounding_box(left).x > before * 1.2
}

test "on a phone the page fits, a finger strings a line, and a second finger drops it" {
  tab = open_page(width: 390, height: 800, has_touch: true)
  expect not tab.overflows_horizontally(css("html"))

  (from, to) = (pixel_of(tab, place_of("Tarn")), pixel_of(tab, place_of("Southsea")))
  tab.finger_down(canvas, from.0, from.1)
  tab.finger_move(canvas, to.0, to.1)
  tab.finger_down(canvas, 20, 20, finger: 2)
  tab.finger_up(finger: 2)
  tab.finger_up()
  expect tab.is_disabled("Undo")

  tab.finger_down(canvas, from.0, from.1)
  tab.finger_move(canvas, to.0, to.1)
  tab.finger_up()
  expect tab.is_visible("$3,008")
}

test "with no GPU the page says so, and still shows the prices" {
  tab = open_page()
  expect tab.is_visible("The map needs a browser that has WebGPU.")
  expect label(tab, "Kingsmouth") == "$60 Kingsmouth"
}

test "in any window, the notice that there's no GPU is clear of the labels and the pointer" {
  set_time_limit(2m)
  tab = open_page()
  for (width, height) in windows {
    fit_window(tab, width, height)
    (map, notice) = (tab.bounding_box(canvas), tab.bounding_box(css(".no-gpu")))
    expect not tab.bounding_boxes(css(".pin > *")).any(label => label.overlaps(notice))
    tab.point_at(canvas, map.width / 2, notice.y + notice.height / 2 - map.y)
  }
}

const sight = "Aim at the map"

test "a site can be built from the keyboard" {
  tab = open_page()
  tab.press_in("Bare land", "enter")
  tab.press_in("Town", "enter")
  tab.press_in(sight, "enter")
  expect label(tab, "Ashby") == "$300 Ashby"
}

test "the keyboard can zoom in, which is how a small map shows its names" {
  tab = open_page()
  tab.resize(1280, 560)
  wait(200ms)
  expect not tab.is_visible(css(".name", text: "Norwick"))
  tab.press_in(sight, "+")
  expect tab.is_visible(css(".name", text: "Norwick"))
}

// From the middle of the map, an arrow moves ten pixels. These lead to a site, a line, open ground
// and the sea.
const aims = [(-6, -3), (1, -3), (0, 4), (0, -15)]

test "whatever a tool does at a click, it does at the same place from the keyboard" {
  set_time_limit(5m)
  (across, down) = each(aims)
  (by_mouse, by_keys) = (open_page(), open_page())
  for tab in [by_mouse, by_keys] { tab.type("Time of day", "960") }
  by_keys.focus(sight)
  for _ in 0..across.abs() {
    by_keys.press(if across < 0 { "left" } else { "right" })
  }

  for _ in 0..down.abs() {
    by_keys.press(if down < 0 { "up" } else { "down" })
  }

  map = by_mouse.bounding_box(canvas)
  for tool in ["String copper", "Town", "Wind farm", "Cut"] {
    by_mouse.click(tool)
    by_mouse.point_at(canvas, map.width / 2 + F64(across * 10), map.height / 2 + F64(down * 10))
    by_mouse.pointer_down()
    by_mouse.pointer_up()
    by_keys.press_in(tool, "enter")
    by_keys.press_in(sight, "enter")
    for part in [css(".site"), css("aside"), css(".toast")] {
      expect by_keys.texts(part) == by_mouse.texts(part)
    }
  }

  expect by_keys.is_enabled("Undo")
}

test "the sight only shows for the keyboard, and doesn't get in the mouse's way" {
  tab = open_page()
  expect not tab.is_visible(css(".keys"))
  tab.focus(sight)
  expect tab.texts(css(".advice"))
    == ["The arrows move the map, + and − zoom it, and Enter clicks in the ring."]
  click_at(tab, place_of("Tarn"))
  expect tab.has_text(css(".inspector h2"), "Tarn") and not tab.is_visible(css(".keys"))
}

test "resizing the window keeps a zoom on West Gap" {
  tab = open_page()
  drag(tab, vec2(70, 88), vec2(70, 88) + vec2(80, 50) - place_of("West Gap"))
  tab.scroll_by(canvas, 0, -300)
  (middle, zoom) = view_of(tab)
  fit_window(tab, 1280, 700)
  (later_middle, later_zoom) = view_of(tab)
  expect zoom > 1.2 and (later_zoom - zoom).abs() < 0.01
  expect (middle - place_of("West Gap")).length() < 0.5 and (later_middle - middle).length() < 0.2
}

test "through windows of every size, the map keeps its middle and its zoom" {
  set_time_limit(2m)
  tab = open_page()
  drag(tab, vec2(70, 88), vec2(70, 88) + each(vec2(0, 0), vec2(60, -70)))
  for _ in 0..each(0, 2, 8) { tab.scroll_by(canvas, 0, -300) }
  (middle, zoom) = view_of(tab)
  for (width, height) in windows.reversed() {
    fit_window(tab, width, height)

    // A label is placed to the nearest pixel, and on the smallest map that's most of a mile.
    (later_middle, later_zoom) = view_of(tab)
    expect (later_middle - middle).length() < 1 and (later_zoom / zoom - 1).abs() < 0.01
  }
}
