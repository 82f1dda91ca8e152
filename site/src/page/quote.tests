import test_tabs { css }
import ./steps {
  canvas, drag, fit_window, hold_line, is_inside, open_page, place_of, point_at, windows,
}

with test_tabs

test "the quote for a line to the east coast is wholly on the map" {
  tab = open_page()
  hold_line(tab, place_of("Tarn"), place_of("Dogger Shoal"))
  expect is_inside(tab.bounding_box(css(".quote")), tab.bounding_box(canvas))
}

test "in any window, a quote or a refusal is whole, wherever its line ends" {
  set_time_limit(2m)
  (width, height) = each(windows)
  tab = open_page()
  for _ in 0..2 { drag(tab, place_of("Gale Head"), place_of("Norwick")) }
  fit_window(tab, width, height)

  // The furthest sites each way, and the line that now has six strands.
  hold_line(tab, place_of("Norwick"), place_of("Tarn"))
  for end in ["Westhaven", "Skua Moor", "Dogger Shoal", "Little Holm", "Gale Head"] {
    point_at(tab, place_of(end))
    expect is_inside(tab.bounding_box(css(".quote")), tab.bounding_box(canvas))
    expect not tab.overflows_horizontally(css(".quote"))
  }
}
