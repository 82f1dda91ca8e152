import test_tabs { css, wait }
import ./steps { fit_window, is_inside, open_page, whole_window, windows }

with test_tabs

test "in any window, the bar's blackout stays in sight as the page is scrolled" {
  set_time_limit(2m)
  tab = open_page()
  tab.type("Time of day", "1110")
  for (width, height) in windows {
    fit_window(tab, width, height)
    window = whole_window(width, height)
    for distance in [-3000.0, 3000.0] {
      tab.scroll_by(css("footer"), 0, distance)
      wait(200ms)
      expect is_inside(tab.bounding_box(css(".supply.short")), window)
    }
  }
}

test "at any width, the headline fits in its bar" {
  set_time_limit(2m)
  tab = open_page()
  tab.type("Time of day", "1140")
  tab.click("Calm")
  for width in 330..1100 by 40 {
    fit_window(tab, width, 600)
    expect is_inside(tab.bounding_box(css(".headline")), tab.bounding_box(css("header")))
  }
}
