import test_tabs { css }
import ./steps { fit_window, is_inside, open_page, whole_window, windows }

with test_tabs

test "on a small laptop, Undo, Redo and all the tools are in sight" {
  tab = open_page()
  fit_window(tab, 1024, 600)
  (bar, buttons) = (tab.bounding_box(css(".tools")), tab.bounding_boxes(css(".tools button")))
  expect buttons.size == 13 and buttons.all(button => is_inside(button, bar))
  expect buttons.all(button => buttons.count(other => other.overlaps(button)) == 1)
}

test "in any window, by mouse or by finger, Undo and Redo show without scrolling" {
  set_time_limit(2m)
  tab = open_page(has_touch: each(true, false))
  for (width, height) in windows[..] + List.filled_by(9, k => (900, 400 + k * 50)) {
    fit_window(tab, width, height)
    window = whole_window(width, height)
    for button in [tab.bounding_box("Undo"), tab.bounding_box("Redo")] {
      expect is_inside(button, tab.bounding_box(css(".tools"))) and is_inside(button, window)
    }
  }
}
