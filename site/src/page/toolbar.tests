import test_tabs { css }
import ./steps { fit_window, is_inside, open_page }

with test_tabs

test "on a small laptop, Undo, Redo and all the tools are in sight" {
  tab = open_page()
  fit_window(tab, 1024, 600)
  (bar, buttons) = (tab.bounding_box(css(".tools")), tab.bounding_boxes(css(".tools button")))
  expect buttons.size == 13 and buttons.all(button => is_inside(button, bar))
  expect buttons.all(button => buttons.count(other => other.overlaps(button)) == 1)
}
