import test_tabs { css, wait }
import ./steps { canvas, drag, fit_window, open_page, pixel_of, place_of, switch_to }

with test_tabs

test "with a strand from Tarn to Southsea, nothing covers a Full tag, a + or a −, all day" {
  set_time_limit(2m)
  tab = open_page()
  tab.click(each("Changing", "Calm", "Gale"))
  drag(tab, place_of("Tarn"), place_of("Southsea"))
  if each(false, true) {
    fit_window(tab, 1024, 600)
    switch_to(tab, "Map only")
  }

  tab.set_frame_rate(4)
  tab.click("Fast")
  for _ in 0..24 {
    (marks, all) = (
      tab.bounding_boxes(css(".full, .outcome")),
      tab.bounding_boxes(css(".pin > *, .labels .short")),
    )
    expect marks.size > 7 and marks.all(mark => all.count(other => other.overlaps(mark)) == 1)
    wait(1250ms)
  }
}

test "on a small laptop, with or without touch, the full line has its tag, clear of the labels" {
  tab = open_page(width: 1024, height: 600, has_touch: each(true, false))
  expect tab.texts(css(".full")) == ["Full · 30"]

  (map, tag) = (tab.bounding_box(canvas), tab.bounding_box(css(".full")))
  (x, y) = pixel_of(tab, (place_of("West Gap") + place_of("East Gap")) / 2)
  expect tag.x < map.x + x < tag.x + tag.width and 0 < map.y + y - tag.y < 30
  expect not tab.bounding_boxes(css(".site")).any(label => label.overlaps(tag))

  fit_window(tab, 390, 800)
  expect tab.texts(css(".full")).is_empty()
}
