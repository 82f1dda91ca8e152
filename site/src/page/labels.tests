import test_tabs { css }
import ./steps { canvas, open_page, pixel_of, place_of }

with test_tabs

test "the page opens on one full line, with a price at every site" {
  tab = open_page()
  expect tab.is_visible("One full line splits the country: $0 at West Gap, $60 at East Gap.")
  expect tab.texts(css(".labels .price"))
    == List<Text>.filled(10, "$0") + List<Text>.filled(10, "$60")
  expect tab.texts(css(".full")) == ["Full · 30"]
  expect tab.count(css(".labels .short")) == 0
}

test "a label hangs just under its site" {
  tab = open_page()
  (map, tag) = (tab.bounding_box(canvas), tab.bounding_box(css(".site", showing: "Southsea")))
  (x, y) = pixel_of(tab, place_of("Southsea"))
  expect (tag.x + tag.width / 2 - map.x - x).abs() < 2 and 15 < tag.y - map.y - y < 30
}
