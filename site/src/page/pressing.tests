// What a press on the map is taken to mean.
import test_tabs { BoundingBox, BrowserTab, css }
import ../land/maps { Start }
import ./steps { canvas, net, open_paused }

with test_tabs

// `part` is "name" or "price".
fn box_of(tab: BrowserTab, site: Str, part: Str) -> BoundingBox {
  tab.bounding_box(css(".site[aria-label^='{site},'] .{part}"))
}

fn point_in(tab: BrowserTab, box: BoundingBox, across: F64 = 0.5, down: F64 = 0.5) {
  map = tab.bounding_box(canvas)
  tab.point_at(canvas, box.x + box.width * across - map.x, box.y + box.height * down - map.y)
}

fn click_in(tab: BrowserTab, box: BoundingBox, across: F64 = 0.5, down: F64 = 0.5) {
  point_in(tab, box, across: across, down: down)
  tab.pointer_down()
  tab.pointer_up()
}

fn is_open(tab: BrowserTab, site: Str) -> Bool {
  tab.texts(css(".inspector h2"))
    .any(title => title.starts_with("$") and title.contains(" {site} "))
}

test "a click on a site's name or price opens its card" {
  set_time_limit(2m)
  tab = open_paused(1280, 780)
  for part in ["name", "price"] {
    for site in Start.island.country().sites {
      click_in(tab, box_of(tab, site.name, part))
      expect is_open(tab, site.name)
    }
  }
}

test "a drag from Tarn's name to Southsea's strings the line, and doesn't pan" {
  tab = open_paused(1280, 780)
  norwick = box_of(tab, "Norwick", "name").y
  point_in(tab, box_of(tab, "Tarn", "name"))
  tab.pointer_down()
  point_in(tab, box_of(tab, "Southsea", "name"))
  tab.pointer_up()
  expect net(tab) == "+$8,797" and tab.count(css(".site")) == 20
  expect box_of(tab, "Norwick", "name").y == norwick
}

test "with Cut, a click on Southsea's name leaves the line beneath it" {
  tab = open_paused(1280, 780)
  tab.click("Cut")
  click_in(tab, box_of(tab, "Southsea", "name"))
  expect tab.is_disabled("Undo")
}
