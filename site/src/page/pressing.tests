// What a press on the map is taken to mean.
import shading { vec2 }
import test_tabs { BoundingBox, BrowserTab, css }
import ../land/maps { Start }
import ./steps {
  View, canvas, click_at, drag, drag_finger, is_inside, net, open_card, open_paused, open_view,
  place_of, tap_at,
}

with test_tabs

// `part` is "name" or "price".
fn box_of(tab: BrowserTab, site: Str, part: Str) -> BoundingBox {
  tab.bounding_box(css(".site[aria-label^='{site},'] .{part}"))
}

fn point_in(tab: BrowserTab, box: BoundingBox, across: F64 = 0.5, down: F64 = 0.5) {
  map = tab.bounding_box(canvas)
  tab.point_at(canvas, box.x + box.width * across - map.x, box.y + box.height * down - map.y)
}

fn click_in(tab: BrowserTab, box: BoundingBox, across: F64 = 0.5, down: F64 = 0.5) {
  point_in(tab, box, across: across, down: down)
  tab.pointer_down()
  tab.pointer_up()
}

// The card is there, though hidden, in "Map only".
fn has_card(tab: BrowserTab, site: Str) -> Bool {
  tab.count(css(".inspector select")) == 1 and tab.count(css("option[value='{site}']")) == 0
}

test "a click on a site's name or price opens its card" {
  set_time_limit(2m)
  tab = open_paused(1280, 780)
  for part in ["name", "price"] {
    for site in Start.island.country().sites {
      click_in(tab, box_of(tab, site.name, part))
      expect has_card(tab, site.name) and tab.has_text(css(".inspector h2"), " {site.name} ")
    }
  }
}

test "a drag from Tarn's name to Southsea's strings the line, and doesn't pan" {
  tab = open_paused(1280, 780)
  norwick = box_of(tab, "Norwick", "name").y
  point_in(tab, box_of(tab, "Tarn", "name"))
  tab.pointer_down()
  point_in(tab, box_of(tab, "Southsea", "name"))
  tab.pointer_up()
  expect net(tab) == "+$8,797" and tab.count(css(".site")) == 20
  expect box_of(tab, "Norwick", "name").y == norwick
}

// Each label that's wholly on the map, as the browser has drawn it, with its site's name.
fn labels_in_sight(tab: BrowserTab) -> List<(Text, BoundingBox)> {
  (map, boxes) = (tab.bounding_box(canvas), tab.bounding_boxes(css(".site")))
  sites = Start.island.country().sites
  List.filled_by(20, j => (sites[j].name, boxes[j])).filter(((_, box)) => is_inside(box, map))
}

test "in any view, a label is its site from one corner to the other, and no further" {
  set_time_limit(5m)
  tab = open_view(each(View.all))
  labels = labels_in_sight(tab)
  expect labels.size > 8
  for (across, down) in [(0.04, 0.1), (0.96, 0.9)] {
    for (site, box) in labels {
      click_in(tab, box, across: across, down: down)
      expect has_card(tab, site)
    }
  }

  // On a laptop, this is where a name would be if it were shown.
  for (site, box) in labels {
    click_in(tab, box, across: 1 + 4 / box.width, down: 0.9)
    expect not has_card(tab, site)
  }
}

test "a line can be dragged from any and let go on any" {
  set_time_limit(5m)
  tab = open_view(each(View.desktop, View.zoomed, View.laptop))
  labels = labels_in_sight(tab)
  for i, (from, start) in labels {
    (to, end) = labels[(i + 7) % labels.size]
    point_in(tab, start, across: 0.96, down: 0.9)
    tab.pointer_down()
    point_in(tab, end, across: 0.04, down: 0.9)
    tab.pointer_up()
    click_in(tab, start)
    expect tab.is_visible("Line to {to}") and has_card(tab, from) and tab.count(css(".site")) == 20
    tab.click("Undo")
  }
}

test "with Cut, no click on any part of any name changes anything" {
  set_time_limit(5m)
  tab = open_view(each(View.desktop, View.zoomed))
  tab.click("Cut")
  for (site, _) in labels_in_sight(tab) {
    name = box_of(tab, site, "name")
    for (across, down) in [(0.04, 0.1), (0.3, 0.1), (0.5, 0.5), (0.96, 0.9)] {
      click_in(tab, name, across: across, down: down)
    }

    expect tab.is_disabled("Undo")
  }
}

// A label hangs most of the way to a site that's as near as one can be, and covers its rim.
test "where a label lies over a disc or another the one that's on top is pressed" {
  tab = open_paused(1280, 780)
  tab.click("Bare land")
  for at in [vec2(40, 49.2), vec2(40, 40), vec2(49.2, 40)] {
    tab.click("Town")
    click_at(tab, at)
    tab.type("Peak demand", "80")
  }

  (first, second) = (box_of(tab, "Birkdale", "name"), box_of(tab, "Colne", "price"))
  expect first.overlaps(second)
  click_in(tab, second, across: 0.1)
  expect has_card(tab, "Colne")

  rim = vec2(40, 47)
  click_at(tab, rim)
  expect has_card(tab, "Birkdale")
  tab.click("Cut")
  click_at(tab, rim)
  expect tab.count(css(".site")) == 3
}

test "with Cut, a tap on the short line to Little Holm takes the line, and one on the town demolishes" {
  set_time_limit(2m)
  is_phone = each(true, false)
  tab = if is_phone { open_paused(390, 800, has_touch: true) } else { open_paused(1280, 780) }
  middle = (place_of("Holm Diesel") + place_of("Little Holm")) / 2
  tab.click("Cut")
  if is_phone { tap_at(tab, middle) } else { click_at(tab, middle) }
  expect tab.count(css(".site")) == 20 and net(tab) == "−$379"

  tab.click("Undo")
  if is_phone {
    tap_at(tab, place_of("Little Holm"))
  } else {
    click_at(tab, place_of("Little Holm"))
  }

  expect tab.count(css(".site")) == 19 and tab.count(css("[aria-label^='Little Holm,']")) == 0
}

test "on the smallest maps, a tap with Cut on Tarn's line to West Gap takes a strand" {
  (width, height) = each((320, 568), (844, 390))
  tab = open_paused(width, height, has_touch: true)
  tab.click("Cut")
  tap_at(tab, (place_of("Tarn") + place_of("West Gap")) / 2)
  expect tab.count(css(".site")) == 20 and net(tab) == "+$1,697"
  open_card(tab, "Tarn")
  tab.click("Line to West Gap")
  expect tab.has_text(css(".doing"), " 20 units")
}

// The line shows for only 19 pixels between its two discs.
test "a press with Cut is where it lands, though it slips onto a disc before it lifts" {
  tab = open_paused(390, 800, has_touch: true)
  tab.click("Cut")
  (town, station) = (place_of("Little Holm"), place_of("Holm Diesel"))
  (landing, lifting) = (town.mix(station, 0.28), town.mix(station, 0.2))
  if each(true, false) { drag_finger(tab, landing, lifting) } else { drag(tab, landing, lifting) }
  expect tab.count(css(".site")) == 20 and net(tab) == "−$379"
}
