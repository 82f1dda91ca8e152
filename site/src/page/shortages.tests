// Unmet demand is always shown. These look for it on the page, mostly in the towns' tags.
import shading { Vec2, vec2 }
import test_tabs { BrowserTab, css, wait }
import ../land/maps { Start }
import ./steps {
  canvas, click_at, demolish, drag, fit_window, is_inside, open_page, pixel_of, place_of, slide,
  windows,
}

with test_tabs

test "the evening's shortage is shown at the towns that have it, and in all" {
  tab = open_page()
  wait(15s)

  // The east wants 118 units. It has 60 of fuel, 25 of wind and 30 from the west.
  expect tab.is_visible("Blackout: 3 of 178 units unmet")
  expect tab.texts(css(".labels .short")) == ["2 unmet", "1 unmet"]
}

test "a shortage of one unit shows in the bar, at its town, on its card and in the chart" {
  tab = open_page()
  tab.type("Time of day", "1110")
  expect tab.is_visible("Day 1, 18:30")
  expect tab.texts(css(".supply.short")) == ["Blackout: 1 of 175 units unmet"]
  expect tab.texts(css(".labels .short")) == ["1 unmet"]
  expect tab.bounding_box(css(".hour:nth-child(19) .part-unmet")).height >= 3
  click_at(tab, place_of("Kingsmouth"))
  expect tab.texts(css(".doing")) == ["It wants 68 units, and goes without 1."]

  // One more unit of gas ends it for now, and it takes three to last until seven.
  click_at(tab, place_of("Saltmarsh"))
  tab.type("Capacity", "46")
  expect tab.texts(css(".supply")) == ["All 175 units met"] and tab.count(css(".short")) == 0
  expect tab.count(css(".hour:nth-child(19) .part-unmet")) == 1
  tab.type("Capacity", "48")
  expect tab.count(css(".hour:nth-child(19) .part-unmet")) == 0
}

// The towns have no lines, so at 16:00 each lacks all of the 15 units that it wants.
fn open_dark_towns(places: [Vec2]) -> BrowserTab {
  tab = open_page()
  tab.type("Time of day", "960")
  tab.click("Bare land")
  for at in places {
    tab.click("Town")
    click_at(tab, at)
  }

  tab
}

test "in any window, each town that goes short has its whole tag on the map, even on the coast" {
  set_time_limit(2m)
  places = [vec2(8.5, 65), vec2(50, 7.5), vec2(113, 58), vec2(150, 81)]
  tab = open_dark_towns(places)
  for (width, height) in windows {
    fit_window(tab, width, height)
    expect tab.texts(css(".labels .short")) == List<Text>.filled(4, "15 unmet")
    map = tab.bounding_box(canvas)
    for i, tag in tab.bounding_boxes(css(".labels .short")) {
      (x, y) = pixel_of(tab, places[i])
      expect is_inside(tag, map) and tag.height > 12
      expect tag.x < map.x + x < tag.x + tag.width and 0 < map.y + y - tag.y < 50
    }
  }
}

test "on a phone, a tag doesn't hide its neighbor's number" {
  tab = open_dark_towns([vec2(49.5, 50), vec2(40, 50)])
  fit_window(tab, 320, 568)

  tags = tab.bounding_boxes(css(".labels .short"))
  expect tags.size == 2 and not tags[0].overlaps(tags[1])
}

test "on a phone, two towns on the coast both show their numbers" {
  tab = open_dark_towns([vec2(8.5, 65), vec2(17.6, 65)])
  fit_window(tab, 320, 568)
  tags = tab.bounding_boxes(css(".labels .short"))
  expect tags.size == 2 and not tags[0].overlaps(tags[1])
}

test "in any window, each of the island's seven towns has a tag that holds its words" {
  set_time_limit(2m)
  tab = open_page()
  tab.click("No lines yet")
  for (width, height) in windows {
    fit_window(tab, width, height)
    tags = tab.bounding_boxes(css(".labels .short"))
    expect tags.size == 7 and tags.all(tag => tags.count(other => other.overlaps(tag)) == 1)
    expect not tab.overflows_horizontally(css(".labels .short"))
  }
}

fn covers_a_price(tab: BrowserTab) -> Bool {
  prices = tab.bounding_boxes(css(".labels .price"))
  tab.bounding_boxes(css(".labels .short")).any(tag => prices.any(price => price.overlaps(tag)))
}

test "Little Holm's tag keeps off Holm Diesel's price" {
  tab = open_page()
  tab.type("Time of day", "960")
  demolish(tab, "Saltmarsh")
  expect tab.count(css(".labels .short")) == 4 and not covers_a_price(tab)
}

// A town's size moves both its tag and its label.
test "with all seven towns short, at any size, each tag is by its town and covers no price" {
  set_time_limit(2m)
  tab = open_page()
  tab.click("No lines yet")
  towns =
    Start.island.country().sites.filter(site => site.kind == :town).sorted_by(town => town.at.x)
  for size in [none, some(2), some(30), some(80)] {
    if size is some(units) {
      for town in towns { slide(tab, town.name, "Peak demand", units) }
    }

    (map, tags) = (tab.bounding_box(canvas), tab.bounding_boxes(css(".labels .short")))
    expect tags.size == 7 and not covers_a_price(tab)
    for i, tag in tags {
      (x, y) = pixel_of(tab, towns[i].at)
      expect tag.x < map.x + x < tag.x + tag.width and 0 < map.y + y - tag.y < 60
    }
  }
}

test "a town that's panned out of sight takes its tag along, and the bar still counts it" {
  tab = open_dark_towns([vec2(20, 69), vec2(113, 58)])
  drag(tab, vec2(70, 88), vec2(40, 88))
  expect tab.bounding_box(css(".labels .short")).x > 400
  expect tab.texts(css(".supply")) == ["Blackout: 30 of 30 units unmet"]
}
