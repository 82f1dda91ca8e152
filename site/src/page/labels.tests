import shading { Vec2, vec2 }
import test_tabs { BoundingBox, BrowserTab, css, open_blank_tab, wait }
import ../land/maps { Start }
import ./steps {
  canvas, click_at, demolish, drag, fit_window, hold_line, is_inside, open_page, pixel_of, place_of,
  point_at, slide, switch_to, whole_window, windows,
}

with test_tabs

test "the page opens on one full line, with a price at every site" {
  tab = open_page()
  expect tab.is_visible("One full line splits the country: $0 at West Gap, $60 at East Gap.")
  expect tab.texts(css(".labels .price"))
    == List<Text>.filled(10, "$0") + List<Text>.filled(10, "$60")
  expect tab.texts(css(".full")) == ["Full · 30"]
  expect tab.count(css(".labels .short")) == 0
}

test "the evening's shortage is shown at the towns that have it, and in all" {
  tab = open_page()
  wait(15s)

  // The east wants 118 units. It has 60 of fuel, 25 of wind and 30 from the west.
  expect tab.is_visible("Blackout: 3 of 178 units unmet")
  expect tab.texts(css(".labels .short")) == ["2 unmet", "1 unmet"]
}

test "a shortage of one unit shows in the bar, at its town, on its card and in the chart" {
  tab = open_page()
  tab.type("Time of day", "1110")
  expect tab.is_visible("Day 1, 18:30")
  expect tab.texts(css(".supply.short")) == ["Blackout: 1 of 175 units unmet"]
  expect tab.texts(css(".labels .short")) == ["1 unmet"]
  expect tab.bounding_box(css(".hour:nth-child(19) .part-unmet")).height >= 3
  click_at(tab, place_of("Kingsmouth"))
  expect tab.texts(css(".doing")) == ["It wants 68 units, and goes without 1."]

  // One more unit of gas ends it for now, and it takes three to last until seven.
  click_at(tab, place_of("Saltmarsh"))
  tab.type("Capacity", "46")
  expect tab.texts(css(".supply")) == ["All 175 units met"] and tab.count(css(".short")) == 0
  expect tab.count(css(".hour:nth-child(19) .part-unmet")) == 1
  tab.type("Capacity", "48")
  expect tab.count(css(".hour:nth-child(19) .part-unmet")) == 0
}

// The towns have no lines, so at 16:00 each lacks all of the 15 units that it wants.
fn open_dark_towns(places: [Vec2]) -> BrowserTab {
  tab = open_page()
  tab.type("Time of day", "960")
  tab.click("Bare land")
  for at in places {
    tab.click("Town")
    click_at(tab, at)
  }

  tab
}

test "in any window, each town that goes short has its whole tag on the map, even on the coast" {
  set_time_limit(2m)
  places = [vec2(8.5, 65), vec2(50, 7.5), vec2(113, 58), vec2(150, 81)]
  tab = open_dark_towns(places)
  for (width, height) in windows {
    fit_window(tab, width, height)
    expect tab.texts(css(".labels .short")) == List<Text>.filled(4, "15 unmet")
    map = tab.bounding_box(canvas)
    for i, tag in tab.bounding_boxes(css(".labels .short")) {
      (x, y) = pixel_of(tab, places[i])
      expect is_inside(tag, map) and tag.height > 12
      expect tag.x < map.x + x < tag.x + tag.width and 0 < map.y + y - tag.y < 50
    }
  }
}

test "on a phone, a tag doesn't hide its neighbor's number" {
  tab = open_dark_towns([vec2(49.5, 50), vec2(40, 50)])
  fit_window(tab, 320, 568)

  tags = tab.bounding_boxes(css(".labels .short"))
  expect tags.size == 2 and not tags[0].overlaps(tags[1])
}

test "on a phone, two towns on the coast both show their numbers" {
  tab = open_dark_towns([vec2(8.5, 65), vec2(17.6, 65)])
  fit_window(tab, 320, 568)
  tags = tab.bounding_boxes(css(".labels .short"))
  expect tags.size == 2 and not tags[0].overlaps(tags[1])
}

test "in any window, each of the island's seven towns has a tag that holds its words" {
  set_time_limit(2m)
  tab = open_page()
  tab.click("No lines yet")
  for (width, height) in windows {
    fit_window(tab, width, height)
    tags = tab.bounding_boxes(css(".labels .short"))
    expect tags.size == 7 and tags.all(tag => tags.count(other => other.overlaps(tag)) == 1)
    expect not tab.overflows_horizontally(css(".labels .short"))
  }
}

fn covers_a_price(tab: BrowserTab) -> Bool {
  prices = tab.bounding_boxes(css(".labels .price"))
  tab.bounding_boxes(css(".labels .short")).any(tag => prices.any(price => price.overlaps(tag)))
}

test "Little Holm's tag keeps off Holm Diesel's price" {
  tab = open_page()
  tab.type("Time of day", "960")
  demolish(tab, "Saltmarsh")
  expect tab.count(css(".labels .short")) == 4 and not covers_a_price(tab)
}

// A town's size moves both its tag and its label.
test "with all seven towns short, at any size, each tag is by its town and covers no price" {
  set_time_limit(2m)
  tab = open_page()
  tab.click("No lines yet")
  towns =
    Start.island.country().sites.filter(site => site.kind == :town).sorted_by(town => town.at.x)
  for size in [none, some(2), some(30), some(80)] {
    if size is some(units) {
      for town in towns { slide(tab, town.name, "Peak demand", units) }
    }

    (map, tags) = (tab.bounding_box(canvas), tab.bounding_boxes(css(".labels .short")))
    expect tags.size == 7 and not covers_a_price(tab)
    for i, tag in tags {
      (x, y) = pixel_of(tab, towns[i].at)
      expect tag.x < map.x + x < tag.x + tag.width and 0 < map.y + y - tag.y < 60
    }
  }
}

test "with a strand from Tarn to Southsea, nothing covers a Full tag, a + or a −, all day" {
  set_time_limit(2m)
  tab = open_page()
  tab.click(each("Changing", "Calm", "Gale"))
  drag(tab, place_of("Tarn"), place_of("Southsea"))
  if each(false, true) {
    fit_window(tab, 1024, 600)
    switch_to(tab, "Map only")
  }

  tab.set_frame_rate(4)
  tab.click("Fast")
  for _ in 0..24 {
    (marks, all) = (
      tab.bounding_boxes(css(".full, .outcome")),
      tab.bounding_boxes(css(".pin > *, .labels .short")),
    )
    expect marks.size > 7 and marks.all(mark => all.count(other => other.overlaps(mark)) == 1)
    wait(1250ms)
  }
}

test "a town that's panned out of sight takes its tag along, and the bar still counts it" {
  tab = open_dark_towns([vec2(20, 69), vec2(113, 58)])
  drag(tab, vec2(70, 88), vec2(40, 88))
  expect tab.bounding_box(css(".labels .short")).x > 400
  expect tab.texts(css(".supply")) == ["Blackout: 30 of 30 units unmet"]
}

test "in any window, the bar's blackout stays in sight as the page is scrolled" {
  set_time_limit(2m)
  tab = open_page()
  tab.type("Time of day", "1110")
  for (width, height) in windows {
    fit_window(tab, width, height)
    window = whole_window(width, height)
    for distance in [-3000.0, 3000.0] {
      tab.scroll_by(css("footer"), 0, distance)
      wait(200ms)
      expect is_inside(tab.bounding_box(css(".supply.short")), window)
    }
  }
}

test "a label hangs just under its site" {
  tab = open_page()
  (map, tag) = (tab.bounding_box(canvas), tab.bounding_box(css(".site", showing: "Southsea")))
  (x, y) = pixel_of(tab, place_of("Southsea"))
  expect (tag.x + tag.width / 2 - map.x - x).abs() < 2 and 15 < tag.y - map.y - y < 30
}

test "the quote for a line to the east coast is wholly on the map" {
  tab = open_page()
  hold_line(tab, place_of("Tarn"), place_of("Dogger Shoal"))
  expect is_inside(tab.bounding_box(css(".quote")), tab.bounding_box(canvas))
}

test "in any window, a quote or a refusal is whole, wherever its line ends" {
  set_time_limit(2m)
  (width, height) = each(windows)
  tab = open_page()
  for _ in 0..2 { drag(tab, place_of("Gale Head"), place_of("Norwick")) }
  fit_window(tab, width, height)

  // The furthest sites each way, and the line that now has six strands.
  hold_line(tab, place_of("Norwick"), place_of("Tarn"))
  for end in ["Westhaven", "Skua Moor", "Dogger Shoal", "Little Holm", "Gale Head"] {
    point_at(tab, place_of(end))
    expect is_inside(tab.bounding_box(css(".quote")), tab.bounding_box(canvas))
    expect not tab.overflows_horizontally(css(".quote"))
  }
}

test "at any width, the headline fits in its bar and the chart's prices in their hours" {
  set_time_limit(2m)
  tab = open_page()
  tab.type("Time of day", "1140")
  tab.click("Calm")
  for width in 330..1100 by 40 {
    fit_window(tab, width, 600)
    expect is_inside(tab.bounding_box(css(".headline")), tab.bounding_box(css("header")))
    expect not tab.overflows_horizontally(css(".chart .price"))
  }
}

test "in any window, the notice that there's no GPU is clear of the labels and the pointer" {
  set_time_limit(2m)
  tab = open_page()
  for (width, height) in windows {
    fit_window(tab, width, height)
    (map, notice) = (tab.bounding_box(canvas), tab.bounding_box(css(".no-gpu")))
    expect not tab.bounding_boxes(css(".pin > *")).any(label => label.overlaps(notice))
    tab.point_at(canvas, map.width / 2, notice.y + notice.height / 2 - map.y)
  }
}

test "on a small laptop, with or without touch, the full line has its tag, clear of the labels" {
  tab = open_page(width: 1024, height: 600, has_touch: each(true, false))
  expect tab.texts(css(".full")) == ["Full · 30"]

  (map, tag) = (tab.bounding_box(canvas), tab.bounding_box(css(".full")))
  (x, y) = pixel_of(tab, (place_of("West Gap") + place_of("East Gap")) / 2)
  expect tag.x < map.x + x < tag.x + tag.width and 0 < map.y + y - tag.y < 30
  expect not tab.bounding_boxes(css(".site")).any(label => label.overlaps(tag))

  fit_window(tab, 390, 800)
  expect tab.texts(css(".full")).is_empty()
}

test "on a small laptop, the advice doesn't cover Little Holm's price" {
  tab = open_page()
  fit_window(tab, 1024, 600)
  price = tab.bounding_box(css(".site[aria-label^='Little Holm,']"))
  expect not tab.bounding_box(css(".advice")).overlaps(price)
}

test "in any window, any advice is whole, and leaves every label of a starting map in sight" {
  set_time_limit(2m)
  (width, height) = each(windows[..] + [(810, 600)])
  tab = open_page()
  fit_window(tab, width, height)
  map = tab.bounding_box(canvas)
  for start in [Start.island, Start.two_towns, Start.unwired] {
    tab.click(start.label)
    for tool in ["Cut", "Nuclear station", "Aim at the map", "String copper"] {
      tab.press_in(tool, if tool == "Aim at the map" { "shift" } else { "enter" })
      (advice, now) = (tab.bounding_box(css(".advice")), tab.bounding_box(canvas))
      expect tab.bounding_boxes(css(".site"))
        .all(label => not label.overlaps(advice) and is_inside(label, now))

      // Nor does the map jump as the advice changes.
      expect is_inside(advice, tab.bounding_box(css(".map"))) and now.height == map.height
    }
  }
}

test "on a small laptop and a phone, the two sites that the advice names have their names" {
  tab = open_page()
  for (width, height) in [(1024, 600), (390, 800)] {
    fit_window(tab, width, height)
    expect tab.has_text(css(".advice"), "Drag from Tarn to Southsea")
    expect tab.texts(css(".name")) == ["Tarn", "Southsea"]
  }
}

test "in any window, every site that the advice names is named on the map, and no more on a small one" {
  set_time_limit(2m)
  (width, height) = each(windows)
  tab = open_page()
  fit_window(tab, width, height)
  everyone = Start.island.country().sites.map(site => site.name)
  for step in ["String copper", "Cut", "String copper", "Two towns", "Undo"] {
    tab.click(step)
    advised = everyone.filter(name => tab.has_text(css(".advice"), name))
    expect advised.size == if step is "Cut" | "Two towns" { 0 } else { 2 }
    if width == 1280 and height == 780 {
      expect advised.all(name => tab.texts(css(".name")).has(name))
    } else {
      expect tab.texts(css(".name")) == advised
    }
  }
}
