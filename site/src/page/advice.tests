// The line of advice under the map, and the sites that it names.
import test_tabs { css }
import ../land/maps { Start }
import ./steps { canvas, fit_window, is_inside, open_page, windows }

with test_tabs

test "in any window, any advice is whole, and leaves every label of a starting map in sight" {
  set_time_limit(2m)
  (width, height) = each(windows[..] + [(810, 600)])
  tab = open_page()
  fit_window(tab, width, height)
  map = tab.bounding_box(canvas)
  for start in [Start.island, Start.two_towns, Start.unwired] {
    tab.click(start.label)
    for tool in ["Cut", "Nuclear station", "Aim at the map", "String copper"] {
      tab.press_in(tool, if tool == "Aim at the map" { "shift" } else { "enter" })
      (advice, now) = (tab.bounding_box(css(".advice")), tab.bounding_box(canvas))
      expect tab.bounding_boxes(css(".site"))
        .all(label => not label.overlaps(advice) and is_inside(label, now))

      // Nor does the map jump as the advice changes.
      expect is_inside(advice, tab.bounding_box(css(".map"))) and now.height == map.height
    }
  }
}

test "on a small laptop and a phone, the two sites that the advice names have their names" {
  tab = open_page()
  for (width, height) in [(1024, 600), (390, 800)] {
    fit_window(tab, width, height)
    expect tab.has_text(css(".advice"), "Drag from Tarn to Southsea")
    expect tab.texts(css(".name")) == ["Tarn", "Southsea"]
  }
}

test "in any window, every site that the advice names is named on the map, and no more on a small one" {
  set_time_limit(2m)
  (width, height) = each(windows)
  tab = open_page()
  fit_window(tab, width, height)
  everyone = Start.island.country().sites.map(site => site.name)
  for step in ["String copper", "Cut", "String copper", "Two towns", "Undo"] {
    tab.click(step)
    advised = everyone.filter(name => tab.has_text(css(".advice"), name))
    expect advised.size == if step is "Cut" | "Two towns" { 0 } else { 2 }
    if width == 1280 and height == 780 {
      expect advised.all(name => tab.texts(css(".name")).has(name))
    } else {
      expect tab.texts(css(".name")) == advised
    }
  }
}
