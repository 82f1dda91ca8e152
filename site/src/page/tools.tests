import shading { vec2 }
import test_tabs { css }
import ../land/by_name
import ../land/island
import ../land/weather { Wind }
import ./steps {
  amounts, click_at, demolish, drag, go_to_tomorrow, hold_line, island_with, label, open_page,
  place_of, takings,
}
import ./words { dollars }

with test_tabs

test "new copper raises the west's price, and can be undone and redone" {
  tab = open_page()
  drag(tab, place_of("Tarn"), place_of("Southsea"))

  // The wind farms' two lines fill up too, so the west turns to its nuclear station.
  expect tab.texts(css(".full")) == ["Full · 40", "Full · 40", "Full · 30", "Full · 10"]
  expect label(tab, "Tarn") == "$10 Tarn"
  drag(tab, place_of("East Gap"), place_of("West Gap"))
  expect tab.texts(css(".full")) == ["Full · 40", "Full · 40", "Full · 40", "Full · 10"]

  tab.click("Undo")
  tab.press("control+z")
  expect tab.texts(css(".full")) == ["Full · 30"] and tab.is_disabled("Undo")
  tab.click("Redo")
  expect tab.count(css(".full")) == 4
}

test "a line is quoted while it's dragged, and the quote comes true" {
  tab = open_page()
  expect tab.has_text(css(".advice"), "Drag from Tarn to Southsea")
  hold_line(tab, place_of("Tarn"), place_of("Southsea"))
  quotes = tab.texts(css(".quote"))
  tab.pointer_up()
  totals = tab.texts(css("dd"))
  expect quotes == ["Saves {totals[0]} today, for $3,008"] and totals[1] == "$3,008"
  expect tab.count(css(".quote")) == 0 and not tab.has_text(css(".advice"), "Tarn")
}

test "a quote is for the clock's day and wind, on top of the copper that's there, and comes true" {
  set_time_limit(2m)
  tab = open_page()
  drag(tab, place_of("West Gap"), place_of("East Gap"))
  before = island_with("West Gap", "East Gap")
  var after = copy before, seen = Set<Int>()
  by_name.string(edit after, "Tarn", "Southsea")
  for day in 0..2 {
    for wind in Wind.all {
      tab.click(wind.label)
      worth = takings(before, day, wind).spent - takings(after, day, wind).spent
      saved = amounts(tab, "dd")[0]
      hold_line(tab, place_of("Tarn"), place_of("Southsea"))
      expect tab.texts(css(".quote")) == ["Saves {dollars(worth)} today, for $3,008"]
      tab.pointer_up()
      expect amounts(tab, "dd")[0] == saved + worth
      tab.click("Undo")
      seen.add(worth)
    }

    go_to_tomorrow(tab)
  }

  // The wrong day or the wrong wind would have shown.
  expect seen.size == 6
}

test "a line that can take no more strands says so in place of a quote, and isn't a step to undo" {
  tab = open_page()
  drag(tab, place_of("Saltmarsh"), place_of("Kingsmouth"))
  hold_line(tab, place_of("Kingsmouth"), place_of("Saltmarsh"))
  expect tab.texts(css(".quote")) == ["That line has all the strands that its pylons can hold."]
  tab.pointer_up()
  tab.click("Undo")
  expect tab.is_disabled("Undo")
}

test "a line that ends on open ground gets a pylon, at the same price" {
  tab = open_page()
  drag(tab, place_of("Southsea"), vec2(70, 76))
  expect label(tab, "Fox Hill") == "$60 Fox Hill"
}

test "a line can be dropped by Escape, or by dragging it home" {
  tab = open_page()
  hold_line(tab, place_of("Tarn"), place_of("Southsea"))
  tab.press("escape")
  tab.pointer_up()
  drag(tab, place_of("Tarn"), place_of("Tarn") + vec2(5, 0))
  expect tab.is_disabled("Undo")
}

test "a new town is dark until it's joined up" {
  tab = open_page()
  tab.click("Town")
  click_at(tab, vec2(70, 88))
  expect tab.is_visible("Only wind farms and pylons can stand in the sea.")
  click_at(tab, vec2(26, 82))
  expect label(tab, "Ashby") == "$300 Ashby" and tab.texts(css(".labels .short")) == ["15 unmet"]

  drag(tab, vec2(26, 82), place_of("Sealsand"))
  expect tab.texts(css(".labels .short")) == ["5 unmet"]
}

test "the scissors take off a strand, or demolish a site" {
  tab = open_page()
  tab.click("Cut")
  click_at(tab, vec2(82, 45.5))
  expect tab.texts(css(".full")) == ["Full · 20"]
  click_at(tab, place_of("Saltmarsh"))
  expect label(tab, "Saltmarsh") is none and label(tab, "Kingsmouth") == "$300 Kingsmouth"
}

test "dragging open ground pans the map, and changes nothing" {
  tab = open_page()
  before = tab.bounding_box(css(".full"))
  drag(tab, vec2(70, 88), vec2(50, 88))
  expect tab.bounding_box(css(".full")).x < before.x - 100 and tab.is_disabled("Undo")
}

test "a line that's let go over the side panel isn't strung to a site that's hidden behind it" {
  tab = open_page()
  pan = vec2(60, 0)
  drag(tab, vec2(70, 88), vec2(70, 88) + pan)
  drag(tab, place_of("Tarn") + pan, place_of("Kingsmouth") + pan)
  expect tab.is_disabled("Undo")
}

test "a line is strung if it's let go inside any edge of the map, and dropped if it's outside" {
  outward = each(vec2(1, 0), vec2(-1, 0), vec2(0, 1), vec2(0, -1))
  tab = open_page()
  pan = outward * 25
  drag(tab, vec2(70, 88), vec2(70, 88) + pan)

  edge = island.size / 2 * (outward + 1)
  drag(tab, place_of("West Gap") + pan, edge + outward * 4)
  expect tab.is_disabled("Undo")
  drag(tab, place_of("West Gap") + pan, edge - outward * 4)
  expect tab.is_enabled("Undo")
}

test "after a demolition, a quote is for just what the line wins back" {
  tab = open_page()
  demolish(tab, "West Gap")
  hold_line(tab, place_of("Tarn"), place_of("East Gap"))
  expect tab.texts(css(".quote")) == ["Saves {dollars(84_375 - 50_780)} today, for $3,711"]
}
