import shading { saturate, vec2 }
import test_tabs { BoundingBox, BrowserTab, css }
import ../land/maps { Start }
import ../land/weather { Weather, Wind }
import ./label_sizes { labels_to_avoid }
import ./steps { View, canvas, drag, is_inside, island_with, open_view, pixel_of, place_of }

// Whether each "Full" tag is clear of the others and of the labels.
fn are_readable(tab: BrowserTab) -> Bool {
  all = tab.bounding_boxes(css(".full, .site"))
  all[..all.size - 20].all(tag => all.count(other => other.overlaps(tag)) == 1)
}

// From the middle of a tag to the line between two sites.
fn pixels_to(tab: BrowserTab, tag: BoundingBox, from: Str, to: Str) -> F32 {
  map = tab.bounding_box(canvas)
  middle = vec2(F32(tag.x + tag.width / 2 - map.x), F32(tag.y + tag.height / 2 - map.y))
  (start, end) = (pixel_of(tab, place_of(from)), pixel_of(tab, place_of(to)))
  (a, b) = (vec2(F32(start.0), F32(start.1)), vec2(F32(end.0), F32(end.1)))
  (middle - a.mix(b, saturate((middle - a).dot(b - a) / (b - a).length_squared()))).length()
}

test "a full line that crosses the main one leaves both tags readable, each by its own line"
    with test_tabs {
  set_time_limit(2m)
  tab = open_view(each(View.desktop, View.projector))
  for (from, to) in [("Loch Dam", "Southsea"), ("Crow Cross", "Kingsmouth")] {
    drag(tab, place_of(from), place_of(to))
    expect tab.texts(css(".full")) == ["Full · 40", "Full · 40", "Full · 30", "Full · 10"]
    expect are_readable(tab)

    [_, _, main, new] = tab.bounding_boxes(css(".full")) else panic("there are four tags")
    expect pixels_to(tab, main, "West Gap", "East Gap") < min(pixels_to(tab, main, from, to), 40)
    expect pixels_to(tab, new, from, to) < min(pixels_to(tab, new, "West Gap", "East Gap"), 40)
    tab.press("control+z")
  }
}

// The map's size at 1280×780, in "Map only" at 1024×600, and at 1280×780 with a touch screen.
const rooms = [(914.0, 569.0), (1024.0, 600.0), (902.0, 557.0)]

fn overlap(a: Rect, b: Rect) -> Bool {
  max(a.x, b.x) < min(a.x + a.width, b.x + b.width)
    and max(a.y, b.y) < min(a.y + a.height, b.y + b.height)
}

test "after any one new strand on the island, no Full tag covers another or a label" {
  set_time_limit(3m)
  weather = Weather.new(each(16.0, 19.0, 3.0, 12.0), wind: each(Wind.all))
  sites = Start.island.country().sites
  var unreadable = List<Text>()
  for later in 0..sites.size {
    for earlier in 0..later {
      country = island_with(sites[earlier].name, sites[later].name)
      full = country.market(weather).bottlenecks().map(k => country.wires[k])
      for (map_width, map_height) in rooms {
        camera = Camera(map_width, map_height).unpanned()
        labels = labels_to_avoid(sites, camera)
        spots = place(country, full, camera, labels)
        for i, spot in spots {
          (x, y) = spot.middle()
          expect miles_outside(country, full[i], camera.to_map(x, y)) * camera.pixels_per_mile()
            < 50
        }

        all = spots + labels
        if spots.any(spot => all.count(other => overlap(spot, other)) > 1) {
          unreadable.push("{sites[earlier].name} to {sites[later].name}")
        }
      }
    }
  }

  expect unreadable == []
}

test "those sizes are the page's, and it draws each tag within the room that it's given"
    with test_tabs {
  (view, size) = each((View.desktop, rooms[0]), (View.projector, rooms[1]))
  tab = open_view(view)
  map = tab.bounding_box(canvas)
  expect (map.width.round(), map.height.round()) == size

  drag(tab, place_of("Sealsand"), place_of("Eastleigh"))
  country = island_with("Sealsand", "Eastleigh")
  full = country.market(Weather.new(16)).bottlenecks().map(k => country.wires[k])
  camera = Camera(map.width, map.height)
  spots = place(country, full, camera.unpanned(), labels_to_avoid(country.sites, camera.unpanned()))
  (left, top) = (map.x + camera.placement.x, map.y + camera.placement.y)
  drawn = tab.bounding_boxes(css(".full"))
  expect drawn.size == spots.size
  for i, spot in spots {
    // Rounding may move it by a pixel.
    room = BoundingBox {
      x: left + F64(spot.x) - 1,
      y: top + F64(spot.y) - 1,
      width: F64(spot.width) + 2,
      height: F64(spot.height) + 2,
    }

    expect is_inside(drawn[i], room)
  }
}
