import shading { Vec2, saturate, vec2 }
import test_tabs { BoundingBox, BrowserTab, css }
import ./steps { canvas, drag, open_paused, pixel_of, place_of, switch_to }

with test_tabs

fn open_island(is_projector: Bool) -> BrowserTab {
  if not is_projector { return open_paused(1280, 780) }
  tab = open_paused(1024, 600)
  switch_to(tab, "Map only")
  tab
}

// Whether each "Full" tag is clear of the others and of the labels.
fn are_readable(tab: BrowserTab) -> Bool {
  all = tab.bounding_boxes(css(".full, .site"))
  all[..all.size - 20].all(tag => all.count(other => other.overlaps(tag)) == 1)
}

// From the middle of a tag to the line between two sites.
fn pixels_to(tab: BrowserTab, tag: BoundingBox, from: Str, to: Str) -> F32 {
  map = tab.bounding_box(canvas)
  middle = vec2(F32(tag.x + tag.width / 2 - map.x), F32(tag.y + tag.height / 2 - map.y))
  (start, end) = (pixel_of(tab, place_of(from)), pixel_of(tab, place_of(to)))
  (a, b) = (vec2(F32(start.0), F32(start.1)), vec2(F32(end.0), F32(end.1)))
  (middle - a.mix(b, saturate((middle - a).dot(b - a) / (b - a).length_squared()))).length()
}

test "a full line that crosses the main one leaves both tags readable, each by its own line" {
  set_time_limit(2m)
  tab = open_island(each(false, true))
  for (from, to) in [("Loch Dam", "Southsea"), ("Crow Cross", "Kingsmouth")] {
    drag(tab, place_of(from), place_of(to))
    expect tab.texts(css(".full")) == ["Full · 40", "Full · 40", "Full · 30", "Full · 10"]
    expect are_readable(tab)

    [_, _, main, new] = tab.bounding_boxes(css(".full")) else panic("there are four tags")
    expect pixels_to(tab, main, "West Gap", "East Gap") < min(pixels_to(tab, main, from, to), 40)
    expect pixels_to(tab, new, from, to) < min(pixels_to(tab, new, "West Gap", "East Gap"), 40)
    tab.press("control+z")
  }
}
