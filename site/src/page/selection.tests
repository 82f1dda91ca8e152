import test_tabs { BoundingBox, BrowserTab, css, wait }
import ./steps {
  canvas, click_at, drag, is_inside, open_paused, pixel_of, place_of, switch_to, tap_at,
}

with test_tabs

const panel = css("aside")

// The part of the window that isn't under the bar, which on a phone stays over the panel.
fn open_part(tab: BrowserTab, width: Int, height: Int) -> BoundingBox {
  bar = tab.bounding_box(css("main > header"))
  top = if bar.width == F64(width) { bar.height } else { 0.0 }
  BoundingBox { x: 0, y: top, width: F64(width), height: F64(height) - top }
}

// The card's title and sentences, as far as they're wholly in sight.
fn in_sight(tab: BrowserTab, width: Int, height: Int) -> List<Text> {
  [".inspector h2", ".doing", ".why"]
    .filter(part => is_inside(tab.bounding_box(css(part)), open_part(tab, width, height)))
    .flat_map(part => tab.texts(css(part)))
}

const kingsmouth: List<Text> = [
  "$60 Kingsmouth Town",
  "It wants 52 units, and lacks none.",
  "One more unit would come from Saltmarsh, for $60. No cheaper one is both spare and able to get here.",
]

test "a card comes into sight in a panel that's been scrolled, each time that it's chosen" {
  set_time_limit(2m)
  (width, height) = each((1024, 600), (1280, 780))
  tab = open_paused(width, height)
  drag(tab, place_of("Tarn"), place_of("Southsea"))
  for _ in 0..2 {
    tab.scroll_by(panel, 0, 3000)
    click_at(tab, place_of("Kingsmouth"))
    expect in_sight(tab, width, height) == kingsmouth
  }

  for _ in 0..2 {
    tab.scroll_by(panel, 0, 3000)
    click_at(tab, (place_of("West Gap") + place_of("East Gap")) / 2)
    expect in_sight(tab, width, height) == [
      "West Gap – East Gap",
      "It carries 30 of 30 units toward East Gap.",
      "It's full. It buys at $10 and sells at $60, and so earns $1,500 an hour.",
    ]
  }

  tab.scroll_by(panel, 0, 3000)
  switch_to(tab, "Map only")
  click_at(tab, place_of("Kingsmouth"))
  tab.press("escape")
  expect in_sight(tab, width, height) == kingsmouth and tab.is_focused("Map only")
}

test "on a phone, Kingsmouth's card comes into sight, and Kingsmouth stays there" {
  tab = open_paused(390, 800, has_touch: true)
  tap_at(tab, place_of("Kingsmouth"))
  expect in_sight(tab, 390, 800) == kingsmouth

  (map, (x, y)) = (tab.bounding_box(canvas), pixel_of(tab, place_of("Kingsmouth")))
  disc = BoundingBox { x: map.x + x - 12, y: map.y + y - 12, width: 24, height: 24 }
  expect is_inside(disc, open_part(tab, 390, 800))
}
