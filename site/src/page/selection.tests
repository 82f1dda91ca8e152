import shading { vec2 }
import test_tabs { BoundingBox, BrowserTab, css, wait }
import ../land/maps { Start }
import ./steps {
  canvas, click_at, drag, is_inside, open_paused, pixel_of, place_of, switch_to, tap_at, open_card,
  windows,
}

with test_tabs

const panel = css("aside")

// The part of the window that isn't under the bar, which on a phone stays over the panel.
fn open_part(tab: BrowserTab, width: Int, height: Int) -> BoundingBox {
  bar = tab.bounding_box(css("main > header"))
  top = if bar.width == F64(width) { bar.height } else { 0.0 }
  BoundingBox { x: 0, y: top, width: F64(width), height: F64(height) - top }
}

// The card's title and sentences, as far as they're wholly in sight.
fn in_sight(tab: BrowserTab, width: Int, height: Int) -> List<Text> {
  [".inspector h2", ".doing", ".why"]
    .filter(part => is_inside(tab.bounding_box(css(part)), open_part(tab, width, height)))
    .flat_map(part => tab.texts(css(part)))
}

const kingsmouth: List<Text> = [
  "$60 Kingsmouth Town",
  "It wants 52 units, and lacks none.",
  "One more unit would come from Saltmarsh, for $60. No cheaper one is both spare and able to get here.",
]

test "a card comes into sight in a panel that's been scrolled, each time that it's chosen" {
  set_time_limit(2m)
  (width, height) = each((1024, 600), (1280, 780))
  tab = open_paused(width, height)
  drag(tab, place_of("Tarn"), place_of("Southsea"))
  for _ in 0..2 {
    tab.scroll_by(panel, 0, 3000)
    click_at(tab, place_of("Kingsmouth"))
    expect in_sight(tab, width, height) == kingsmouth
  }

  for _ in 0..2 {
    tab.scroll_by(panel, 0, 3000)
    click_at(tab, (place_of("West Gap") + place_of("East Gap")) / 2)
    expect in_sight(tab, width, height) == [
      "West Gap – East Gap",
      "It carries 30 of 30 units toward East Gap.",
      "It's full. It buys at $10 and sells at $60, and so earns $1,500 an hour.",
    ]
  }

  tab.scroll_by(panel, 0, 3000)
  switch_to(tab, "Map only")
  click_at(tab, place_of("Kingsmouth"))
  tab.press("escape")
  expect in_sight(tab, width, height) == kingsmouth and tab.is_focused("Map only")
}

test "on a phone, Kingsmouth's card comes into sight, and Kingsmouth stays there" {
  tab = open_paused(390, 800, has_touch: true)
  tap_at(tab, place_of("Kingsmouth"))
  expect in_sight(tab, 390, 800) == kingsmouth

  (map, (x, y)) = (tab.bounding_box(canvas), pixel_of(tab, place_of("Kingsmouth")))
  disc = BoundingBox { x: map.x + x - 12, y: map.y + y - 12, width: 24, height: 24 }
  expect is_inside(disc, open_part(tab, 390, 800))
}

type Way = click | label_key | line_button | building | map_only

fn choose_by(tab: BrowserTab, way: Way) {
  match way {
    :click => click_at(tab, place_of("Sunfield"))
    :label_key => open_card(tab, "Sunfield")
    :line_button => tab.click("Line to Kingsmouth")
    :building => {
      tab.press_in("Pylon", "enter")
      click_at(tab, vec2(70, 76))
    }
    :map_only => {
      switch_to(tab, "Map only")
      click_at(tab, place_of("Sunfield"))
      switch_to(tab, "Show everything")
    }
  }
}

fn scroll(tab: BrowserTab, pixels: F64) { tab.scroll_by(css("aside > :last-child"), 0, pixels) }

test "in any window, from either end of its scroll, a card comes into sight however it's chosen" {
  set_time_limit(5m)
  (width, height) = each(windows)
  tab = open_paused(width, height)
  drag(tab, place_of("Tarn"), place_of("Southsea"))
  for way in Way.all {
    for end in [-3000.0, 3000.0] {
      open_card(tab, "Sunfield")
      scroll(tab, end)
      choose_by(tab, way)
      expect in_sight(tab, width, height).size == 3
      if way == :building { tab.press("control+z") }
    }
  }
}

test "with a card open, the clock, the sliders and a visit to the map alone don't scroll to it" {
  set_time_limit(2m)
  (width, height) = each((1024, 600), (390, 800))
  tab = open_paused(width, height)
  drag(tab, place_of("Tarn"), place_of("Southsea"))
  open_card(tab, "Saltmarsh")
  tab.click("Fast")
  scroll(tab, 3000)
  wait(5s)
  expect in_sight(tab, width, height).is_empty()

  // The title is just out of sight, and the slider is in it.
  open_card(tab, "Saltmarsh")
  tab.scroll_by(css(".why"), 0, tab.bounding_box(css(".doing")).y - open_part(tab, width, height).y)
  title = tab.bounding_box(css(".inspector h2"))
  tab.type("Capacity", "60")
  wait(2s)
  expect tab.bounding_box(css(".inspector h2")).y == title.y
    and in_sight(tab, width, height).size < 3
  if width == 1024 {
    switch_to(tab, "Map only")
    switch_to(tab, "Show everything")
    expect tab.bounding_box(css(".inspector h2")).y == title.y
  }
}

// A browser follows a tap with a click, on whatever is under the finger by then.
test "on a phone, a tap that scrolls to a card presses nothing that comes under the finger" {
  set_time_limit(5m)
  (width, height) = each((390, 800), (320, 568))
  tab = open_paused(width, height, has_touch: true)
  for site in Start.island.country().sites {
    tab.scroll_by(css("main > header"), 0, -3000)
    tap_at(tab, site.at)
    wait(100ms)
    expect tab.has_text(css(".inspector h2"), site.name) and in_sight(tab, width, height).size == 3
    expect tab.texts(css("[aria-pressed='true']:not(:has(svg))")) == ["Changing"]
    expect ["String copper", "Pause"].all(button => tab.attribute(button, "aria-pressed") == "true")
    expect tab.texts(css(".time")) == ["Day 1, 16:00"] and tab.is_disabled("Undo")
    expect tab.count(css(":focus")) == 0
  }
}
