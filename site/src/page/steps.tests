// Steps that the page's tests share.
import shading { Vec2, vec2 }
import test_tabs { BoundingBox, BrowserTab, css, open_blank_tab, wait }
import ../land/by_name
import ../land/country { Country }
import ../land/maps { Start }
import ../land/weather { Weather, Wind }
import ../scene/camera { Camera }
import ../scene/tokens

pub const canvas = css("canvas")

// A first visit, with a real layout but no GPU, which is quick, and enough for the page's words.
pub fn open_page(width: Int = 1280, height: Int = 780, has_touch: Bool = false) -> BrowserTab {
  tab = open_blank_tab()
  if has_touch { tab.add_touch_screen() }
  tab.resize(width, height)
  tab.set_frame_rate(10)
  tab.visit("/")
  wait(250ms)

  // Asking for a size is what moves a test to a real browser.
  expect tab.bounding_box(css("html")).width == F64(width)
  tab
}

// The same, paused at 16:00 and scrolled to its top.
pub fn open_paused(width: Int, height: Int, has_touch: Bool = false) -> BrowserTab {
  tab = open_page(width: width, height: height, has_touch: has_touch)
  tab.click("Pause")
  tab.type("Time of day", "960")
  wait(250ms)
  tab.scroll_by(css("footer"), 0, -3000)
  expect tab.bounding_box(css("html")).y == 0
  tab
}

// The ways in which a class may see the paused map. A projector has it in "Map only".
pub type View = desktop | projector | zoomed | laptop

pub fn open_view(view: View) -> BrowserTab {
  tab = if view is :desktop | :zoomed { open_paused(1280, 780) } else { open_paused(1024, 600) }
  if view == :projector { switch_to(tab, "Map only") }
  if view == :zoomed {
    drag(tab, vec2(70, 88), vec2(60, 80))
    tab.scroll_by(canvas, 0, -200)
  }

  tab
}

// A desktop's, a small laptop's, two phones' held upright, two on their sides, and a wide and
// shallow one.
pub const windows = [
  (1280, 780), (1024, 600), (390, 800), (320, 568), (667, 375), (844, 390), (1280, 500),
]

pub fn is_inside(inner: BoundingBox, outer: BoundingBox) -> Bool {
  outer.x <= inner.x <= outer.x + outer.width - inner.width
    and outer.y <= inner.y <= outer.y + outer.height - inner.height
}

pub fn fit_window(tab: BrowserTab, width: Int, height: Int) {
  tab.resize(width, height)
  wait(200ms)
}

pub fn whole_window(width: Int, height: Int) -> BoundingBox {
  BoundingBox { x: 0, y: 0, width: F64(width), height: F64(height) }
}

// The map takes up its new size at the next frame.
pub fn switch_to(tab: BrowserTab, button: Str) {
  tab.click(button)
  wait(200ms)
}

pub fn place_of(name: Str) -> Vec2 {
  Start.island.country().sites.first_where(site => site.name == name)?.at else panic("no such site")
}

// Where a place on the map is on the canvas, until it's panned or zoomed.
pub fn pixel_of(tab: BrowserTab, at: Vec2) -> (F64, F64) {
  box = tab.bounding_box(canvas)
  Camera(box.width, box.height).to_screen(at)
}

// The place in the middle of the map, and the zoom as a multiple of the one that fits the island.
// They're worked out from where two labels hang.
pub fn view_of(tab: BrowserTab) -> (Vec2, F64) {
  (map, labels) = (tab.bounding_box(canvas), tab.bounding_boxes(css(".site")))
  island = Start.island.country()
  (west, east) = (by_name.site(island, "Westhaven"), by_name.site(island, "Dogger Shoal"))
  (left, right) = (labels[west].x + labels[west].width / 2, labels[east].x + labels[east].width / 2)
  town = island.sites[west]
  scale = (right - left) / F64(island.sites[east].at.x - town.at.x)
  offset = vec2(
    F32((map.x + map.width / 2 - left) / scale),
    F32((map.y + map.height / 2 - labels[west].y) / scale) + tokens.radius(town) + 0.3,
  )

  (town.at + offset, scale / min(map.width / 160, map.height / 100))
}

pub fn point_at(tab: BrowserTab, at: Vec2) {
  (x, y) = pixel_of(tab, at)
  tab.point_at(canvas, x, y)
}

pub fn click_at(tab: BrowserTab, at: Vec2) {
  point_at(tab, at)
  tab.pointer_down()
  tab.pointer_up()
}

// Drags from one place to another, and doesn't let go.
pub fn hold_line(tab: BrowserTab, from: Vec2, to: Vec2) {
  point_at(tab, from)
  tab.pointer_down()
  point_at(tab, to)
}

pub fn drag(tab: BrowserTab, from: Vec2, to: Vec2) {
  hold_line(tab, from, to)
  tab.pointer_up()
}

pub fn tap_at(tab: BrowserTab, at: Vec2) {
  (x, y) = pixel_of(tab, at)
  tab.finger_down(canvas, x, y)
  tab.finger_up()
}

pub fn drag_finger(tab: BrowserTab, from: Vec2, to: Vec2) {
  (start, end) = (pixel_of(tab, from), pixel_of(tab, to))
  tab.finger_down(canvas, start.0, start.1)
  tab.finger_move(canvas, end.0, end.1)
  tab.finger_up()
}

// All that the page says of the map, its baseline, the clock and the wind, and how it's sorted.
pub fn reading(tab: BrowserTab) -> (Text, Text?, Bool, Bool) {
  (tab.screen(), tab.stored(:local, "map"), tab.is_enabled("Undo"), tab.is_enabled("Redo"))
}

// What the island as a whole gains.
pub fn net(tab: BrowserTab) -> Text { tab.texts(css(".net dd")).join("") }

// The label on the map of the site with this name, such as "$60 Kingsmouth".
pub fn label(tab: BrowserTab, name: Str) -> Text? {
  tab.texts(css(".labels .site")).first_where(text => text.ends_with(name))
}

// These five use the keyboard, and so need no layout.
pub fn open_card(tab: BrowserTab, name: Str) {
  tab.press_in(css(".site[aria-label^='{name},']"), "enter")
}

pub fn demolish(tab: BrowserTab, name: Str) {
  open_card(tab, name)
  tab.click("Demolish")
}

pub fn string(tab: BrowserTab, from: Str, to: Str) {
  open_card(tab, from)
  tab.type("Other end", to)
  tab.click("String")
}

pub fn slide(tab: BrowserTab, name: Str, slider: Str, amount: Int) {
  open_card(tab, name)
  tab.type(slider, "{amount}")
}

pub fn cut(tab: BrowserTab, from: Str, to: Str) {
  open_card(tab, from)
  tab.click("Line to {to}")
  tab.click("Take one off")
}

// Lets midnight pass, and stops the clock early in the next day.
pub fn go_to_tomorrow(tab: BrowserTab) {
  tab.type("Time of day", "1435")
  tab.click("Play")
  wait(1s)
  tab.click("Pause")
}

// The island with one more strand, between the sites of these names.
pub fn island_with(from: Str, to: Str) -> Country {
  var country = Start.island.country()
  by_name.string(edit country, from, to)
  country
}

// A day's takings, worked out without the books, the gains or the forecasts. `sites` has what each
// is paid less what it pays, and `spent` is on fuel and blackouts.
pub data Takings { sites: List<Int>, lines: Int = 0, spent: Int = 0 }

pub fn takings(country: Country, day: Int, wind: Wind) -> Takings {
  var total = Takings { sites: List.filled(country.sites.size, 0) }
  for hour in 0..24 {
    market = country.market(Weather.new(F32(24 * day + hour) + 0.5, wind: wind))
    for j, site in country.sites {
      (made, unmet) = (market.plan.outputs[j], market.plan.unmet[j])
      sales = (made + unmet - market.demands[j]) * market.price(j)
      spent = made * site.cost + unmet * 300
      total.sites[j] += sales - spent
      total.lines -= sales
      total.spent += spent
    }
  }

  total
}

// Reads amounts such as "−$1,200".
pub fn amounts(tab: BrowserTab, selector: Str) -> List<Int> {
  tab.texts(css(selector)).map(
    text => text.replace("−", "-").replace("$", "").replace(",", "").to_int()
      else panic("not an amount")
  )
}

// What the open card says of a generator's day: its profit, its upkeep, and how those compare.
pub fn earnings(tab: BrowserTab) -> List<Text> {
  tab.texts(css(".earnings span:last-child, .paying"))
}
