import shading { Vec2, vec2 }
import test_tabs { BrowserTab, TestColor, open_blank_tab, wait }
import ./land/maps { Start }
import ./land/sites { Site }
import ./page/steps { canvas, click_at, hold_line, pixel_of, place_of, point_at }
import ./scene/tokens

with test_tabs

fn open_map() -> BrowserTab {
  tab = open_blank_tab()
  tab.add_gpu()
  tab.resize(1280, 780)
  tab.visit("/")
  wait(50ms)
  tab
}

// Lets the day go on, without drawing the frames on the way. An hour takes five seconds.
fn skip(tab: BrowserTab, time: Duration) {
  tab.set_gpu_drawing(false)
  tab.set_frame_rate(5)
  wait(time)
  tab.set_gpu_drawing(true)
  wait(400ms)
}

fn color_of(tab: BrowserTab, at: Vec2) -> TestColor {
  (x, y) = pixel_of(tab, at)
  tab.color_at(canvas, x, y)
}

fn brightness(color: TestColor) -> Int { color.r + color.g + color.b }

// The colors at even steps from one place to another.
fn colors_along(tab: BrowserTab, from: Vec2, to: Vec2, count: Size) -> List<TestColor> {
  List.filled_by(count, k => color_of(tab, from.mix(to, F32(k) / F32(count))))
}

// How many times a row of colors rises to a bright streak and falls again.
fn streaks(colors: [TestColor]) -> Int {
  var count = 0
  for k in 2..colors.size - 2 {
    (before, here, after) =
      (brightness(colors[k - 2]), brightness(colors[k]), brightness(colors[k + 2]))
    is_peak = here > brightness(colors[k - 1]) and here >= brightness(colors[k + 1])
    if is_peak and here > max(before, after) + 40 { count += 1 }
  }

  count
}

test "the cheap west is blue and the dear east is orange, with contours between" {
  set_time_limit(5m)
  tab = open_map()
  (sea, west, east) =
    (color_of(tab, vec2(3, 50)), color_of(tab, vec2(28, 82)), color_of(tab, vec2(112, 42)))
  expect sea.b > sea.g > sea.r and brightness(sea) < 200
  expect west.b > west.r + 60 and brightness(west) > 250
  expect east.r > east.g > east.b + 30
  expect streaks(colors_along(tab, vec2(72, 38), vec2(92, 38), 100)) >= 6
  expect streaks(colors_along(tab, vec2(106, 40), vec2(116, 40), 50)) == 0
}

// The middle strand of the line between West Gap and East Gap, which is full.
fn gap_line(tab: BrowserTab) -> List<Int> {
  colors_along(tab, vec2(76, 44.75), vec2(80, 45.25), 20).map(brightness)
}

// How far a pattern has slid to the right, in samples.
fn shift_between(before: [Int], after: [Int]) -> Int {
  shifts: List<Int> = [-4, -3, -2, -1, 0, 1, 2, 3, 4]
  shifts.min_by(
    shift => List.filled_by(12, k => (before[k + 4] - after[k + 4 + shift]).abs()).sum()
  ) else panic("there are shifts")
}

test "pulses stream from the cheap end of a line to the dear end" {
  set_time_limit(5m)
  tab = open_map()
  before = gap_line(tab)
  wait(67ms)
  expect 1 <= shift_between(before, gap_line(tab)) <= 3
}

test "an idle line is bare copper, and only a full one has a bright rim" {
  set_time_limit(5m)
  tab = open_map()
  idle = colors_along(tab, vec2(61, 26.94), vec2(57, 30.24), 16)
  expect idle.all(color => brightness(color) < 400) and gap_line(tab).any(light => light > 600)

  // A strand is thinner than a pixel, so some samples land on the dark casing beside it.
  expect idle.count(color => color.r > color.b + 20) >= 8
  expect colors_along(tab, vec2(76, 43.2), vec2(76, 44), 5).any(color => brightness(color) > 620)
  expect colors_along(tab, vec2(60, 37.6), vec2(60, 38.6), 6).all(color => color.r < 120)
}

fn color_on(tab: BrowserTab, site: Str, x: F32, y: F32) -> TestColor {
  color_of(tab, place_of(site) + vec2(x, y))
}

fn is_pale(color: TestColor) -> Bool { min(color.r, min(color.g, color.b)) > 150 }

test "each kind of site has its own picture" {
  set_time_limit(5m)
  tab = open_map()
  expect is_pale(color_on(tab, "Gale Head", 0, -2))     // A turbine's hub.
  expect is_pale(color_on(tab, "Sealsand", -0.7, 0.5))  // The cooling tower.
  expect is_pale(color_on(tab, "Saltmarsh", -1, -0.8))  // The gas holder.
  expect brightness(color_on(tab, "West Gap", 0, -2)) > 500
  (sun, bricks) = (color_on(tab, "Sunfield", 0, -2.1), color_on(tab, "Blackpit", -1.2, -0.4))
  expect sun.r > 240 and sun.b < 200 and bricks.r > bricks.b + 50
  (lake, tank) = (color_on(tab, "Loch Dam", 0, -1.5), color_on(tab, "Cinderby", -0.7, 0))
  expect lake.b > lake.r + 100 and tank.r > tank.b + 100
  towers = colors_along(
    tab,
    place_of("Kingsmouth") - vec2(2.5, 0),
    place_of("Kingsmouth") + vec2(2.5, 0),
    10,
  )

  // A town has gray walls, and windows of which most are lit.
  expect towers.any(color => color.r > 240 and color.b < 200)
  expect towers.any(color => color.b > color.r > 120)
}

test "a ring shows how hard a generator works" {
  set_time_limit(5m)
  tab = open_map()

  // The gas station is at about half of its capacity, and the coal station is idle.
  expect brightness(color_on(tab, "Saltmarsh", 3.4, 0)) > 600
  expect brightness(color_on(tab, "Saltmarsh", -3.4, 0)) < 450
  expect brightness(color_on(tab, "Blackpit", 2.4, -2.4)) < 450
}

test "night falls, the contours move, and a town that goes short is ringed in red" {
  set_time_limit(5m)
  tab = open_map()
  west_by_day = color_of(tab, vec2(28, 82))
  ring = tokens.radius(Site("", :town, Vec2.zero(), size: 70)) + 0.75
  expect color_on(tab, "Kingsmouth", 0, -ring).g > 80

  skip(tab, 15s)
  (west, east) = (color_of(tab, vec2(28, 82)), color_of(tab, vec2(112, 40)))
  expect 60 < brightness(west) < brightness(west_by_day) * 2 / 3
  expect min(east.r, east.b) > east.g + 30
  expect streaks(colors_along(tab, vec2(36, 18), vec2(36, 36), 70)) >= 3

  // Its streetlights.
  expect color_on(tab, "Westhaven", -5, 0).r > color_of(tab, vec2(28, 82)).r + 50
  alarm = color_on(tab, "Kingsmouth", 0, -ring)
  expect alarm.r > 240 and alarm.g < 130
}

test "a town that lacks just one unit is ringed in red at once, and the others aren't" {
  set_time_limit(5m)
  tab = open_map()
  tab.type("Time of day", "1110")
  wait(34ms)
  for site in Start.island.country().sites.filter(site => site.kind == :town) {
    ring = color_on(tab, site.name, 0, -tokens.radius(site) - 0.75)
    expect (ring.r > 240 and ring.g < 130 and ring.b < 130) == (site.name == "Kingsmouth")
  }
}

test "a line is dashed while it's dragged, and carries pulses once it's strung" {
  set_time_limit(5m)
  tab = open_map()
  (from, to) = (place_of("Sealsand"), place_of("Sunfield"))
  (start, end) = (from.mix(to, 0.35), from.mix(to, 0.47))
  expect colors_along(tab, start, end, 20).all(color => color.r < 120)

  hold_line(tab, from, to)
  wait(34ms)
  expect colors_along(tab, start, end, 20).any(color => color.r > 240 and color.b < 180)
  expect is_pale(color_on(tab, "Sunfield", 4.2, 0))

  tab.pointer_up()
  wait(34ms)
  expect colors_along(tab, start, end, 20).any(color => brightness(color) > 650)
}

fn is_gold(color: TestColor) -> Bool { color.r > 240 and color.g > 220 and color.b < 150 }

test "a chosen site is joined by gold arrows to the generator that sets its price" {
  set_time_limit(5m)
  tab = open_map()
  (from, to) = (place_of("Saltmarsh"), place_of("Kingsmouth"))
  (start, end) = (from.mix(to, 0.35), from.mix(to, 0.6))
  expect not colors_along(tab, start, end, 24).any(is_gold)

  click_at(tab, to)
  wait(34ms)
  expect colors_along(tab, start, end, 24).any(is_gold)
  expect colors_along(tab, from + vec2(4, 0), from + vec2(5.5, 0), 8).any(is_gold)
}

test "with the map only, the picture fills the window, and a click marks a site and its route" {
  set_time_limit(5m)
  tab = open_map()
  tab.resize(1024, 600)
  tab.click("Map only")
  wait(34ms)
  (from, to) = (place_of("Saltmarsh"), place_of("Kingsmouth"))
  (start, end) = (from.mix(to, 0.35), from.mix(to, 0.6))
  expect not colors_along(tab, start, end, 24).any(is_gold)
  expect not is_pale(color_on(tab, "Kingsmouth", 0, -5.3))

  click_at(tab, to)
  point_at(tab, vec2(3, 50))
  wait(34ms)
  expect colors_along(tab, start, end, 24).any(is_gold)
  expect is_pale(color_on(tab, "Kingsmouth", 0, -5.3))
}

test "a gale streaks the sea, and a calm leaves it smooth" {
  set_time_limit(5m)
  tab = open_map()
  (top, bottom) = (vec2(3, 2), vec2(3, 56))
  tab.click("Gale")
  skip(tab, 400ms)
  expect colors_along(tab, top, bottom, 150).any(color => color.r > 60)
  tab.click("Calm")
  skip(tab, 400ms)
  expect colors_along(tab, top, bottom, 150).all(color => color.r < 60)
}

test "the map comes back after the GPU is lost, with the student's changes" {
  set_time_limit(5m)
  tab = open_map()
  tab.click("Pause")
  tab.click("No lines yet")

  // This can't skip frames, since the island's texture has to be drawn again.
  tab.set_frame_rate(1)
  tab.lose_gpu(missing_for: 1s)
  wait(5s)

  // The land south of Westhaven has the color of a blackout.
  land = color_of(tab, vec2(21, 80))
  expect min(land.r, land.b) > land.g + 50
}

test "working turbines turn, and a working station steams" {
  set_time_limit(5m)
  tab = open_map()
  tab.click("Pause")
  (blades, plume) =
    (place_of("Gale Head") + vec2(-1.5, -3.2), place_of("Sealsand") + vec2(-0.7, -4.5))
  blades_before = colors_along(tab, blades, blades + vec2(3, 0), 12).map(is_pale)
  expect color_of(tab, plume).r < 100

  // A third of a turn takes 0.6 seconds, and would look the same.
  skip(tab, 600ms)
  expect colors_along(tab, blades, blades + vec2(3, 0), 12).map(is_pale) != blades_before

  // With no wind the nuclear station runs, and its steam rises straight up.
  tab.click("Calm")
  skip(tab, 2s)
  expect is_pale(color_of(tab, plume))
}

test "a site that's about to be built follows the pointer" {
  set_time_limit(5m)
  tab = open_map()
  tower = vec2(26, 82) + vec2(-0.7, 0.5)
  tab.click("Nuclear station")
  expect not is_pale(color_of(tab, tower))
  point_at(tab, vec2(26, 82))
  wait(34ms)
  expect is_pale(color_of(tab, tower))
}

test "bare land has no prices, and is plain green" {
  set_time_limit(5m)
  tab = open_map()
  tab.click("Bare land")
  wait(34ms)
  for land in [color_of(tab, vec2(28, 82)), color_of(tab, place_of("Kingsmouth"))] {
    expect land.g > max(land.r, land.b) + 15
  }
}
