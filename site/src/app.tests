import shading { Vec2, vec2 }
import test_tabs { BrowserTab, TestColor, css, open_blank_tab, wait }
import ./scene/camera { Camera }

with test_tabs

const canvas = css("canvas")

fn open_map() -> BrowserTab {
  tab = open_blank_tab()
  tab.add_gpu()
  tab.resize(960, 600)
  tab.visit("/")
  wait(50ms)
  tab
}

// Where a place on the map is on the canvas.
fn pixel_of(tab: BrowserTab, at: Vec2) -> (F64, F64) {
  box = tab.bounding_box(canvas)
  Camera(box.width, box.height).to_screen(at)
}

fn color_of(tab: BrowserTab, at: Vec2) -> TestColor {
  (x, y) = pixel_of(tab, at)
  tab.color_at(canvas, x, y)
}

fn brightness(color: TestColor) -> Int { color.r + color.g + color.b }

// The colors at even steps from one place to another.
fn colors_along(tab: BrowserTab, from: Vec2, to: Vec2, count: Size) -> List<TestColor> {
  List.filled_by(count, k => color_of(tab, from.mix(to, F32(k) / F32(count))))
}

// How many times a row of colors rises to a bright streak and falls again.
fn streaks(colors: [TestColor]) -> Int {
  var count = 0
  for k in 2..colors.size - 2 {
    (before, here, after) =
      (brightness(colors[k - 2]), brightness(colors[k]), brightness(colors[k + 2]))
    is_peak = here > brightness(colors[k - 1]) and here >= brightness(colors[k + 1])
    if is_peak and here > max(before, after) + 40 { count += 1 }
  }

  count
}

test "the cheap west is blue and the dear east is orange, with contours between" {
  tab = open_map()
  (sea, west, east) =
    (color_of(tab, vec2(3, 50)), color_of(tab, vec2(28, 82)), color_of(tab, vec2(112, 42)))
  expect sea.b > sea.g > sea.r and brightness(sea) < 200
  expect west.b > west.r + 60 and brightness(west) > 250
  expect east.r > east.g > east.b + 30
  expect streaks(colors_along(tab, vec2(72, 38), vec2(92, 38), 100)) >= 6
  expect streaks(colors_along(tab, vec2(106, 40), vec2(116, 40), 50)) == 0
}
