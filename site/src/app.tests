import test_tabs { BrowserTab, TestColor, css, open_blank_tab, wait }

with test_tabs

const canvas = css("canvas")

fn open_map() -> BrowserTab {
  tab = open_blank_tab()
  tab.add_gpu()
  tab.resize(960, 600)
  tab.visit("/")
  wait(50ms)
  tab
}

test "the island stands in a blue sea" {
  tab = open_map()
  (sea, land) = (tab.color_at(canvas, 10, 300), tab.color_at(canvas, 700, 320))
  expect sea.b > sea.g > sea.r
  expect land.g > sea.g + 40
}
