import shading { vec2 }
import test_tabs { css, open_tab }
import ./steps { click_at, drag, label, open_page }

with test_tabs

test "each map can be chosen, and the choice undone" {
  tab = open_page()
  tab.click("Two towns")
  expect tab.is_visible("One full line splits the country: $0 at Tarn, $60 at Kingsmouth.")
  tab.click("No lines yet")
  expect tab.is_visible("Blackout: 132 of 132 units unmet")
    and tab.count(css(".labels .short")) == 7
  tab.click("Undo")
  expect tab.count(css(".labels .site")) == 5
}

test "a grid can be built from nothing" {
  tab = open_page()
  tab.click("Bare land")
  expect tab.count(css(".labels .site")) == 0 and tab.count(css(".chart .price")) == 0
  expect tab.is_visible("No demand")
  tab.click("Town")
  click_at(tab, vec2(40, 50))
  tab.click("Coal station")
  click_at(tab, vec2(60, 50))
  for _ in 0..2 { drag(tab, vec2(40, 50), vec2(60, 50)) }
  expect label(tab, "Ashby") == "$35 Ashby" and tab.is_visible("All 15 units met")
}

test "no run of clicks and keys breaks the page" {
  set_time_limit(2m)
  tab = open_tab("/")
  tab.set_frame_rate(2)
  tab.run_random_steps(80)
  expect tab.count(css(".supply")) == 1
}
