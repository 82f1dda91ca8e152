import test_tabs { BrowserTab, css }
import ./steps { drag, open_page, place_of }

with test_tabs

// Reads amounts such as "−$1,200".
fn amounts(tab: BrowserTab, selector: Str) -> List<Int> {
  tab.texts(css(selector)).map(
    text => text.replace("−", "-").replace("$", "").replace(",", "").to_int()
      else panic("not an amount")
  )
}

test "the gains and losses add up to the saving, from the best to the worst" {
  tab = open_page()
  expect tab.count(css(".gain")) == 0
  drag(tab, place_of("West Gap"), place_of("East Gap"))

  // The strand is 24.2 miles long.
  (totals, each_gain) = (amounts(tab, "dd"), amounts(tab, ".gain"))
  expect totals == [each_gain.sum(), 2419, each_gain.sum() - 2419] and totals[2] > 0
  expect each_gain == each_gain.sorted().reversed()

  // The dear east pays less and the cheap west pays more.
  expect tab.has_text(css("tr", showing: "Kingsmouth"), "+$")
  expect tab.has_text(css("tr", showing: "Westhaven"), "−$")
  expect tab.has_text(css("tr", showing: "Saltmarsh"), "−$")
  expect tab.count(css(".outcome.loss")) == tab.count(css(".gain.loss")) - 1  // The lines lose too.
}

test "a line that nobody needs is a loss" {
  tab = open_page()
  drag(tab, place_of("Loch Dam"), place_of("Crow Cross"))
  expect amounts(tab, "dd") == [0, 2202, -2202]
  expect tab.is_visible("Nobody's bill or profit changes.")
}
