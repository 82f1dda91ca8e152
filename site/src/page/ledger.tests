import json
import random { Rng }
import shading { vec2 }
import test_tabs { BrowserTab, css, open_tab }
import ../land/by_name
import ../land/country { Country }
import ../land/kept { KeptMap }
import ../land/maps { Start }
import ../land/moves { Move, cut_off }
import ../land/weather { Wind }
import ./steps {
  amounts, click_at, cut, demolish, drag, earnings, fit_window, go_to_tomorrow, island_with,
  open_card, open_page, place_of, slide, string, takings,
}

with test_tabs

test "the gains and losses add up to the saving, from the best to the worst" {
  tab = open_page()
  expect tab.count(css(".gain")) == 0
  expect tab.has_text(css(".empty-note"), "Change a line or a station")
  expect tab.has_text(css("aside"), "gains from your changes")
    and not tab.has_text(css("aside"), "copper")
  drag(tab, place_of("West Gap"), place_of("East Gap"))

  // The strand is 24.2 miles long.
  (totals, each_gain) = (amounts(tab, "dd"), amounts(tab, ".gain"))
  expect totals == [each_gain.sum(), 2419, 0, each_gain.sum() - 2419] and totals[3] > 0
  expect each_gain == each_gain.sorted().reversed()
  expect tab.count(css("dd.loss")) == 0

  // The dear east pays less and the cheap west pays more.
  expect tab.has_text(css("tr", showing: "Kingsmouth"), "+$")
  expect tab.has_text(css("tr", showing: "Westhaven"), "−$")
  expect tab.has_text(css("tr", showing: "Saltmarsh"), "−$")
  expect tab.count(css(".outcome.loss")) == tab.count(css(".gain.loss")) - 1  // The lines lose too.
}

test "a line that nobody needs is a loss" {
  tab = open_page()
  drag(tab, place_of("Loch Dam"), place_of("Crow Cross"))
  expect amounts(tab, "dd") == [0, 2202, 0, -2202]
  expect tab.texts(css("dd.loss")) == ["−$2,202"]
  expect tab.is_visible("Nobody's bill or profit changes.")
}

fn rows(tab: BrowserTab) -> List<Text> { tab.texts(css("tbody tr")) }

// Reads back the totals, every row of the table, and the marks on the map. The sites that are
// `gone` have been demolished on the page, and only cut off in `after`.
fn expect_gains(
  tab: BrowserTab,
  before: Country,
  after: Country,
  day: Int,
  wind: Wind,
  gone: Set<Text> = Set(),
) {
  (was, now) = (takings(before, day, wind), takings(after, day, wind))
  var all: List<(Text, Int)> = [("The lines rent", now.lines - was.lines)], marks = List<Text>()
  for j, site in after.sites {
    (gain, is_gone) = (now.sites[j] - was.sites[j], gone.has(site.name))
    all.push(("{site.name} {site.kind.name}{if is_gone { ", demolished" } else { "" }}", gain))
    if gain != 0 and not is_gone {
      marks.push(if gain > 0 { "+" } else { "−" })
    }
  }

  (saving, copper) = (was.spent - now.spent, after.copper_upkeep() - before.copper_upkeep())
  stations = after.station_upkeep() - before.station_upkeep()
  expect amounts(tab, "dd")
    == if after == before { [] } else { [saving, copper, stations, saving - copper - stations] }
  expect rows(tab) == all
    .filter(row => row.1 != 0)
    .sorted_by(row => (-row.1, row.0[..]))
    .map(((who, gain)) => "{who} {signed_dollars(gain)}")
  expect amounts(tab, ".gain").sum() == saving and tab.texts(css(".outcome")) == marks
  expect tab.count(css(".labels .site")) == after.sites.size - gone.size
}

test "every party's gain is for the day and the wind that the clock shows" {
  set_time_limit(2m)
  tab = open_page()
  drag(tab, place_of("Tarn"), place_of("Southsea"))
  var seen = Set<List<Text>>()
  for day in 0..3 {
    for wind in Wind.all {
      tab.click(wind.label)
      expect tab.has_text(css(".time"), "Day {day + 1},")
      expect_gains(tab, Start.island.country(), island_with("Tarn", "Southsea"), day, wind)
      seen.add(rows(tab))
    }

    go_to_tomorrow(tab)
  }

  // The wrong day or the wrong wind would have shown.
  expect seen.size == 9
}

test "a town that's built or changed is so on both sides, and a generator only on today's" {
  tab = open_page()
  tab.click("Town")
  click_at(tab, vec2(26, 82))
  click_at(tab, place_of("Kingsmouth"))
  tab.type("Peak demand", "60")
  expect tab.count(css("dd")) == 0

  click_at(tab, place_of("Saltmarsh"))
  tab.type("Cost of a unit", "90")
  drag(tab, place_of("Tarn"), place_of("Southsea"))
  string(tab, "Ashby", "Sealsand")

  // A click lands on a whole pixel, and the copper's upkeep goes by just where that was.
  kept = json.decode<KeptMap>(tab.stored(:local, "map") else panic("nothing was kept"))
  ashby = kept.map.sites.last()?.at else panic("nothing was built")
  expect (ashby - vec2(26, 82)).length() < 0.25
  var countries = [Start.island.country(), island_with("Tarn", "Southsea")]
  for edit country in countries {
    _ = country.build(:town, ashby)
    by_name.adjust(edit country, "Kingsmouth", :size(60))
  }

  by_name.adjust(edit countries[1], "Saltmarsh", :cost(90))
  by_name.string(edit countries[1], "Ashby", "Sealsand")
  expect_gains(tab, countries[0], countries[1], 0, :changing)
}

test "cutting one of the map's own lines is a loss, less its upkeep" {
  tab = open_page()
  tab.click("Cut")
  click_at(tab, vec2(82, 45.5))
  var thinner = Start.island.country()
  by_name.cut(edit thinner, "West Gap", "East Gap")
  expect_gains(tab, Start.island.country(), thinner, 0, :changing)
  totals = amounts(tab, "dd")
  expect totals[0] < 0 and totals[1..] == [-2419, 0, totals[0] + 2419]
}

test "demolishing West Gap is a loss, and one strand across the gap only wins some of it back" {
  tab = open_tab("/")
  demolish(tab, "West Gap")
  expect amounts(tab, "dd") == [-84_375, -23_118, 0, -61_257]
  for row in ["Kingsmouth town −$95,040", "Saltmarsh gas +$81,000", "The lines rent −$45,300"] {
    expect rows(tab).has(row)
  }

  string(tab, "Tarn", "East Gap")
  expect amounts(tab, "dd") == [-50_780, -19_407, 0, -31_373]
  for _ in 0..2 { tab.click("Undo") }
  expect rows(tab).is_empty() and tab.count(css("dd")) == 0
}

test "a demolished generator is listed with its loss" {
  tab = open_tab("/")
  demolish(tab, "Saltmarsh")
  expect amounts(tab, "dd") == [-95_880, -14_144, -13_500, -68_236]
  expect rows(tab).has("Kingsmouth town −$192,900") and rows(tab).has("The lines rent +$156,600")
  expect rows(tab).filter(row => row.contains("demolished"))
    == ["Saltmarsh gas, demolished −$32,400"]
}

test "a demolished town wants nothing on either side, and so isn't listed" {
  tab = open_tab("/")
  demolish(tab, "Kingsmouth")
  expect amounts(tab, "dd") == [-34_985, -28_471, 0, -6_514]
  expect rows(tab).has("Little Holm town −$49,790") and rows(tab).has("Holm Diesel oil +$21,600")
  expect not rows(tab).any(row => row.contains("Kingsmouth"))
}

// Makes a move on the page, and on a twin of its map in which nothing is ever demolished. It
// knows the four kinds that `any_move` draws.
fn play(tab: BrowserTab, edit twin: Country, edit gone: Set<Text>, move: Move) {
  standing = twin.sites.filter(site => not gone.has(site.name)).map(site => site.name)
  numbers = standing.filter_map(name => twin.site_named(name))
  count = standing.size
  match move {
    :demolish(a) => {
      demolish(tab, standing[a % count])
      cut_off(edit twin, numbers[a % count])
      gone.add(standing[a % count])
    }
    :string(a, b) if a % count != b % count => {
      string(tab, standing[a % count], standing[b % count])
      twin.string(numbers[a % count], numbers[b % count]) catch :line_at_most {}
    }
    :cut(k) if not twin.wires.is_empty() => {
      wire = twin.wires[k % twin.wires.size]
      cut(tab, twin.sites[wire.from].name, twin.sites[wire.to].name)
      twin.cut(k % twin.wires.size)
    }
    :resize(a, size) if twin.sites[numbers[a % count]].kind != :pylon => {
      is_town = twin.sites[numbers[a % count]].kind == :town
      slide(tab, standing[a % count], if is_town { "Peak demand" } else { "Capacity" }, size)
      twin.adjust(numbers[a % count], :size(size))
    }
    else => {}
  }
}

fn any_move(edit dice: Rng) -> Move {
  (a, b) = (u8(dice.below(256)), u8(dice.below(256)))
  match dice.below(4) {
    0 => :demolish(a)
    1 => :string(a, b)
    2 => :cut(a)
    else => :resize(a, b % 81)
  }
}

// A run takes seconds, so there's one for each site. country.tests draws far more maps.
test "whatever is done before and after, a demolished site reads as one that's cut off" {
  set_time_limit(5m)
  start = each(Start.island, Start.two_towns)
  victim = each(0..start.country().sites.size)
  tab = open_page()
  tab.click(start.label)
  var twin = start.country(), gone = Set<Text>(), dice = random.new(u64(victim))
  for move in [
    any_move(edit dice),
    :demolish(u8(victim)),
    any_move(edit dice),
    any_move(edit dice),
  ] {
    play(tab, edit twin, edit gone, move)
  }

  var first = start.country()
  for j, site in twin.sites {
    if site.kind == :town { first.adjust(j, :size(site.size)) }
  }

  expect_gains(tab, first, twin, 0, :changing, gone: gone)
}

test "a demolished site's ground can be built on, and its loss still counts" {
  tab = open_page()
  demolish(tab, "Saltmarsh")
  tab.click("Gas station")
  click_at(tab, place_of("Saltmarsh"))
  tab.type("Capacity", "45")
  for (town, strands) in [("Kingsmouth", 5), ("Eastleigh", 2)] {
    for _ in 0..strands { string(tab, "Fox Hill", town) }
  }

  // The new station has taken the old one's place, to the nearest pixel, which is 0.18 miles.
  totals = amounts(tab, "dd")
  expect totals[0] == 0 and totals[1].abs() < 7 * 18 and totals[2] == 0
  expect rows(tab) == ["Fox Hill gas +$32,400", "Saltmarsh gas, demolished −$32,400"]
  expect tab.texts(css(".outcome")) == ["+"]
}

test "the mark on a demolished generator can be read in full" {
  tab = open_page()
  for name in ["Saltmarsh", "Dogger Shoal", "Sealsand"] { demolish(tab, name) }
  expect rows(tab).count(row => row.contains("demolished")) == 3
  for (width, height) in [(1280, 780), (320, 568)] {
    fit_window(tab, width, height)
    expect not tab.overflows_horizontally(css("td, td *"))
  }
}

fn has_rows(tab: BrowserTab, wanted: [Str]) -> Bool {
  wanted.all(row => rows(tab).any(shown => shown == row))
}

// Whether the panel names this baseline, and both buttons are disabled.
fn is_at(tab: BrowserTab, baseline: Str) -> Bool {
  tab.is_visible("Judging against {baseline}")
    and tab.is_disabled("Judge from here")
    and tab.is_disabled("Back to baseline")
}

fn is_away_from(tab: BrowserTab, baseline: Str) -> Bool {
  tab.is_visible("Judging against {baseline}")
    and tab.is_enabled("Judge from here")
    and tab.is_enabled("Back to baseline")
}

test "a bigger Saltmarsh ends the blackout, and only covers its upkeep in a calm" {
  tab = open_tab("/")
  expect is_at(tab, "“The whole island”")
  slide(tab, "Saltmarsh", "Capacity", 60)
  expect tab.texts(css("dt")) == [
    "Saved on fuel and blackouts",
    "Upkeep of your copper",
    "Upkeep of your stations",
    "The island as a whole",
  ]
  expect amounts(tab, "dd") == [3120, 0, 4500, -1380] and tab.texts(css("dd.loss")) == ["−$1,380"]
  expect has_rows(tab, [
    "Kingsmouth town +$46,380",
    "The lines rent −$18,600",
    "Saltmarsh gas −$32,400",
  ])
  tab.click("Calm")
  expect amounts(tab, "dd") == [12_360, 0, 4500, 7860] and tab.count(css("dd.loss")) == 0
}

test "a new nuclear station isn't free, and earns nothing on the baseline's side" {
  tab = open_page()
  tab.click("Nuclear station")
  click_at(tab, place_of("Kingsmouth") - vec2(0, 10))
  expect amounts(tab, "dd") == [0, 0, 36_000, -36_000] and tab.count(css(".gain")) == 0
  for _ in 0..3 { string(tab, "Fox Hill", "Kingsmouth") }
  expect amounts(tab, "dd")[0] == 27_785 and earnings(tab)[2] == "It falls short by $22,950."
  expect has_rows(tab, [
    "Kingsmouth town +$79,010",
    "Fox Hill nuclear +$13,050",
    "The lines rent −$47,000",
  ])
  tab.type("Capacity", "10")
  expect amounts(tab, "dd")[0] == 13_405 and amounts(tab, "dd")[2] == 12_000
  expect earnings(tab)[2] == "It falls short by $900."
}

test "shutting a station counts against the line that makes up for it, and saves its upkeep" {
  tab = open_tab("/")
  slide(tab, "Saltmarsh", "Capacity", 0)
  string(tab, "Tarn", "Southsea")
  expect amounts(tab, "dd") == [-51_195, 3008, -13_500, -40_703]
  tab.click("No lines yet")
  demolish(tab, "Blackpit")
  expect amounts(tab, "dd") == [0, 0, -39_000, 39_000]
  tab.reload()
  expect amounts(tab, "dd") == [0, 0, -39_000, 39_000]
}

test "a generator's cost is judged, and a town's demand is the same on both sides" {
  tab = open_tab("/")
  slide(tab, "Saltmarsh", "Cost of a unit", 100)
  expect amounts(tab, "dd") == [-23_600, 0, 0, -23_600]
  expect has_rows(tab, [
    "The lines rent +$27,600",
    "Dogger Shoal wind +$7,240",
    "Saltmarsh gas −$10,800",
    "Kingsmouth town −$31,280",
  ])
  slide(tab, "Saltmarsh", "Cost of a unit", 60)
  slide(tab, "Kingsmouth", "Peak demand", 80)
  expect tab.count(css("dd, .gain, .outcome")) == 0 and is_away_from(tab, "“The whole island”")
  slide(tab, "Saltmarsh", "Capacity", 60)
  expect amounts(tab, "dd") == [9420, 0, 4500, 4920]

  tab.click("Back to baseline")
  expect tab.value("Capacity") == "45" and is_at(tab, "“The whole island”")
  open_card(tab, "Kingsmouth")
  expect tab.value("Peak demand") == "70"
  tab.click("Undo")
  expect amounts(tab, "dd")[3] == 4920 and tab.value("Peak demand") == "80"
}

test "a line that's cut, and strung again from its other end, is no change" {
  tab = open_tab("/")
  cut(tab, "Kingsmouth", "Little Holm")
  expect tab.count(css("dd")) == 4
  string(tab, "Little Holm", "Kingsmouth")
  expect tab.count(css("dd")) == 0 and is_at(tab, "“The whole island”")
}

test "judging from here is one step to undo, even from the keyboard once its button is disabled" {
  tab = open_page()
  string(tab, "Tarn", "Southsea")
  expect amounts(tab, "dd") == [11_805, 3008, 0, 8797]
  tab.press_in("Judge from here", "enter")
  expect tab.count(css("dd, .gain, .outcome")) == 0 and is_at(tab, "your own map")
  tab.press("control+z")
  expect amounts(tab, "dd")[3] == 8797 and is_away_from(tab, "“The whole island”")
  tab.click("Redo")
  expect is_at(tab, "your own map")
  tab.click("Two towns")
  expect is_at(tab, "“Two towns”")
}

test "one plan is judged against another, and so it is after a reload" {
  tab = open_tab("/")
  string(tab, "Tarn", "Southsea")
  tab.click("Judge from here")
  cut(tab, "Tarn", "Southsea")
  slide(tab, "Saltmarsh", "Capacity", 60)
  left = rows(tab)
  expect has_rows(tab, ["Kingsmouth town +$2,020", "Tarn town +$710", "Saltmarsh gas −$5,400"])
  for _ in 0..2 {
    expect amounts(tab, "dd") == [-8685, -3008, 4500, -10_177] and rows(tab) == left
    expect is_away_from(tab, "your own map")
    tab.reload()
  }

  tab.click("Back to baseline")
  open_card(tab, "Tarn")
  expect tab.is_visible("Line to Southsea") and is_at(tab, "your own map")
  open_card(tab, "Saltmarsh")
  expect tab.value("Capacity") == "45"
}

test "a new station isn't taken for the baseline's that stood on its ground" {
  tab = open_page()
  tab.click("Bare land")
  for (kind, at) in [("Town", vec2(40, 50)), ("Gas station", vec2(50, 50))] {
    tab.click(kind)
    click_at(tab, at)
  }

  for _ in 0..2 { string(tab, "Fox Hill", "Ashby") }
  expect amounts(tab, "dd")[0] == 79_200 and amounts(tab, "dd")[2] == 12_000
  tab.click("Judge from here")
  demolish(tab, "Fox Hill")
  tab.click("Coal station")
  click_at(tab, vec2(50, 50))
  for _ in 0..2 { string(tab, "Long Acre", "Ashby") }
  expect amounts(tab, "dd")[..3] == [8250, 0, 12_000]
  expect rows(tab) == ["Ashby town +$7,250", "The lines rent +$1,000"]

  tab.reload()
  tab.click("Back to baseline")
  open_card(tab, "Fox Hill")
  expect tab.has_text(css(".inspector h2"), "Gas station") and tab.count(css(".labels .site")) == 2
}

test "judging from here forgets what was demolished, and neither button moves the clock or the wind" {
  tab = open_tab("/")
  tab.type("Time of day", "1110")
  tab.click("Gale")
  demolish(tab, "Saltmarsh")
  tab.click("Judge from here")
  demolish(tab, "Dogger Shoal")
  expect rows(tab).filter(row => row.contains("demolished")).map(row => row.cut(',').0)
    == ["Dogger Shoal wind"]
  tab.click("Back to baseline")
  expect tab.count(css(".labels .site")) == 19
  expect tab.is_visible("Day 1, 18:30") and tab.attribute("Gale", "aria-pressed") == "true"
}

test "a baseline that's the same as a start has its name, however it was reached" {
  tab = open_tab("/")
  cut(tab, "Kingsmouth", "Little Holm")
  tab.click("Judge from here")
  string(tab, "Little Holm", "Kingsmouth")
  expect is_away_from(tab, "your own map")
  tab.click("Judge from here")
  expect is_at(tab, "“The whole island”")
  slide(tab, "Tarn", "Peak demand", 13)
  tab.click("Judge from here")
  expect is_at(tab, "your own map")
}
