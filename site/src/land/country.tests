import shading { vec2 }
import ./by_name
import ./day { forecast }
import ./gains { Gains }
import ./likeness { are_alike, have_same_works }
import ./maps { Start }
import ./moves { Move, cut_off, make }
import ./weather { Wind }

// At seven in the evening the towns want all of their size.
const windy_evening = Weather.new(19, wind: :gale)
const calm_evening = Weather.new(19, wind: :calm)

const two_towns = Start.two_towns.country()
const tarn = by_name.site(two_towns, "Tarn")
const kingsmouth = by_name.site(two_towns, "Kingsmouth")
const link = by_name.line(two_towns, "Tarn", "Kingsmouth")

fn town_prices(country: Country, weather: Weather) -> (Int, Int) {
  market = country.market(weather)
  (market.price(tarn), market.price(kingsmouth))
}

test "the wind sets the price on its own side of a full line" {
  expect town_prices(Start.two_towns.country(), windy_evening) == (0, 60)
  expect town_prices(Start.two_towns.country(), calm_evening) == (35, 60)
}

test "enough copper gives both towns one price, which is dearer for one of them" {
  var country = Start.two_towns.country()
  for _ in 0..5 { country.string(kingsmouth, tarn) }
  expect country.wires.size == 4 and country.wires[link].limit() == 60
  expect town_prices(country, windy_evening) == (35, 35)
  expect country.string(tarn, kingsmouth) fails Refusal.line_at_most
}

test "cutting a line's last strand removes it, and a town goes short" {
  var country = Start.two_towns.country()
  country.cut(link)
  expect country.wire_between(tarn, kingsmouth) is none
  expect country.market(windy_evening).plan.unmet == [0, 0, 0, 5, 0]
}

test "a site needs room, and most need land" {
  var country = Start.two_towns.country()
  expect country.build(:town, vec2(58, 50)) fails Refusal.too_close
  expect country.build(:town, vec2(90, 8)) fails Refusal.at_sea
  expect country.build(:wind, vec2(90, -8)) fails Refusal.off_the_map
  expect country == Start.two_towns.country()
  expect country.build(:wind, vec2(90, 8)) == 5
}

test "demolishing a site leaves the other lines where they were" {
  var country = Start.two_towns.country()
  by_name.demolish(edit country, "Blackpit")
  ends = country.wires.map(wire => "{country.sites[wire.from].name}-{country.sites[wire.to].name}")
  expect ends == ["Gale Head-Tarn", "Tarn-Kingsmouth", "Saltmarsh-Kingsmouth"]
  expect country.baseline() == Start.two_towns.country()
}

test "every map's sites stand where a student could have built them" {
  var country = Country([], [])
  for site in each(Start.all).country().sites { expect country.build(site.kind, site.at) succeeds }
}

fn after_moves(start: Start, moves: [Move]) -> Country {
  var country = start.country()
  for move in moves { make(edit country, move) }
  country
}

test "after any changes, every unit that's wanted is made or unmet" (
  start: Start,
  moves: List<Move>,
  hour: u8,
) {
  country = after_moves(start, moves)
  market = country.market(Weather.new(F32(hour)))
  expect market.plan.outputs.sum() + market.plan.unmet.sum() == market.demands.sum()
  expect country.shortage(Weather.new(F32(hour))) == market.plan.unmet.sum()
}

fn gains_of(country: Country, wind: Wind) -> Gains {
  Gains.between(forecast(country.baseline_side(), 0, wind), forecast(country, 0, wind))
}

// Whether the totals are hidden, the totals and the lines' gain, and each site that gains or loses.
fn account(country: Country, wind: Wind) -> (Bool, List<Int>, Map<Text, Int>) {
  found = gains_of(country, wind)
  (
    have_same_works(country, country.baseline()),
    [found.saving, found.copper_upkeep, found.station_upkeep, found.net(), found.lines],
    found.sites.filter((_, gain) => gain != 0),
  )
}

test "demolishing any site of any map gives the same account as cutting it off at size 0" (
  start: Start,
  moves: List<Move>,
  victim: u8,
  wind: Wind,
) {
  set_time_limit(2m)
  var country = after_moves(start, moves)
  if country.sites.is_empty() { return }
  j = victim % country.sites.size
  var twin = copy country
  cut_off(edit twin, j)
  country.demolish(j)
  expect account(country, wind) == account(twin, wind)
}

// Makes the moves that leave the towns and the baseline alone.
fn change_works(edit country: Country, moves: [Move]) {
  for move in moves {
    var changed = copy country
    make(edit changed, move)
    if towns_of(changed) == towns_of(country) and move is not :judge | :go_back {
      country = changed
    }
  }
}

fn towns_of(country: Country) -> List<Site> { country.sites.filter(site => site.kind == :town) }

test "the gains of two plans in turn add up to those of both at once" (
  start: Start,
  first: List<Move>,
  second: List<Move>,
  wind: Wind,
) {
  set_time_limit(2m)
  var halfway = start.country()
  change_works(edit halfway, first)
  var from_halfway = copy halfway
  from_halfway.judge_from_here()
  change_works(edit from_halfway, second)
  from_start = Country { ..start.country(), sites: from_halfway.sites, wires: from_halfway.wires }

  (a, b, both) = (account(halfway, wind), account(from_halfway, wind), account(from_start, wind))
  expect both.1 == List.filled_by(5, k => a.1[k] + b.1[k])
  for name in a.2.keys() + b.2.keys() + both.2.keys() {
    expect (both.2.get(name) else 0) == (a.2.get(name) else 0) + (b.2.get(name) else 0)
  }
}

test "the account is the same whichever way the lines were strung, and empty if it's hidden" (
  start: Start,
  moves: List<Move>,
  wind: Wind,
) {
  set_time_limit(2m)
  country = after_moves(start, moves)
  var restrung = copy country
  while not restrung.wires.is_empty() { restrung.cut(0) }
  for wire in country.wires.reversed() {
    for _ in 0..wire.strands { restrung.string(wire.to, wire.from) }
  }

  (is_hidden, totals, sites) = account(country, wind)
  expect are_alike(restrung, country) and account(restrung, wind) == (is_hidden, totals, sites)
  if is_hidden { expect totals == [0, 0, 0, 0, 0] and sites.is_empty() }
}

test "a site that a student builds and demolishes leaves no trace" {
  var country = Start.two_towns.country()
  country.string(tarn, country.build(:coal, vec2(40, 50)))
  by_name.demolish(edit country, "Fox Hill")
  expect country == Start.two_towns.country()
}

test "a new site doesn't get the name of one in the baseline, until that's forgotten" {
  var country = Start.bare.country()
  _ = country.build(:gas, vec2(40, 50))
  country.judge_from_here()
  by_name.demolish(edit country, "Fox Hill")
  _ = country.build(:gas, vec2(40, 50))
  expect country.sites[0].name == "Long Acre" and not have_same_works(country, country.baseline())
  country.judge_from_here()
  _ = country.build(:gas, vec2(60, 50))
  expect country.sites[1].name == "Fox Hill"
}

// Drops the lines whose power doesn't go on along another, until only circles are left.
fn has_circle(market: Market) -> Bool {
  var arrows = List<(Size, Size)>()
  for k, line in market.grid.lines {
    if market.plan.flows[k] > 0 { arrows.push((line.from, line.to)) }
    if market.plan.flows[k] < 0 { arrows.push((line.to, line.from)) }
  }

  for _ in market.grid.lines {
    arrows = arrows.filter(arrow => arrows.any(next => next.0 == arrow.1))
  }

  not arrows.is_empty()
}

test "power doesn't go round in circles" (moves: List<Move>, hour: u8) {
  country = after_moves(:island, moves)
  expect not has_circle(country.market(Weather.new(F32(hour))))
}

// Five sites with many lines among them, which makes far more rings than the island has.
test "power doesn't go round in circles on a dense grid" (strands: [(u8, u8); 12], hour: u8) {
  var country = Country(Start.two_towns.country().sites, [])
  for (a, b) in strands { make(edit country, :string(a, b)) }
  expect not has_circle(country.market(Weather.new(F32(hour))))
}
