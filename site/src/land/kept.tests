import shading { vec2 }
import ./by_name
import ./moves { Move, make }
import ./weather { Weather }

// Makes a move as far as the cards allow. A pylon has no slider, and a town has none for its cost.
fn make_on_the_page(edit country: Country, move: Move) {
  kinds = country.sites.map(site => site.kind)
  match move {
    :resize(_, _) | :set_cost(_, _) if kinds.is_empty() => {}
    :resize(j, _) => if kinds[j % kinds.size] != :pylon { make(edit country, move) }
    :set_cost(j, cost) => if kinds[j % kinds.size].is_generator() {
      make(edit country, :set_cost(j, min(cost, 200)))
    }
    else => make(edit country, move)
  }
}

fn read_back(kept: KeptMap) -> Country? {
  (try json.try_decode<KeptMap>(json.encode(kept))).country()
}

test "every map that a student makes comes back" (start: Start, moves: List<Move>) {
  var country = start.country()
  expect read_back(KeptMap.of(country)) == country
  for move in moves { make_on_the_page(edit country, move) }
  expect read_back(KeptMap.of(country)) == country
}

test "a map comes back with a name that's out of turn, and a site where a demolished one stood" {
  var country = Start.two_towns.country()
  _ = country.build(:town, vec2(40, 50))
  by_name.demolish(edit country, "Tarn")
  _ = country.build(:town, vec2(56, 48))
  by_name.demolish(edit country, "Ashby")
  expect country.sites[4].name == "Birkdale" and read_back(KeptMap.of(country)) == country
}

fn pack(edit country: Country) {
  for row in 0..13 {
    for column in 0..18 {
      _ = country.build(:pylon, vec2(F32(column) * 9.01 + F32(row % 2) * 4.5, F32(row) * 7.82))
    }
  }
}

test "a packed map comes back, even if a packed baseline has taken as many names again" {
  var country = Start.bare.country()
  pack(edit country)
  expect country.sites.size == 234 and read_back(KeptMap.of(country)) == country

  country.judge_from_here()
  while not country.sites.is_empty() { country.demolish(0) }
  pack(edit country)
  expect country.sites[233].name == "Oak Rise 59" and read_back(KeptMap.of(country)) == country
}

// The two towns, less Blackpit, and then a town and a pylon of the student's.
fn lesson() -> Layout {
  var country = Start.two_towns.country()
  by_name.demolish(edit country, "Blackpit")
  _ = country.build(:town, vec2(40, 50))
  _ = country.build(:pylon, vec2(90, 8))
  Layout.of(country)
}

const two_towns = Layout.of(Start.two_towns.country())

// Whether it's accepted as a map of the two towns, as its own baseline, and as a bare map's.
fn verdicts(layout: Layout) -> List<Bool> {
  [
    KeptMap { map: layout, baseline: two_towns },
    KeptMap { map: layout, baseline: layout },
    KeptMap { map: Layout { sites: [], wires: [] }, baseline: layout },
  ].map(kept => kept.country() is not none)
}

const accepted: List<Bool> = [true, true, true]
const refused: List<Bool> = [false, false, false]

fn with_site(name: Str, change: fn(edit Site)) -> Layout {
  var layout = lesson()
  for edit site in layout.sites {
    if site.name == name { change(edit site) }
  }

  layout
}

test "a site that no student could have built or set is refused, on a map or its baseline" {
  expect verdicts(with_site("Saltmarsh", site => site.cost = 200)) == accepted
  expect verdicts(with_site("Ashby", site => site.name = "Hythe 3")) == accepted
  expect verdicts(
    each(
      with_site("Saltmarsh", site => site.cost = 201),
      with_site("Ashby", site => site.cost = 1),
      with_site("Fox Hill", site => site.size = 1),
      with_site("Ashby", site => site.at = vec2(70, 88)),
      with_site("Ashby", site => site.at = vec2(48, 48)),
      with_site("Fox Hill", site => site.at = vec2(90, -1)),
      with_site("Fox Hill", site => site.at.x = F32(F64.nan())),
      with_site("Ashby", site => site.name = "Tarn"),
      with_site("Ashby", site => site.name = "Blackpit"),
      with_site("Ashby", site => site.name = "Long Acre"),
      with_site("Ashby", site => site.name = "Ashby 1"),
      with_site("Ashby", site => site.name = "Ashby 999"),
      with_site("Ashby", site => site.name = ""),
      with_site("Tarn", site => site.at.x += 1),
      with_site("Tarn", site => site.kind = :coal),
    )
  ) == refused
}

fn number_in(layout: Layout, name: Str) -> Size {
  layout.sites.find_where(site => site.name == name) else panic("no such site")
}

test "lines that no student could have strung, or sites out of order, are refused" {
  layout = lesson()
  (gale_head, tarn) = (number_in(layout, "Gale Head"), number_in(layout, "Tarn"))

  // A new line, one to no site, and one that's there already.
  ends = [
    (gale_head, number_in(layout, "Ashby")),
    (gale_head, layout.sites.size),
    (tarn, gale_head),
  ]
  with_wire = ends.map(((from, to)) => Layout {
    ..layout,
    wires: layout.wires + [Wire { from, to, strands: 1 }],
  })

  expect with_wire.map(verdicts) == [accepted, refused, refused]
  expect verdicts(Layout { ..layout, sites: layout.sites.reversed() }) == refused
  expect verdicts(Layout { ..layout, sites: layout.sites + layout.sites }) == refused
}

test "a map is refused if it couldn't have come from its baseline, though each could be made" {
  (map, baseline) = each(
    (two_towns, lesson()),
    (two_towns, Layout.of(Start.island.country())),
    (two_towns, Layout.of(Start.bare.country())),
    (with_site("Ashby", site => site.at.x += 1), lesson()),
    (with_site("Fox Hill", site => site.kind = :wind), lesson()),
  )
  expect KeptMap { map, baseline: map }.country() is not none
  expect KeptMap { map: baseline, baseline }.country() is not none
  expect KeptMap { map, baseline }.country() is none
  expect KeptMap { map, baseline: none }.country() is none
}

test "whatever is added to what's kept, reading it never panics" (extra: Layout) {
  layout = lesson()
  for mixed in [
    extra,
    Layout { ..layout, sites: layout.sites + extra.sites },
    Layout { ..layout, sites: extra.sites + layout.sites[2..] },
    Layout { ..layout, wires: layout.wires + extra.wires },
  ] {
    for (map, baseline) in [(mixed, two_towns), (mixed, mixed), (layout, mixed)] {
      country = KeptMap { map, baseline }.country() else continue
      expect country.market(Weather.new(19)).demands.size == map.sites.size
      expect country.baseline_side().market(Weather.new(19)).grid.lines.size == baseline.wires.size
    }
  }
}

// ## Maps that were kept before there were baselines

// Makes a move, and keeps `all_sites` as that version did. It had no baseline to set or go
// back to.
fn make_as_before(edit country: Country, edit all_sites: List<Site>, move: Move) {
  if move is not :judge | :go_back { make_on_the_page(edit country, move) }
  for edit site in all_sites {
    if country.site_named(site.name) is some(j) {
      site = copy country.sites[j]
    } else if site.kind == :town {
      site.size = 0
    }
  }

  all_sites.retain(
    site => is_among(site.name, country.sites)
      or (is_among(site.name, country.baseline_sites) and not country.baseline_wires.is_empty())
  )
  all_sites += country.sites.filter(site => not is_among(site.name, all_sites))
}

fn kept_before(start: Start, moves: [Move]) -> (Country, KeptMapV1) {
  var country = start.country(), all_sites = start.country().sites
  for move in moves { make_as_before(edit country, edit all_sites, move) }
  (sites, wires, first_wires) = (country.sites, country.wires, start.country().wires)
  (country, KeptMapV1 { sites, wires, all_sites, first_wires })
}

fn read_old(kept: KeptMapV1) -> Country? {
  (try json.try_decode<KeptMap>(json.encode(kept))).country()
}

test "every map that was kept before comes back, with its start as its baseline" (
  start: Start,
  moves: List<Move>,
) {
  (country, kept) = kept_before(start, moves)
  back = read_old(kept) else panic("it was refused")
  is_told =
    start != :unwired or country.sites.any(site => is_among(site.name, country.baseline_sites))
  expect Layout.of(back) == Layout.of(country)
  expect back.baseline() == (if is_told { start } else { :bare }).country()
}

test "once all its sites have gone, only a start that had lines can be told from bare land" {
  (start, told) = each((Start.island, Start.island), (Start.unwired, Start.bare))
  (_, kept) = kept_before(start, List.filled(20, Move.demolish(0)) + [Move.build(:town, 250, 500)])
  expect kept.sites.size == 1 and read_old(kept)?.baseline() == told.country()
}

test "an old map with a start that there never was, or a ruin that's been altered, is refused" {
  (blackpit, tarn) = (u8(number_in(two_towns, "Blackpit")), u8(number_in(two_towns, "Tarn")))
  (_, kept) =
    kept_before(:two_towns, [:demolish(tarn), :demolish(blackpit), :build(:town, 250, 500)])
  var altered = copy kept
  match each(0..8) {
    0 => altered.first_wires = kept.first_wires[1..]
    1 => altered.first_wires = []
    2 => altered.all_sites = kept.sites
    3 => altered.all_sites[blackpit].kind = :gas
    4 => altered.all_sites[blackpit].cost = 201
    5 => altered.all_sites[tarn].size = 20
    6 => altered.all_sites[number_in(two_towns, "Kingsmouth")].at.x += 1
    else => altered.all_sites += kept.all_sites
  }

  expect read_old(kept) is not none and read_old(altered) is none
}

test "whatever is added to an old map, reading it never panics" (extra: KeptMapV1) {
  (_, kept) = kept_before(:two_towns, [:demolish(u8(number_in(two_towns, "Blackpit")))])
  for mixed in [
    extra,
    KeptMapV1 { ..extra, first_wires: kept.first_wires },
    KeptMapV1 { ..kept, sites: kept.sites + extra.sites, all_sites: kept.all_sites + extra.sites },
  ] {
    country = read_old(mixed) else continue
    expect country.market(Weather.new(19)).demands.size == mixed.sites.size
  }
}
