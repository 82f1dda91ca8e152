import shading { vec2 }
import ./sites { Kind, Units }
import ./weather { Weather }

type Dollars = Int where 0 <= it <= 200

// What a student can do. A place has all the digits that a pointer's might.
type Move =
  | string(u8, u8)
  | cut(u8)
  | build(Kind, u16, u16)
  | demolish(u8)
  | resize(u8, Units)
  | set_cost(u8, Dollars)

fn make(edit country: Country, move: Move) {
  (count, lines) = (country.sites.size, country.wires.size)
  match move {
    :build(kind, x, y) => _ = country.build(kind, vec2(F32(x % 997) / 6.23, F32(y % 991) / 9.91))
    _ if count == 0 => {}
    :string(a, b) if a % count != b % count => country.string(a % count, b % count)
    :cut(k) if lines > 0 => country.cut(k % lines)
    :demolish(j) => country.demolish(j % count)
    :resize(j, size) if country.sites[j % count].kind != :pylon =>
      country.adjust(j % count, :size(size))
    :set_cost(j, cost) if country.sites[j % count].kind.is_generator() =>
      country.adjust(j % count, :cost(cost))
    else => {}
  }
}

fn read_back(kept: KeptMap) -> Country? {
  (try json.try_decode<KeptMap>(json.encode(kept))).country()
}

test "every map that a student makes comes back" (start: Start, moves: List<Move>) {
  var country = start.country()
  expect read_back(KeptMap.of(country)) == country
  for move in moves {
    make(edit country, move) catch Refusal(_) {}
  }

  expect read_back(KeptMap.of(country)) == country
}

test "a map comes back with a name that's out of turn, and a site on a ruin's ground" {
  var country = Start.two_towns.country()
  _ = country.build(:town, vec2(40, 50))
  country.demolish(2)
  _ = country.build(:town, vec2(56, 48))
  country.demolish(4)
  expect country.sites[4].name == "Birkdale" and read_back(KeptMap.of(country)) == country
}

test "a map that's packed with sites comes back" {
  var country = Start.bare.country()
  for row in 0..13 {
    for column in 0..18 {
      _ = country.build(:pylon, vec2(F32(column) * 9.01 + F32(row % 2) * 4.5, F32(row) * 7.82))
    }
  }

  expect country.sites.size == 234 and read_back(KeptMap.of(country)) == country
}

// The two towns, less Blackpit, and then a town and a pylon of the student's.
fn lesson() -> KeptMap {
  var country = Start.two_towns.country()
  country.demolish(1)
  _ = country.build(:town, vec2(40, 50))
  _ = country.build(:pylon, vec2(90, 8))
  KeptMap.of(country)
}

// Changes a site in both of the lists that have it.
fn with_site(name: Str, change: fn(edit Site)) -> KeptMap {
  var kept = lesson()
  for edit site in kept.sites {
    if site.name == name { change(edit site) }
  }

  for edit site in kept.all_sites {
    if site.name == name { change(edit site) }
  }

  kept
}

test "a site that no student could have built or set is refused" {
  expect with_site("Saltmarsh", site => site.cost = 200).country() is not none
  expect with_site("Ashby", site => site.name = "Hythe 3").country() is not none
  expect each(
    with_site("Saltmarsh", site => site.cost = 201),
    with_site("Ashby", site => site.cost = 1),
    with_site("Fox Hill", site => site.size = 1),
    with_site("Ashby", site => site.at = vec2(70, 88)),
    with_site("Ashby", site => site.at = vec2(48, 48)),
    with_site("Fox Hill", site => site.at = vec2(90, -1)),
    with_site("Fox Hill", site => site.at.x = F32(F64.nan())),
    with_site("Ashby", site => site.name = "Tarn"),
    with_site("Ashby", site => site.name = "Blackpit"),
    with_site("Ashby", site => site.name = "Long Acre"),
    with_site("Ashby", site => site.name = "Ashby 1"),
    with_site("Ashby", site => site.name = "Ashby 999"),
    with_site("Ashby", site => site.name = ""),
    with_site("Tarn", site => site.at.x += 1),
    with_site("Tarn", site => site.kind = :coal),
    with_site("Blackpit", site => site.kind = :gas),
  ).country() is none
}

test "lines that no student could have strung, or a start that there never was, are refused" {
  kept = lesson()
  with_wire = [(0, 4), (0, 6), (1, 0)].map(((from, to)) => KeptMap {
    ..kept,
    wires: kept.wires + [Wire { from: Size(from), to: Size(to), strands: 1 }],
  })

  expect with_wire.map(it => it.country() is not none) == [true, false, false]
  expect each(
    KeptMap { ..kept, first_wires: kept.first_wires[1..] },
    KeptMap { ..kept, first_wires: [] },
    KeptMap { ..kept, all_sites: kept.sites },
    KeptMap { ..kept, sites: kept.sites.reversed() },
    KeptMap { ..kept, sites: kept.sites + kept.sites },
  ).country() is none
}

test "a demolished town can't come back with a demand" {
  var country = Start.two_towns.country()
  country.demolish(2)
  var kept = KeptMap.of(country)
  kept.all_sites[2].size = 20
  expect kept.country() is none
}

test "whatever is added to what's kept, reading it never panics" (extra: KeptMap) {
  kept = lesson()
  for mixed in [
    extra,
    KeptMap { ..kept, sites: kept.sites + extra.sites, all_sites: kept.all_sites + extra.sites },
    KeptMap { ..kept, sites: extra.sites + kept.sites[2..] },
    KeptMap { ..kept, wires: kept.wires + extra.wires },
  ] {
    if mixed.country() is some(country) {
      expect country.market(Weather.new(19)).demands.size == mixed.sites.size
    }
  }
}
