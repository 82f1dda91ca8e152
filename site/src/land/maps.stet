// The countries that a student can start from.
import shading { vec2 }
import ./country { Country, Strands, Wire }
import ./sites { Site }

pub table Start | label: Str {
  island        | "The whole island"
  two_towns     | "Two towns"
  unwired       | "No lines yet"
  bare          | "Bare land"
}

pub fn Start.country(self) -> Country {
  match self {
    :island => wired(island_sites(), island_wires)
    :two_towns => wired(two_towns_sites(), two_towns_wires)
    :unwired => Country(island_sites(), [])
    :bare => Country([], [])
  }
}

fn wired(sites: [Site], links: [(Text, Text, Strands)]) -> Country {
  Country(sites, links.map(((from, to, strands)) => Wire {
    from: number_of(sites, from),
    to: number_of(sites, to),
    strands,
  }))
}

fn number_of(sites: [Site], name: Str) -> Size {
  sites.find_where(site => site.name == name) else panic("a map names a site that it lacks")
}

// The west has cheap power and few people, and the east has the opposite. One line joins them.
fn island_sites() -> List<Site> {
  [
    Site("Gale Head", :wind, vec2(22, 21), size: 50),
    Site("Skua Moor", :wind, vec2(44, 17), size: 40),
    Site("Norwick", :town, vec2(30, 38), size: 20),
    Site("Crow Cross", :pylon, vec2(50, 36)),
    Site("Loch Dam", :hydro, vec2(67, 22)),
    Site("Blackpit", :coal, vec2(38, 57), size: 65),
    Site("Westhaven", :town, vec2(18, 69), size: 28),
    Site("Sealsand", :nuclear, vec2(43, 78), size: 35),
    Site("Tarn", :town, vec2(58, 56), size: 12),
    Site("West Gap", :pylon, vec2(70, 44)),
    Site("East Gap", :pylon, vec2(94, 47)),
    Site("Kingsmouth", :town, vec2(113, 58), size: 70),
    Site("Saltmarsh", :gas, vec2(128, 44), size: 45),
    Site("Eastleigh", :town, vec2(124, 25), size: 22),
    Site("Cinderby", :oil, vec2(104, 28)),
    Site("Dogger Shoal", :wind, vec2(149, 32), size: 25),
    Site("Southsea", :town, vec2(86, 67), size: 14),
    Site("Sunfield", :solar, vec2(99, 83), size: 50),
    Site("Little Holm", :town, vec2(136, 87), size: 12),
    Site("Holm Diesel", :oil, vec2(147, 78), size: 5),
  ]
}

const island_wires: List<(Text, Text, Strands)> = [
  ("Gale Head", "Norwick", 4),
  ("Gale Head", "Skua Moor", 2),
  ("Skua Moor", "Crow Cross", 4),
  ("Norwick", "Crow Cross", 2),
  ("Loch Dam", "Crow Cross", 3),
  ("Norwick", "Blackpit", 2),
  ("Blackpit", "Westhaven", 2),
  ("Sealsand", "Westhaven", 3),
  ("Sealsand", "Tarn", 2),
  ("Blackpit", "Tarn", 3),
  ("Crow Cross", "West Gap", 5),
  ("Tarn", "West Gap", 3),
  ("West Gap", "East Gap", 3),
  ("East Gap", "Kingsmouth", 4),
  ("East Gap", "Southsea", 2),
  ("East Gap", "Cinderby", 2),
  ("Cinderby", "Eastleigh", 2),
  ("Saltmarsh", "Eastleigh", 2),
  ("Saltmarsh", "Kingsmouth", 5),
  ("Dogger Shoal", "Eastleigh", 3),
  ("Sunfield", "Southsea", 2),
  ("Sunfield", "Kingsmouth", 2),
  ("Kingsmouth", "Little Holm", 1),
  ("Holm Diesel", "Little Holm", 1),
]

fn two_towns_sites() -> List<Site> {
  [
    Site("Gale Head", :wind, vec2(27, 24), size: 60),
    Site("Blackpit", :coal, vec2(30, 70), size: 60),
    Site("Tarn", :town, vec2(56, 48), size: 20),
    Site("Kingsmouth", :town, vec2(104, 54), size: 50),
    Site("Saltmarsh", :gas, vec2(124, 30), size: 45),
  ]
}

const two_towns_wires: List<(Text, Text, Strands)> = [
  ("Gale Head", "Tarn", 6),
  ("Blackpit", "Tarn", 6),
  ("Tarn", "Kingsmouth", 1),
  ("Saltmarsh", "Kingsmouth", 5),
]
