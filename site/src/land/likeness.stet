// Compares two maps by what's on them. The order of their lines, and the way that each was strung,
// only record the steps that led there.
import ./country { Country, Strands }
import ./maps { Start }
import ./sites { Site }

pub fn are_alike(a: Country, b: Country) -> Bool { a.sites == b.sites and lines(a) == lines(b) }

pub fn start_like(country: Country) -> Start? {
  Start.all.first_where(start => are_alike(start.country(), country))
}

// Whether they have the same lines and the same generators. Their towns may differ.
pub fn have_same_works(a: Country, b: Country) -> Bool {
  lines(a) == lines(b) and stations(a) == stations(b)
}

fn lines(country: Country) -> Set<(Text, Text, Strands)> {
  Set.of(country.wires.map(wire => {
    (from, to) = (country.sites[wire.from].name, country.sites[wire.to].name)
    if from < to { (from, to, wire.strands) } else { (to, from, wire.strands) }
  }))
}

// One with no capacity has to read as one that's been demolished, so it doesn't count.
fn stations(country: Country) -> List<Site> {
  country.sites.filter(site => site.kind.is_generator() and site.size > 0)
}
