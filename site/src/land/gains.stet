// Who gains and who loses between two maps, over the same day.
import ../rules/tally { total_rent }
import ./country { Country }
import ./day { Forecast, forecast, fortune_until, spending }
import ./sites { Units }

// `saving` is how much less is spent on fuel and blackouts. `sites` has what each site of either
// map gains by smaller bills or larger profits, and `lines` is the rise in the lines' rent. Those
// are all before the rises in upkeep.
pub type Gains {
  pub readonly saving: Int,
  pub readonly sites: Map<Text, Int>,
  pub readonly lines: Int,
  pub readonly copper_upkeep: Int,
  pub readonly station_upkeep: Int,
}
  // Whatever is saved goes to someone, and any other gain is someone else's loss.
  claim @sites.values().sum() + @lines == @saving

pub fn Gains.of_site(self, name: Str) -> Int { @sites.get(name) else 0 }

// What the island as a whole gains.
pub fn Gains.net(self) -> Int { @saving - @copper_upkeep - @station_upkeep }

// How the site of this name fares over the day. One that the map lacks makes and earns nothing.
spec fn fortune_of(name: Str, today: Forecast) -> Int {
  j = today.country.site_named(name) else return 0
  fortune_until(24, today, j)
}

// The same, but counting only the map's first few sites.
spec fn fortune_among(count: Int, name: Str, today: Forecast) -> Int {
  j = today.country.site_named(name) else return 0
  if j < count { fortune_until(24, today, j) } else { 0 }
}

// The name and the size of each town that wants any power.
fn customers(today: Forecast) -> List<(Text, Units)> {
  today.country.sites
    .filter(site => site.kind == :town and site.size > 0)
    .map(town => (town.name, town.size))
}

fn are_comparable(a: Forecast, b: Forecast) -> Bool {
  (ours, theirs) = (customers(a), customers(b))
  a.day == b.day
    and a.wind == b.wind
    and ours.all(town => theirs.has(town))
    and theirs.all(town => ours.has(town))
}

// Who gains over a day from one map's lines and generators in place of another's.
pub fn Gains.between(before: Forecast, after: Forecast) -> Gains {
  require are_comparable(before, after)
  claim result.saving == spending(before.hours) - spending(after.hours)
  claim result.lines == after.hours.sum(total_rent) - before.hours.sum(total_rent)
  claim result.copper_upkeep == after.country.copper_upkeep() - before.country.copper_upkeep()
  claim result.station_upkeep == after.country.station_upkeep() - before.country.station_upkeep()
  claim every name: Text {
    result.of_site(name) == fortune_of(name, after) - fortune_of(name, before)
  }

  (was, now) = (before.tally(), after.tally())
  var sites = Map<Text, Int>()
  for j, site in before.country.sites {
    invariant sites.values().sum() == -was.junctions[..j].sum()
    invariant every name: Text { (sites.get(name) else 0) == -fortune_among(j, name, before) }

    sites.get_or_insert(site.name, 0) -= was.junctions[j]
  }

  for j, site in after.country.sites {
    invariant sites.values().sum() == now.junctions[..j].sum() - was.junctions.sum()
    invariant every name: Text {
      (sites.get(name) else 0) == fortune_among(j, name, after) - fortune_of(name, before)
    }

    sites.get_or_insert(site.name, 0) += now.junctions[j]
  }

  Gains {
    saving: was.spent - now.spent,
    sites,
    lines: now.lines - was.lines,
    copper_upkeep: after.country.copper_upkeep() - before.country.copper_upkeep(),
    station_upkeep: after.country.station_upkeep() - before.country.station_upkeep(),
  }
}

// The gains from one map to a second, and from that to a third, add up to those from first to last.
pub proof fn gains_add_up(a: Forecast, b: Forecast, c: Forecast) {
  require are_comparable(a, b) and are_comparable(b, c) and are_comparable(a, c)
  require Gains.between(a, b) returns _
    and Gains.between(b, c) returns _
    and Gains.between(a, c) returns _

  spec (first, second, both) = (Gains.between(a, b), Gains.between(b, c), Gains.between(a, c))
  claim both.saving == first.saving + second.saving and both.lines == first.lines + second.lines
  claim both.copper_upkeep == first.copper_upkeep + second.copper_upkeep
  claim both.station_upkeep == first.station_upkeep + second.station_upkeep
  claim both.net() == first.net() + second.net()
  claim every name: Text {
    both.of_site(name) == first.of_site(name) + second.of_site(name)
  }
}

// What the same sites would save on the same day, with other lines.
pub fn saving_with(rewired: Country, today: Forecast) -> Int {
  claim result == spending(today.hours) - spending(forecast(rewired, today.day, today.wind).hours)

  Gains.between(today, forecast(rewired, today.day, today.wind)).saving
}

// A quote comes true: once the lines are changed, the day's saving has risen by just that much.
pub proof fn quotes_come_true(first: Forecast, today: Forecast, rewired: Country) {
  require are_comparable(first, today) and rewired.sites == today.country.sites
  claim if Gains.between(first, today) returns was {
    if saving_with(rewired, today) returns quoted {
      if Gains.between(first, forecast(rewired, today.day, today.wind)) returns now {
        now.saving == was.saving + quoted
      }
    }
  }
}
