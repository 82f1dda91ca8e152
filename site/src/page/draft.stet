// A line that's being dragged, and what it would be worth.
import shading { Vec2 }
import ../land/country { Country, explain }
import ../land/day
import ../land/weather { Wind }
import ../rules/market { Market }
import ../scene/picking { site_near }
import ./words { dollars }

// It ends at a site, or on open ground, where it gets a new pylon.
pub type End = site(Size) | ground(Vec2)
pub data Draft { from: Size, to: End }

// There's none while the pointer is still near the site where it began.
pub fn Draft.toward(country: Country, from: Size, at: Vec2) -> Draft? {
  to = site_near(country, at) else return Draft { from, to: :ground(at) }
  if to == from { none } else { Draft { from, to: :site(to) } }
}

pub fn Draft.ends(self, country: Country) -> (Vec2, Vec2) {
  (
    country.sites[@from].at,
    match @to {
      :site(j) => country.sites[j].at
      :ground(at) => at
    },
  )
}

pub fn Draft.add_to(self, edit country: Country) {
  to = match @to {
    :site(j) => j
    :ground(at) => country.build(:pylon, at)
  }

  country.string(@from, to)
}

// `today` is the country's forecast for that day and wind. A line to a new pylon leads nowhere yet,
// so it gets no quote.
pub fn Draft.quote(self, country: Country, today: [Market], day_number: Int, wind: Wind) -> Text? {
  if @to is :ground(_) { return none }

  var strung = copy country
  @add_to(edit strung) catch refusal { return explain(refusal) }
  saving = day.gains(country, today, day.forecast(strung, day_number, wind)).saving
  "Saves {dollars(saving)} today, for {dollars(strung.upkeep() - country.upkeep())}"
}
