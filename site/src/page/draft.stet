// A line that's being dragged, and what it would be worth.
import shading { Vec2 }
import ../land/country { Country, explain }
import ../land/day { Forecast }
import ../land/gains { saving_with }
import ../scene/picking { site_near }
import ./words { dollars }

// It ends at a site, or on open ground, where it gets a new pylon.
pub type End = site(Size) | ground(Vec2)
pub data Draft { from: Size, to: End }

// There's none while the pointer is still near the site where it began.
pub fn Draft.toward(country: Country, from: Size, at: Vec2) -> Draft? {
  to = site_near(country, at) else return Draft { from, to: :ground(at) }
  if to == from { none } else { Draft { from, to: :site(to) } }
}

pub fn Draft.ends(self, country: Country) -> (Vec2, Vec2) {
  (
    country.sites[@from].at,
    match @to {
      :site(j) => country.sites[j].at
      :ground(at) => at
    },
  )
}

pub fn Draft.add_to(self, edit country: Country) {
  to = match @to {
    :site(j) => j
    :ground(at) => country.build(:pylon, at)
  }

  country.string(@from, to)
}

// A line to a new pylon leads nowhere yet, so it gets no quote.
pub fn Draft.quote(self, country: Country, today: Forecast) -> Text? {
  if @to is :ground(_) { return none }

  var strung = copy country
  @add_to(edit strung) catch refusal { return explain(refusal) }
  upkeep = strung.copper_upkeep() - country.copper_upkeep()
  "Saves {dollars(saving_with(strung, today))} today, for {dollars(upkeep)}"
}
