// Names for the sites that a student builds.
import ./country { Country }
import ./sites { Kind }

const towns: List<Text> = [
  "Ashby", "Birkdale", "Colne", "Dunmore", "Elmstead", "Foxton", "Garth", "Hythe",
]

const others: List<Text> = [
  "Fox Hill", "Long Acre", "Heron Flat", "Oak Rise", "Mill Bank", "Red Scar", "High Fold",
  "Lark Lea",
]

// A name that no site has yet. Once they've all been used, they come round again with a number.
pub fn unused(country: Country, kind: Kind) -> Text {
  choices = if kind == :town { towns } else { others }
  var round = 1
  loop {
    for choice in choices {
      name: Text = if round == 1 { choice } else { "{choice} {round}" }
      if not country.sites.any(site => site.name == name) { return name }
    }

    round += 1
  }
}
