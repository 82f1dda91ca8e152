// Names for the sites that a student builds.
import ./sites { Kind, Site }

const towns: List<Text> = [
  "Ashby", "Birkdale", "Colne", "Dunmore", "Elmstead", "Foxton", "Garth", "Hythe",
]

const others: List<Text> = [
  "Fox Hill", "Long Acre", "Heron Flat", "Oak Rise", "Mill Bank", "Red Scar", "High Fold",
  "Lark Lea",
]

// A name that no site has yet. Once they've all been used, they come round again with a number.
pub fn unused(sites: [Site], kind: Kind) -> Text {
  claim every site in sites { site.name != result }

  choices = if kind == :town { towns } else { others }
  var round = 1
  loop {
    for choice in choices {
      name: Text = if round == 1 { choice } else { "{choice} {round}" }
      if not sites.any(site => site.name == name) { return name }
    }

    round += 1
  }
}
