// Names for the sites that a student builds.
import ./sites { Kind, Site }

const towns: List<Text> = [
  "Ashby", "Birkdale", "Colne", "Dunmore", "Elmstead", "Foxton", "Garth", "Hythe",
]

const others: List<Text> = [
  "Fox Hill", "Long Acre", "Heron Flat", "Oak Rise", "Mill Bank", "Red Scar", "High Fold",
  "Lark Lea",
]

// At their spacing, a map and its baseline have no room for enough sites to use up more rounds.
const most_rounds = 66

fn names_of_round(round: Int, kind: Kind) -> List<Text> {
  choices = if kind == :town { towns } else { others }
  choices.map(choice => if round == 1 { choice } else { "{choice} {round}" })
}

pub fn could_be_given(name: Str, kind: Kind) -> Bool {
  for round in 1..=most_rounds {
    if names_of_round(round, kind).any(given => given == name) { return true }
  }

  false
}

// A name that no site has yet. Once they've all been used, they come round again with a number.
pub fn unused(sites: [Site], kind: Kind) -> Text {
  claim every site in sites { site.name != result }

  var round = 1
  loop {
    for name in names_of_round(round, kind) {
      if not sites.any(site => site.name == name) { return name }
    }

    round += 1
  }
}
