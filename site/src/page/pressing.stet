// What a press on the map means. tools.stet carries it out.
import shading { Vec2 }
import ../land/country { Country }
import ../land/sites { Kind }
import ../scene/picking { Target, cut_target_at, target_at }
import ./label_parts { LabelPart }

pub type Tool = string | cut | build(Kind)

// `slack` is how many miles the pointer may miss by, and `label` is what's drawn over its place.
pub data Pointer { at: Vec2, slack: F32, label: LabelPart? }

// What a tap would do. A drag from a site that it would choose strings a line, and any other pans.
pub type Meaning =
  | nothing
  | choose(Target?)
  | cut(Target)
  | build(kind: Kind, at: Vec2, over: Target?)

// `pointer` is none when it's off the map.
pub fn meaning_of(country: Country, tool: Tool, pointer: Pointer?) -> Meaning {
  match (tool, pointer) {
    (:string, none) => :choose(none)
    (:string, some(seen)) if seen.labeled_site(country) is some(j) => :choose(:site(j))
    (:string, some(seen)) => :choose(target_at(country, seen.at, seen.slack))

    // A name shields what's beneath it, and a price doesn't.
    (:cut, some(seen)) if seen.label?.is_name == true => :nothing
    (:cut, some(seen)) if cut_target_at(country, seen.at, seen.slack) is some(target) =>
      :cut(target)
    (:cut, _) => :nothing

    (:build(kind), some(seen)) => :build(kind, seen.at, target_at(country, seen.at, seen.slack))
    (:build(_), none) => :nothing
  }
}

// The site or the line that the pointer is taken to be on.
pub fn Meaning.target(self) -> Target? {
  match self {
    :nothing => none
    :choose(target) | :build(_, _, target) => target
    :cut(target) => target
  }
}

pub fn Meaning.changes_the_map(self) -> Bool { self is :cut(_) | :build(_, _, _) }

// The site whose price or name is under the pointer.
fn Pointer.labeled_site(self, country: Country) -> Size? { country.site_named(try @label?.site) }

// Where a line that's being dragged would end. On a label, that's at its site.
pub fn Pointer.line_end(self, country: Country) -> Vec2 {
  @labeled_site(country).map(j => country.sites[j].at) else @at
}
