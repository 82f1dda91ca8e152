// What the pointer does on the map, which depends on the tool that's chosen.
import shading { Vec2 }
import ../land/country { Country }
import ../land/maps { Start }
import ../land/sites { Kind, Site }
import ../scene/marks { Marks }
import ../scene/picking { Target, cut_target_at, target_at }
import ./draft { Draft }
import ./selection
import ./session

pub type Tool = string | cut | build(Kind)

// The price or the name of the site that's called `site`.
pub data LabelPart { site: Text, is_name: Bool }

// `slack` is how many miles the pointer may miss by, and `label` is what's drawn over its place.
pub data Pointer { at: Vec2, slack: F32, label: LabelPart? }

pub var tool = Tool.string
var pointer: Pointer? = none

// The site that a new line is being dragged from.
var anchor: Text? = none

pub live is_stringing = @anchor is not none
pub live hovered = @pointer.map(seen => target_of(session.country, @tool, seen)) else none

fn target_of(country: Country, chosen: Tool, seen: Pointer) -> Target? {
  if chosen == :string and labeled_site(country, seen) is some(j) { return :site(j) }
  if chosen != :cut { return target_at(country, seen.at, seen.slack) }
  if seen.label?.is_name == true { none } else { cut_target_at(country, seen.at, seen.slack) }
}

fn labeled_site(country: Country, seen: Pointer) -> Size? {
  country.site_named(try seen.label?.site)
}

pub fn choose(chosen: Tool) { (@tool, @anchor) = (chosen, none) }

pub fn point(seen: Pointer?) { @pointer = seen }

pub fn press() {
  if @tool == :string and @hovered is some(:site(j)) { @anchor = session.country.sites[j].name }
}

pub fn drop_line() { @anchor = none }

// Ends a drag, and strings the line if there is one.
pub fn release() {
  if @draft is some(draft) {
    _ = session.change((edit country) => draft.add_to(edit country))
  }

  @anchor = none
}

pub fn tap() {
  @anchor = none
  match (@tool, @hovered) {
    (:cut, some(:wire(k))) => _ = session.change((edit country) => country.cut(k))
    (:cut, some(:site(j))) => _ = session.change((edit country) => country.demolish(j))
    (:build(kind), _) => if @pointer is some(seen) { build(kind, seen.at) }
    (:string, _) => selection.select(@hovered)
    (:cut, none) => {}
  }
}

// A new site needs a line next, so that tool comes back.
fn build(kind: Kind, at: Vec2) {
  if session.change((edit country) => _ = country.build(kind, at)) {
    @tool = :string
    selection.select(:site(session.country.sites.size - 1))
  }
}

pub live draft = find_draft(session.country, @anchor, @pointer)

fn find_draft(country: Country, start: Text?, seen: Pointer?) -> Draft? {
  end = try seen
  at = labeled_site(country, end).map(j => country.sites[j].at) else end.at
  Draft.toward(country, try country.site_named(try start), at)
}

pub live quote = @draft.map(dragged => dragged.quote(session.country, session.today)) else none

// ## What the map shows of all this

pub fn marks() -> Marks {
  country = session.country
  if @draft is some(draft) { return draft_marks(country, draft) }
  if @tool is :build(kind) {
    return Marks { ghost: @pointer.map(seen => Site("", kind, seen.at)) }
  }

  highlights = [selection.selected, @hovered].filter_map(target => target)
  route = if highlights.last() is some(:site(j)) { session.market.route(j) else [] } else { [] }
  Marks {
    highlights,
    draft: @suggestion.map(line => line.ends(country)),
    route: route.map(j => country.sites[j].at),
  }
}

fn draft_marks(country: Country, dragged: Draft) -> Marks {
  var shown = Marks { highlights: [:site(dragged.from)], draft: dragged.ends(country) }
  match dragged.to {
    :site(j) => shown.highlights.push(:site(j))
    :ground(at) => shown.ghost = Site("", :pylon, at)
  }

  shown
}

// Until the first change, the map shows a line that's worth trying.
live suggestion = if session.country == Start.island.country() and @tool == :string {
  find_suggestion(session.country)
} else {
  none
}

fn find_suggestion(country: Country) -> Draft? {
  Draft { from: try country.site_named("Tarn"), to: :site(try country.site_named("Southsea")) }
}

// Whether the advice names this site.
pub fn is_suggested(j: Size) -> Bool {
  @suggestion is some(line) and (line.from == j or line.to == :site(j))
}

pub fn advice() -> Text {
  match @tool {
    :string if @suggestion is not none =>
      "Drag from Tarn to Southsea to string new copper, and see who gains."
    :string =>
      "Drag from one site to another to string copper. Click one to see why it has its price."
    :cut => "Click a line to take off a strand, or a site to demolish it."
    :build(kind) => "Click open ground to build the {kind.label.lower_ascii()}."
  }
}
