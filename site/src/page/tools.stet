// The tool that's in hand, and what it does to the map. pressing.stet says what a press means.
import shading { Vec2 }
import ../land/country { Country }
import ../land/maps { Start }
import ../land/sites { Kind, Site }
import ../scene/marks { Marks }
import ./draft { Draft }
import ./pressing { Pointer, Tool, meaning_of }
import ./selection
import ./session

pub var tool = Tool.string
var pointer: Pointer? = none

// The site that a new line is being dragged from.
var anchor: Text? = none

pub live is_stringing = @anchor is not none
live meaning = meaning_of(session.country, @tool, @pointer)
pub live hovered = @meaning.target()

pub fn choose(chosen: Tool) { (@tool, @anchor) = (chosen, none) }

pub fn point(seen: Pointer?) { @pointer = seen }

pub fn press() {
  if @meaning is :choose(some(:site(j))) { @anchor = session.country.sites[j].name }
}

pub fn drop_line() { @anchor = none }

// Ends a drag, and strings the line if there is one.
pub fn release() {
  if @draft is some(draft) { session.change((edit country) => draft.add_to(edit country)) }

  @anchor = none
}

// A finger that only came to stop a scroll mustn't cut or build.
pub fn tap(stops_a_scroll: Bool = false) {
  @anchor = none
  if stops_a_scroll and @meaning.changes_the_map() { return }
  match @meaning {
    :nothing => {}
    :choose(target) => selection.select(target)
    :cut(:wire(k)) => session.change((edit country) => country.cut(k))
    :cut(:site(j)) => session.change((edit country) => country.demolish(j))
    :build(kind, at, _) => build(kind, at)
  }
}

// A new site needs a line next, so that tool comes back.
fn build(kind: Kind, at: Vec2) {
  newest = session.country.sites.size
  session.change((edit country) => _ = country.build(kind, at))
  was_built = session.country.sites.size > newest
  if was_built {
    @tool = :string
    selection.select(:site(newest))
  }
}

pub live draft = find_draft(session.country, @anchor, @pointer)

fn find_draft(country: Country, start: Text?, seen: Pointer?) -> Draft? {
  Draft.toward(country, try country.site_named(try start), (try seen).line_end(country))
}

pub live quote = @draft.map(dragged => dragged.quote(session.country, session.today)) else none

// ## What the map shows of all this

pub fn marks() -> Marks {
  country = session.country
  if @draft is some(draft) { return draft_marks(country, draft) }
  if @tool is :build(kind) {
    return Marks { ghost: @pointer.map(seen => Site("", kind, seen.at)) }
  }

  highlights = [selection.selected, @hovered].filter_map(target => target)
  route = if highlights.last() is some(:site(j)) { session.market.route(j) else [] } else { [] }
  Marks {
    highlights,
    draft: @suggestion.map(line => line.ends(country)),
    route: route.map(j => country.sites[j].at),
  }
}

fn draft_marks(country: Country, dragged: Draft) -> Marks {
  var shown = Marks { highlights: [:site(dragged.from)], draft: dragged.ends(country) }
  match dragged.to {
    :site(j) => shown.highlights.push(:site(j))
    :ground(at) => shown.ghost = Site("", :pylon, at)
  }

  shown
}

// Until the first change, the map shows a line that's worth trying.
live suggestion = if session.country == Start.island.country() and @tool == :string {
  find_suggestion(session.country)
} else {
  none
}

fn find_suggestion(country: Country) -> Draft? {
  Draft { from: try country.site_named("Tarn"), to: :site(try country.site_named("Southsea")) }
}

// Whether the advice names this site.
pub fn is_suggested(j: Size) -> Bool {
  @suggestion is some(line) and (line.from == j or line.to == :site(j))
}

pub fn advice() -> Text {
  match @tool {
    :string if @suggestion is not none =>
      "Drag from Tarn to Southsea to string new copper, and see who gains."
    :string =>
      "Drag from one site to another to string copper. Click one to see why it has its price."
    :cut => "Click a line to take off a strand, or a site to demolish it."
    :build(kind) => "Click open ground to build the {kind.label.lower_ascii()}."
  }
}
