// What the pointer does on the map, which depends on the tool that's chosen.
import shading { Vec2 }
import ../land/country { Country, Refusal }
import ../land/names
import ../land/sites { Kind, Site }
import ../scene/marks { Marks }
import ../scene/picking { Target, site_near, target_at }
import ./selection
import ./session

pub type Tool = string | cut | build(Kind)

// `slack` is how many miles the pointer may miss by.
pub data Pointer { at: Vec2, slack: F32 }

pub var tool = Tool.string
var pointer: Pointer? = none

// The site that a new line is being dragged from.
var anchor: Text? = none

pub live is_stringing = @anchor is not none
pub live hovered = @pointer.map(seen => target_at(session.country, seen.at, seen.slack)) else none

pub fn choose(chosen: Tool) { (@tool, @anchor) = (chosen, none) }

pub fn point(seen: Pointer?) { @pointer = seen }

pub fn press() {
  if @tool == :string and @hovered is some(:site(j)) { @anchor = session.country.sites[j].name }
}

pub fn drop_line() { @anchor = none }

// Ends a drag, and strings the line if there is one.
pub fn release() {
  if @draft is some(draft) {
    _ = session.change((edit country) => draft.add_to(edit country))
  }

  @anchor = none
}

pub fn tap() {
  @anchor = none
  match (@tool, @hovered) {
    (:cut, some(:wire(k))) => _ = session.change((edit country) => country.cut(k))
    (:cut, some(:site(j))) => _ = session.change((edit country) => country.demolish(j))
    (:build(kind), _) => if @pointer is some(seen) {
      build(new_site(session.country, kind, seen.at))
    }
    (:string, _) => selection.select(@hovered)
    (:cut, none) => {}
  }
}

// A new site needs a line next, so that tool comes back.
fn build(site: Site) {
  if session.change((edit country) => _ = country.build(site)) {
    @tool = :string
    selection.select(:site(session.country.sites.size - 1))
  }
}

fn new_site(country: Country, kind: Kind, at: Vec2) -> Site {
  Site(names.unused(country, kind), kind, at)
}

// ## A line that's being dragged

// It ends at a site, or on open ground, where it gets a new pylon.
pub type End = site(Size) | ground(Vec2)
pub data Draft { from: Size, to: End }

pub live draft = find_draft(session.country, @anchor, @pointer)

fn find_draft(country: Country, start: Text?, seen: Pointer?) -> Draft? {
  (from, at) = (try country.site_named(try start), try seen?.at)
  to = site_near(country, at) else return Draft { from, to: :ground(at) }
  if to == from { none } else { Draft { from, to: :site(to) } }
}

pub fn Draft.add_to(self, edit country: Country) {
  to = match @to {
    :site(j) => j
    :ground(at) => country.build(new_site(country, :pylon, at))
  }

  country.string(@from, to)
}

// ## What the map shows of all this

pub fn marks() -> Marks {
  country = session.country
  if @draft is some(draft) { return draft_marks(country, draft) }
  if @tool is :build(kind) {
    return Marks { ghost: @pointer.map(seen => Site("", kind, seen.at)) }
  }

  highlights = [selection.selected, @hovered].filter_map(target => target)
  route = if highlights.last() is some(:site(j)) { session.market.route(j) else [] } else { [] }
  Marks { highlights, route: route.map(j => country.sites[j].at) }
}

fn draft_marks(country: Country, dragged: Draft) -> Marks {
  from = country.sites[dragged.from].at
  match dragged.to {
    :site(j) => Marks {
      highlights: [:site(dragged.from), :site(j)],
      draft: (from, country.sites[j].at),
    }
    :ground(at) => Marks {
      highlights: [:site(dragged.from)],
      draft: (from, at),
      ghost: Site("", :pylon, at),
    }
  }
}

pub fn advice() -> Text {
  match @tool {
    :string =>
      "Drag from one site to another to string copper. Click one to see why it has its price."
    :cut => "Click a line to take off a strand, or a site to demolish it."
    :build(kind) => "Click open ground to build the {kind.label.lower_ascii()}."
  }
}
