// The site or the line that the panel describes.
import ../land/country { Country }
import ../scene/picking { Target }
import ./session

// It's kept by name, because numbers shift when something is demolished or undone.
type Named = site(Text) | wire(Text, Text)

var named: Named? = none

pub live selected = find(session.country, @named)

// Whether it's been chosen since its card was last brought into sight.
pub var is_unseen = false

pub fn select(target: Target?) {
  @named = target.map(found => name(session.country, found))
  @is_unseen = target is not none
}

pub fn mark_seen() { @is_unseen = false }

fn name(country: Country, target: Target) -> Named {
  match target {
    :site(j) => :site(country.sites[j].name)
    :wire(k) =>
      :wire(country.sites[country.wires[k].from].name, country.sites[country.wires[k].to].name)
  }
}

fn find(country: Country, wanted: Named?) -> Target? {
  match try wanted {
    :site(site) => :site(try country.site_named(site))
    :wire(from, to) =>
      :wire(try country.wire_between(try country.site_named(from), try country.site_named(to)))
  }
}
