// "Map only", which puts the rest of the page away so that a class can read the map.
import ./clock
import ./session
import ./tools

pub var is_map_only = false

pub fn set_map_only(is_wanted: Bool) {
  // These are all the ways to change the map, its baseline, the steps, the clock and the wind.
  claim session.change never called and session.adjust never called
  claim session.undo never called and session.redo never called
  claim clock.pass_time never called and clock.go_to never called
  claim clock.set_speed never called and clock.set_wind never called

  // The next visit can't know of it.
  claim never uses Storage

  @is_map_only = is_wanted

  // No other tool could be seen, so going in picks up the copper.
  if is_wanted { tools.choose(:string) }
  Window.focus(if is_wanted { "show-everything" } else { "map-only" })
}

pub view MapOnlyButton() {
  <button id="map-only" class="small" on.click={set_map_only(true)}>"Map only"</button>
}
