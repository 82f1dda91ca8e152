// "Map only", which puts the rest of the page away so that a class can read the map.
import ./headline { Supply }
import ./session
import ./timeline { TimeAndSpeed }
import ./tools

pub var is_map_only = false

// No other tool could be seen or put down, so this picks up the copper.
fn show_map_only() {
  @is_map_only = true
  tools.choose(:string)
  Window.focus("show-everything")
}

pub fn show_everything() {
  @is_map_only = false
  Window.focus("map-only")
}

pub view MapOnlyButton() {
  <button id="map-only" class="small" on.click={show_map_only()}>"Map only"</button>
}

// Unmet demand is always shown, and its town may be out of sight, so the strip stands in for the
// bar.
pub view Strip() {
  <div class="strip">
    <div class="controls">
      <TimeAndSpeed/>
      <button id="show-everything" class="small" on.click={show_everything()}>
        "Show everything"
      </button>
    </div>
    if session.market.has_shortage() { <Supply/> }
  </div>
}
