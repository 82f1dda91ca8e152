// The few controls that lie on the map in "Map only".
import ./headline { Supply }
import ./projector { set_map_only }
import ./session
import ./timeline { TimeAndSpeed }

// Unmet demand is always shown, and its town may be out of sight, so the strip stands in for the
// bar.
pub view Strip() {
  <div class="strip">
    <div class="controls">
      <TimeAndSpeed/>
      <button id="show-everything" class="small" on.click={set_map_only(false)}>
        "Show everything"
      </button>
    </div>
    if session.market.has_shortage() { <Supply/> }
  </div>
}
