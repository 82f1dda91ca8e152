// A page coasts after a swipe, and the finger that lands to stop it looks just like a tap.
import browser

// How the page was when the latest finger landed. Not every browser tells of a scroll's end, so
// it's only `maybe_moving` until that scroll has been heard of after the landing too.
type Landing = still | maybe_moving | moving

var landing = Landing.still

// Whether a scroll has begun, and hasn't been heard to end.
var is_scrolling = false

// Whether the latest finger landed during a scroll, and so is no tap.
pub live was_caught = @landing == :moving

task watch {
  document.on_pointerdown(event => land(event.pointer_type == "mouse"), capture: true)
  document.on_scroll(_ => hear_of_scroll(true), capture: true)
  document.on_scrollend(_ => hear_of_scroll(false), capture: true)
  await sleep(forever)
}

// A mouse can't stop a scroll.
fn land(is_mouse: Bool) {
  @landing = if @is_scrolling and not is_mouse { :maybe_moving } else { :still }
}

fn hear_of_scroll(goes_on: Bool) {
  @is_scrolling = goes_on
  if @landing == :maybe_moving { @landing = :moving }
}
