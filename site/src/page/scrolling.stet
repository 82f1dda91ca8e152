// A page coasts after a swipe, and the finger that lands to stop it looks just like a tap.
import browser

// Whether the latest finger landed during a scroll, and so is no tap.
pub var was_caught = false

var is_moving = false
var landed_on_the_move = false

task watch {
  document.on_pointerdown(
    event => (@landed_on_the_move, @was_caught) =
      (@is_moving and event.pointer_type != "mouse", false),
    capture: true,
  )
  document.on_scroll(_ => note_scroll(true), capture: true)
  document.on_scrollend(_ => note_scroll(false), capture: true)
  await sleep(forever)
}

// Not every browser tells of a scroll's end, so one only counts if it's heard of after the landing
// too.
fn note_scroll(goes_on: Bool) { (@is_moving, @was_caught) = (goes_on, @landed_on_the_move) }
