// The browser's slider, made safe to scroll from. By itself it jumps to a finger as soon as that
// lands, before anyone can know whether it's a tap, a drag or a swipe up or down.
import ./scrolling

// A finger's way is told once it has gone this many pixels. By then a browser that's going to
// scroll has said so.
const pixels_to_tell = 16.0

// `unsure` has the place where the finger landed.
type Finger = absent | unsure(x: F64, y: F64) | sliding | scrolling

// A pen can scroll as a finger does.
fn is_mouse(event: PointerEvent) -> Bool { not event.touch and not event.pen }

pub view RangeInput(amount: Int, on.slide: Int, ...input) {
  var finger = Finger.absent

  // Where the browser would have put the slider, while the finger's way isn't known.
  var held: Int? = none

  fn land(event: PointerEvent) {
    @finger = if is_mouse(event) { :absent } else { :unsure(event.client_x, event.client_y) }

    @held = none
  }

  fn move(event: PointerEvent) {
    :unsure(x, y) = @finger else return
    (across, down) = ((event.client_x - x).abs(), (event.client_y - y).abs())
    if max(across, down) < pixels_to_tell { return }
    if across > down { begin_sliding() } else { @finger = :scrolling }
  }

  fn lift() {
    if @finger is :unsure(_, _) and not scrolling.was_caught { begin_sliding() }
    @finger = :absent
  }

  fn begin_sliding() {
    @finger = :sliding
    if @held is some(wanted) { on.slide(wanted) }
  }

  fn offer(wanted: Int) {
    if @finger is :absent | :sliding { on.slide(wanted) } else { @held = wanted }
  }

  // While the browser scrolls it sends no pointer events, but its slider still follows any touch.
  <input
    type="range"
    value={amount}
    style.touch-action="pan-y pinch-zoom"
    on.input={offer(value)}
    on.pointerdown={land(event)}
    on.pointermove={if not is_mouse(event) { move(event) }}
    on.pointerup={lift()}
    on.pointercancel={if not is_mouse(event) { @finger = :scrolling }}
    on.touchstart={if @finger == :absent { @finger = :scrolling }}
    on.touchend={@finger = :absent}
    on.touchcancel={@finger = :absent}
    ...
  />
}
