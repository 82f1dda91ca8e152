// The map: a canvas that's drawn on every frame, and that passes the pointer on to the tools.
// A drag that no tool wants pans it. The keyboard moves it under a sight, which does for a pointer.
import browser
import gpu
import graphics
import extra/gestures
import ../scene/camera { Camera }
import ../scene/scene { Scene, Subject }
import ./clock
import ./label_parts { part_at }
import ./overlay { Overlay }
import ./pressing { Pointer }
import ./projector
import ./scrolling
import ./session
import ./strip { Strip }
import ./tools

// How far a mouse or a finger may miss by, in pixels.
const mouse_slack: F32 = 6
const finger_slack: F32 = 12

// An arrow key's step is less than twice the slack, so that the sight can't skip over a line.
const key_step = 10.0

var screen: HTMLCanvasElement? = none
var has_gpu: Bool? = none
var camera = Camera(960, 600)
var pointers = gestures.Pointers.new()

// A browser may take its GPU away, as after a long sleep, and then have none for a while.
task find_gpu {
  loop {
    @has_gpu = await gpu.start()
    if @has_gpu == true {
      await gpu.lost()
      @has_gpu = none
    }

    await sleep(2s)
  }
}

// The day goes on without a GPU, since the page's words still tell what's happening.
task play {
  run while @screen is some(canvas)
  restart on @has_gpu

  var scene = if @has_gpu == true { some(Scene()) } else { none }
  var last_frame = await Window.next_frame()
  loop {
    now = await Window.next_frame()

    // A hidden tab gets no frames, so the gap is limited.
    seconds = min(now - last_frame, 250.0) / 1000
    last_frame = now
    fit_to(canvas)
    clock.pass_time(seconds)
    if edit scene is some(drawn) {
      subject = Subject {
        country: session.country,
        market: session.market,
        weather: clock.weather,
        marks: tools.marks(),
      }

      drawn.draw(canvas, @camera, subject, F32(seconds))
    }
  }
}

fn fit_to(canvas: HTMLCanvasElement) {
  graphics.resize_to_display(canvas)
  (width, height) = (F64(canvas.client_width), F64(canvas.client_height))
  if (width, height) != (@camera.width, @camera.height) { @camera.resize(width, height) }
}

// A drag goes on past the canvas's edge, where nothing of the map can be seen to point at.
fn point_to(x: F64, y: F64, slack_pixels: F32) {
  (at, slack) = (@camera.to_map(x, y), slack_pixels / @camera.pixels_per_mile())
  tools.point(
    if @camera.shows(at, slack) { Pointer { at, slack, label: part_at(x, y) } } else { none }
  )
}

fn follow(event: PointerEvent) {
  point_to(event.x, event.y, if event.touch { finger_slack } else { mouse_slack })
}

// A second finger means a pinch, and not a line.
fn press(event: PointerEvent) {
  if event.button != 0 { return }
  @pointers.press(event)
  follow(event)
  if @pointers.count() == 1 { tools.press() } else { tools.drop_line() }
}

// A press that may still be a tap stays where it landed, so that it can't slip from a line to a
// disc. A map that's being panned keeps the same place under the pointer.
fn move(event: PointerEvent) {
  match @pointers.move(event) {
    none => if @pointers.count() == 0 { follow(event) }
    some(motion) => if tools.is_stringing { follow(event) } else { @camera.follow(motion) }
  }
}

fn lift(event: PointerEvent) {
  if @pointers.lift(event) {
    tools.tap(stops_a_scroll: scrolling.was_caught)
  } else {
    tools.release()
  }
}

// A tap may scroll the page to a card, and the click that a browser sends after it would press
// whatever had come under the finger. All that's wanted of that click is to take the focus away.
fn end_touch() { document.active_element?.as<HTMLElement>()?.blur() }

fn cancel(event: PointerEvent) {
  @pointers.cancel(event)
  tools.drop_line()
}

fn aim() { point_to(@camera.width / 2, @camera.height / 2, mouse_slack) }

fn steer(event: KeyEvent) {
  motion = gestures.key(event, @camera.width, @camera.height) else return
  event.prevent_default()
  (dx, dy) = (motion.dx.clamp(-key_step, key_step), motion.dy.clamp(-key_step, key_step))
  @camera.follow(gestures.Motion { ..motion, dx, dy })
  aim_once_drawn()
}

// The labels have to be in their new places first.
action aim_once_drawn() {
  restart if running

  await next_draw()
  aim()
}

// It only shows while it has the focus. A press on the map takes that away, and keeps its pointer.
view Sight() {
  <button
    class="plain sight"
    aria-label="Aim at the map"
    on.focus={aim()}
    on.blur={if @pointers.count() == 0 { tools.point(none) }}
    on.keydown={steer(event)}
    on.click={
      aim()
      tools.tap()
    }
  ></button>
}

pub view IslandMap() {
  <div class="map">
    <div class="picture">
      <canvas
        role="img"
        class.pointing={tools.hovered is not none}
        aria-label="A map of an island's power grid, colored by the price of electricity"
        on.mount={@screen = element}
        on.pointerdown={press(event)}
        on.pointermove={move(event)}
        on.pointerup={lift(event)}
        on.pointercancel={cancel(event)}
        on.touchend.prevent={end_touch()}
        on.pointerleave={tools.point(none)}
        on.wheel.prevent={@camera.follow(gestures.wheel(event, always_zooms: true))}
      ></canvas>
      if projector.is_map_only { <Strip/> }
      <Sight/>
      <Overlay camera={@camera}/>
      if @has_gpu == false {
        <p class="no-gpu" role="alert">"The map needs a browser that has WebGPU."</p>
      }
    </div>
    if not projector.is_map_only {
      <p class="advice">{tools.advice()}</p>
      <p class="advice keys">
        "The arrows move the map, + and − zoom it, and Enter clicks in the ring."
      </p>
    }
  </div>
}
