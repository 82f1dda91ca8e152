// Draws the whole picture, from the ground up.
import browser
import gpu
import graphics { Frame, RenderPass, Texture }
import shading { black, rgb, smoothstep, white }
import ../land/country { Country }
import ../land/weather { Weather }
import ../rules/market { Market }
import ./breeze
import ./camera { Camera }
import ./contours { Field }
import ./ground { Terrain }
import ./marks { Marks }
import ./motion { Motion }
import ./palette
import ./sketch { Sketch }
import ./tokens
import ./wires

pub type Scene { survey: Texture, streaks: gpu.Buffer<breeze.Streak>, motion: Motion = Motion {} }

// What a frame is a picture of. The market is the country's own.
pub data Subject { country: read Country, market: read Market, weather: Weather, marks: Marks }

pub fn Scene.new() -> Scene { Scene { survey: ground.survey(), streaks: breeze.new() } }

// Moves everything on by the seconds since the last frame, and draws it.
pub fn Scene.draw(
  edit self,
  canvas: HTMLCanvasElement,
  camera: Camera,
  subject: Subject,
  seconds: F32,
) {
  @motion.step(subject.country, subject.market, seconds)
  breeze.step(edit @streaks, subject.weather, seconds)

  var frame = Frame.new(canvas)
  shown = camera.shown()
  pixel_size = shown.size.y / F32(frame.height)
  prices = contours.spread(edit frame, shown, subject.country, @motion)
  frame.render_to_screen(black, (edit pass) => {
    pass.camera = shown
    @draw_ground(edit pass, prices, subject, pixel_size)
    @draw_breeze(edit pass, subject.weather.darkness(), pixel_size)
    draw_sketch(edit pass, @sketch_under_wires(subject), pixel_size)
    @draw_wires(edit pass, subject, pixel_size)
    draw_sketch(edit pass, @sketch_over_wires(subject), pixel_size)
  })
}

fn Scene.draw_ground(
  self,
  edit pass: RenderPass,
  prices: Texture,
  subject: Subject,
  pixel_size: F32,
) {
  (weather, seconds) = (subject.weather, @motion.seconds)
  has_prices = not subject.country.sites.is_empty()
  pass.fill(pixel => {
    at = pixel.position_2d()
    (terrain, field) = (Terrain.at(@survey, at), Field.at(prices, pixel.uv))
    tint = if has_prices { palette.color(field.level) } else { rgb(0.3, 0.5, 0.25) }
    surface = ground.color_at(at, terrain, tint * 0.56 + 0.015, weather, seconds, pixel_size)

    // The contours glow through the night, and trail off a little way out to sea.
    strength = smoothstep(-0.36, 0.05, terrain.height) * 0.75
    surface.mix(tint.mix(white, 0.2), field.contour(pixel_size) * strength)
  })
}

fn Scene.draw_breeze(self, edit pass: RenderPass, darkness: F32, pixel_size: F32) {
  pass.draw_quads(
    @streaks,
    :alpha,
    streak => streak.quad(),
    (pixel, streak) => streak.color_at(pixel, darkness, pixel_size),
  )
}

fn Scene.draw_wires(self, edit pass: RenderPass, subject: Subject, pixel_size: F32) {
  seconds = @motion.seconds
  pass.draw_quads(
    gpu.Buffer.of(wires.cables(subject.country, @motion)),
    :premultiplied,
    cable => cable.quad(),
    (pixel, cable) => cable.color_at(pixel.position_2d(), seconds, pixel_size),
  )
}

fn Scene.sketch_under_wires(self, subject: Subject) -> Sketch {
  var sketch = Sketch {}
  for j, site in subject.country.sites {
    tokens.draw_suburbs(edit sketch, site, @motion.sites[j], subject.weather)
  }

  subject.marks.draw_highlights(edit sketch, subject.country)
  sketch
}

fn Scene.sketch_over_wires(self, subject: Subject) -> Sketch {
  var sketch = Sketch {}
  subject.marks.draw_plans(edit sketch, subject.weather, @motion.seconds)
  for j, site in subject.country.sites {
    tokens.draw(edit sketch, site, @motion.sites[j], subject.weather, @motion.seconds)
  }

  sketch
}

fn draw_sketch(edit pass: RenderPass, sketch: Sketch, pixel_size: F32) {
  pass.draw_quads(
    gpu.Buffer.of(sketch.shapes),
    :premultiplied,
    shape => shape.quad(pixel_size),
    (pixel, shape) => shape.color_at(pixel.position_2d(), pixel_size),
  )
}
