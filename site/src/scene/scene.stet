// Draws the whole picture, from the ground up.
import browser
import graphics { Frame, Texture }
import shading { black, rgb }
import ../land/weather { Weather }
import ./camera { Camera }
import ./ground { Terrain }

// `seconds` is real time, which goes on moving the waves while the day is paused.
pub type Scene { survey: Texture, seconds: F32 = 0 }

pub fn Scene.new() -> Scene { Scene { survey: ground.survey() } }

pub fn Scene.step(edit self, seconds: F32) { @seconds += seconds }

pub fn Scene.draw(self, canvas: HTMLCanvasElement, camera: Camera, weather: Weather) {
  frame = Frame.new(canvas)
  pixel_size = camera.shown().size.y / F32(frame.height)
  frame.render_to_screen(black, (edit pass) => {
    pass.camera = camera.shown()
    pass.fill(pixel => {
      at = pixel.position_2d()
      ground.color_at(
        at,
        Terrain.at(@survey, at),
        rgb(0.05, 0.25, 0.18),
        weather,
        @seconds,
        pixel_size,
      )
    })
  })
}
