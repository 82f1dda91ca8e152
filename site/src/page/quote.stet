// What the line that's being dragged would be worth, shown at its end.
import shading { Vec2 }
import ../scene/camera { Camera }

// It's as far along its own width as its place is across the map, so that it stays on the map.
pub view Quote(camera: Camera, at: Vec2, words: Str) {
  (x, y) = camera.to_screen(at)
  percent = (x / camera.width * 100).clamp(0, 100)

  <span
    class="quote"
    style.left="{percent}%"
    style.translate="{-percent}%"
    style.bottom="clamp(0px, 100% - {y.round()}px, 100% - 3em)"
  >
    {words}
  </span>
}
