// Hangs something from a place on the map, with its middle under that place.
import shading { Vec2 }
import ../scene/camera { Camera }

pub view Pin(camera: Camera, at: Vec2, children: view()) {
  (x, y) = camera.to_screen(at)

  <div class="pin" style.left="{x.round()}px" style.top="{y.round()}px">children()</div>
}
