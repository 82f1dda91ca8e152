// Where a site's + or − is put on the map.
import shading { Vec2, direction, vec2 }
import ../land/sites { Site }
import ../scene/camera { Camera }
import ./label_sizes { down_to_label, text_height }
import ./nudges { step_aside }
import ./rects { Rect }

// This allows for a wide font, in pixels.
const tag_width = 16

// The place of its middle, which is on the rim of the site's disc unless a label is in the way.
pub fn place(site: Site, camera: Camera, labels: [Rect]) -> Vec2 {
  shoulder = site.at + down_to_label(site).rotate(direction(-2.2))
  wanted = Rect.around(camera.to_screen(shoulder), tag_width, text_height)
  (across, down) = step_aside(wanted, labels)
  shoulder + vec2(F32(across), F32(down)) / camera.pixels_per_mile()
}
