// Estimates of the room that the sites' labels take up, which the tags keep off.
import shading { Vec2, vec2 }
import ../land/sites { Site }
import ../scene/camera { Camera }
import ../scene/tokens
import ./rects { Rect }

// The height of a line of words on the map, in pixels. This allows for a tall font.
pub const text_height = 16

// With less room than this the names would overlap, so only those in the advice are shown.
const least_pixels_per_mile_for_names = 4.2

pub fn is_crowded(camera: Camera) -> Bool {
  camera.pixels_per_mile() < least_pixels_per_mile_for_names
}

// From the middle of a site to the top of its label.
pub fn down_to_label(site: Site) -> Vec2 { vec2(0, tokens.radius(site) + 0.3) }

// This allows for the longest price and a wide font, so a tag doesn't move as the prices change.
fn label_of(site: Site, camera: Camera) -> Rect {
  (x, y) = camera.to_screen(site.at + down_to_label(site))
  width = 46 + 8 * site.name.size
  Rect {
    x: x.round().to_int_clamped() - width / 2,
    y: y.round().to_int_clamped(),
    width,
    height: text_height,
  }
}

// On a small map, a tag that kept off the labels would be too far from what it belongs to.
pub fn labels_to_avoid(sites: [Site], camera: Camera) -> List<Rect> {
  if is_crowded(camera) { [] } else { sites.map(site => label_of(site, camera)) }
}
