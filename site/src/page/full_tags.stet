// Where each full line's tag is put on the map, in whole pixels.
import shading { Vec2, vec2 }
import ../land/country { Country, Wire }
import ../scene/camera { Camera }
import ./tags { Label }

// This allows for a wide font.
const width = 64

// Finds a spot for the tag of each line in `full`.
pub fn place(country: Country, full: [Wire], camera: Camera, labels: [Label]) -> List<Label> {
  full.map(wire => usual_spot(country, wire, camera, labels))
}

// Halfway along a line and a little above it, where a tag won't hide the pulses.
fn usual_spot(country: Country, wire: Wire, camera: Camera, labels: [Label]) -> Label {
  (from, to) = (country.sites[wire.from].at, country.sites[wire.to].at)
  spot = Label.around(camera.to_screen((from + to) / 2 + upward(from, to)), width)
  (across, down) = tags.step_aside(spot, labels)
  Label { ..spot, x: spot.x + across, y: spot.y + down }
}

// From a line to the middle of a tag on its upper side.
fn upward(from: Vec2, to: Vec2) -> Vec2 {
  side = (to - from).normalize_or_zero().perpendicular() * vec2(6.5, 3.6)
  if side.y > 0 { -side } else { side }
}
