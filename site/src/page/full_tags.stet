// Where each full line's tag is put on the map, in whole pixels.
import shading { Vec2, vec2 }
import ../land/country { Country, Wire }
import ../land/sites { Site }
import ../scene/camera { Camera }
import ../scene/picking { is_line_within, miles_outside }
import ../scene/tokens
import ./label_sizes { text_height }
import ./nudges { step_aside }
import ./rects { Rect, gap, is_within }

// This allows for a wide font.
const tag_width = 64

// How far along its line a tag may be, from the middle outward. They're a twentieth of the line
// apart, and leave out a tenth at each end, which belongs to the site there.
const shares = List.filled_by(17, k => F32(k + 2) / 20).sorted_by(share => (share - 0.5).abs())

// How many miles a tag's middle is from a line that runs north and south, and from one that runs
// east and west. A tag is wider than it's tall, so it needs more to be clear of the first.
const miles_aside: Vec2 = vec2(6.5, 3.6)

// A tag reads as its own line's if any other is this many miles further from it.
const lead: F32 = 1.5

// Finds a spot for the tag of each line in `full`, off the labels and the other tags. Where its
// line has no such spot, it keeps its usual one.
pub fn place(country: Country, full: [Wire], camera: Camera, labels: [Rect]) -> List<Rect> {
  claim result.size == full.size

  // A tag is always at one of its own line's spots.
  claim every i, tag in result { spots_by(country, full[i], camera, labels).has(tag) }

  // It only covers a label or another tag if each of those spots is at or beside one.
  claim every i, tag in result {
    if is_within(0, tag, labels) or is_within(0, tag, result[..i]) {
      every spot in spots_by(country, full[i], camera, labels) {
        is_within(gap, spot, labels) or is_within(gap, spot, result[..i])
      }
    }
  }

  surroundings = Surroundings {
    country,
    full,
    camera,
    sites: country.sites.map(site => room_around(site, camera)),
  }

  var placed = List<Rect>()
  for wire in full {
    placed.push(surroundings.choose(wire, spots_by(country, wire, camera, labels), labels, placed))
  }

  placed
}

// What makes one free spot better than another. `sites` has the room around each site.
data Surroundings { country: read Country, full: [Wire], camera: Camera, sites: List<Rect> }

// A tag only leaves the first of its spots if that's taken, or would read as another full line's.
fn Surroundings.choose(self, wire: Wire, spots: [Rect], labels: [Rect], placed: [Rect]) -> Rect {
  require spots.size > 0
  claim spots.has(result)
  claim if is_within(0, result, labels) or is_within(0, result, placed) {
    every spot in spots { is_within(gap, spot, labels) or is_within(gap, spot, placed) }
  }

  usual = spots[0]
  if usual.is_clear_of(labels) and usual.is_clear_of(placed) and @is_own(usual, wire, @full) {
    return usual
  }

  @best_of(clear_ones(clear_ones(spots, labels), placed), wire) else usual
}

// The best is off the sites and away from all other lines, but the full ones matter most.
fn Surroundings.best_of(self, free: [Rect], wire: Wire) -> Rect? {
  claim if result is some(spot) { free.has(spot) } else { free.is_empty() }

  open = clear_ones(free, @sites)
  open.first_where(spot => @is_own(spot, wire, @country.wires))
    else open.first_where(spot => @is_own(spot, wire, @full))
    else free.first_where(spot => @is_own(spot, wire, @full))
    else free.first()
}

// Whether a tag here would read as this line's, and not as one of the others'.
fn Surroundings.is_own(self, spot: Rect, wire: Wire, others: [Wire]) -> Bool {
  (x, y) = spot.middle()
  at = @camera.to_map(x, y)
  reach = miles_outside(@country, wire, at) + lead
  not others.any(other => other != wire and is_line_within(reach, @country, other, at))
}

// It only looks at the others that are near some spot, or a packed map would be slow to zoom.
fn clear_ones(spots: [Rect], others: [Rect]) -> List<Rect> {
  claim every spot in result { spots.has(spot) and not is_within(gap, spot, others) }
  claim every spot in spots { result.has(spot) or is_within(gap, spot, others) }

  (left, top) = (spots.map(spot => spot.x).min() else 0, spots.map(spot => spot.y).min() else 0)
  right = spots.map(spot => spot.x + spot.width).max() else 0
  bottom = spots.map(spot => spot.y + spot.height).max() else 0
  bounds = Rect { x: left, y: top, width: right - left, height: bottom - top }
  near = others.filter(other => bounds.is_near(other, gap))
  spots.filter(spot => spot.is_clear_of(near))
}

// A site's price and its + or − are within a label's height of its disc.
fn room_around(site: Site, camera: Camera) -> Rect {
  (x, y) = camera.to_screen(site.at)
  reach = (tokens.radius(site) * camera.pixels_per_mile()).to_int_clamped() + text_height
  Rect {
    x: x.to_int_clamped() - reach,
    y: y.to_int_clamped() - reach,
    width: 2 * reach,
    height: 2 * reach,
  }
}

// The usual spot comes first. It's halfway along and a little above, where a tag won't hide the
// pulses. The others are on both sides of the line.
fn spots_by(country: Country, wire: Wire, camera: Camera, labels: [Rect]) -> List<Rect> {
  (from, to) = (country.sites[wire.from].at, country.sites[wire.to].at)
  up = upward(from, to)
  middle = tag_at((from + to) / 2 + up, camera)
  var spots: List<Rect> = [middle.moved(step_aside(middle, labels))]
  for share in shares {
    for side in [up, -up] { spots.push(tag_at(from.mix(to, share) + side, camera)) }
  }

  spots
}

fn tag_at(middle: Vec2, camera: Camera) -> Rect {
  Rect.around(camera.to_screen(middle), tag_width, text_height)
}

// From a line to the middle of a tag on its upper side.
fn upward(from: Vec2, to: Vec2) -> Vec2 {
  side = (to - from).normalize_or_zero().perpendicular() * miles_aside
  if side.y > 0 { -side } else { side }
}
