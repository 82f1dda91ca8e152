// Where the tag of each town that goes short is put on the map, in whole pixels.
import shading { vec2 }
import ../land/sites { Site }
import ../scene/camera { Camera }
import ../scene/tokens
import ./nudges { all_nudges, longest_nudge }
import ./rects { Rect, gap, is_within }

const tag_width = 58
const tag_height = 15

// A tag would like to stand a mile above its town's disc.
pub fn spot_over(town: Site, camera: Camera) -> Rect {
  (x, y) = camera.to_screen(town.at - vec2(0, tokens.radius(town) + 1))
  Rect {
    x: x.round().to_int_clamped() - tag_width / 2,
    y: y.round().to_int_clamped() - tag_height,
    width: tag_width,
    height: tag_height,
  }
}

spec fn is_inside(tag: Rect, map: Rect) -> Bool {
  map.x <= tag.x <= map.x + map.width - tag.width
    and map.y <= tag.y <= map.y + map.height - tag.height
}

// The tags that weren't left out.
spec fn shown(spots: [Rect?]) -> [Rect] { spots.filter_map(found => found) }

// Finds a spot for each tag, as near as it can to the one that it wants. It keeps off the labels if
// it can, but would rather cover one than be left out. A tag gets none where the others leave no
// room, and its town then has only its red ring until the map is zoomed in.
pub fn place(wanted: [Rect], map: Rect, labels: [Rect] = []) -> List<Rect?> {
  claim result.size == wanted.size

  // Each keeps its size, and is wholly on the map if that has room for it.
  claim every i, found in result {
    if found is some(tag) {
      (tag.width, tag.height) == (wanted[i].width, wanted[i].height)
        and (map.width < tag.width + 2 * gap
          or map.height < tag.height + 2 * gap
          or is_inside(tag, map))
    }
  }

  // No tag hides any part of another.
  claim every i, found in result {
    if found is some(tag) { not is_within(0, tag, shown(result[..i])) }
  }

  // A tag only covers a label if each spot that it may move to has a label or a tag in its way.
  claim every i, found in result {
    if found is some(tag) and is_within(0, tag, labels) {
      every nudge in all_nudges {
        spot = nudged(wanted[i], nudge, map)
        is_within(gap, spot, labels) or is_within(gap, spot, shown(result[..i]))
      }
    }
  }

  // A tag is only left out if another is in its way.
  claim every i, found in result {
    found is not none or is_within(gap, pushed_inside(wanted[i], map), shown(result[..i]))
  }

  var spots = List<Rect?>(), placed = List<Rect>()
  for tag in wanted {
    invariant placed == shown(spots)

    found = free_spot(tag, map, placed, labels) else free_spot(tag, map, placed, [])
    if found is some(spot) { placed.push(spot) }
    spots.push(found)
  }

  spots
}

fn free_spot(wanted: Rect, map: Rect, placed: [Rect], labels: [Rect]) -> Rect? {
  claim if result is some(spot) {
    not is_within(gap, spot, labels) and not is_within(gap, spot, placed)
  }

  claim if result is some(spot) {
    spot == pushed_inside(wanted, map)
      or any nudge in all_nudges { spot == nudged(wanted, nudge, map) }
  }

  claim if result is none {
    every nudge in all_nudges {
      spot = nudged(wanted, nudge, map)
      is_within(gap, spot, labels) or is_within(gap, spot, placed)
    }
  }

  claim result is not none
    or is_within(gap, pushed_inside(wanted, map), labels)
    or is_within(gap, pushed_inside(wanted, map), placed)

  own = pushed_inside(wanted, map)
  if own.is_clear_of(labels) and own.is_clear_of(placed) { return own }

  // It only looks at those within reach, or a packed map would be slow to pan.
  near_labels = labels.filter(label => own.is_near(label, longest_nudge + gap))
  near_tags = placed.filter(tag => own.is_near(tag, longest_nudge + gap))
  for nudge in all_nudges {
    spot = nudged(wanted, nudge, map)
    prove nudge.0.abs() <= longest_nudge and nudge.1.abs() <= longest_nudge
    prove (spot.x - own.x).abs() <= longest_nudge and (spot.y - own.y).abs() <= longest_nudge
    if spot.is_clear_of(near_labels) and spot.is_clear_of(near_tags) { return spot }
  }

  none
}

fn nudged(wanted: Rect, nudge: (Int, Int), map: Rect) -> Rect {
  pushed_inside(pushed_inside(wanted, map).moved(nudge), map)
}

fn pushed_inside(tag: Rect, map: Rect) -> Rect {
  Rect {
    ..tag,
    x: max(min(tag.x, map.x + map.width - tag.width - gap), map.x + gap),
    y: max(min(tag.y, map.y + map.height - tag.height - gap), map.y + gap),
  }
}
