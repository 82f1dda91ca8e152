// Where the tags are put on the map. Everything is in whole pixels.

// The size of the tag of a town that goes short.
pub const width = 58
pub const height = 15

// A tag's outline needs this much room around it.
pub const gap = 2

// The top left corner of a tag.
pub data Spot { x: Int, y: Int }

pub data Room { width: Int, height: Int }

// The room that a site's label takes up, or a tag that isn't an "unmet" one.
pub data Label { x: Int, y: Int, width: Int, height: Int }

// This allows for a tall font.
pub const label_height = 16

pub fn Label.around(middle: (F64, F64), wide: Int) -> Label {
  Label {
    x: middle.0.round().to_int_clamped() - wide / 2,
    y: middle.1.round().to_int_clamped() - label_height / 2,
    width: wide,
    height: label_height,
  }
}

pub fn Label.middle(self) -> (F64, F64) { (F64(@x + @width / 2), F64(@y + @height / 2)) }

spec fn is_inside(spot: Spot, room: Room) -> Bool {
  0 <= spot.x <= room.width - width and 0 <= spot.y <= room.height - height
}

// Whether there's less than this much room between two tags.
spec fn are_within(pixels: Int, a: Spot, b: Spot) -> Bool {
  (a.x - b.x).abs() - width < pixels and (a.y - b.y).abs() - height < pixels
}

spec fn covers(spot: Spot, label: Label) -> Bool {
  max(spot.x, label.x) < min(spot.x + width, label.x + label.width)
    and max(spot.y, label.y) < min(spot.y + height, label.y + label.height)
}

// The moves that a tag may make to get out of another's way, from the shortest to the longest. The
// longest clears two others in a corner. Any further, and it wouldn't be clear whose it was.
const nudges = List
  .filled_by(11 * 25, k => ((k % 11 - 5) * 12, (k / 11 - 12) * 6))
  .sorted_by(((across, down)) => across * across + down * down)

// Finds a spot for each tag, as near as it can to the one that it wants. It keeps off the labels if
// it can, but would rather cover one than be left out. A tag gets none where the others leave no
// room, and its town then has only its red ring until the map is zoomed in.
pub fn place(wanted: [Spot], room: Room, labels: [Label] = []) -> List<Spot?> {
  claim result.size == wanted.size

  // Each is wholly on the map, if that has room for one.
  claim if room.width >= width + 2 * gap and room.height >= height + 2 * gap {
    every found in result {
      if found is some(spot) { is_inside(spot, room) }
    }
  }

  // No tag hides any part of another.
  claim every later in 0..result.size {
    every earlier in 0..later {
      if result[earlier] is some(a) and result[later] is some(b) { not are_within(0, a, b) }
    }
  }

  // A tag only covers a label if each spot that it may move to has a label or a tag in its way.
  claim every i, found in result {
    if found is some(spot) and any label in labels { covers(spot, label) } {
      every nudge in nudges {
        other = nudged(wanted[i], nudge, room)
        not is_clear(other, labels) or not is_free(other, result[..i])
      }
    }
  }

  // A tag is only left out if another is in its way.
  claim every i, found in result {
    found is not none or any other in result[..i] {
      other is some(spot) and are_within(gap, pushed_inside(wanted[i], room), spot)
    }
  }

  var placed = List<Spot?>()
  for spot in wanted {
    placed.push(free_spot(spot, room, placed, labels) else free_spot(spot, room, placed, []))
  }

  placed
}

fn free_spot(wanted: Spot, room: Room, placed: [Spot?], labels: [Label]) -> Spot? {
  own = pushed_inside(wanted, room)
  if is_clear(own, labels) and is_free(own, placed) { return own }
  for nudge in nudges {
    spot = nudged(wanted, nudge, room)
    if is_clear(spot, labels) and is_free(spot, placed) { return spot }
  }

  none
}

fn nudged(wanted: Spot, nudge: (Int, Int), room: Room) -> Spot {
  own = pushed_inside(wanted, room)
  pushed_inside(Spot { x: own.x + nudge.0, y: own.y + nudge.1 }, room)
}

fn is_clear(spot: Spot, labels: [Label]) -> Bool {
  not labels.any(
    label => -width - gap < spot.x - label.x < label.width + gap
      and -height - gap < spot.y - label.y < label.height + gap
  )
}

fn is_free(spot: Spot, placed: [Spot?]) -> Bool {
  not placed.any(
    found => found is some(other)
      and (spot.x - other.x).abs() < width + gap
      and (spot.y - other.y).abs() < height + gap
  )
}

fn pushed_inside(spot: Spot, room: Room) -> Spot {
  Spot {
    x: max(min(spot.x, room.width - width - gap), gap),
    y: max(min(spot.y, room.height - height - gap), gap),
  }
}

// ## A line's "Full", and a site's + or −

// Any further, and it wouldn't be clear which line or site was meant.
const longest_step = 18

const short_nudges =
  nudges.filter(((across, down)) => across * across + down * down <= longest_step * longest_step)

// Whether there's less than this much room between a tag that has been moved and a label.
pub spec fn comes_within(pixels: Int, tag: Label, nudge: (Int, Int), label: Label) -> Bool {
  max(tag.x + nudge.0 - label.x - label.width, label.x - tag.x - nudge.0 - tag.width) < pixels
    and max(tag.y + nudge.1 - label.y - label.height, label.y - tag.y - nudge.1 - tag.height)
      < pixels
}

// How far across and down to move a tag to keep it off the labels. If no short move does, it stays.
pub fn step_aside(tag: Label, labels: [Label]) -> (Int, Int) {
  claim result.0.abs() <= 18 and result.1.abs() <= 18

  // It only moves if a label is in its way.
  claim result == (0, 0) or any label in labels { comes_within(gap, tag, (0, 0), label) }

  // A label only covers it if each spot that it may move to is at or beside one.
  claim if any label in labels { comes_within(0, tag, result, label) } {
    every nudge in short_nudges {
      any label in labels { comes_within(gap, tag, nudge, label) }
    }
  }

  near = labels.filter(label => is_near(tag, label, longest_step + gap))
  short_nudges.first_where(((across, down)) => {
    moved = Label { ..tag, x: tag.x + across, y: tag.y + down }
    not near.any(label => is_near(moved, label, gap))
  }) else (0, 0)
}

pub fn is_near(tag: Label, label: Label, pixels: Int) -> Bool {
  -tag.width - pixels < tag.x - label.x < label.width + pixels
    and -tag.height - pixels < tag.y - label.y < label.height + pixels
}
