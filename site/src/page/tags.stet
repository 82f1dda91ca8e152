// Where the tags of the towns that go short are put on the map. Everything is in whole pixels.

pub const width = 58
pub const height = 15

// A tag's outline needs this much room around it.
const gap = 2

// The top left corner of a tag.
pub data Spot { x: Int, y: Int }

pub data Room { width: Int, height: Int }

spec fn is_inside(spot: Spot, room: Room) -> Bool {
  0 <= spot.x <= room.width - width and 0 <= spot.y <= room.height - height
}

spec fn overlap(a: Spot, b: Spot) -> Bool {
  (a.x - b.x).abs() < width and (a.y - b.y).abs() < height
}

// Finds a spot for each tag, near the one that it wants.
pub fn place(wanted: [Spot], room: Room) -> List<Spot?> {
  claim result.size == wanted.size

  // Each is wholly on the map, if that has room for one.
  claim if room.width >= width + 2 * gap and room.height >= height + 2 * gap {
    every found in result { if found is some(spot) { is_inside(spot, room) } }
  }

  // No tag hides any part of another.
  claim every later in 0..result.size {
    every earlier in 0..later {
      if result[earlier] is some(a) and result[later] is some(b) { not overlap(a, b) }
    }
  }

  wanted.map(spot => some(pushed_inside(spot, room)))
}

fn pushed_inside(spot: Spot, room: Room) -> Spot {
  Spot {
    x: max(min(spot.x, room.width - width - gap), gap),
    y: max(min(spot.y, room.height - height - gap), gap),
  }
}
