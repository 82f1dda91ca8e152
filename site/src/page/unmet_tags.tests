const phone = Rect { x: 0, y: 0, width: 320, height: 256 }

fn tag_at(x: Int, y: Int) -> Rect { Rect { x, y, width: tag_width, height: tag_height } }

test "a tag stays where it wants to be, and the next moves just clear of it" {
  wanted = tag_at(100, 100)
  expect place([wanted, wanted], phone) == [some(wanted), some(tag_at(100, 82))]
}

test "any three tags get spots near their own, even in a corner" (corners: [(u8, u8); 3]) {
  wanted = corners.map(((x, y)) => tag_at(x, y))
  for i, found in place(wanted, phone) {
    spot = found else panic("a tag was left out")
    expect (spot.x - wanted[i].x).abs() <= 62 and (spot.y - wanted[i].y).abs() <= 88
  }
}

test "a tag in a corner gets past two others" {
  corner = tag_at(0, 0)
  expect place([tag_at(3, 12), tag_at(3, 4), corner], phone)[2] == tag_at(2, 56)
  expect place([tag_at(61, 18), tag_at(61, 51), corner], phone)[2] == tag_at(2, 68)
}

test "a crowd fills the room around it, and the rest are left out" {
  spots = place(List.filled(30, tag_at(100, 100)), phone)
  expect spots.count(spot => spot is not none) == 27
}

test "a tag moves just clear of a label, but covers one rather than be left out" {
  wanted = tag_at(100, 100)
  expect place([wanted], phone, labels: [Rect { x: 140, y: 110, width: 90, height: 16 }])
    == [some(tag_at(100, 88))]
  expect place([wanted], phone, labels: [phone]) == [some(wanted)]
}
