const phone = Room { width: 320, height: 256 }

test "a tag stays where it wants to be, and the next moves just clear of it" {
  wanted = Spot { x: 100, y: 100 }
  expect place([wanted, wanted], phone) == [some(wanted), some(Spot { x: 100, y: 82 })]
}

test "any three tags get spots near their own, even in a corner" (corners: [(u8, u8); 3]) {
  wanted = corners.map(((x, y)) => Spot { x, y })
  for i, found in place(wanted, phone) {
    spot = found else panic("a tag was left out")
    expect (spot.x - wanted[i].x).abs() <= 62 and (spot.y - wanted[i].y).abs() <= 88
  }
}

test "a tag in a corner gets past two others" {
  corner = Spot { x: 0, y: 0 }
  expect place([Spot { x: 3, y: 12 }, Spot { x: 3, y: 4 }, corner], phone)[2]
    == Spot { x: 2, y: 56 }
  expect place([Spot { x: 61, y: 18 }, Spot { x: 61, y: 51 }, corner], phone)[2]
    == Spot { x: 2, y: 68 }
}

test "a crowd fills the room around it, and the rest are left out" {
  spots = place(List.filled(30, Spot { x: 100, y: 100 }), phone)
  expect spots.count(spot => spot is not none) == 27
}

test "a tag moves just clear of a label, but covers one rather than be left out" {
  wanted = Spot { x: 100, y: 100 }
  expect place([wanted], phone, labels: [Label { x: 140, y: 110, width: 90, height: 16 }])
    == [some(Spot { x: 100, y: 88 })]
  expect place([wanted], phone, labels: [Label { x: 0, y: 0, width: 320, height: 256 }])
    == [some(wanted)]
}

test "a line's tag takes the shortest step off a label, and stays if no short one will do" {
  tag = Label { x: 100, y: 100, width: 60, height: 16 }
  expect step_aside(tag, [Label { x: 162, y: 100, width: 90, height: 16 }]) == (0, 0)
  expect step_aside(tag, [Label { x: 40, y: 88, width: 90, height: 16 }]) == (0, 6)
  expect step_aside(tag, [Label { x: 155, y: 100, width: 90, height: 16 }]) == (-12, 0)
  expect step_aside(tag, [Label { x: 0, y: 0, width: 320, height: 256 }]) == (0, 0)
}
