test "a tag takes the shortest step off a label, and stays if no short one will do" {
  tag = Rect { x: 100, y: 100, width: 60, height: 16 }
  expect step_aside(tag, [Rect { x: 162, y: 100, width: 90, height: 16 }]) == (0, 0)
  expect step_aside(tag, [Rect { x: 40, y: 88, width: 90, height: 16 }]) == (0, 6)
  expect step_aside(tag, [Rect { x: 155, y: 100, width: 90, height: 16 }]) == (-12, 0)
  expect step_aside(tag, [Rect { x: 0, y: 0, width: 320, height: 256 }]) == (0, 0)
}
