test "the middle is land, and the sea goes all the way round" {
  expect is_land(size / 2)
  for step in 0..=100 {
    along = size * (F32(step) / 100)
    expect not is_land(vec2(along.x, 0)) and not is_land(vec2(along.x, size.y))
    expect not is_land(vec2(0, along.y)) and not is_land(vec2(size.x, along.y))
  }
}
