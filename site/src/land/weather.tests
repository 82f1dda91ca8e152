const middle = vec2(80, 50)

test "the sun shines by day and not by night" {
  expect Weather.new(12.5).sunshine(middle) >= 0.39 and Weather.new(12.5).darkness() == 0
  expect Weather.new(25).sunshine(middle) == 0 and Weather.new(25).darkness() == 1
}

test "towns want least in the small hours, and most in the evening" {
  (night, noon, evening) = (Weather.new(3), Weather.new(13), Weather.new(19))
  expect night.appetite() < noon.appetite() < evening.appetite()
  expect 0.99 < evening.appetite() < 1.01
}

test "a week has both calms and gales" {
  winds = List.filled_by(24 * 7, hour => Weather.new(F32(hour)).wind(middle))
  expect winds.any(wind => wind < 0.1) and winds.any(wind => wind > 0.9)
}

test "the wind keeps to its setting" (minutes: u32, x: u8, y: u8) {
  (hours, at) = (F32(minutes) / 60, vec2(F32(x), F32(y)))
  expect 0 <= Weather.new(hours, wind: :calm).wind(at) < 0.1
  expect 0 <= Weather.new(hours).wind(at) <= 1
  expect 0.89 < Weather.new(hours, wind: :gale).wind(at) <= 1
}
