test "a tall window shows the island's whole width, halfway down" {
  camera = Camera(320, 600)
  expect camera.to_screen(vec2(0, 0)) == (0.0, 200.0)
  expect camera.to_map(320, 400) == island.size
}

test "zooming keeps the place under the pointer, and has limits" {
  var camera = Camera(800, 500)
  camera.follow(Motion { x: 200, y: 100, scale: 100 })
  expect camera.pixels_per_mile() == 20 and camera.to_map(200, 100) == vec2(40, 20)
  camera.follow(Motion { x: 200, y: 100, scale: 0.001 })
  expect camera.pixels_per_mile() == 5
}

test "the island can't be dragged out of sight" {
  var camera = Camera(800, 500)
  camera.follow(Motion { x: 0, y: 0, dx: 5000, dy: -5000 })
  expect camera.to_map(400, 250) == vec2(0, 100)
}

test "a place is in sight until its whole radius has passed an edge" {
  camera = Camera(800, 500)
  expect [vec2(-3, 50), vec2(163, 50), vec2(80, -3), vec2(80, 103)].all(
    at => camera.shows(at, 4) and not camera.shows(at, 2)
  )
}

test "a view comes back from any sizes of window, even one with no room" (sizes: List<(u16, u16)>) {
  var camera = Camera(800, 500)
  camera.follow(Motion { x: 200, y: 100, scale: 2 })
  for (width, height) in sizes { camera.resize(F64(width), F64(height)) }
  camera.resize(0, 0)
  camera.resize(320, 600)
  expect (camera.to_map(160, 300) - vec2(60, 35)).length() < 0.001
  expect (camera.pixels_per_mile() - 4).abs() < 0.001
}
