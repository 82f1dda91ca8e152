// The shape of the island. Places are measured in miles, east and south from the map's top left
// corner. The same functions say where one may build and what the shaders draw.
import shading { Vec2, exp, noise, smoothstep, vec2 }

pub const size: Vec2 = vec2(160, 100)

// The height of the ground, which is 0 at the shore and about 1 on the highest peaks.
pub fn height(at: Vec2) -> F32 {
  wander = vec2(rough(at * 0.1), rough(at * 0.1 + 40)) - 0.5
  inland = lowland(at + wander * 15) + (rough(at * 0.2) - 0.5) * 0.3
  if inland <= 0 { return inland }

  range = mound(at, vec2(78, 36), 10)
    + mound(at, vec2(84, 60), 9) * 0.8
    + mound(at, vec2(60, 25), 11) * 0.7
  inland * 0.15
    + smoothstep(0, 0.3, inland) * ridges((at + wander * 9).rotate(vec2(0.17, 0.1)))
      * (0.06 + range * 0.7)
}

pub fn is_land(at: Vec2) -> Bool { height(at) > 0 }

// The land is a few round mounds that run together.
fn lowland(at: Vec2) -> F32 {
  west = mound(at, vec2(29, 27), 19)
    + mound(at, vec2(59, 29), 20)
    + mound(at, vec2(45, 56), 15)
    + mound(at, vec2(23, 70), 13)
    + mound(at, vec2(46, 79), 12)
  east = mound(at, vec2(80, 52), 19)
    + mound(at, vec2(117, 52), 19)
    + mound(at, vec2(108, 28), 13)
    + mound(at, vec2(131, 28), 12)
    + mound(at, vec2(94, 79), 15)
  islet = mound(at, vec2(137, 88), 7) + mound(at, vec2(148, 80), 7)
  west + east + islet - 0.42
}

fn mound(at: Vec2, center: Vec2, radius: F32) -> F32 {
  exp(-(at - center).length_squared() / (radius * radius))
}

// Noise at five scales, from 0 to 1. Each is turned a little, which hides the noise's grid.
pub fn rough(at: Vec2) -> F32 {
  var sum: F32 = 0, weight: F32 = 0.516, place = at
  for _ in 0..5 {
    sum += noise(place) * weight
    place = place.rotate(vec2(1.7, 1.1))
    weight *= 0.5
  }

  sum
}

// The same, but folded at each scale into sharp crests.
fn ridges(at: Vec2) -> F32 {
  var sum: F32 = 0, weight: F32 = 0.6, place = at
  for _ in 0..4 {
    sum += (1 - (noise(place) * 2 - 1).abs()).powi(2) * weight
    place = place.rotate(vec2(1.6, 1.2))
    weight *= 0.4
  }

  sum
}
