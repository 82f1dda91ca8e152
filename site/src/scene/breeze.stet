// Streaks that show the wind. They're moved on the GPU, and are longer and brighter where it blows
// hard.
import gpu
import graphics { Fragment }
import math { pi }
import shading { Quad, Rgba, Vec2, abs, random, rgb, saturate, sin, smoothstep, vec2 }
import ../land/island
import ../land/weather { Weather }

const streak_count = 520
const lifetime_seconds: F32 = 2.6

// They blow over the sea as well, for this many miles past the map's edge.
const margin: Vec2 = vec2(30, 25)

// `age` runs from 0 to 1, and then the streak starts again somewhere else. `wind` is at most 1
// long.
pub data Streak { at: Vec2, wind: Vec2 = Vec2.zero(), age: F32, seed: u32 }

pub fn new() -> gpu.Buffer<Streak> {
  gpu.Buffer.filled_by(streak_count, k => Streak {
    at: birthplace(u32.wrap(k)),
    age: random(k + 77_777),
    seed: u32.wrap(k),
  })
}

fn birthplace(seed: u32) -> Vec2 {
  vec2(random(seed *% 2), random(seed *% 2 +% 1)) * (island.size + margin * 2) - margin
}

pub fn step(edit streaks: gpu.Buffer<Streak>, weather: Weather, seconds: F32) {
  streaks.each((_, edit streak) => {
    streak.age += seconds / lifetime_seconds
    if streak.age >= 1 {
      streak.seed = streak.seed +% streak_count
      streak.at = birthplace(streak.seed)
      streak.age -= 1
    }

    streak.wind = weather.heading(streak.at) * weather.wind(streak.at)
    streak.at += streak.wind * (seconds * 13)
  })
}

const half_width: F32 = 0.9

pub fn Streak.quad(self) -> Quad {
  Quad {
    center: @at,
    across: @wind * 5,
    down: @wind.normalize_or_zero().perpendicular() * half_width,
  }
}

// A streak snakes along a wave that stands still in the air, and so doesn't look like rain.
pub fn Streak.color_at(self, pixel: Fragment, darkness: F32, pixel_size: F32) -> Rgba {
  wave = sin(pixel.position_2d().x * 0.55 + F32(@seed % 64)) * 0.5
  off_center = abs((pixel.uv.y * 2 - 1) * half_width - wave)
  line = smoothstep(0.05 + pixel_size * 0.7, 0, off_center)
  taper = pixel.uv.x.powi(2) * smoothstep(1, 0.8, pixel.uv.x)
  strength = saturate(sin(@age * pi)) * @wind.length() * (0.5 - darkness * 0.33)
  rgb(0.7, 0.88, 1).with_alpha(line * taper * strength)
}
