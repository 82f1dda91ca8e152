// The land and the sea, under the light of the hour.
import graphics { Fragment, Sampler, Texture }
import shading {
  Camera2d, Rgb, Vec2, exp, mix, noise, rgb, rgba, saturate, sin, smoothstep, transparent, vec2,
}
import ../land/island
import ../land/weather { Weather }

const texels_per_mile = 10

// The island never changes, so its height, its slope and its woods are drawn once, into a texture.
pub fn survey() -> Texture {
  graphics.create_texture_by_drawing(
    160 * texels_per_mile,
    100 * texels_per_mile,
    transparent,
    (edit pass) => {
      pass.camera = Camera2d { top_left: Vec2.zero(), size: island.size }
      pass.fill_with_alpha(:replace, pixel => {
        at = pixel.position_2d()
        height = island.height(at)
        slope = pixel.derivative(_ => height) * texels_per_mile
        woods = smoothstep(0.52, 0.58, island.rough(at * 0.2 + 70)) * (0.4 + noise(at * 2.6))
        rgba(height, slope.x, slope.y, woods)
      })
    },
    sampler: Sampler { repeats: false, mipmaps: false },
  )
}

// What the survey says of one place.
pub data Terrain { height: F32, slope: Vec2, woods: F32 }

pub fn Terrain.at(survey: Texture, at: Vec2) -> Terrain {
  texel = survey.sample(at / island.size)

  // Past the map's edge the sea goes on getting deeper.
  beyond = ((at - island.size / 2).abs() - island.size / 2).max(Vec2.zero()).length()
  Terrain { height: texel.r - beyond * 0.08, slope: texel.gb(), woods: texel.a }
}

// The color of the light that falls on everything: white by day, rose at dusk and blue at night.
pub fn daylight(weather: Weather) -> Rgb {
  twilight = exp(-(weather.sun_height() * 3.5).powi(2))
  rgb(1, 1, 1).mix(rgb(0.25, 0.24, 0.42), weather.darkness()) + rgb(0.16, 0.01, -0.04) * twilight
}

// `paint` is the land's own color, and `pixel_size` is in miles.
pub fn color_at(
  at: Vec2,
  terrain: Terrain,
  paint: Rgb,
  weather: Weather,
  seconds: F32,
  pixel_size: F32,
) -> Rgb {
  from_shore = terrain.height / max(terrain.slope.length(), 0.01)
  is_dry = smoothstep(-pixel_size, pixel_size, from_shore)
  surface = sea(at, terrain, seconds).mix(land(terrain, paint, weather), is_dry)
  shadow = weather.cloud(at) * (1 - weather.darkness()) * 0.3
  surface * daylight(weather) * (1 - shadow)
}

fn land(terrain: Terrain, paint: Rgb, weather: Weather) -> Rgb {
  // By night the moon lights the hills, from the side opposite the sun.
  lightward = weather.sunward() * mix(1, -0.8, weather.darkness()) + vec2(-0.2, -0.2)
  lit = saturate(0.5 - terrain.slope.dot(lightward) * 4.5)
  beach = smoothstep(0.008, 0.002, terrain.height)
  snow = smoothstep(0.5, 0.75, terrain.height)
  cover = (paint * (1 - terrain.woods * 0.22)).mix(rgb(0.75, 0.7, 0.58), beach * 0.5 + snow * 0.5)
  cover * rgb(0.3, 0.33, 0.45).mix(rgb(1.5, 1.45, 1.35), lit)
}

fn sea(at: Vec2, terrain: Terrain, seconds: F32) -> Rgb {
  depth = max(-terrain.height, 0)
  water = rgb(0.006, 0.019, 0.048).mix(rgb(0.018, 0.08, 0.135), smoothstep(0.3, 0, depth).powi(2))
  surf = smoothstep(0.75, 1, sin(depth * 110 + seconds * 1.1 + noise(at * 0.3) * 5))
    * smoothstep(0.12, 0, depth)
  water + rgb(0.05, 0.07, 0.08) * surf
}
