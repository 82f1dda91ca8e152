// The wind, the clouds, the sun and people's habits. They depend on the time alone, so any hour can
// be looked at in advance, or lived through again.
import math { tau }
import shading { Vec2, direction, exp, mix, modulo, noise, saturate, sin, smoothstep, vec2 }

// A student can hold the wind still or make it blow, to see what that changes.
pub table Wind | label: Str {
  calm         | "Calm"
  changing     | "Changing"
  gale         | "Gale"
}

// `hours` counts from the first midnight. The wind stays from `least_wind` to `most_wind`.
pub data Weather { hours: F32, least_wind: F32 = 0, most_wind: F32 = 1 }

pub fn Weather.new(hours: F32, wind: Wind = :changing) -> Weather {
  match wind {
    :calm => Weather { hours, most_wind: 0.08 }
    :changing => Weather { hours }
    :gale => Weather { hours, least_wind: 0.9 }
  }
}

fn Weather.hour_of_day(self) -> F32 { modulo(@hours, 24) }

// The wind's strength, from 0 to 1. Fronts cross the island from the west in about ten hours.
pub fn Weather.wind(self, at: Vec2) -> F32 {
  front = noise(vec2(at.x * 0.009 - @hours * 0.15 + 18.9, at.y * 0.007 + @hours * 0.02 + 0.2))
  gusts = noise(at * 0.03 + vec2(@hours * -0.5, 7))
  mix(@least_wind, @most_wind, smoothstep(0.15, 0.85, front * 0.85 + gusts * 0.15))
}

// The way that the wind blows, which is mostly eastward.
pub fn Weather.heading(self, at: Vec2) -> Vec2 {
  direction((noise(at * 0.014 + vec2(@hours * -0.08, 3.5)) - 0.5) * 1.9)
}

// How much of the sky is covered, from 0 to 1.
pub fn Weather.cloud(self, at: Vec2) -> F32 {
  drifted = at - vec2(7, 1) * @hours
  smoothstep(0.52, 0.8, noise(drifted * 0.025) * 0.7 + noise(drifted * 0.07 + 5) * 0.3)
}

// The sun's height, from -1 to 1. It rises at half past six, and is highest at half past twelve.
pub fn Weather.sun_height(self) -> F32 { sin(@sun_angle()) }

// The direction of the sun on the map, which goes from the east through the south to the west.
pub fn Weather.sunward(self) -> Vec2 { direction(@sun_angle()) }

fn Weather.sun_angle(self) -> F32 { (@hour_of_day() - 6.5) / 24 * tau }

// This is 0 by day and 1 by night.
pub fn Weather.darkness(self) -> F32 { smoothstep(0.25, -0.25, @sun_height()) }

// The strength of the sunlight on the ground, from 0 to 1.
pub fn Weather.sunshine(self, at: Vec2) -> F32 {
  saturate(@sun_height() * 1.1) * (1 - @cloud(at) * 0.6)
}

// The share of its peak that a town asks for. It rises for breakfast, and is highest in the
// evening.
pub fn Weather.appetite(self) -> F32 {
  hour = @hour_of_day()
  awake = smoothstep(4.5, 8, hour) * smoothstep(24, 20.5, hour)
  0.45 + awake * 0.28 + bump(hour - 8.5, 1.5) * 0.1 + bump(hour - 19, 1.7) * 0.27
}

fn bump(distance: F32, width: F32) -> F32 { exp(-(distance / width).powi(2)) }
