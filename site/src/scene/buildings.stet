// A little picture of each kind of site. They stand around (0, 0), and are about five miles wide.
import math { tau }
import shading { Rgb, Vec2, direction, fract, random, rgb, saturate, sin, smoothstep, vec2, white }
import ../land/sites { Site }
import ../land/weather { Weather }
import ./motion { SiteMotion }
import ./sketch { Sketch }

const concrete = rgb(0.62, 0.66, 0.72)
const shaded = rgb(0.24, 0.28, 0.36)
const steel = rgb(0.8, 0.85, 0.92)
const brick = rgb(0.5, 0.17, 0.1)
pub const lamplight = rgb(1, 0.72, 0.25)
const water = rgb(0.1, 0.45, 0.9)

// What a picture depends on. `busy` is the share of its size that a site is making or being given,
// and `turns` grows at that rate. `wind` carries smoke away.
data Pose { busy: F32, turns: F32, seconds: F32, wind: Vec2, darkness: F32, is_short: Bool }

pub fn draw(edit sketch: Sketch, site: Site, motion: SiteMotion, weather: Weather, seconds: F32) {
  wind = weather.heading(site.at) * weather.wind(site.at)
  pose = Pose {
    busy: motion.busy,
    turns: motion.turns,
    seconds,
    wind,
    darkness: weather.darkness(),
    is_short: motion.unmet > 0,
  }

  match site.kind {
    :pylon => pylon(edit sketch)
    :town => town(edit sketch, pose)
    :wind => wind_farm(edit sketch, pose)
    :solar => solar_farm(edit sketch, pose)
    :nuclear => nuclear_station(edit sketch, pose)
    :hydro => dam(edit sketch, pose)
    :coal => coal_station(edit sketch, pose)
    :gas => gas_station(edit sketch, pose)
    :oil => oil_station(edit sketch, pose)
  }
}

fn pylon(edit sketch: Sketch) {
  thin: (F32, F32) = (0.09, 0.09)
  for side in [F32(-1), 1] {
    sketch.stroke(vec2(side * 0.95, 1.5), vec2(side * 0.3, -0.5), thin, steel)
    sketch.stroke(vec2(side * 0.3, -0.5), vec2(0, -2.7), thin, steel)
    sketch.stroke(vec2(side * 0.95, 1.5), vec2(side * -0.55, 0.3), thin, steel)
    sketch.stroke(vec2(side * 0.55, 0.3), vec2(side * -0.3, -0.5), thin, steel)
    sketch.stroke(vec2(0, -0.8), vec2(side * 1.45, -0.6), (0.16, 0.07), steel)
    sketch.stroke(vec2(0, -1.8), vec2(side * 1.05, -1.6), (0.16, 0.07), steel)
  }
}

// Each building's middle and height, from the back row to the front.
const skyline: [(F32, F32); _] = [(-0.65, 3.9), (0.75, 4.9), (-1.75, 2.4), (1.8, 2.9), (0.05, 2.2)]

// More windows are lit as demand rises. In a blackout most go out, and the rest flicker.
fn town(edit sketch: Sketch, pose: Pose) {
  share_lit = if pose.is_short {
    pose.busy * (0.25 + sin(pose.seconds * 9) * 0.1)
  } else {
    pose.busy
  }

  for k, (x, height) in skyline {
    wall = concrete.mix(shaded, 0.85 - F32(k) * 0.15) * (1 - pose.darkness * 0.7)
    sketch.block(vec2(x, 1.7), height, (0.62, 0.62), wall)
    for window in 0..((height - 0.3) / 0.7).to_int_clamped() * 2 {
      at = vec2(x - 0.27 + F32(window % 2) * 0.54, 2.4 - height + F32(window / 2) * 0.7)
      is_lit = random(k * 50 + window) < share_lit
      sketch.block(at, 0.36, (0.15, 0.15), if is_lit { lamplight * 1.4 } else { shaded * 0.15 })
    }
  }
}

// Each turbine's foot and its size.
const turbines: [(F32, F32, F32); _] = [(-1.7, 1.4, 0.55), (1.8, 1.4, 0.62), (0, 2, 1)]

fn wind_farm(edit sketch: Sketch, pose: Pose) {
  for k, (x, y, size) in turbines {
    hub = vec2(x, y - 4 * size)
    color = concrete.mix(white, size * size)
    sketch.stroke(vec2(x, y), hub, (0.2 * size, 0.11 * size), color * 0.75)
    for blade in 0..3 {
      tip = hub + direction((pose.turns * 0.7 + F32(blade) / 3) * tau + F32(k)) * (2.4 * size)
      sketch.stroke(hub, tip, (0.22 * size, 0.06 * size), color)
    }
  }
}

fn solar_farm(edit sketch: Sketch, pose: Pose) {
  sun = vec2(0, -2.1)
  sketch.glow(sun, 3.5, lamplight * (pose.busy * 0.8))
  sketch.disc(sun, 0.95, lamplight * 1.3, opacity: saturate(pose.busy * 5))
  for row in 0..2 {
    spread = 1.25 + F32(row) * 0.25
    for column in -1..=1 {
      base = vec2(F32(column) * spread, 0.2 + F32(row) * 1.4)
      glint = saturate(sin(pose.seconds * 1.6 - base.x * 0.6 - base.y)).powi(8) * pose.busy
      sketch.block(base, 1.2, (spread * 0.48, spread * 0.4), steel)
      sketch.block(
        base - vec2(0, 0.1),
        1,
        (spread * 0.48 - 0.11, spread * 0.4 - 0.09),
        (water * 0.4).mix(white, glint),
      )
    }
  }
}

fn nuclear_station(edit sketch: Sketch, pose: Pose) {
  plume(edit sketch, vec2(-0.7, -2.2), white, 1.5, pose)
  sketch.disc(vec2(1.5, 0.3), 0.9, steel)
  sketch.block(vec2(1.5, 1.7), 1.4, (0.9, 0.9), steel)
  sketch.block(vec2(-0.7, 1.7), 1.7, (1.55, 1.05), concrete)
  sketch.block(vec2(-0.7, 0.1), 1.4, (1.07, 0.88), concrete)
  sketch.block(vec2(-0.7, -1.2), 0.9, (0.88, 1), concrete)
  sketch.block(vec2(-0.7, -1.4), 0.3, (0.91, 0.95), brick)
}

fn dam(edit sketch: Sketch, pose: Pose) {
  sketch.block(vec2(0, -0.9), 0.9, (2.1, 1.6), water)
  sketch.block(vec2(0, 1.6), 2.5, (1.5, 2.3), concrete)
  sketch.block(vec2(0, -0.8), 0.35, (2.4, 2.4), steel)
  for gate in -1..=1 {
    x = F32(gate) * 0.9
    sketch.block(vec2(x, 1.6), 2, (0.24, 0.24), shaded.mix(water, saturate(pose.busy * 4)))
    drop = vec2(x, fract(pose.seconds * 1.4 + F32(gate) * 0.4) * 1.5 - 0.3)
    sketch.stroke(drop, drop + vec2(0, 0.4), (0.1, 0.18), white, opacity: saturate(pose.busy * 4))
    sketch.glow(vec2(x, 1.8), 0.9, white * pose.busy)
  }
}

fn coal_station(edit sketch: Sketch, pose: Pose) {
  for x in [F32(0.3), 1.5] {
    plume(edit sketch, vec2(x, -3), rgb(0.16, 0.15, 0.15), 1.2, pose)
    sketch.block(vec2(x, 1), 3.9, (0.42, 0.27), brick * 1.2)
    sketch.block(vec2(x, -2.1), 0.35, (0.3, 0.29), steel)
  }

  sketch.block(vec2(-1.2, 1.7), 2.7, (0.9, 0.9), brick * 0.7)
  hall(edit sketch, brick, pose)
}

fn gas_station(edit sketch: Sketch, pose: Pose) {
  flame = vec2(1.3, -2.4)
  length = saturate(pose.busy * 6) * (0.8 + pose.busy + sin(pose.seconds * 13) * 0.15)
  sketch.glow(flame - vec2(0, 0.6), 3, water * (length * 0.5))
  sketch.stroke(
    flame,
    flame + (pose.wind * 0.5 - vec2(0, 1)) * length,
    (0.45, 0.05),
    rgb(0.45, 0.8, 1.5),
    opacity: saturate(length),
  )
  sketch.block(vec2(1.3, 1), 3.2, (0.38, 0.3), steel)
  sketch.disc(vec2(-0.9, -0.6), 1.25, concrete)
  sketch.disc(vec2(-1.05, -0.75), 1, steel)
  hall(edit sketch, shaded * 1.4, pose)
}

fn oil_station(edit sketch: Sketch, pose: Pose) {
  plume(edit sketch, vec2(1.4, -2.3), rgb(0.1, 0.09, 0.08), 1, pose)
  sketch.block(vec2(1.4, 1), 3.2, (0.3, 0.24), concrete)
  sketch.block(vec2(-0.7, 1), 2.4, (1.25, 1.25), rgb(0.75, 0.07, 0.05))
  sketch.block(vec2(-0.7, -1.4), 0.45, (1.25, 0.4), concrete)
  sketch.block(vec2(-0.7, -0.4), 0.4, (1.25, 1.25), steel)
  hall(edit sketch, shaded, pose)
}

// A low turbine hall, whose windows glow while it's working.
fn hall(edit sketch: Sketch, color: Rgb, pose: Pose) {
  sketch.block(vec2(0, 1.7), 1.4, (2.1, 2.1), color)
  for k in -2..=2 {
    sketch.block(
      vec2(F32(k) * 0.75, 1.3),
      0.55,
      (0.2, 0.2),
      (shaded * 0.15).mix(lamplight * 1.4, saturate(pose.busy * 6)),
    )
  }
}

const puff_count = 12

// Puffs of smoke or steam that rise, swell and drift downwind.
fn plume(edit sketch: Sketch, from: Vec2, color: Rgb, width: F32, pose: Pose) {
  for k in 0..puff_count {
    age = fract(pose.seconds * 0.3 + F32(k) / puff_count)
    wobble = vec2(random(k) - 0.5, random(k + 30) - 0.5) * 1.5
    at = from + (vec2(0, -4.5) + wobble + pose.wind * (age * 7)) * age
    opacity = smoothstep(0, 0.08, age) * (1 - age) * saturate(pose.busy * 1.5).sqrt() * 0.8
    sketch.glow(at, width * (0.9 + age * 2), color * opacity, opacity)
  }
}
