// Each site is a dark plate with its picture on it. A ring around the plate shows how hard it's
// working, and how much it's going without.
import math { tau }
import shading { Vec2, direction, fract, random, rgb, sqrt, vec2, white }
import ../land/island
import ../land/sites { Site }
import ../land/weather { Weather }
import ./buildings
import ./motion { SiteMotion }
import ./palette
import ./sketch { Sketch }

const plate_color = rgb(0.012, 0.016, 0.032)
const alarm = rgb(1, 0.03, 0.05)

// The radius of a plate that its picture fits without being enlarged.
const usual_radius: F32 = 3.4

pub fn radius(site: Site) -> F32 {
  match site.kind {
    :pylon => 2.4
    :town => 2.3 + sqrt(F32(site.size)) * 0.27
    else => usual_radius
  }
}

pub fn draw(edit sketch: Sketch, site: Site, motion: SiteMotion, weather: Weather, seconds: F32) {
  (center, size) = (Vec2.zero(), radius(site))
  sketch.move_to(site.at)
  sketch.glow(vec2(0.3, 0.6), size * 1.9, plate_color, opacity: 0.8)
  sketch.disc(center, size + 0.35, plate_color)

  // The ring is faint for what could be made or is wanted, and bright for what's made or given.
  tint = palette.color(motion.level).mix(white, 0.25)
  sketch.arc(center, size, 0.45, 1, tint, opacity: if site.kind == :pylon { 0.8 } else { 0.06 })
  if motion.unmet > 0 {
    sound_alarm(edit sketch, size, motion, seconds)
  } else {
    sketch.arc(center, size, 0.45, motion.ready, tint, opacity: 0.22)
  }

  sketch.arc(center, size, 0.45, motion.busy, tint * 1.2)

  sketch.move_to(site.at, scale: if site.kind == :town { size / usual_radius } else { 1 })
  buildings.draw(edit sketch, site, motion, weather, seconds)
}

// At night a town's streets light up the land around it, unless it's going short.
pub fn draw_suburbs(edit sketch: Sketch, site: Site, motion: SiteMotion, weather: Weather) {
  if site.kind != :town or motion.unmet > 0 or weather.darkness() == 0 { return }

  light = buildings.lamplight * (weather.darkness() * motion.busy)
  sketch.move_to(site.at)
  sketch.glow(Vec2.zero(), radius(site) * 3.4, light * rgb(0.45, 0.32, 0.2))
  for k in 0..site.size * 3 {
    at = direction(random(k) * tau) * (radius(site) * (1.1 + random(k + 500).powi(2) * 1.7))
    if island.is_land(site.at + at) { sketch.glow(at, 0.38, light * (0.5 + random(k + 900) * 1.5)) }
  }
}

// Red rings spread from a town that's going short.
fn sound_alarm(edit sketch: Sketch, size: F32, motion: SiteMotion, seconds: F32) {
  sketch.arc(Vec2.zero(), size, 0.45, motion.busy + motion.unmet, alarm)
  sketch.arc(Vec2.zero(), size + 0.75, 0.6, 1, alarm)
  for k in 0..2 {
    age = fract(seconds * 0.7 + F32(k) / 2)
    sketch.arc(Vec2.zero(), size + 0.75 + age * 5, 0.4, 1, alarm.mix(white, 0.3), opacity: 1 - age)
  }
}
