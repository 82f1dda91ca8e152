// What's drawn to answer the pointer: highlights, a line that's being strung, and a site to come.
import shading { Vec2, fract, rgb, sin, white }
import ../land/country { Country }
import ../land/sites { Site }
import ../land/weather { Weather }
import ./motion { SiteMotion }
import ./picking { Target }
import ./sketch { Sketch }
import ./tokens
import ./wires

const new_copper = rgb(1, 0.62, 0.3)
const gold = rgb(1, 0.85, 0.1)
const outline = rgb(0.01, 0.012, 0.025)

// `draft` is the two ends of a line that isn't there yet, and `ghost` is a site that isn't.
// `route` leads from a site back to the generator that sets its price.
pub data Marks {
  highlights: List<Target> = [],
  draft: (Vec2, Vec2)? = none,
  ghost: Site? = none,
  route: List<Vec2> = [],
}

// These go under the lines and the sites.
pub fn Marks.draw_highlights(self, edit sketch: Sketch, country: Country) {
  sketch.move_to(Vec2.zero())
  for target in @highlights {
    match target {
      :site(j) =>
        sketch.disc(country.sites[j].at, tokens.radius(country.sites[j]) + 1.2, white, opacity: 0.6)
      :wire(k) => {
        wire = country.wires[k]
        radius = wires.half_width(F32(wire.strands)) + 0.7
        sketch.stroke(
          country.sites[wire.from].at,
          country.sites[wire.to].at,
          (radius, radius),
          white,
          opacity: 0.6,
        )
      }
    }
  }
}

// These go over the lines.
pub fn Marks.draw_plans(self, edit sketch: Sketch, weather: Weather, seconds: F32) {
  sketch.move_to(Vec2.zero())
  if @draft is some((from, to)) { dashes(edit sketch, from, to, seconds) }
  for k in 1..@route.size { arrows(edit sketch, @route[k], @route[k - 1], seconds) }
  if @route.last() is some(source) {
    sketch.arc(source, 4.7 + sin(seconds * 4) * 0.3, 0.6, 1, gold)
  }

  if @ghost is some(site) {
    tokens.draw(
      edit sketch,
      site,
      SiteMotion { level: 0, busy: 0, ready: 0, unmet: 0 },
      weather,
      seconds,
    )
  }
}

fn dashes(edit sketch: Sketch, from: Vec2, to: Vec2, seconds: F32) {
  count = max((to - from).length() / 2.2, 1)
  for k in 0..count.to_int_clamped() {
    start = (F32(k) + fract(seconds * 1.5)) / count
    (tail, head) = (from.mix(to, start), from.mix(to, min(start + 0.45 / count, 1)))
    sketch.stroke(tail, head, (0.52, 0.52), outline, opacity: 0.85)
    sketch.stroke(tail, head, (0.28, 0.28), new_copper)
  }
}

fn arrows(edit sketch: Sketch, from: Vec2, to: Vec2, seconds: F32) {
  count = max(((to - from).length() / 3.2).round(), 1)
  back = (from - to).normalize_or_zero()
  for k in 0..count.to_int_clamped() {
    tip = from.mix(to, (F32(k) + fract(seconds * 2)) / count)
    for (radius, color) in [(F32(0.5), outline), (F32(0.27), gold)] {
      sketch.stroke(tip, tip + back + back.perpendicular(), (radius, radius), color)
      sketch.stroke(tip, tip + back - back.perpendicular(), (radius, radius), color)
    }
  }
}
