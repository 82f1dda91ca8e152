// The lines. Each strand carries ten units, and they fill in turn, so spare room shows as bare
// copper. Pulses stream along a strand in proportion to its load.
import shading {
  Quad, Rgba, Vec2, abs, exp, floor, fract, mix, rgb, saturate, sin, smoothstep, transparent, white,
}
import ../land/country { Country, units_per_strand }
import ./motion { Motion }
import ./palette

pub const strand_gap: F32 = 0.52
const pulse_gap: F32 = 2.6
const pulse_miles_per_second: F32 = 6.5
const copper = rgb(0.4, 0.15, 0.05)

// A line as it's drawn, with its power running from `from` to `to`. `load` is in strands, and
// `strain` is 1 if it's a bottleneck.
pub data Cable {
  from: Vec2,
  to: Vec2,
  strands: F32,
  load: F32 = 0,
  strain: F32 = 0,
  from_level: F32 = 0,
  to_level: F32 = 0,
}

pub fn cables(country: Country, motion: Motion) -> List<Cable> {
  List.filled_by(country.wires.size, k => {
    (wire, moving) = (country.wires[k], motion.wires[k])
    (from, to) = if moving.flow >= 0 { (wire.from, wire.to) } else { (wire.to, wire.from) }
    Cable {
      from: country.sites[from].at,
      to: country.sites[to].at,
      strands: F32(wire.strands),
      load: abs(moving.flow) / units_per_strand,
      strain: moving.strain,
      from_level: motion.sites[from].level,
      to_level: motion.sites[to].level,
    }
  })
}

pub fn half_width(strands: F32) -> F32 { strands * strand_gap / 2 + 0.14 }

pub fn Cable.quad(self) -> Quad { Quad.stroke(@from, @to, half_width(@strands) + 3.5) }

// The color is premultiplied, so that a glow can add light without hiding anything.
pub fn Cable.color_at(self, at: Vec2, seconds: F32, pixel_size: F32) -> Rgba {
  length = (@to - @from).length()
  forward = (@to - @from) / length
  (along, across) = ((at - @from).dot(forward), (at - @from).cross(forward))
  if along < 0 or along > length { return transparent }

  outside = abs(across) - half_width(@strands)
  casing = smoothstep(pixel_size, -pixel_size, outside)
  throb = @strain * (0.8 + sin(seconds * 5) * 0.2)
  rim = smoothstep(0.1 + pixel_size, 0.1 - pixel_size, abs(outside - 0.08))
  heat = rgb(1, 0.85, 0.6) * (throb * (rim + exp(max(outside, 0) * -1.3) * 0.45 * (1 - casing)))

  // Strands are counted from the west side, so that they keep their places when the flow turns.
  from_side = (if forward.x >= 0 { across } else { -across }) / strand_gap + @strands / 2
  strand = floor(from_side).clamp(0, @strands - 1)
  off_center = abs(from_side - strand - 0.5) * strand_gap
  metal = copper * smoothstep(0.06 + pixel_size, 0.06 - pixel_size, off_center)
  tint = palette.color(mix(@from_level, @to_level, along / length)).mix(white, 0.35)
  light = tint * @pulse(along - seconds * pulse_miles_per_second, strand, off_center)
  (rgb(0.012, 0.014, 0.025) * casing + metal + light + heat).with_alpha(casing * 0.88)
}

// The brightness of a strand's pulses, each of which has a round head and a fading tail.
fn Cable.pulse(self, along: F32, strand: F32, off_center: F32) -> F32 {
  place = along / pulse_gap + strand * 0.38

  // Steps of the golden ratio light any share of the pulses at nearly even gaps.
  is_lit = saturate((saturate(@load - strand) * 1.05 - fract(floor(place) * 0.618)) * 20 - 0.05)
  shape = fract(place).powi(3) * smoothstep(1, 0.88, fract(place))
  is_lit * shape * exp(-(off_center / 0.19).powi(2)) * 3.2
}
