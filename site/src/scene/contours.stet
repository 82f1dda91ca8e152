// Prices exist only at the sites. This spreads them over the ground between, and draws contours.
import gpu
import graphics { Frame, Texture }
import shading { Camera2d, Vec2, fract, mix, noise, rgba, saturate, smoothstep, transparent, vec2 }
import ../land/country { Country }
import ./motion { Motion }

const contour_count = 36

// The field is smooth, so it's worked out at fewer points than the screen has pixels.
const field_width = 480
const field_height = 320

// A line with a price at each end. A site is a span of no length. Lines hold the ground under them
// at their own price, so contours gather across the full ones.
data Span { from: Vec2, to: Vec2, from_level: F32, to_level: F32 }

fn span_between(country: Country, motion: Motion, a: Size, b: Size) -> Span {
  Span {
    from: country.sites[a].at,
    to: country.sites[b].at,
    from_level: motion.sites[a].level,
    to_level: motion.sites[b].level,
  }
}

// A texture of the price across the window, for `Field.at` to read.
pub fn spread(edit frame: Frame, shown: Camera2d, country: Country, motion: Motion) -> Texture {
  points = List.filled_by(country.sites.size, j => span_between(country, motion, j, j))
  spans = gpu.Buffer.of(
    points + country.wires.map(wire => span_between(country, motion, wire.from, wire.to))
  )
  texels_per_mile = vec2(field_width, field_height) / shown.size
  frame.render_to_texture(field_width, field_height, transparent, (edit pass) => {
    pass.camera = shown
    pass.fill_with_alpha(:replace, pixel => {
      level = level_at(spans.items(), pixel.position_2d(), motion.seconds)
      rgba(level, (pixel.derivative(_ => level) * texels_per_mile).length(), 0, 1)
    })
  })
}

// The mean of the spans' levels, in which the nearest count by far the most.
fn level_at(spans: [Span], place: Vec2, seconds: F32) -> F32 {
  // A slow ripple keeps the contours from looking ruled.
  drift = place * 0.08 + seconds * 0.04
  at = place + (vec2(noise(drift), noise(drift + 31)) - 0.5) * 4
  var sum: F32 = 0, total: F32 = 1e-12
  for span in spans {
    reach = span.to - span.from
    along = saturate((at - span.from).dot(reach) / max(reach.length_squared(), 0.01))
    weight = (10 / ((at - span.from - reach * along).length_squared() + 14)).powi(3)
    sum += mix(span.from_level, span.to_level, along) * weight
    total += weight
  }

  sum / total
}

// `steepness` is how much the level changes in a mile.
pub data Field { level: F32, steepness: F32 }

pub fn Field.at(texture: Texture, uv: Vec2) -> Field {
  texel = texture.sample(uv)
  Field { level: texel.r, steepness: texel.g }
}

// How much of a pixel a contour covers. They fade out where the field is nearly flat, or a whole
// region that lay at a contour's level would light up.
pub fn Field.contour(self, pixel_size: F32) -> F32 {
  spacing = 1 / max(@steepness * contour_count, 0.0001)
  miles_away = (fract(@level * contour_count) - 0.5).abs() * spacing
  width = min(max(0.08, pixel_size * 0.4), spacing * 0.12)
  smoothstep(width + pixel_size, width - pixel_size * 0.5, miles_away) * smoothstep(30, 10, spacing)
}
