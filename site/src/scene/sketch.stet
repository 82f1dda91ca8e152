// Small pictures are put together on the CPU from a few plain shapes, which one shader draws.
import math { tau }
import shading { Quad, Rgb, Rgba, Vec2, abs, fract, mix, saturate, vec2 }

pub type Form = stroke | block | arc | glow

// A stroke or a block runs from `from` to `to`, and its radius changes evenly on the way. An arc or
// a glow is centered on `from`. An arc's `to_radius` is half its thickness, and it goes clockwise
// from the top for `sweep` of a turn. The color is premultiplied.
pub data Shape {
  form: Form,
  from: Vec2,
  to: Vec2,
  from_radius: F32,
  to_radius: F32,
  sweep: F32 = 1,
  color: Rgba,
}

// Shapes are given relative to `origin`, and enlarged by `scale`.
pub data Sketch { shapes: List<Shape> = [], origin: Vec2 = Vec2.zero(), scale: F32 = 1 }

pub fn Sketch.move_to(edit self, origin: Vec2, scale: F32 = 1) {
  (@origin, @scale) = (origin, scale)
}

fn Sketch.add(
  edit self,
  form: Form,
  from: Vec2,
  to: Vec2,
  radii: (F32, F32),
  color: Rgba,
  sweep: F32 = 1,
) {
  @shapes.push(Shape {
    form,
    from: @origin + from * @scale,
    to: @origin + to * @scale,
    from_radius: radii.0 * @scale,
    to_radius: radii.1 * @scale,
    sweep,
    color,
  })
}

// A line with round ends.
pub fn Sketch.stroke(
  edit self,
  from: Vec2,
  to: Vec2,
  radii: (F32, F32),
  color: Rgb,
  opacity: F32 = 1,
) {
  @add(:stroke, from, to, radii, color.opaque() * opacity)
}

pub fn Sketch.disc(edit self, at: Vec2, radius: F32, color: Rgb, opacity: F32 = 1) {
  @stroke(at, at, (radius, radius), color, opacity)
}

// An upright block that stands on `base`, with the given half widths at its bottom and its top.
pub fn Sketch.block(edit self, base: Vec2, height: F32, half_widths: (F32, F32), color: Rgb) {
  @add(:block, base, base - vec2(0, height), half_widths, color.opaque())
}

pub fn Sketch.arc(
  edit self,
  at: Vec2,
  radius: F32,
  thickness: F32,
  sweep: F32,
  color: Rgb,
  opacity: F32 = 1,
) {
  if sweep > 0.002 {
    @add(:arc, at, at, (radius, thickness / 2), color.opaque() * opacity, sweep)
  }
}

// A soft blob. With no opacity it only adds light.
pub fn Sketch.glow(edit self, at: Vec2, radius: F32, color: Rgb, opacity: F32 = 0) {
  @add(:glow, at, at, (radius, 0), color.with_alpha(opacity))
}

// ## On the GPU

pub fn Shape.quad(self, pixel_size: F32) -> Quad {
  reach = if @form == :arc { @from_radius + @to_radius } else { max(@from_radius, @to_radius) }
  if @from == @to { return Quad.square(@from, reach + pixel_size) }
  Quad.stroke(@from, @to, reach + pixel_size)
}

pub fn Shape.color_at(self, at: Vec2, pixel_size: F32) -> Rgba {
  offset = at - @from
  if @form == :glow {
    return @color * saturate(1 - offset.length_squared() / @from_radius.powi(2)).powi(5)
  }

  @color * saturate(0.5 - @distance_outside(offset) / pixel_size)
}

fn Shape.distance_outside(self, offset: Vec2) -> F32 {
  if @form == :arc {
    turn = fract(offset.x.atan2(-offset.y) / tau)
    return max(
      abs(offset.length() - @from_radius) - @to_radius,
      (turn - @sweep * 1.01) * tau * @from_radius,
    )
  }

  reach = @to - @from
  along = saturate(offset.dot(reach) / max(reach.length_squared(), 1e-6))
  radius = mix(@from_radius, @to_radius, along)
  if @form == :stroke { return (offset - reach * along).length() - radius }
  max(abs(offset.x) - radius, max(offset.y, reach.y - offset.y))
}
