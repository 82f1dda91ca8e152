// Rectangles on the map, in whole pixels from its top left corner, and how near they are.

pub data Rect { x: Int, y: Int, width: Int, height: Int }

// A tag's outline needs this much room around it.
pub const gap = 2

pub fn Rect.around(middle: (F64, F64), width: Int, height: Int) -> Rect {
  Rect {
    x: middle.0.round().to_int_clamped() - width / 2,
    y: middle.1.round().to_int_clamped() - height / 2,
    width,
    height,
  }
}

pub fn Rect.middle(self) -> (F64, F64) { (F64(@x + @width / 2), F64(@y + @height / 2)) }

pub fn Rect.moved(self, step: (Int, Int)) -> Rect {
  // The tags' claims call this too, so it has to be right for them to say anything.
  claim (result.x - @x, result.y - @y) == step
    and (result.width, result.height) == (@width, @height)

  Rect { ..self, x: @x + step.0, y: @y + step.1 }
}

// How the claims speak of nearness: there's less than this much room between a rectangle and one of
// the others. With 0, they overlap. It shares nothing with `is_near`, so that it can check that.
pub spec fn is_within(pixels: Int, rect: Rect, others: [Rect]) -> Bool {
  any other in others {
    max(rect.x - other.x - other.width, other.x - rect.x - rect.width) < pixels
      and max(rect.y - other.y - other.height, other.y - rect.y - rect.height) < pixels
  }
}

// Whether there's less than this much room between the two.
pub fn Rect.is_near(self, other: Rect, pixels: Int) -> Bool {
  -@width - pixels < @x - other.x < other.width + pixels
    and -@height - pixels < @y - other.y < other.height + pixels
}

// Whether a tag here would have its gap from all of the others.
pub fn Rect.is_clear_of(self, others: [Rect]) -> Bool {
  not others.any(other => @is_near(other, gap))
}
