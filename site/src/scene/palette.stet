// The colors of prices, from blue for free to magenta for a blackout.
import shading { Rgb, rgb, saturate, sqrt }
import ../rules/grid { blackout_price }

// A price's place on the scale, from 0 to 1. The square root leaves room to tell low prices apart.
pub fn level(price: Int) -> F32 { sqrt(F32(price) / blackout_price) }

// The stops are at about $0, $10, $20, $35, $60, $120 and $300.
pub fn color(at: F32) -> Rgb {
  rgb(0.04, 0.48, 1)
    .mix(rgb(0.04, 0.68, 0.62), between(at, 0, 0.18))
    .mix(rgb(0.25, 0.76, 0.26), between(at, 0.18, 0.26))
    .mix(rgb(1.1, 0.78, 0.1), between(at, 0.26, 0.34))
    .mix(rgb(1.1, 0.34, 0.05), between(at, 0.34, 0.45))
    .mix(rgb(0.98, 0.09, 0.11), between(at, 0.45, 0.63))
    .mix(rgb(0.68, 0.1, 0.8), between(at, 0.63, 1))
}

fn between(x: F32, low: F32, high: F32) -> F32 { saturate((x - low) / (high - low)) }
