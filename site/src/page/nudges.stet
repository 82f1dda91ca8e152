// The small moves by which a tag gets out of the way, in whole pixels across and down.
import ./rects { Rect, gap, is_within }

// From the shortest to the longest. The longest lets an "unmet" tag clear two others in a corner.
// Any further, and it wouldn't be clear whose it was.
pub const all_nudges = List
  .filled_by(11 * 25, k => ((k % 11 - 5) * 12, (k / 11 - 12) * 6))
  .sorted_by(((across, down)) => across * across + down * down)

// None of them goes further than this, either across or down.
pub const longest_nudge = 12 * 6

// ## Stepping aside, for a + or a −, and for a "Full" tag at the middle of its line

// Any further, and it wouldn't be clear which site or line was meant.
const longest_step = 18

const short_nudges = all_nudges.filter(
  ((across, down)) => across * across + down * down <= longest_step * longest_step
)

// How far across and down to move a tag to keep it off the labels. If no short move does, it stays.
pub fn step_aside(tag: Rect, labels: [Rect]) -> (Int, Int) {
  claim result.0.abs() <= 18 and result.1.abs() <= 18

  // It only moves if a label is in its way.
  claim result == (0, 0) or is_within(gap, tag, labels)

  // A label only covers it if each spot that it may move to is at or beside one.
  claim if is_within(0, tag.moved(result), labels) {
    every nudge in short_nudges { is_within(gap, tag.moved(nudge), labels) }
  }

  near = labels.filter(label => tag.is_near(label, longest_step + gap))
  short_nudges.first_where(nudge => tag.moved(nudge).is_clear_of(near)) else (0, 0)
}
