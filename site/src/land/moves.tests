// A student's moves, for the tests that draw them at random.
import shading { vec2 }
import ../rules/grid { Cost }
import ./country { Country, Refusal }
import ./sites { Kind, Units }

// A site's or a line's number wraps around, so that any will do. A place has all the digits that a
// pointer's might.
pub type Move =
  | string(u8, u8)
  | cut(u8)
  | build(Kind, u16, u16)
  | demolish(u8)
  | resize(u8, Units)
  | set_cost(u8, Cost)
  | judge
  | go_back

// A move that's refused, or has nothing to act on, changes nothing. This sets any size or cost on
// any site, which is more than the cards allow.
pub fn make(edit country: Country, move: Move) {
  (sites, wires) = (country.sites.size, country.wires.size)
  {
    match move {
      :build(kind, x, y) => _ = country.build(kind, vec2(F32(x % 997) / 6.23, F32(y % 991) / 9.91))
      :judge => country.judge_from_here()
      :go_back => country.back_to_baseline()
      _ if sites == 0 => {}
      :string(a, b) => if a % sites != b % sites { country.string(a % sites, b % sites) }
      :cut(k) => if wires > 0 { country.cut(k % wires) }
      :demolish(j) => country.demolish(j % sites)
      :resize(j, size) => country.adjust(j % sites, :size(size))
      :set_cost(j, cost) => country.adjust(j % sites, :cost(cost))
    }
  } catch Refusal(_) {}
}

// What a demolition has to read as: the site still stands, with no strands and a size of 0.
pub fn cut_off(edit country: Country, j: Size) {
  while country.wires.find_where(wire => wire.from == j or wire.to == j) is some(k) {
    country.cut(k)
  }

  country.adjust(j, :size(0))
}
