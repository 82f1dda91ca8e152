// The things that stand on the map, and what each offers or asks of the market.
import json { Json }
import shading { Vec2, smoothstep }
import ../rules/grid { Cost, Junction }
import ./weather { Weather }

// `cost` and `size` are what a new one starts with. `upkeep` is a day's, for each unit of capacity.
pub table Kind | label: Str        | cost: Cost | size: Units | upkeep: Size {
  pylon        | "Pylon"           | 0          | 0           | 0
  town         | "Town"            | 0          | 20          | 0
  wind         | "Wind farm"       | 0          | 30          | 400
  solar        | "Solar farm"      | 5          | 30          | 200
  nuclear      | "Nuclear station" | 10         | 30          | 1200
  hydro        | "Hydro dam"       | 20         | 20          | 900
  coal         | "Coal station"    | 35         | 40          | 600
  gas          | "Gas station"     | 60         | 40          | 300
  oil          | "Oil station"     | 120        | 10          | 100
}

// The largest that a town or a generator can be.
pub const most_units = 80

pub type Units = Int where 0 <= it <= most_units

// `size` is a town's peak demand or a generator's full capacity, and `cost` is for each unit made.
pub data Site { name: Text, kind: Kind, at: Vec2, size: Units, cost: Cost }
pub Site is Json

// The dearest that a student can make a generator.
pub const most_cost = 200

// What a student can change about a site once it's built.
pub type Setting = size(Units) | cost(Cost)

pub fn Site.new(name: Str, kind: Kind, at: Vec2, size: Units? = none) -> Site {
  Site { name, kind, at, size: size else kind.size, cost: kind.cost }
}

pub fn Kind.is_generator(self) -> Bool { self is not :pylon | :town }

// In dollars a day, whether it runs or not. It plays no part in the prices.
pub fn Site.upkeep(self) -> Int {
  claim result >= 0 and (result > 0) == (@kind.is_generator() and @size > 0)

  Int(@size) * @kind.upkeep
}

pub fn Site.junction(self, weather: Weather) -> Junction {
  // In any weather a site offers no more than its size, at its own cost. Only the wind and the sun
  // come and go.
  claim result.capacity <= @size and result.cost == @cost
  claim if @kind is :pylon | :town { result.capacity == 0 }
  claim if @kind is :nuclear | :hydro | :coal | :gas | :oil { result.capacity == @size }

  share: F32 = match @kind {
    :pylon | :town => 0
    :wind => smoothstep(0.08, 0.92, weather.wind(@at))
    :solar => weather.sunshine(@at)
    else => 1
  }

  Junction { capacity: @whole_units(share), cost: @cost }
}

pub fn Site.demand(self, weather: Weather) -> Size {
  claim result <= @size and (@kind == :town or result == 0)

  if @kind == :town { @whole_units(weather.appetite()) } else { 0 }
}

fn Site.whole_units(self, share: F32) -> Size {
  Size((F32(@size) * share).round().to_int_clamped(0, @size))
}
