// The time of day, and the weather that goes with it.
import ../land/day { minutes_per_clearing, weather_at }
import ../land/weather { Weather, Wind }

const seconds_per_hour = 5.0

pub table Speed | label: Str | rate: F64 {
  paused        | "Pause"    | 0.0
  normal        | "Play"     | 1.0
  fast          | "Fast"     | 4.0
}

// The first afternoon is windy in the west, and has just one full line.
var hours = 16.0
pub var speed = Speed.normal
pub var wind = Wind.changing

// The picture's weather moves smoothly, and the market's moves in steps.
pub live weather = Weather.new(F32(@hours), wind: @wind)
pub live market_weather = weather_at(@minutes, @wind)

live minutes = (@hours * 60).round().to_int_clamped() / minutes_per_clearing * minutes_per_clearing
pub live day = @minutes / (24 * 60)
pub live minute_of_day = @minutes % (24 * 60)

pub fn pass_time(seconds: F64) { @hours += seconds * @speed.rate / seconds_per_hour }

// Goes to a time of the same day, and stays there.
pub fn go_to(minute: Int) {
  (@hours, @speed) = (F64(@day * 24) + F64(minute) / 60, :paused)
}

pub fn set_speed(chosen: Speed) { @speed = chosen }

pub fn set_wind(chosen: Wind) { @wind = chosen }
