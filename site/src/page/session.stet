// What the page knows: the country, the time, and the market that follows from them.
import ../land/maps { Start }
import ../land/weather { Weather }

const seconds_per_hour = 5.0

// Like many real markets, this one is cleared every five minutes.
const clearings_per_hour = 12

pub var country = Start.island.country()
var hours = 16.0

pub live weather = Weather.new(F32(@hours))

live clearing = (@hours * clearings_per_hour).to_int_clamped()
pub live market = @country.market(Weather.new(F32(@clearing) / clearings_per_hour))

pub fn pass_time(seconds: F64) { @hours += seconds / seconds_per_hour }
