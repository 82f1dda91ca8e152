// What the page knows: the country, the time, and the market that follows from them.
import extra/undo { History }
import widgets/toasts
import ../land/country { Country, Refusal, explain }
import ../land/maps { Start }
import ../land/sites { Site }
import ../land/weather { Weather }

const seconds_per_hour = 5.0

// Like many real markets, this one is cleared every five minutes.
const clearings_per_hour = 12

pub var country = Start.island.country()
var history = History<Country>.new(max_steps: 200)
var hours = 16.0

pub live weather = Weather.new(F32(@hours))

live clearing = (@hours * clearings_per_hour).to_int_clamped()
pub live market = @country.market(Weather.new(F32(@clearing) / clearings_per_hour))

pub fn pass_time(seconds: F64) { @hours += seconds / seconds_per_hour }

// ## Changing the country

// The site and the setting that the latest step adjusted, if that's what it was.
var adjusting: (Size, Text)? = none

pub live can_undo = @history.can_undo()
pub live can_redo = @history.can_redo()

// Makes a change as one step that can be undone. If it's refused, this says why and returns false.
pub fn change(make: fn(edit Country) fails Refusal) -> Bool {
  var changed = copy @country
  make(edit changed) catch refusal {
    toasts.show(explain(refusal), kind: :warning)
    return false
  }

  @history.record(replace(edit @country, changed))
  @adjusting = none
  true
}

// A slider sends many small changes, and those in a row are undone as one.
pub fn adjust(j: Size, setting: Str, make: fn(edit Site)) {
  if @adjusting != (j, setting) { @history.record(@country) }
  @adjusting = (j, setting)
  @country.adjust(j, make)
}

pub fn undo() {
  @history.undo(edit @country)
  @adjusting = none
}

pub fn redo() {
  @history.redo(edit @country)
  @adjusting = none
}
