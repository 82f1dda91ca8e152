// The country that's being played with, and the markets that follow from it.
import router
import extra/undo { History }
import widgets/toasts
import ../land/country { Country, Refusal, explain }
import ../land/day
import ../land/gains { Gains }
import ../land/maps { Start }
import ../land/sites { Setting }
import ./clock
import ./keeper

pub var country = keeper.opening_map()
var history = History<Country>.new(max_steps: 200)

pub live market = @country.market(clock.market_weather)
pub live shortages = day.worst_shortages(@country, clock.day, clock.wind)

pub live today = day.forecast(@country, clock.day, clock.wind)
pub live tally = @today.tally()

pub live baseline = @country.baseline()

// The other side of "Who gains". The baseline's sites have their own numbers in it.
live baseline_side = @country.baseline_side()
pub live baseline_today = day.forecast(@baseline_side, clock.day, clock.wind)
pub live gains = Gains.between(@baseline_today, @today)

// ## Changing the country

// The site and the setting that the latest step adjusted, if that's what it was.
var adjusting: (Size, Setting)? = none

pub live can_undo = @history.can_undo()
pub live can_redo = @history.can_redo()

// A tab that has been undone all the way to a starting map has nothing of the student's.
live is_changed = @can_undo or (@can_redo and Start.all.all(start => start.country() != @country))
live would_be_lost = @is_changed and not keeper.is_kept(@country)

task guard_work {
  run while @would_be_lost

  await router.ask_before_leaving("Leave, and lose your changes to the map?")
}

// Makes a change as one step that can be undone. If it's refused, this says why.
pub fn change(make: fn(edit Country) fails Refusal) {
  before = copy @country
  @history.change(edit @country, make) catch refusal {
    toasts.show(explain(refusal), kind: :warning)
    return
  }

  @adjusting = none
  if @country != before { keeper.keep(@country) }
}

// A slider sends many small changes, and those in a row are undone as one.
pub fn adjust(j: Size, setting: Setting) {
  is_same_slider = @adjusting is some((site, last))
    and site == j
    and (last, setting) is (:size(_), :size(_)) | (:cost(_), :cost(_))
  if not is_same_slider { @history.record(@country) }
  @adjusting = (j, setting)
  @country.adjust(j, setting)
  keeper.keep(@country)
}

pub fn undo() {
  if @history.undo(edit @country) { keeper.keep(@country) }
  @adjusting = none
}

pub fn redo() {
  if @history.redo(edit @country) { keeper.keep(@country) }
  @adjusting = none
}
