// The strip below the map: the clock's controls, and a chart of the day that also sets the time.
import icons { Drawing, Icon }
import ../land/weather { Wind }
import ./chart { DayChart, Key }
import ./clock { Speed }
import ./range_input { RangeInput }

fn icon_of(speed: Speed) -> Drawing {
  match speed {
    :paused => icons.pause
    :normal => icons.play
    :fast => icons.fast_forward
  }
}

live time = "{(clock.minute_of_day / 60).zero_pad(2)}:{(clock.minute_of_day % 60).zero_pad(2)}"

pub view TimeAndSpeed() {
  <b class="time">"Day {clock.day + 1}, {@time}"</b>
  <div class="segmented" role="group" aria-label="Speed">
    for speed in Speed.all {
      <button
        class="small"
        aria-label={speed.label}
        aria-pressed={clock.speed == speed}
        on.click={clock.set_speed(speed)}
      >
        <Icon name={icon_of(speed)}/>
      </button>
    }
  </div>
}

pub view Timeline() {
  <footer>
    <div class="controls">
      <TimeAndSpeed/>
      <div class="segmented" role="group" aria-label="Wind">
        <span>"Wind"</span>
        for wind in Wind.all {
          <button class="small" aria-pressed={clock.wind == wind} on.click={clock.set_wind(wind)}>
            {wind.label}
          </button>
        }
      </div>
      <Key/>
    </div>
    <div class="day">
      <DayChart/>
      <RangeInput
        class="cursor"
        aria-label="Time of day"
        aria-valuetext={@time}
        min="0"
        max="1435"
        step="5"
        amount={clock.minute_of_day}
        on.slide={clock.go_to(value)}
      />
    </div>
  </footer>
}
