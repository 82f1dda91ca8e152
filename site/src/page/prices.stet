// A site's price in each of the day's 24 markets, today's against the baseline's. A slider lies
// over the drawing, and picks the hour whose prices are given as numbers.
import ./clock
import ./range_input { RangeInput }
import ./words { dollars }

// `was` is none for a site that the baseline lacks.
pub view PriceChart(now: List<Int>, was: List<Int>?) {
  // It follows the clock until the student takes hold of it.
  var chosen: Int? = none
  live hour = @chosen else clock.minute_of_day / 60
  live time = "{@hour.zero_pad(2)}:30"
  live is_words = "is {dollars(now[@hour])}"
  live was_words = was.map(prices => "was {dollars(prices[@hour])}")
  live top = max(now.max() else 0, was?.max() else 0)

  <figure class="prices">
    <figcaption>
      <span>"Price at {@time} "</span>
      if @was_words is some(words) { <span class="was">"{words} "</span> }
      <span class="now">{@is_words}</span>
    </figcaption>
    <div class="scale"><small>{dollars(@top)}</small><small>"$0"</small></div>
    <div class="plot">
      <svg viewBox="0 0 24 100" preserveAspectRatio="none" aria-hidden="true">
        <rect x={@hour} y="-10" width="1" height="120"/>
        if was is some(prices) { <polyline class="was" points={steps(prices, @top)}/> }
        <polyline class="now" points={steps(now, @top)}/>
      </svg>
      <RangeInput
        class="cursor"
        aria-label="Hour of the prices"
        aria-valuetext="{@time}, {@was_words.map(words => "{words}, ") else ""}{@is_words}"
        min="0"
        max="23"
        amount={@hour}
        on.focus={@chosen = @hour}
        on.slide={@chosen = value}
      />
    </div>
    <div class="hours">
      for mark in 0..24 by 6 { <small>"{mark.zero_pad(2)}:00"</small> }
    </div>
  </figure>
}

// A level step for each hour, with `top` at a height of 0 and $0 at 100.
fn steps(prices: [Int], top: Int) -> Text {
  List
    .filled_by(prices.size, hour => {
      y = (100 - F64(prices[hour]) * 100 / F64(max(top, 1))).to_fixed(1)
      "{hour},{y} {hour + 1},{y}"
    })
    .join(" ")
}
