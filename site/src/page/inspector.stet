// Describes what's selected, and has the controls that change it.
import icons { Icon }
import ../land/sites { Units, most_cost, most_units }
import ../rules/grid { Cost }
import ./draft { Draft }
import ./price_tag { PriceTag }
import ./prices { PriceChart }
import ./projector
import ./range_input { RangeInput }
import ./selection
import ./session
import ./words { dollars }

// It scrolls no further than it must, so that a phone keeps as much of the map as it can.
task bring_into_sight {
  run while selection.is_unseen and not projector.is_map_only

  Window.scroll_into_view("card-summary")
  selection.mark_seen()
}

pub view Inspector() {
  if selection.selected is some(target) {
    <section class="inspector" tabindex="-1">
      match target {
        :site(j) => <SiteCard key={session.country.sites[j].name} j={j}/>
        :wire(k) => <WireCard k={k}/>
      }
    </section>
  }
}

// The top of a card: its title, and what explains it.
view Summary(doing: Str, why: Str, children: view()) {
  <section id="card-summary">
    <header>
      <h2>children()</h2>
      <button class="ghost icon small" aria-label="Close" on.click={selection.select(none)}>
        <Icon name={icons.x}/>
      </button>
    </header>
    <p class="doing">{doing}</p>
    <p class="why">{why}</p>
  </section>
}

view SiteCard(j: Size) {
  fn resize(size: Int) {
    units = Units.of(size) else return
    session.adjust(j, :size(units))
  }

  fn set_cost(amount: Int) {
    cost = Cost.of(amount) else return
    session.adjust(j, :cost(cost))
  }

  site = session.country.sites.get(j) else return

  <Summary
    doing={words.doing(session.country, session.market, j)}
    why={words.why_price(session.country, session.market, j)}
  >
    <PriceTag price={session.market.price(j)}/>" {site.name} "<small>{site.kind.label}</small>
  </Summary>
  if site.kind != :pylon {
    <Slider
      label={if site.kind == :town { "Peak demand" } else { "Capacity" }}
      amount={site.size}
      shown="{site.size}"
      most={most_units}
      on.slide={resize(value)}
    />
  }
  if site.kind.is_generator() {
    <Slider
      label="Cost of a unit"
      amount={site.cost}
      shown={dollars(site.cost)}
      most={most_cost}
      on.slide={set_cost(value)}
    />
    <Earnings profit={session.tally.junctions[j]} upkeep={site.upkeep()}/>
  }
  <PriceChart
    now={session.today.prices_at(j)}
    was={session.baseline.site_named(site.name).map(i => session.baseline_today.prices_at(i))}
  />
  <Lines j={j}/>
  <Joiner j={j}/>
}

view Earnings(profit: Int, upkeep: Int) {
  <div class="earnings">
    <p><span>"Profit today (sales less fuel)"</span><span>{dollars(profit)}</span></p>
    <p><span>"Upkeep"</span><span>{dollars(upkeep)}</span></p>
    <p class="paying" class.loss={profit < upkeep}>{words.paying(profit, upkeep)}</p>
  </div>
}

// This reaches a line from the keyboard, or one that's too short or too covered to click.
view Lines(j: Size) {
  <div class="lines">
    for other, site in session.country.sites key site.name {
      k = session.country.wire_between(j, other) else continue
      <button class="small" on.click={selection.select(:wire(k))}>"Line to {site.name}"</button>
    }
  </div>
}

view Slider(label: Str, amount: Int, shown: Str, most: Int, on.slide: Int) {
  <div class="slider">
    <span>{label}</span>
    <RangeInput aria-label={label} min="0" max={most} amount={amount} on.slide={on.slide(value)}/>
    <b>{shown}</b>
  </div>
}

// This does from the keyboard what a drag does on the map.
view Joiner(j: Size) {
  var other = ""
  live target = session.country.site_named(@other)
  live quote = @target.map(
    to => Draft { from: j, to: :site(to) }.quote(session.country, session.today)
  ) else none

  fn join() {
    to = @target else return
    session.change((edit country) => country.string(j, to))
  }

  <div class="buttons">
    <select
      aria-label="Other end"
      value={if @target is none { "" } else { @other }}
      on.input={@other = value}
    >
      <option value="">"New line to…"</option>
      for i, site in session.country.sites key site.name {
        if i != j { <option value={site.name}>{site.name}</option> }
      }
    </select>
    <button class="small" disabled={@target is none} on.click={join()}>"String"</button>
    <button class="small" on.click={session.change((edit country) => country.demolish(j))}>
      "Demolish"
    </button>
  </div>
  if @quote is some(quote) { <p class="worth">{quote}</p> }
}

view WireCard(k: Size) {
  wire = session.country.wires.get(k) else return

  <Summary
    doing={words.carrying(session.country, session.market, k)}
    why={words.why_gap(session.market, k)}
  >
    "{session.country.sites[wire.from].name} – {session.country.sites[wire.to].name}"
  </Summary>
  <div class="buttons">
    <button
      class="small"
      on.click={session.change((edit country) => country.string(wire.from, wire.to))}
    >
      "Add a strand"
    </button>
    <button class="small" on.click={session.change((edit country) => country.cut(k))}>
      "Take one off"
    </button>
  </div>
}
