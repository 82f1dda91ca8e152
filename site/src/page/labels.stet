// The words on the map: each site's price and name, any shortage, whether it gains from
// the student's changes, and which lines are full.
import shading { Vec2, direction, vec2 }
import ../land/sites { Site }
import ../scene/camera { Camera }
import ../scene/tokens
import ./full_tags
import ./label_sizes { down_to_label, is_crowded, labels_to_avoid, text_height }
import ./nudges { step_aside }
import ./price_tag { PriceTag }
import ./rects { Rect }
import ./selection
import ./session
import ./tools
import ./unmet_tags
import ./words { dollars }

// With less than this, as on a phone, a full line's tag would run under the prices at its ends.
const least_pixels_per_mile_for_full_tags = 3.0

// This allows for a wide font, in pixels.
const outcome_width = 16

pub view Labels(camera: Camera) {
  // Panning doesn't change these, so it can't make a tag hop about, and costs no search.
  live unpanned = camera.unpanned()
  live labels = labels_to_avoid(session.country.sites, @unpanned)
  live full = words.bottlenecks(session.market).map(k => session.country.wires[k])
  live full_spots = full_tags.place(session.country, @full, @unpanned, @labels)
  live outcome_places = session.country.sites.map(site => {
    shoulder = site.at + down_to_label(site).rotate(direction(-2.2))
    clear_of(@labels, shoulder, outcome_width, @unpanned)
  })

  <div
    class="labels"
    class.crowded={is_crowded(camera)}
    class.tiny={camera.pixels_per_mile() < least_pixels_per_mile_for_full_tags}
  >
    for i, wire in @full key (wire.from, wire.to) {
      (x, y) = @full_spots[i].middle()
      <Pin camera={camera} at={@unpanned.to_map(x, y)}>
        <span class="full">"Full · {wire.limit()}"</span>
      </Pin>
    }
    for j, site in session.country.sites key site.name {
      <SiteLabel
        camera={camera}
        site={site}
        price={session.market.price(j)}
        gain={session.gains.of_site(site.name)}
        outcome_at={@outcome_places[j]}
        is_suggested={tools.is_suggested(j)}
        on.choose={selection.select(:site(j))}
      />
    }
    <Shortages camera={camera}/>
    if tools.draft is some(draft) and tools.quote is some(quote) {
      <Quote camera={camera} at={draft.ends(session.country).1 - vec2(0, 5)} words={quote}/>
    }
  </div>
}

// It's as far along its own width as its place is across the map, so that it stays on the map.
view Quote(camera: Camera, at: Vec2, words: Str) {
  (x, y) = camera.to_screen(at)
  percent = (x / camera.width * 100).clamp(0, 100)

  <span
    class="quote"
    style.left="{percent}%"
    style.translate="{-percent}%"
    style.bottom="clamp(0px, 100% - {y.round()}px, 100% - 3em)"
  >
    {words}
  </span>
}

// The pointer goes through a label to the map, which asks `part_at`. The keyboard can press it.
view SiteLabel(
  camera: Camera,
  site: Site,
  price: Int,
  gain: Int,
  outcome_at: Vec2,
  is_suggested: Bool,
  on.choose,
) {
  <Pin camera={camera} at={site.at + down_to_label(site)}>
    <button
      class="plain site"
      aria-label="{site.name}, {dollars(price)}"
      data-site={site.name}
      on.click={on.choose()}
    >
      <PriceTag price={price}/><span class="name" class.suggested={is_suggested}>{site.name}</span>
    </button>
  </Pin>
  if gain != 0 {
    <Pin camera={camera} at={outcome_at}>
      <span class="outcome" class.loss={gain < 0} aria-hidden="true">
        if gain > 0 { "+" } else { "−" }
      </span>
    </Pin>
  }
}

// Where to put the middle of a tag that would like to be at this place.
fn clear_of(labels: [Rect], at: Vec2, width: Int, camera: Camera) -> Vec2 {
  (across, down) = step_aside(Rect.around(camera.to_screen(at), width, text_height), labels)
  at + vec2(F32(across), F32(down)) / camera.pixels_per_mile()
}

// A tag over each town in sight that's going short, from west to east.
view Shortages(camera: Camera) {
  (sites, unmet) = (session.country.sites, session.market.plan.unmet)
  towns = List
    .filled_by(sites.size, j => Size(j))
    .filter(j => unmet[j] > 0 and camera.shows(sites[j].at, tokens.radius(sites[j])))
    .sorted_by(j => sites[j].at.x)
  map = Rect {
    x: 0,
    y: 0,
    width: camera.width.to_int_clamped(),
    height: camera.height.to_int_clamped(),
  }

  labels = labels_to_avoid(sites, camera)
  spots =
    unmet_tags.place(towns.map(j => unmet_tags.spot_over(sites[j], camera)), map, labels: labels)

  for i, j in towns key j {
    spot = spots[i] else continue
    <strong
      class="short"
      style.left="{spot.x}px"
      style.top="{spot.y}px"
      style.width="{spot.width}px"
      style.line-height="{spot.height}px"
    >
      "{unmet[j]} unmet"
    </strong>
  }
}

view Pin(camera: Camera, at: Vec2, children: view()) {
  (x, y) = camera.to_screen(at)

  <div class="pin" style.left="{x.round()}px" style.top="{y.round()}px">children()</div>
}
