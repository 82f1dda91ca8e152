// The words on the map: each site's price and name, any shortage, whether it gains from
// the student's changes, and which lines are full.
import shading { Rgb, Vec2, direction, vec2, white }
import ../land/sites { Site }
import ../scene/camera { Camera }
import ../scene/palette
import ../scene/tokens
import ./selection
import ./session
import ./tags { Label, Room, Spot }
import ./tools
import ./words { dollars }

// With less room than this the names would overlap, so only those in the advice are shown.
const least_pixels_per_mile_for_names = 4.2

// With less than this, as on a phone, a full line's tag would run under the prices at its ends.
const least_pixels_per_mile_for_full_tags = 3.0

fn is_crowded(camera: Camera) -> Bool { camera.pixels_per_mile() < least_pixels_per_mile_for_names }

pub view Labels(camera: Camera) {
  <div
    class="labels"
    class.crowded={is_crowded(camera)}
    class.tiny={camera.pixels_per_mile() < least_pixels_per_mile_for_full_tags}
  >
    for k in words.bottlenecks(session.market) {
      wire = session.country.wires[k]
      middle = beside(session.country.sites[wire.from].at, session.country.sites[wire.to].at)
      <Pin camera={camera} at={middle}><span class="full">"Full · {wire.limit()}"</span></Pin>
    }
    for j, site in session.country.sites key site.name {
      <SiteLabel
        camera={camera}
        site={site}
        price={session.market.price(j)}
        gain={session.gains.of_site(site.name)}
        is_suggested={tools.is_suggested(j)}
        on.choose={selection.select(:site(j))}
      />
    }
    <Shortages camera={camera}/>
    if tools.draft is some(draft) and tools.quote is some(quote) {
      <Quote camera={camera} at={draft.ends(session.country).1 - vec2(0, 5)} words={quote}/>
    }
  </div>
}

// It's as far along its own width as its place is across the map, so that it stays on the map.
view Quote(camera: Camera, at: Vec2, words: Str) {
  (x, y) = camera.to_screen(at)
  percent = (x / camera.width * 100).clamp(0, 100)

  <span
    class="quote"
    style.left="{percent}%"
    style.translate="{-percent}%"
    style.bottom="clamp(0px, 100% - {y.round()}px, 100% - 3em)"
  >
    {words}
  </span>
}

// A place halfway along a line and a little above it, where a tag won't hide the pulses.
fn beside(from: Vec2, to: Vec2) -> Vec2 {
  side = (to - from).normalize_or_zero().perpendicular() * vec2(6.5, 3.6)
  (from + to) / 2 + (if side.y > 0 { -side } else { side })
}

// The pointer goes through a label to the map, but the keyboard can press it.
view SiteLabel(camera: Camera, site: Site, price: Int, gain: Int, is_suggested: Bool, on.choose) {
  edge = down_to_label(site)

  <Pin camera={camera} at={site.at + edge}>
    <button class="plain site" aria-label="{site.name}, {dollars(price)}" on.click={on.choose()}>
      <PriceTag price={price}/><span class="name" class.suggested={is_suggested}>{site.name}</span>
    </button>
  </Pin>
  if gain != 0 {
    <Pin camera={camera} at={site.at + edge.rotate(direction(-2.2))}>
      <span class="outcome" class.loss={gain < 0} aria-hidden="true">
        if gain > 0 { "+" } else { "−" }
      </span>
    </Pin>
  }
}

fn down_to_label(site: Site) -> Vec2 { vec2(0, tokens.radius(site) + 0.3) }

// This allows for the longest price and a wide font, so a tag doesn't move as the prices change.
fn label_of(site: Site, camera: Camera) -> Label {
  (x, y) = camera.to_screen(site.at + down_to_label(site))
  width = 46 + 8 * site.name.size
  Label {
    x: x.round().to_int_clamped() - width / 2,
    y: y.round().to_int_clamped(),
    width,
    height: 16,
  }
}

// A tag over each town in sight that's going short, from west to east.
view Shortages(camera: Camera) {
  (sites, unmet) = (session.country.sites, session.market.plan.unmet)
  towns = List
    .filled_by(sites.size, j => Size(j))
    .filter(j => unmet[j] > 0 and camera.shows(sites[j].at, tokens.radius(sites[j])))
    .sorted_by(j => sites[j].at.x)
  room = Room { width: camera.width.to_int_clamped(), height: camera.height.to_int_clamped() }

  // On a small map, a tag that kept off the labels would be too far from its town.
  labels = if is_crowded(camera) { [] } else { sites.map(site => label_of(site, camera)) }
  spots = tags.place(towns.map(j => spot_over(sites[j], camera)), room, labels: labels)

  for i, j in towns key j {
    spot = spots[i] else continue
    <strong
      class="short"
      style.left="{spot.x}px"
      style.top="{spot.y}px"
      style.width="{tags.width}px"
      style.line-height="{tags.height}px"
    >
      "{unmet[j]} unmet"
    </strong>
  }
}

fn spot_over(site: Site, camera: Camera) -> Spot {
  (x, y) = camera.to_screen(site.at - vec2(0, tokens.radius(site) + 1))
  Spot {
    x: x.round().to_int_clamped() - tags.width / 2,
    y: y.round().to_int_clamped() - tags.height,
  }
}

// Each channel is from 0 to 255, as CSS wants it.
pub fn price_color(price: Int) -> Rgb {
  palette.color(palette.level(price)).mix(white, 0.15).to_srgb() * 255
}

// A price, on the color that the map gives it.
pub view PriceTag(price: Int) {
  color = price_color(price)

  <b class="price" style.background-color="rgb({color.r} {color.g} {color.b})">{dollars(price)}</b>
}

view Pin(camera: Camera, at: Vec2, children: view()) {
  (x, y) = camera.to_screen(at)

  <div class="pin" style.left="{x.round()}px" style.top="{y.round()}px">children()</div>
}
