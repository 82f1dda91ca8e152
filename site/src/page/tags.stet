// Draws the map's three kinds of tag. full_tags.stet, outcome_tags.stet and unmet_tags.stet find
// their places.
import shading { Vec2 }
import ../scene/camera { Camera }
import ../scene/tokens
import ./full_tags
import ./label_sizes { labels_to_avoid }
import ./pin { Pin }
import ./rects { Rect }
import ./session
import ./unmet_tags

// A tag by each line that splits the price. `labels` are where `unpanned` would show them.
pub view FullTags(camera: Camera, unpanned: Camera, labels: List<Rect>) {
  live full = session.market.bottlenecks().map(k => session.country.wires[k])
  live spots = full_tags.place(session.country, @full, unpanned, labels)

  for i, wire in @full key (wire.from, wire.to) {
    (x, y) = @spots[i].middle()
    <Pin camera={camera} at={unpanned.to_map(x, y)}>
      <span class="full">"Full · {wire.limit()}"</span>
    </Pin>
  }
}

// Whether a site gains or loses from the student's changes.
pub view OutcomeTag(camera: Camera, at: Vec2, gain: Int) {
  if gain != 0 {
    <Pin camera={camera} at={at}>
      <span class="outcome" class.loss={gain < 0} aria-hidden="true">
        if gain > 0 { "+" } else { "−" }
      </span>
    </Pin>
  }
}

// A tag over each town in sight that's going short, from west to east.
pub view UnmetTags(camera: Camera) {
  (sites, unmet) = (session.country.sites, session.market.plan.unmet)
  towns = List
    .filled_by(sites.size, j => Size(j))
    .filter(j => unmet[j] > 0 and camera.shows(sites[j].at, tokens.radius(sites[j])))
    .sorted_by(j => sites[j].at.x)
  map = Rect {
    x: 0,
    y: 0,
    width: camera.width.to_int_clamped(),
    height: camera.height.to_int_clamped(),
  }

  labels = labels_to_avoid(sites, camera)
  spots =
    unmet_tags.place(towns.map(j => unmet_tags.spot_over(sites[j], camera)), map, labels: labels)

  for i, j in towns key j {
    spot = spots[i] else continue
    <strong
      class="short"
      style.left="{spot.x}px"
      style.top="{spot.y}px"
      style.width="{spot.width}px"
      style.line-height="{spot.height}px"
    >
      "{unmet[j]} unmet"
    </strong>
  }
}
