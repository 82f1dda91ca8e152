// The words that lie over the map: the sites' labels, the tags and the quote.
import shading { vec2 }
import ../scene/camera { Camera }
import ./label_sizes { is_crowded, labels_to_avoid }
import ./labels { SiteLabel }
import ./outcome_tags
import ./quote { Quote }
import ./selection
import ./session
import ./tags { FullTags, OutcomeTag, UnmetTags }
import ./tools

// With less than this, as on a phone, a full line's tag would run under the prices at its ends.
const least_pixels_per_mile_for_full_tags = 3.0

// What comes later is drawn on top.
pub view Overlay(camera: Camera) {
  // Panning doesn't change these, so it can't make a tag hop about, and costs no search.
  live unpanned = camera.unpanned()
  live labels = labels_to_avoid(session.country.sites, @unpanned)
  live outcome_places =
    session.country.sites.map(site => outcome_tags.place(site, @unpanned, @labels))

  <div
    class="labels"
    class.crowded={is_crowded(camera)}
    class.tiny={camera.pixels_per_mile() < least_pixels_per_mile_for_full_tags}
  >
    <FullTags camera={camera} unpanned={@unpanned} labels={@labels}/>
    for j, site in session.country.sites key site.name {
      <SiteLabel
        camera={camera}
        site={site}
        price={session.market.price(j)}
        is_suggested={tools.is_suggested(j)}
        on.choose={selection.select(:site(j))}
      />
      <OutcomeTag camera={camera} at={@outcome_places[j]} gain={session.gains.of_site(site.name)}/>
    }
    <UnmetTags camera={camera}/>
    if tools.draft is some(draft) and tools.quote is some(quote) {
      <Quote camera={camera} at={draft.ends(session.country).1 - vec2(0, 5)} words={quote}/>
    }
  </div>
}
