// A site's label on the map, which has its price and its name.
import ../land/sites { Site }
import ../scene/camera { Camera }
import ./label_sizes { down_to_label }
import ./pin { Pin }
import ./price_tag { PriceTag }
import ./words { dollars }

// The pointer goes through a label to the map, which asks `part_at`. The keyboard can press it.
pub view SiteLabel(camera: Camera, site: Site, price: Int, is_suggested: Bool, on.choose) {
  <Pin camera={camera} at={site.at + down_to_label(site)}>
    <button
      class="plain site"
      aria-label="{site.name}, {dollars(price)}"
      data-site={site.name}
      on.click={on.choose()}
    >
      <PriceTag price={price}/><span class="name" class.suggested={is_suggested}>{site.name}</span>
    </button>
  </Pin>
}
