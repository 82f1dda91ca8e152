// Which part of which site's label is under the pointer.
import browser

// The price or the name of the site that's called `site`.
pub data LabelPart { site: Text, is_name: Bool }

// The price or the name that's on top, this many pixels from the map's corner. It goes by what the
// browser has drawn, since that depends on the font, and a name may be hidden.
pub fn part_at(x: F64, y: F64) -> LabelPart? {
  map = document.element(".labels").get_bounding_client_rect()
  (across, down) = (map.x + x, map.y + y)
  label = try document.query_selector_all(".labels .site")
    .last_where(site => has_point(site, across, down))
  LabelPart {
    site: try label.get_attribute("data-site"),
    is_name: label.query_selector_all(".name").any(name => has_point(name, across, down)),
  }
}

fn has_point(element: Element, x: F64, y: F64) -> Bool {
  box = element.get_bounding_client_rect()
  box.left <= x < box.right and box.top <= y < box.bottom
}
