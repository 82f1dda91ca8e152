// The market jumps from one answer to the next. The picture follows it smoothly, so that contours
// sweep across the map.
import shading { exp, mix }
import ../rules/market { Market }
import ./palette

// `level` is a site's place on the scale of prices.
pub data SiteMotion { level: F32 }

// `seconds` is real time, which goes on moving things while the day is paused.
pub data Motion { sites: List<SiteMotion> = [], seconds: F32 = 0 }

pub fn Motion.step(edit self, market: Market, seconds: F32) {
  @seconds += seconds
  @sites.truncate(market.demands.size)
  for j in @sites.size..market.demands.size {
    @sites.push(SiteMotion { level: palette.level(market.price(j)) })
  }

  catch_up = 1 - exp(seconds * -2.5)
  for j, edit site in @sites {
    site.level = mix(site.level, palette.level(market.price(j)), catch_up)
  }
}
