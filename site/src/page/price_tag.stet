// A price, on the color that the map gives it.
import shading { white }
import ../scene/palette
import ./words { dollars }

pub view PriceTag(price: Int, ...b) {
  // Each channel is from 0 to 255, as CSS wants it.
  color = palette.color(palette.level(price)).mix(white, 0.15).to_srgb() * 255

  <b class="price" style.background-color="rgb({color.r} {color.g} {color.b})" ...>
    {dollars(price)}
  </b>
}
