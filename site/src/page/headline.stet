// The bar above the map. It stays on the screen as the page scrolls, so a shortage shows wherever
// the map is panned.
import ./projector { MapOnlyButton }
import ./session
import ./words

pub view Headline() {
  <header>
    <p class="headline">{words.headline(session.country, session.market)}</p>
    <Supply/>
    <MapOnlyButton/>
  </header>
}

pub view Supply() {
  <p class="supply" class.short={session.market.has_shortage()}>{words.supply(session.market)}</p>
}
