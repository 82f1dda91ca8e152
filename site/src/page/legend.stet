// How to read the map.
import ./price_tag { PriceTag }

const sample_prices: List<Int> = [0, 10, 20, 35, 60, 120, 300]

pub view Legend() {
  <section>
    <h2>"Reading the map"</h2>
    <p class="scale">
      for price in sample_prices { <PriceTag price={price}/> }
    </p>
    <p>
      "A price is what one more unit would cost there, for an hour. It's $300 where no more can be had."
    </p>
    <p>
      "Each strand of a line carries 10 units. A ring shows how hard a site is working, and + or − whether it gains from your changes."
    </p>
  </section>
}
