// Lets a test speak of sites and lines by name, as a student does.
import ./country { Country }
import ./sites { Setting }

pub fn site(country: Country, name: Str) -> Size {
  country.site_named(name) else panic("no such site")
}

pub fn line(country: Country, from: Str, to: Str) -> Size {
  country.wire_between(site(country, from), site(country, to)) else panic("no such line")
}

pub fn string(edit country: Country, from: Str, to: Str) {
  country.string(site(country, from), site(country, to))
}

pub fn cut(edit country: Country, from: Str, to: Str) { country.cut(line(country, from, to)) }

pub fn demolish(edit country: Country, name: Str) { country.demolish(site(country, name)) }

pub fn adjust(edit country: Country, name: Str, setting: Setting) {
  country.adjust(site(country, name), setting)
}
