// The one map that the browser keeps between visits, which is the one that any tab changed last.
import json
import storage
import widgets/toasts
import ../land/country { Country }
import ../land/kept { KeptMap }
import ../land/maps { Start }

const key = "map"

live slot = storage.slot(key, KeptMap.of(Start.island.country()), on.outside_change: look_again())

// What the browser really has. The slot's value won't do, since it takes a map that failed to save.
var stored = Storage.get(:local, key)

fn look_again() { @stored = Storage.get(:local, key) }

// A tab that's asleep doesn't hear what the others keep.
task look_on_waking {
  loop {
    await Window.wait_for(["visibilitychange", "pageshow"])
    look_again()
  }
}

// A tab only takes this up as it opens, so tabs never change each other's maps.
pub fn opening_map() -> Country { @slot.value.country() else Start.island.country() }

task tell_if_unreadable {
  if @slot.is_unreadable or @slot.value.country() is none {
    toasts.show(
      "The kept map couldn't be read, so this is the whole island.",
      kind: :warning,
      duration: 0s,
    )
  }
}

pub fn keep(country: Country) {
  @slot.set(KeptMap.of(country))
  look_again()
}

// Whether the next visit would open on this map.
pub fn is_kept(country: Country) -> Bool {
  text = @stored else return country == Start.island.country()
  json.try_decode<KeptMap>(text) == KeptMap.of(country)
}
