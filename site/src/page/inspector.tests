import shading { vec2 }
import test_tabs { css, open_tab }
import ../land/by_name
import ../land/maps { Start }
import ./steps {
  click_at, demolish, drag, earnings, hold_line, label, open_card, open_page, place_of, takings,
}

with test_tabs

test "a town's card says where its next unit would come from" {
  tab = open_page()
  click_at(tab, place_of("Kingsmouth"))
  expect tab.texts(css(".doing")) == ["It wants 52 units, and lacks none."]
  expect tab.has_text(css(".why"), "would come from Saltmarsh, for $60.")
  click_at(tab, vec2(70, 88))
  expect tab.count(css(".inspector")) == 0
}

test "a full line's card says what it earns, and adds and takes off strands" {
  tab = open_page()
  click_at(tab, vec2(82, 45.5))
  expect tab.texts(css(".doing")) == ["It carries 30 of 30 units toward East Gap."]
  expect tab.texts(css(".why"))
    == ["It's full. It buys at $0 and sells at $60, and so earns $1,800 an hour."]
  tab.click("Add a strand")
  expect tab.texts(css(".doing")) == ["It carries 40 of 40 units toward East Gap."]
  for _ in 0..4 { tab.click("Take one off") }
  expect tab.count(css(".inspector")) == 0
}

test "a line's card stays on its line when the lines and the sites are renumbered" {
  tab = open_page()
  click_at(tab, vec2(82, 45.5))
  tab.click("Cut")
  click_at(tab, place_of("Loch Dam"))
  expect tab.texts(css(".inspector h2")) == ["West Gap – East Gap"]
  tab.click("Add a strand")
  expect tab.texts(css(".doing")) == ["It carries 40 of 40 units toward East Gap."]
}

test "a slider changes the price, and a whole slide is one step to undo" {
  tab = open_page()
  click_at(tab, place_of("Saltmarsh"))
  tab.type("Cost of a unit", "70")
  tab.type("Cost of a unit", "90")
  expect label(tab, "Kingsmouth") == "$90 Kingsmouth"
  tab.type("Capacity", "0")
  expect tab.has_text(css(".why"), "one more would go unmet")
  tab.click("Undo")
  expect label(tab, "Kingsmouth") == "$90 Kingsmouth"
  tab.click("Undo")
  expect label(tab, "Kingsmouth") == "$60 Kingsmouth" and tab.is_disabled("Undo")
}

test "the same slider at another site is another step to undo" {
  tab = open_page()
  click_at(tab, place_of("Saltmarsh"))
  tab.type("Cost of a unit", "70")
  click_at(tab, place_of("Blackpit"))
  tab.type("Cost of a unit", "40")
  tab.click("Undo")
  expect tab.value("Cost of a unit") == "35" and label(tab, "Kingsmouth") == "$70 Kingsmouth"
}

test "a slide that follows an undo or another change is a step of its own" {
  tab = open_page()
  click_at(tab, place_of("Saltmarsh"))
  tab.type("Cost of a unit", "70")
  tab.click("Undo")
  tab.type("Cost of a unit", "80")
  expect tab.is_enabled("Undo") and tab.is_disabled("Redo")

  drag(tab, place_of("Tarn"), place_of("Southsea"))
  tab.type("Cost of a unit", "90")
  tab.click("Undo")
  expect tab.value("Cost of a unit") == "80" and tab.is_visible("Full · 10")
}

test "a line can be strung from the keyboard" {
  tab = open_page()
  tab.press_in("Tarn, $0", "enter")
  tab.type("Other end", "Southsea")
  tab.press_in("String", "enter")
  expect tab.is_visible("Full · 10")
  tab.press_in("Demolish", "enter")
  expect label(tab, "Tarn") is none and tab.count(css(".inspector")) == 0
}

test "the card goes when its site is undone, and stays on its site when another is demolished" {
  tab = open_page()
  tab.click("Gas station")
  click_at(tab, vec2(26, 82))
  expect tab.has_text(css(".inspector h2"), "Fox Hill")
  tab.click("Undo")
  expect tab.count(css(".inspector")) == 0

  tab.press_in("Holm Diesel, $60", "enter")
  tab.click("Cut")
  click_at(tab, place_of("Loch Dam"))
  expect tab.texts(css(".doing")) == ["It's making 0 of the 5 units that it could."]
  expect tab.browser_messages().all(message => not message.contains("panic"))
}

test "a line that two big towns cover can still be opened and cut" {
  tab = open_page()
  tab.click("Bare land")
  for at in [vec2(40, 50), vec2(49.2, 50)] {
    tab.click("Town")
    click_at(tab, at)
    tab.type("Peak demand", "80")
  }

  // A click on the very middle of the line gets one of the towns.
  drag(tab, vec2(40, 50), vec2(49.2, 50))
  click_at(tab, vec2(44.5, 50))
  expect tab.texts(css(".inspector h2")) == ["$300 Ashby Town"]
  tab.click("Line to Birkdale")
  tab.click("Take one off")
  expect tab.count(css(".inspector")) == 0 and tab.count(css("dd")) == 0
}

test "every line of every map can be opened from the keyboard, at both its ends and nowhere else" {
  set_time_limit(2m)
  start = each(Start.all)
  (tab, country) = (open_tab("/"), start.country())
  tab.press_in(start.label, "enter")
  for j, site in country.sites {
    own = country.wires.filter(wire => wire.from == j or wire.to == j)
    for wire in own {
      (from, to) = (country.sites[wire.from].name, country.sites[wire.to].name)
      tab.press_in(css(".site[aria-label^='{site.name},']"), "enter")
      expect tab.count(css(".inspector .lines button")) == own.size
      tab.press_in("Line to {if wire.from == j { to } else { from }}", "enter")
      expect tab.texts(css(".inspector h2")) == ["{from} – {to}"]
    }
  }

  expect tab.count(css(".site")) == country.sites.size
}

test "a line that's chosen on a card is quoted as a dragged one is" {
  tab = open_page()
  for (from, to) in [
    ("Tarn", "Southsea"), ("Loch Dam", "Crow Cross"), ("Little Holm", "Sunfield"),
  ] {
    hold_line(tab, place_of(from), place_of(to))
    dragged = tab.texts(css(".quote"))
    tab.press("escape")
    tab.pointer_up()

    tab.press_in(css(".site", showing: from), "enter")
    tab.type("Other end", to)
    expect dragged.size == 1 and tab.texts(css(".inspector .worth")) == dragged
    tab.press_in("String", "enter")
  }
}

test "a card's quote stays with its two sites as they're renumbered, and goes with either" {
  tab = open_page()
  tab.press_in("Southsea, $60", "enter")
  tab.type("Other end", "Sunfield")
  tab.click("Cut")
  click_at(tab, place_of("Loch Dam"))
  expect tab.has_text(css(".worth"), "today, for $2,062")
  click_at(tab, place_of("Sunfield"))
  expect tab.count(css(".worth")) == 0
  for _ in 0..2 { tab.click("Undo") }
  expect tab.has_text(css(".worth"), "today, for $2,062")
  tab.click("Two towns")
  expect tab.count(css(".inspector")) == 0 and tab.browser_messages().is_empty()
}

test "a generator's card says whether its profit covers its upkeep, and no other card does" {
  tab = open_tab("/")
  open_card(tab, "Saltmarsh")
  expect earnings(tab) == ["$32,400", "$13,500", "It pays its way by $18,900."]
  expect tab.count(css(".paying.loss")) == 0
  tab.type("Capacity", "60")
  expect earnings(tab) == ["$0", "$18,000", "It falls short by $18,000."]
  expect tab.count(css(".paying.loss")) == 1
  for name in ["Kingsmouth", "West Gap"] {
    open_card(tab, name)
    expect earnings(tab).is_empty()
  }
}

test "each generator's profit is its own, in the clock's wind, after the sites are renumbered" {
  set_time_limit(2m)
  tab = open_tab("/")
  demolish(tab, "Skua Moor")
  tab.click("Gale")
  var country = Start.island.country()
  by_name.demolish(edit country, "Skua Moor")
  profits = takings(country, 0, :gale).sites
  for j, site in country.sites {
    if not site.kind.is_generator() { continue }
    open_card(tab, site.name)
    expect earnings(tab)[0] == dollars(profits[j])
  }
}
