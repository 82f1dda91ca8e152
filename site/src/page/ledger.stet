// Who gains from the student's lines. Today is compared with the same sites and the same weather,
// on the lines that the map began with. A demolished site counts as one that's been cut off.
import fields
import extra/data_table { Table }
import ../land/country { Country }
import ../land/day { Gains }
import ./session
import ./words { dollars, signed_dollars }

data Party { name: Text, role: Text, gain: Int }
Party is fields.Fields

live upkeep = session.country.upkeep() - session.as_it_began.upkeep()

// Those whom the change touches.
fn parties(country: Country, found: Gains) -> List<Party> {
  claim result.sum(party => party.gain) == found.saving

  var all: List<Party> = [Party { name: "The lines", role: "rent", gain: found.lines }]
  for name, gain in found.sites { all.push(Party { name, role: role_of(name, country), gain }) }

  all.filter(party => party.gain != 0)
}

fn role_of(name: Str, country: Country) -> Text {
  site = country.all_sites.first_where(site => site.name == name) else panic("no such site")
  "{site.kind.name}{if country.site_named(name) is none { ", demolished" } else { "" }}"
}

pub view Ledger() {
  <section>
    <h2>"Who gains today"</h2>
    if session.with_ruins == session.as_it_began {
      <p class="empty-note">
        "String some copper, and see whose bills and profits change. Cheap power isn't good news for everyone."
      </p>
    } else {
      <dl>
        <div><dt>"Saved on fuel and blackouts"</dt><dd>{dollars(session.gains.saving)}</dd></div>
        <div><dt>"Upkeep of your copper"</dt><dd>{dollars(@upkeep)}</dd></div>
        <div class="net">
          <dt>"The island as a whole"</dt>
          <dd class.loss={session.gains.saving < @upkeep}>
            {signed_dollars(session.gains.saving - @upkeep)}
          </dd>
        </div>
      </dl>
      <Parties rows={parties(session.country, session.gains)}/>
    }
  </section>
}

view Parties(rows: List<Party>) {
  live columns = [
    data_table.column("name", "Who"),
    data_table.column("gain", "Gain", numeric: true),
  ]
  live table =
    data_table.table(rows, party => party.name, @columns, default_sort: "-gain", is_paged: false)
  live largest = max(rows.map(party => party.gain.abs()).max() else 0, 1)

  <Table
    table={@table}
    label="Gains and losses"
    empty="Nobody's bill or profit changes."
    cards={false}
    class="parties"
  >
    view cell(party, field) {
      if field == "name" {
        "{party.name} " <small>{party.role}</small>
      } else {
        <span
          class="gain"
          class.loss={party.gain < 0}
          style.background-size="{party.gain.abs() * 100 / @largest}% 100%"
        >
          {signed_dollars(party.gain)}
        </span>
      }
    }
  </Table>
}
