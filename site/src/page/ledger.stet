// Who gains from the student's plan. Today is compared with the same towns and the same weather, on
// the baseline's lines and generators.
import fields
import extra/data_table { Table }
import ../land/country { Country }
import ../land/gains { Gains }
import ../land/likeness { are_alike, have_same_works, start_like }
import ./session
import ./words { dollars, signed_dollars }

data Party { name: Text, role: Text, gain: Int }
Party is fields.Fields

live baseline_name =
  start_like(session.baseline).map(start => "“{start.label}”") else "your own map"

live is_at_baseline = are_alike(session.country, session.baseline)
live has_no_totals = have_same_works(session.country, session.baseline)

// Those whom the change touches. They go by name, so that a tie doesn't show which was built first.
fn parties(country: Country, found: Gains) -> List<Party> {
  claim result.sum(party => party.gain) == found.saving

  var all: List<Party> = [Party { name: "The lines", role: "rent", gain: found.lines }]
  gains = found.sites.values()
  for i, name in found.sites.keys() {
    invariant all.sum(party => party.gain) == found.lines + gains[..i].sum()

    all.push(Party { name, role: role_of(name, country), gain: gains[i] })
  }

  all.filter(party => party.gain != 0).sorted_by(party => party.name[..])
}

fn role_of(name: Str, country: Country) -> Text {
  if country.site_named(name) is some(j) { return country.sites[j].kind.name }
  gone = country.baseline_sites.first_where(site => site.name == name) else panic("no such site")
  "{gone.kind.name}, demolished"
}

pub view Ledger() {
  <section>
    <h2>"Who gains today"</h2>
    <Baseline/>
    if @has_no_totals {
      <p class="empty-note">
        "Change a line or a station, and see whose bills and profits change. Cheap power isn't good news for everyone."
      </p>
    } else {
      <dl>
        <div><dt>"Saved on fuel and blackouts"</dt><dd>{dollars(session.gains.saving)}</dd></div>
        <div><dt>"Upkeep of your copper"</dt><dd>{dollars(session.gains.copper_upkeep)}</dd></div>
        <div>
          <dt>"Upkeep of your stations"</dt><dd>{dollars(session.gains.station_upkeep)}</dd>
        </div>
        <div class="net">
          <dt>"The island as a whole"</dt>
          <dd class.loss={session.gains.net() < 0}>{signed_dollars(session.gains.net())}</dd>
        </div>
      </dl>
      <Parties rows={parties(session.country, session.gains)}/>
    }
  </section>
}

view Baseline() {
  <p class="against">"Judging against {@baseline_name}"</p>
  <div class="row" style.gap="0.4rem">
    <button
      class="small"
      disabled={@is_at_baseline}
      on.click={session.change((edit country) => country.judge_from_here())}
    >
      "Judge from here"
    </button>
    <button
      class="small"
      disabled={@is_at_baseline}
      on.click={session.change((edit country) => country.back_to_baseline())}
    >
      "Back to baseline"
    </button>
  </div>
}

view Parties(rows: List<Party>) {
  live columns = [
    data_table.column("name", "Who"),
    data_table.column("gain", "Gain", numeric: true),
  ]
  live table =
    data_table.table(rows, party => party.name, @columns, default_sort: "-gain", is_paged: false)
  live largest = max(rows.map(party => party.gain.abs()).max() else 0, 1)

  <Table
    table={@table}
    label="Gains and losses"
    empty="Nobody's bill or profit changes."
    cards={false}
    class="parties"
  >
    view cell(party, field) {
      if field == "name" {
        "{party.name} " <small>{party.role}</small>
      } else {
        <span
          class="gain"
          class.loss={party.gain < 0}
          style.background-size="{party.gain.abs() * 100 / @largest}% 100%"
        >
          {signed_dollars(party.gain)}
        </span>
      }
    }
  </Table>
}
