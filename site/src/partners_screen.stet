// Where a player finds someone to hit with.
import fields
import extra/data_table
import ../../src/partners { Partner }
import ./invite_dialog { InviteDialog }
import ./layout { NameTag, Shell, times_text }

// The search only reads a row's fields, so these hold the words that the cells show.
data Row { partner: Partner, times: Text, planned: Text?, resting: Text? }
Row is fields.Fields

fn Row.new(partner: Partner) -> Row {
  Row {
    partner,
    times: if partner.times.is_empty() { "No times given" } else { times_text(partner.times) },
    planned: if partner.is_planned { "Hit planned" } else { none },
    resting: if partner.is_available { none } else { "On a break" },
  }
}

view PartnersScreen() at "/partners" in Shell {
  live everyone = await Server.partners.everyone()
  live rows = @everyone.map(partner => Row(partner))
  live columns = [
    data_table.column("partner.name", "Player", also_shows: ["planned", "resting"]),
    data_table.column("times", "Usually plays", sortable: false, cell_class: "wrap"),
    data_table.column("partner.hits_together", "Hits together", searchable: false),
    data_table.actions_column("Invite", width: 120),
  ]
  live table =
    data_table.table(@rows, row => row.partner.id, @columns, default_sort: "partner.name")
  var guest: Partner? = none

  <title>"Partners"</title>
  <header>
    <hgroup>
      <h1>"Partners"</h1>
      <p>"Invite anyone. Every hit that you both agree on helps to find your band."</p>
    </hgroup>
  </header>
  <data_table.DataTable table={@table} label="Players" empty="Nobody else has joined yet.">
    view cell(row, field) {
      <PartnerCell row={row} field={field} on.invite={@guest = row.partner}/>
    }
  </data_table.DataTable>
  if @guest is some(guest) { <InviteDialog guest={guest} on.close={@guest = none}/> }
}

view PartnerCell(row: Row, field: Str, on.invite) {
  match field {
    "partner.name" => {
      <NameTag name={row.partner.name}/>
      if row.planned is some(words) { " " <span class="badge">{words}</span> }
    }
    "times" => <span class="times">{row.times}</span>
    "partner.hits_together" => <span class="together">"{row.partner.hits_together}"</span>
    else => {
      if row.resting is some(words) {
        <small class="muted">{words}</small>
      } else {
        <button class="small" aria-label="Invite {row.partner.name}" on.click={on.invite()}>
          "Invite"
        </button>
      }
    }
  }
}
