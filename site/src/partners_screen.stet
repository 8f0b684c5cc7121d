// Where a player finds someone to hit with.
import extra/data_table
import ../../src/partners { Partner }
import ./invite_dialog { InviteDialog }
import ./layout { NameTag, Shell, Times }

view PartnersScreen() at "/partners" in Shell {
  live everyone = await Server.partners.everyone()
  live columns = [
    data_table.column("name", "Player"),
    data_table.column("usual_times", "Usually plays", cell_class: "wrap", has_data: false),
    data_table.column("hits_together", "Hits together", searchable: false),
    data_table.actions_column("Invite", width: 120),
  ]
  live table = data_table.table(@everyone, partner => partner.id, @columns, default_sort: "name")
  var guest: Partner? = none

  <title>"Partners"</title>
  <header>
    <hgroup>
      <h1>"Partners"</h1>
      <p>"Invite anyone. Every hit that you both agree on helps to find your band."</p>
    </hgroup>
  </header>
  <data_table.DataTable table={@table} label="Players" empty="Nobody else has joined yet.">
    view cell(partner, field) {
      <PartnerCell partner={partner} field={field} on.invite={@guest = partner}/>
    }
  </data_table.DataTable>
  if @guest is some(guest) { <InviteDialog guest={guest} on.close={@guest = none}/> }
}

view PartnerCell(partner: Partner, field: Str, on.invite) {
  match field {
    "name" => {
      <NameTag name={partner.name}/>
      if partner.is_planned { " " <span class="badge">"Hit planned"</span> }
    }
    "usual_times" => <Times times={partner.times}/>
    "hits_together" => <span class="together">"{partner.hits_together}"</span>
    _ if partner.is_available => <button
      class="small"
      aria-label="Invite {partner.name}"
      on.click={on.invite()}
    >
      "Invite"
    </button>
    else => <small class="muted">"On a break"</small>
  }
}
