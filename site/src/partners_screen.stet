// Where a player finds someone to hit with.
import extra/data_table
import ../../src/partners { Partner }
import ./layout { NameTag, Shell }

view PartnersScreen() at "/" in Shell {
  live everyone = await Server.partners.everyone()

  <title>"Partners"</title>
  <h1>"Find a partner"</h1>
  <Directory everyone={@everyone}/>
}

view Directory(everyone: List<Partner>) {
  live columns = [data_table.column("name", "Player")]
  live table = data_table.table(everyone, partner => partner.id, @columns, default_sort: "name")

  <section>
    <header><h2>"Everyone at the club"</h2><data_table.Search table={@table}/></header>
    <data_table.Table table={@table} label="Players" empty="Nobody else has joined yet.">
      view cell(partner, _field) { <NameTag name={partner.name}/> }
    </data_table.Table>
    <data_table.Footer table={@table}/>
  </section>
}
