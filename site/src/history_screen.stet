// All of a player's hits, and what came of each.
import locale
import extra/data_table
import ../../src/hits { ShownHit }
import ./hit_cards { Outcome }
import ./layout { NameTag, Shell }

view HistoryScreen() at "/history" in Shell {
  live mine = await Server.hits.mine()
  live columns = [
    data_table.column("partner", "Partner"),
    data_table.column("plan.starts", "When"),
    data_table.column("i_said", "You found them"),
    data_table.column("they_said", "They found you"),
    data_table.column("outcome", "Outcome", has_data: false),
  ]
  live table = data_table.table(@mine, hit => hit.id, @columns, default_sort: "-plan.starts")

  <title>"History"</title>
  <header>
    <hgroup>
      <h1>"History"</h1>
      <p>"A hit counts when you both agree on it, until the two of you agree on a later one."</p>
    </hgroup>
  </header>
  <data_table.DataTable table={@table} label="Your hits" empty="You haven't had any hits yet.">
    view cell(hit, field) { <HitCell hit={hit} field={field}/> }
  </data_table.DataTable>
}

view HitCell(hit: ShownHit, field: Str) {
  match field {
    "partner" => <NameTag name={hit.partner}/>
    "plan.starts" => <time>{locale.date_time(hit.plan.starts)}</time>
    "i_said" => <span class="mine">{hit.i_said?.label else "–"}</span>
    "they_said" => <span class="theirs">{hit.they_said?.label else "–"}</span>
    else => <Outcome hit={hit}/>
  }
}
