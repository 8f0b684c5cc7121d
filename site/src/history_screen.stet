// All of a player's hits, and what came of each.
import fields
import locale
import extra/data_table
import ../../src/hits { ShownHit }
import ./hit_cards { HitBadge, badge_text }
import ./layout { NameTag, Shell }

// The search only reads a row's fields, so these hold the words that the cells show.
data Row { hit: ShownHit, mine: Text, theirs: Text, badge: Text }
Row is fields.Fields

fn Row.new(hit: ShownHit) -> Row {
  Row {
    hit,
    mine: hit.i_said?.label else "–",
    theirs: hit.they_said?.label else "–",
    badge: badge_text(hit),
  }
}

view HistoryScreen() at "/history" in Shell {
  live mine = await Server.hits.mine()
  live rows = @mine.map(hit => Row(hit))
  live columns = [
    data_table.column("hit.partner", "Partner"),
    data_table.column("hit.plan.starts", "When"),
    data_table.column("hit.i_said", "You found them", also_shows: ["mine"]),
    data_table.column("hit.they_said", "They found you", also_shows: ["theirs"]),
    data_table.column("badge", "Outcome", sortable: false),
  ]
  live table =
    data_table.table(@rows, row => row.hit.id, @columns, default_sort: "-hit.plan.starts")

  <title>"History"</title>
  <header>
    <hgroup>
      <h1>"History"</h1>
      <p>"A hit counts when you both agree on it, until the two of you agree on a later one."</p>
    </hgroup>
  </header>
  <data_table.DataTable table={@table} label="Your hits" empty="You haven't had any hits yet.">
    view cell(row, field) { <HitCell row={row} field={field}/> }
  </data_table.DataTable>
}

view HitCell(row: Row, field: Str) {
  match field {
    "hit.partner" => <NameTag name={row.hit.partner}/>
    "hit.plan.starts" => <time>{locale.date_time(row.hit.plan.starts)}</time>
    "hit.i_said" => <span class="mine">{row.mine}</span>
    "hit.they_said" => <span class="theirs">{row.theirs}</span>
    else => <HitBadge hit={row.hit}/>
  }
}
