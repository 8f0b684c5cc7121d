// The coach's list of every agreed result, where one can be set aside or restored.
import fields
import locale
import extra/data_table { FilterOption }
import ../../share/usage { Usage }
import ../../src/review { ListedResult }
import ./layout { Shell }
import ./set_aside_button { SetAsideButton }

// The search only reads a row's fields, so `status` holds the words that its cell shows.
data Row { listed: ListedResult, status: Text }
Row is fields.Fields

fn Row.new(listed: ListedResult) -> Row {
  decided = listed.set_aside.map(it => "Set aside by {it.coach}, {locale.moment_date(it.at)}")
  Row { listed, status: decided else listed.usage.label }
}

view ResultsScreen() at "/results" in Shell {
  live results = await Server.review.results()
  live rows = @results.map(listed => Row(listed))
  live columns = [
    data_table.column("listed.summary", "Result", cell_class: "wrap"),
    data_table.column("listed.played_at", "Played"),
    data_table.column(
      "listed.usage",
      "Status",
      options: Usage.all.map(it => FilterOption { value: it.name, label: it.label }),
      also_shows: ["status"],
    ),
    data_table.column("listed.is_contradicted", "Contradicted", filter: true),
    data_table.actions_column("Set aside or restore", width: 120),
  ]
  live table =
    data_table.table(@rows, row => row.listed.id, @columns, default_sort: "-listed.played_at")

  <title>"Results"</title>
  <header>
    <hgroup>
      <h1>"Results"</h1>
      <p>
        "Every hit that both players agreed on. Only each pair's latest counts. You can set aside one that's part of a contradiction."
      </p>
    </hgroup>
  </header>
  <data_table.DataTable
    table={@table}
    label="Results"
    empty="No two players have agreed on a hit yet."
  >
    view cell(row, field) { <ResultCell row={row} field={field}/> }
  </data_table.DataTable>
}

view ResultCell(row: Row, field: Str) {
  match field {
    "listed.summary" => <span class="summary">{row.listed.summary}</span>
    "listed.played_at" => <time>{locale.moment_date(row.listed.played_at)}</time>
    "listed.usage" => <span class="badge {row.listed.usage.tone}">{row.status}</span>
    "listed.is_contradicted" => {
      if row.listed.is_contradicted { "Yes" } else { "No" }
    }
    else => {
      if row.listed.is_contradicted {
        <SetAsideButton hit_id={row.listed.id} summary={row.listed.summary}/>
      } else if row.listed.usage is :set_aside {
        <button
          class="small"
          aria-label="Restore: {row.listed.summary}"
          on.click={await Server.review.restore(row.listed.id)}
        >
          "Restore"
        </button>
      }
    }
  }
}
