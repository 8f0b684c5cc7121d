// The coach's list of every agreed result, where one can be set aside or restored.
import locale
import extra/data_table { FilterOption }
import ../../share/usage { Usage }
import ../../src/review { ListedResult }
import ./layout { Shell }
import ./set_aside_button { SetAsideButton }

view ResultsScreen() at "/results" in Shell {
  live results = await Server.review.results()
  live columns = [
    data_table.column("summary", "Result", cell_class: "wrap"),
    data_table.column("played_at", "Played"),
    data_table.column("usage", "Status", options: Usage.all.map(it => FilterOption {
      value: it.name,
      label: it.label,
    })),
    data_table.actions_column("Set aside or restore", width: 120),
  ]
  live table = data_table.table(@results, row => row.id, @columns, default_sort: "-played_at")

  <title>"Results"</title>
  <header>
    <hgroup>
      <h1>"Results"</h1>
      <p>
        "Every hit that both players agreed on. Only each pair's latest counts. You can set aside one that's part of a contradiction."
      </p>
    </hgroup>
  </header>
  <data_table.DataTable
    table={@table}
    label="Results"
    empty="No two players have agreed on a hit yet."
  >
    view cell(row, field) { <ResultCell row={row} field={field}/> }
  </data_table.DataTable>
}

view ResultCell(row: ListedResult, field: Str) {
  match field {
    "summary" => <span class="summary">{row.summary}</span>
    "played_at" => <time>{locale.moment_date(row.played_at)}</time>
    "usage" => {
      <span class="badge {row.usage.tone}">
        if row.set_aside is some(decision) {
          "Set aside by {decision.coach}, {locale.moment_date(decision.at)}"
        } else {
          "{row.usage.label}"
        }
      </span>
    }
    else => {
      if row.is_contradicted {
        <SetAsideButton hit_id={row.id} summary={row.summary}/>
      } else if row.usage is :set_aside {
        <button
          class="small"
          aria-label="Restore: {row.summary}"
          on.click={await Server.review.restore(row.id)}
        >
          "Restore"
        </button>
      }
    }
  }
}
