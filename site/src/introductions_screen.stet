// Where a coach introduces players, and sees what came of it.
import locale
import extra/data_table { FilterOption }
import ../../share/progress { Progress }
import ../../src/introductions { ListedIntroduction }
import ../../src/round
import ./by_hand_form { ByHandForm }
import ./layout { Shell }
import ./round_form { RoundForm }

view IntroductionsScreen() at "/introductions" in Shell {
  live proposed = await Server.round.proposed()
  live sent = await Server.introductions.list()
  live columns = [
    data_table.column("players", "Players", cell_class: "wrap"),
    data_table.column("coach", "Coach", cell_class: "wrap"),
    data_table.column("at", "Date"),
    data_table.column("progress", "State", options: Progress.all.map(it => FilterOption {
      value: it.name,
      label: it.label,
    })),
    data_table.actions_column("Withdraw", width: 120),
  ]
  live table = data_table.table(@sent, row => row.id, @columns, default_sort: "-at")

  <title>"Introductions"</title>
  <header>
    <hgroup>
      <h1>"Introductions"</h1>
      <p>"Recommend a hit to two players. They arrange it themselves, and aren't told why."</p>
    </hgroup>
  </header>
  <div class="columns">
    <RoundForm latest={@proposed}/>
    <ByHandForm
      free={@proposed.pairs.flat_map(pair => [pair.one, pair.other]) + @proposed.left_over}
    />
  </div>
  <section class="stack">
    <h2>"Sent so far"</h2>
    <data_table.DataTable
      table={@table}
      label="Introductions"
      empty="Nobody has been introduced yet."
    >
      view cell(row, field) { <IntroductionCell row={row} field={field}/> }
    </data_table.DataTable>
  </section>
}

view IntroductionCell(row: ListedIntroduction, field: Str) {
  match field {
    "players" => <span class="summary">{row.players}</span>
    "coach" => <span class="name">{row.coach}</span>
    "at" => <time>{locale.moment_date(row.at)}</time>
    "progress" => <span class="badge {row.progress.tone}">{row.progress.label}</span>
    else => {
      if row.progress is :open {
        <button
          class="small"
          aria-label="Withdraw: {row.players}"
          on.click={await Server.introductions.withdraw(row.id)}
        >
          "Withdraw"
        </button>
      }
    }
  }
}
