// Where a coach introduces players, and sees what came of it.
import fields
import locale
import extra/data_table { FilterOption }
import widgets/toasts
import ../../share/progress { Progress }
import ../../src/introductions { ListedIntroduction }
import ../../src/outcome { Outcome }
import ../../src/round
import ./by_hand_form { ByHandForm }
import ./layout { Shell }
import ./round_form { RoundForm }

// The search only reads a row's fields, so `outcome` holds the words that its cell shows.
data Row { listed: ListedIntroduction, outcome: Text? }
Row is fields.Fields

fn outcome_text(outcome: Outcome) -> Text {
  match outcome {
    :booked(starts) => "Booked for {locale.moment_date(starts)}"
    :waiting | :reminded => "Waiting for an agreed result"
    :closed => "Closed, as a player has left"
    :called_off => "Called off"
    :agreed(summary) => summary
  }
}

view IntroductionsScreen() at "/introductions" in Shell {
  live proposed = await Server.round.proposed()
  live sent = await Server.introductions.list()
  live rows = @sent.map(listed => Row { listed, outcome: listed.outcome.map(outcome_text) })
  live columns = [
    data_table.column("listed.players", "Players", cell_class: "wrap"),
    data_table.column("listed.coach", "Coach", cell_class: "wrap"),
    data_table.column("listed.at", "Date"),
    data_table.column("listed.progress", "State", options: Progress.all.map(it => FilterOption {
      value: it.name,
      label: it.label,
    })),
    data_table.column("outcome", "Outcome", sortable: false, cell_class: "wrap"),
    data_table.actions_column("Withdraw or remind", width: 120),
  ]
  live table = data_table.table(@rows, row => row.listed.id, @columns, default_sort: "-listed.at")

  <title>"Introductions"</title>
  <header>
    <hgroup>
      <h1>"Introductions"</h1>
      <p>"Recommend a hit to two players. They arrange it themselves, and aren't told why."</p>
    </hgroup>
  </header>
  <div class="columns">
    <RoundForm latest={@proposed}/>
    <ByHandForm
      free={@proposed.pairs.flat_map(pair => [pair.one, pair.other]) + @proposed.left_over}
    />
  </div>
  <section class="stack" id="sent">
    <hgroup>
      <h2>"Sent so far"</h2>
      <p>"Impressions are private, so a hit that its players disagree on goes on waiting."</p>
    </hgroup>
    <data_table.DataTable
      table={@table}
      label="Introductions"
      empty="Nobody has been introduced yet."
    >
      view cell(row, field) { <IntroductionCell row={row} field={field}/> }
    </data_table.DataTable>
  </section>
}

view IntroductionCell(row: Row, field: Str) {
  listed = row.listed

  match field {
    "listed.players" => <span class="summary">{listed.players}</span>
    "listed.coach" => <span class="name">{listed.coach}</span>
    "listed.at" => <time>{locale.moment_date(listed.at)}</time>
    "listed.progress" => <span class="badge {listed.progress.tone}">{listed.progress.label}</span>
    "outcome" => {
      if row.outcome is some(words) { <span class="outcome">{words}</span> }
    }
    else => {
      if listed.progress is :open {
        <button
          class="small"
          aria-label="Withdraw: {listed.players}"
          on.click={await Server.introductions.withdraw(listed.id)}
        >
          "Withdraw"
        </button>
      } else if listed.outcome == :waiting {
        <button
          class="small"
          aria-label="Remind: {listed.players}"
          on.click={
            await Server.introductions.remind(listed.id)
            toasts.show(
              "Done. The reminder goes to whoever still owes their impression.",
              kind: :success,
            )
          }
        >
          "Remind"
        </button>
      } else if listed.outcome == :reminded {
        <span class="reminded muted">"Reminded"</span>
      }
    }
  }
}
