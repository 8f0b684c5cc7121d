// Whatever happens in the club while the coach has the round open, their choices hold.
import test_tabs { BrowserTab, css }
import server/scenarios { start, wait }
import ./club { cards, change_profile, listed, member, resting_coach }
import ./introductions
import ./main { play }

with scenarios, test_tabs

type Who = ann | ben | cy | di
type Initial = a | b | c | d
type Row = first | last

// The coach may click a pair, then the club changes, and then they may ask for the new round.
data Step {
  clicked: Row?,
  initials: [Initial; 4],
  resting: Who?,
  restarts: Bool,
  shows_new_round: Bool,
}

// Every name ends in its player's first one, so this gives those in words like "b ann with cy".
fn players_in(words: Str) -> List<Who> { Who.all.filter(who => words.contains(who.name)) }

// The label of each pair's checkbox.
fn labels(tab: BrowserTab) -> List<Text> {
  tab.texts(css("#round .pair")).map(words => words.replace(" 0", ""))
}

fn show_new_round(tab: BrowserTab) {
  if tab.is_visible("Show the new round") { tab.click("Show the new round") }
}

test "a pair stays unticked when a new name puts the other player first" {
  play(() => {
    (ann, ben, cy, di, coach) =
      (member("ann"), member("ben"), member("cy"), member("di"), resting_coach())
    tab = coach.client.open_tab("/introductions")
    tab.click("ann with ben")
    change_profile(ann, own => { own.name = "Beth Ann" })
    wait(5s)
    tab.click("Show the new round")
    expect not tab.is_checked("ben with Beth Ann")
    tab.click("Send 1 introduction")
    expect cards([ann, ben, cy, di]) == ["", "", "di", "cy"]

    tab.click("ben with Beth Ann")
    tab.click("Send 1 introduction")
    expect listed(coach) == ["ben with Beth Ann: Open", "cy with di: Open"]
  })
}

test "a pair is ticked, and is sent, exactly when the coach hasn't left it unticked" (
  steps: [Step; 12],
) {
  set_time_limit(5m)
  play(() => {
    (players, coach) = (Who.all.map(who => member(who.name)), resting_coach())
    tab = coach.client.open_tab("/introductions")
    var unticked = Set<List<Who>>()
    for step in steps {
      if step.clicked is some(row) {
        shown = labels(tab)
        label = shown[if row is :first { 0 } else { shown.size - 1 }]
        tab.click(label)
        if not unticked.swap_remove(players_in(label)) { unticked.add(players_in(label)) }
      }

      for who in Who.all {
        change_profile(players[Int(who)], own => {
          own.name = "{step.initials[Int(who)].name} {who.name}"
          own.is_available = step.resting != who
        })
      }

      if step.restarts { start([]) }
      wait(10s)
      if step.shows_new_round { show_new_round(tab) }
      for label in labels(tab) {
        expect tab.is_checked(label) != unticked.has(players_in(label))
      }
    }

    show_new_round(tab)
    due = labels(tab).filter(label => not unticked.has(players_in(label)))
    if not due.is_empty() {
      tab.click("Send {due.size.with_noun("introduction", "introductions")}")
    }

    expect coach.client.send(Server.introductions.list()).map(it => it.players).reversed() == due
  })
}
