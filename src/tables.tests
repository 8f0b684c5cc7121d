// Searching the page's tables.
import test_tabs { BrowserTab, css }
import server/scenarios { wait }
import ./club { change_profile, head_coach, member, played }
import ./main { play }
import ./review

with scenarios, test_tabs

fn search(tab: BrowserTab, words: Str) {
  tab.type(css("input[type=search]"), words)
  wait(1s)
}

test "a player finds who plays on Sundays, and which hits were about even" {
  play(() => {
    (ann, bo, cy) = (member("ann"), member("bo"), member("cy"))
    _ = (ann.matches(bo), ann.outplays(cy))
    change_profile(bo, own => { own.times = [:sundays] })
    (address, words) = each(("/partners", "Sundays"), ("/history", "About even"))
    tab = ann.client.open_tab(address)
    search(tab, words)
    expect tab.texts(css("td .name")) == ["bo"]
  })
}

// The search leaves out counts, times of day and buttons.
const worded = "td .name, td small, td .times, td .mine, td .theirs, td .summary, td .badge"

test "every table finds a row by any of the words in it" {
  play(() => {
    (ann, bo, cy, di, coach) =
      (member("ann"), member("bo"), member("cy"), member("di"), head_coach())
    (_, stale, _, _) = (bo.outplays(ann), ann.outplays(cy), ann.matches(bo), bo.matches(cy))
    coach.client.send(Server.review.set_aside(stale))
    (disputed, _, _, _) = (played(ann, bo), played(ann, cy), ann.invites(bo, 7h), ann.invites(di))
    for player in [ann, bo] { player.says(disputed, :weaker) }
    change_profile(cy, own => {
      own.times = [:weekday_evenings, :sundays]
      own.is_available = false
    })

    coach.disables(di)
    _ = coach.adds("ed")

    address = each("/partners", "/history", "/results", "/people")
    tab = (if address is "/results" | "/people" { coach } else { ann }).client.open_tab(address)
    shown = tab.texts(css(worded)).filter(words => not words.is_empty())
    expect shown.size >= 6
    for words in shown {
      search(tab, words)
      expect tab.texts(css(worded)).filter(it => it == words) == shown.filter(it => it == words)
    }
  })
}
