// Searching the page's tables.
import test_tabs { BrowserTab, css }
import server/scenarios { wait }
import ./club { member }
import ./main { play }
import ./profile { change_profile }

with scenarios, test_tabs

fn search(tab: BrowserTab, words: Str) {
  tab.type(css("input[type=search]"), words)
  wait(1s)
}

test "a player finds who plays on Sundays, and which hits were about even" {
  play(() => {
    (ann, bo, cy) = (member("ann"), member("bo"), member("cy"))
    _ = (ann.matches(bo), ann.outplays(cy))
    change_profile(bo, own => { own.times = [:sundays] })
    (address, words) = each(("/partners", "Sundays"), ("/history", "About even"))
    tab = ann.client.open_tab(address)
    search(tab, words)
    expect tab.texts(css("td .name")) == ["bo"]
  })
}
