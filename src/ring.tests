// The names around the drawing of a loop. These tests run in Chromium.
import test_tabs { BrowserTab, css }
import server/scenarios
import ./club { change_profile, head_coach, member }
import ./main { play }

with scenarios, test_tabs

// Opens the ladder of a club in which each of these has outplayed the next, and the last the first.
fn ring_of(names: [Text]) -> BrowserTab {
  players = List.filled_by(names.size, at => member("player{at}"))
  for at, player in players {
    change_profile(player, own => { own.name = names[at] })
    _ = player.outplays(players[(at + 1) % players.size])
  }

  head_coach().client.open_tab("/ladder")
}

const labels = ".first-name"

fn expect_labels_to_fit(tab: BrowserTab) {
  for width in [1280, 390] {
    tab.resize(width, 800)
    drawing = tab.bounding_box(css(".explained > svg"))
    for label in tab.bounding_boxes(css(labels)) {
      expect drawing.x <= label.x and label.x + label.width <= drawing.x + drawing.width
      expect drawing.y <= label.y and label.y + label.height <= drawing.y + drawing.height
    }
  }
}

test "no name on the ring is cut by the drawing's edge" {
  set_time_limit(120s)
  play(() => {
    names: List<Text> = ["Ann", "Venkatanarasimha", "Christopher", "Marie-Madeleine"]
    tab = ring_of(names)
    expect tab.texts(css(labels)) == names
    expect_labels_to_fit(tab)
  })
}

test "the widest names fit at every place on a ring, in any script" {
  set_time_limit(120s)
  size = each(3, 5, 6)
  play(() => {
    letters = ["W", "m", "李", "ש", "🎾", "i"]
    expect_labels_to_fit(ring_of(letters[..size].map(letter => letter.repeat(100))))
  })
}
