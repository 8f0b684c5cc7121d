// The page's layout on a phone. These tests run in Chromium.
import test_tabs { css }
import server/scenarios
import ../share/play_time { PlayTime }
import ./club { booked, change_profile, introduce, member, played }
import ./main { play }
import ./review

with scenarios, test_tabs

test "a partner's long name doesn't make the home screen wider than a phone" {
  set_time_limit(120s)
  play(() => {
    (ann, bo) = (member("ann"), member("bo"))
    _ = played(ann, bo)
    change_profile(bo, own => {
      own.name = "bartholomew_featherstonehaugh_junior@tennisclub_example_com"
    })

    tab = ann.client.open_tab("/")
    tab.resize(390, 800)
    expect not tab.overflows_horizontally(css("html"))
  })
}

test "every screen fits a phone, with the widest names that are allowed" {
  set_time_limit(120s)
  play(() => {
    (ann, bo, cy, di) = (member("ann", :coach), member("bo"), member("cy"), member("di"))
    (stale, _, _, _) = (bo.outplays(di), ann.matches(bo), bo.matches(cy), cy.matches(di))
    ann.client.send(Server.review.set_aside(stale))
    _ = (ann.outplays(cy), played(ann, bo), booked(ann, cy, 7h))
    for at, player in [ann, bo, cy, di] {
      change_profile(player, own => { own.name = "W".repeat(99) + ["W", "Ŵ", "Ẁ", "Ẃ"][at] })
    }

    tab = ann.client.open_tab("/")
    tab.resize(390, 800)
    var too_wide = List<Text>()
    for address in ["/partners", "/history", "/ladder", "/results", "/people", "/account", "/"] {
      tab.visit(address)
      if tab.overflows_horizontally(css("html, .card")) { too_wide.push(address) }
    }

    for button in ["Invite", "Call off"] {
      tab.click(css("button", text: button))
      if tab.overflows_horizontally(css("dialog[open]")) { too_wide.push(button) }
      tab.press("escape")
    }

    expect too_wide == []
  })
}

test "an empty Coming up takes one line, even on a small phone" {
  set_time_limit(120s)
  play(() => {
    ann = member("ann")
    _ = played(ann, member("bo"))
    tab = ann.client.open_tab("/")
    for width in [1280, 360] {
      tab.resize(width, 800)
      one_line = tab.bounding_box(css(".when")).height
      expect tab.bounding_box(css("#coming-up p")).height < one_line * 1.5
    }
  })
}

test "the card, the Introductions screen and the coach's menu fit, with the widest names" {
  set_time_limit(120s)
  play(() => {
    (ann, bo, cy, di) = (member("ann", :coach), member("bo"), member("cy"), member("di"))
    introduce(ann, cy, bo)
    _ = cy.outplays(bo)
    introduce(ann, di, bo)
    _ = played(di, bo)
    introduce(ann, ann, bo)
    for at, player in [ann, bo, cy, di] {
      change_profile(player, own => {
        own.name = "W".repeat(99) + ["W", "Ŵ", "Ẁ", "Ẃ"][at]
        own.times = PlayTime.all.list()
      })
    }

    tab = ann.client.open_tab("/")
    var too_wide = List<Text>()
    for width in [320, 360, 390, 600, 650, 700, 770, 1000, 1160] {
      tab.resize(width, 800)
      for (address, part) in [("/", css("#recommendation")), ("/introductions", css(".pair"))] {
        tab.visit(address)
        expect tab.is_visible(part)
        boxes = "html, .card, header, header nav, header nav a, table, :has(> table)"
        if tab.overflows_horizontally(css(boxes)) { too_wide.push("{address} at {width}") }
      }
    }

    expect too_wide == []
  })
}
