import test_tabs { css }
import server/scenarios
import ./club { head_coach, member, played }
import ./main { play }

with scenarios, test_tabs

test "a new club has an empty ladder, which only a coach can open" {
  play(() => {
    (ann, tab) = (member("ann"), head_coach().client.open_tab("/"))
    tab.click("Ladder")
    expect tab.is_visible("The ladder begins when two players agree on how a hit went.")
    expect not ann.client.open_tab("/").is_visible("Ladder")
    expect ann.client.send(Server.ladder.standings()) fails e and e.kind is :forbidden
  })
}

test "the coach sees the bands in order, with those who can't be compared set apart" {
  play(() => {
    (ann, bo, cy, di) = (member("ann"), member("bo"), member("cy"), member("di"))
    (ed, flo, gus, hal) = (member("ed"), member("flo"), member("gus"), member("hal"))
    _ = (flo.matches(gus), bo.outplays(ann), cy.matches(bo), di.outplays(cy), ed.outplays(ann))
    disputed = played(hal, di)
    hal.says(disputed, :even)
    di.says(disputed, :weaker)

    tab = head_coach().client.open_tab("/ladder")
    expect tab.texts(css(".stats dd")) == ["5", "0", "5", "2"]
    expect tab.texts(css("section h2")) == ["Strongest first", "A separate group", "Not placed yet"]
    expect tab.texts(css(".rails")) == ["1", "2", "3", "1"]
    expect tab.texts(css(".band h3 .name")) == ["di", "ed", "bo's band", "ann", "flo's band"]
    expect tab.texts(css(".rung-2 .names .name")) == ["bo", "cy"]
    expect tab.texts(css(".rung-2 p")) == ["Weaker than di", "Stronger than ann"]
    expect tab.texts(css(".rung-3 p")) == ["Weaker than bo's band and ed"]
    expect tab.texts(css(".band .badge")) == ["Could be rung 1 to 2"]
    expect tab.texts(css("#unplaced .name")) == ["Head coach", "hal"]
  })
}

test "bands in a loop are flagged and not ranked, until a new result ends it" {
  play(() => {
    (ann, bo, cy, di, ed) = (member("ann"), member("bo"), member("cy"), member("di"), member("ed"))
    _ = (ed.outplays(bo), bo.matches(cy), cy.outplays(di), di.outplays(bo), di.outplays(ann))
    tab = head_coach().client.open_tab("/ladder")
    expect tab.is_visible("These 2 bands form a loop")
    expect tab.texts(css(".stats dd"))[..3] == ["2", "2", "5"]
    expect tab.texts(css(".loop .band h3 .name")) == ["bo's band", "di"]
    expect tab.texts(css(".rung h3 .name")) == ["ed", "ann"]

    _ = bo.outplays(di)
    tab.reload()
    expect tab.count(css(".loop")) == 0
    expect tab.texts(css(".rung h3 .name")) == ["ed", "bo's band", "di", "ann"]
  })
}

test "a loop at the foot of the ladder isn't offered as a rung that a band could be on" {
  play(() => {
    (ann, bo, cy, di, ed, flo) =
      (member("ann"), member("bo"), member("cy"), member("di"), member("ed"), member("flo"))
    _ = (ann.outplays(bo), ann.outplays(cy), bo.outplays(di))
    _ = (di.matches(ed), ed.matches(flo), di.outplays(flo))
    tab = head_coach().client.open_tab("/ladder")
    expect tab.texts(css(".rung-2 h3 .name")) == ["bo", "cy"]
    expect tab.count(css(".rung")) == 2 and tab.count(css(".band .badge")) == 0
  })
}

test "someone who has left is marked in their band, and isn't waiting to be placed" {
  play(() => {
    (ann, bo, cy, coach) = (member("ann"), member("bo"), member("cy"), head_coach())
    _ = ann.matches(bo)
    for leaver in [bo, cy] { coach.disables(leaver) }
    tab = coach.client.open_tab("/ladder")
    expect tab.texts(css(".band .names .name")) == ["ann", "bo (left)"]
    expect tab.texts(css("#unplaced .name")) == ["Head coach"]
  })
}
