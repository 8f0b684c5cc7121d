import tasks
import test_tabs { css }
import server/scenarios { anonymous, kill, start, wait }
import ./club {
  Member, booked, cards, head_coach, introduce, introducing, listed, member, played, resting_coach,
}
import ./main { play }

with scenarios

// Why the last of these pairs can't be introduced.
fn reason(coach: Member, pairs: [(Member, Member)]) -> Text {
  told = coach.refusal(introducing(pairs))
  Text(told.cut_text("can't be introduced: ").1 else told)
}

test "introductions are listed newest first, and are still there after a restart" {
  play(() => {
    (ann, ben, cy, di, coach) =
      (member("ann"), member("ben"), member("cy"), member("di"), resting_coach())
    zoe = member("zoe", :coach)
    expect listed(coach) == []
    introduce(coach, ann, ben)
    wait(24h)
    zoe.client.send(introducing([(cy, di)]))
    kill()
    start([])
    expect listed(coach) == ["cy with di: Open", "ann with ben: Open"]
    rows = zoe.client.send(Server.introductions.list())
    expect rows.map(it => it.coach) == ["zoe", "Head coach"]
    expect 24h <= rows[0].at - rows[1].at < 24h + 1m
    expect ann.hits().is_empty()
  })
}

test "only two different players who are both free can be introduced" {
  play(() => {
    (ann, ben, cy, di, ed, coach) =
      (member("ann"), member("ben"), member("cy"), member("di"), member("ed"), resting_coach())
    flo = coach.adds("flo")
    expect reason(coach, [(ann, ann)]) == "it takes two different players."
    expect reason(coach, [(ann, ben), (cy, ann)]) == "ann is in another of these pairs."
    expect reason(coach, [(ann, Member { client: anonymous(), id: "nobody" })])
      == "There's no such player."
    expect reason(coach, []) == "Choose at least one pair."

    coach.disables(ed)
    introduce(coach, cy, di)
    for (other, why) in [
      (flo, "flo hasn't joined yet."),
      (ed, "ed has left the club."),
      (copy coach, "Head coach isn't taking invitations just now."),
      (cy, "cy already has an open introduction."),
      (di, "di already has an open introduction."),
    ] {
      expect reason(coach, [(ann, other)]) == why and reason(coach, [(other, ann)]) == why
    }

    expect listed(coach) == ["cy with di: Open"]
  })
}

test "two players can't be introduced until the hit that they've planned begins or lapses" {
  play(() => {
    (ann, ben, coach) = (member("ann"), member("ben"), resting_coach())
    _ = match each(0..3) {
      0 => ann.invites(ben, 168h)
      1 => booked(ben, ann, 168h)
      else => ann.records(ben, 1h)
    }

    wait(168h - 1m)
    expect reason(coach, [(ann, ben)]) == "they already have a hit planned together."
    wait(1m)
    introduce(coach, ann, ben)
  })
}

test "of two coaches who send at once, exactly one succeeds, and the other is told why" {
  play(() => {
    (ann, ben, cy, di, ed) =
      (member("ann"), member("ben"), member("cy"), member("di"), member("ed"))
    coaches = [resting_coach(), member("zoe", :coach)]
    rounds = [introducing([(cy, di), (ann, ben)]), introducing([(ben, ed)])]
    simulate(only: [], () => {
      told = tasks.map_index(2, i => coaches[i].refusal(rounds[i]))
      why = "can't be introduced: ben already has an open introduction."
      if told[0] == "It wasn't refused." {
        expect told[1] == "Nothing was sent. ben and ed {why}"
        expect listed(coaches[0]) == ["ann with ben: Open", "cy with di: Open"]
      } else {
        expect told == ["Nothing was sent. ann and ben {why}", "It wasn't refused."]
        expect listed(coaches[0]) == ["ben with ed: Open"]
      }
    })
  })
}

test "a player can't send an introduction, or see the list" {
  play(() => {
    (ann, ben) = (member("ann"), member("ben"))
    expect ann.client.send(introducing([(ann, ben)])) fails e and e.kind is :forbidden
    expect ann.client.send(Server.introductions.list()) fails e and e.kind is :forbidden
  })
}

// ## Through the page

test "the coach introduces by hand two who wouldn't be proposed" with test_tabs {
  play(() => {
    (ann, ben, cy, di) = (member("ann"), member("ben"), member("cy"), member("di"))
    (coach, _, _) = (resting_coach(), ann.outplays(ben), cy.invites(di))
    tab = coach.client.open_tab("/introductions")
    tab.type("One player", "an")
    tab.click(css("[role=option]", text: "ann"))
    tab.type("The other", "ben")
    tab.click("Introduce")
    expect listed(coach) == ["ann with ben: Open"] and tab.value("One player") == ""

    tab.type("One player", "cy")
    tab.type("The other", "ben")
    tab.click("Introduce")
    expect tab.is_visible("Choose a player who is free.")
    tab.type("The other", "di")
    tab.click("Introduce")
    expect tab.screen().contains("they already have a hit planned together.")
    expect listed(coach) == ["ann with ben: Open"]
  })
}

test "of two players with one name, the one who was picked is introduced" with test_tabs {
  play(() => {
    _ = member("ann")
    kill()
    start(["ADMIN_EMAIL=other@example.com"])
    heads = ["admin", "other"].map(name => head_coach(name))
    (tab, picked) = (heads[0].client.open_tab("/introductions"), each(0, 1))
    tab.type("One player", "ann")
    tab.type("The other", "head")
    for _ in 0..=picked { tab.press("arrowdown") }
    tab.press("enter")
    tab.click("Introduce")
    expect cards([heads[picked], heads[1 - picked]]) == ["ann", ""]
  })
}

test "a rematch reads like any introduction, and only its result ends the loop" with test_tabs {
  play(() => {
    (ann, ben, cy, di, coach) =
      (member("ann"), member("ben"), member("cy"), member("di"), resting_coach())
    _ = (ann.outplays(ben), ben.matches(cy), cy.matches(di), di.matches(ann))
    tab = coach.client.open_tab("/ladder")
    expect tab.count(css("button", text: "Recommend a rematch")) == 4
    tab.click("Recommend a rematch: ann was stronger than ben")
    expect listed(coach) == ["ann with ben: Open"]
    expect ann.client.open_tab("/").texts(css("#recommendation :is(h2, p, button)"))
      == ["Your coach recommends a hit with ben", "Invite", "No thanks"]
    tab.click("Recommend a rematch: ben was even with cy")
    expect tab.screen().contains("ben already has an open introduction.")

    id = played(ann, ben)
    ann.says(id, :even)
    tab.reload()
    expect tab.is_visible("This band contradicts itself")
      and listed(coach) == ["ann with ben: Arranged"]
    ben.says(id, :even)
    tab.reload()
    expect not tab.is_visible("This band contradicts itself")
  })
}

test "the badge for Open is blue, and the one for Arranged is green" with test_tabs {
  play(() => {
    (ann, ben, cy, di, coach) =
      (member("ann"), member("ben"), member("cy"), member("di"), resting_coach())
    coach.client.send(introducing([(ann, ben), (cy, di)]))
    _ = booked(ann, ben)
    tab = coach.client.open_tab("/introductions")
    expect tab.texts(css("td .badge.hue-1")) == ["Open"]
    expect tab.texts(css("td .badge.success")) == ["Arranged"]
  })
}
