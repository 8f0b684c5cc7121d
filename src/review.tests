import tasks
import test_tabs { css }
import server/scenarios { kill, start, wait }
import ./club { Member, head_coach, member }
import ./ladder
import ./main { play }
import ./partners

with scenarios

// Ann outplayed Cy, in the hit `stale`. Since then, each of them has been even with Bo.
type Triangle { ann: Member, bo: Member, cy: Member, stale: Text, ann_and_bo: Text }

fn triangle() -> Triangle {
  (ann, bo, cy) = (member("ann"), member("bo"), member("cy"))
  (stale, ann_and_bo, _) = (ann.outplays(cy), ann.matches(bo), bo.matches(cy))
  Triangle { ann, bo, cy, stale, ann_and_bo }
}

fn loops_and_results(coach: Member) -> (Int, Int) {
  club = coach.client.send(Server.ladder.standings())
  (club.loops.size, club.result_count)
}

test "setting a result aside ends its loop, and restoring it brings that back" {
  play(() => {
    (club, coach) = (triangle(), head_coach())
    coach.client.send(Server.review.set_aside(club.stale))
    kill()
    start([])
    expect loops_and_results(coach) == (0, 2)
    expect coach.client.send(Server.review.set_aside(club.stale)) fails e
      and e.message == "That result has already been set aside."

    coach.client.send(Server.review.restore(club.stale))
    expect loops_and_results(coach) == (1, 3)
    expect coach.client.send(Server.review.restore(club.stale)) fails e
      and e.message == "That result isn't set aside."
  })
}

test "an even result that's set aside no longer holds a player in a band" {
  play(() => {
    club = triangle()
    head_coach().client.send(Server.review.set_aside(club.ann_and_bo))
    expect club.ann.client.send(Server.partners.my_band()).mates.is_empty()
  })
}

test "a player can't set a result aside or restore one" {
  play(() => {
    club = triangle()
    expect club.cy.client.send(Server.review.set_aside(club.stale)) fails e and e.kind is :forbidden
    head_coach().client.send(Server.review.set_aside(club.stale))
    expect club.ann.client.send(Server.review.restore(club.stale)) fails e and e.kind is :forbidden
  })
}

test "a result that contradicts nothing, or has been replaced, can't be set aside" {
  play(() => {
    (club, coach) = (triangle(), head_coach())
    (harmless, _) = (club.bo.matches(member("di")), club.ann.outplays(club.cy))
    for id in [harmless, club.stale] {
      expect coach.client.send(Server.review.set_aside(id)) fails e
        and e.message.contains("so it stays")
    }
  })
}

test "a pair whose result is set aside has none until they agree on a new one" {
  play(() => {
    (club, coach) = (triangle(), head_coach())
    coach.client.send(Server.review.set_aside(club.cy.outplays(club.ann)))
    expect loops_and_results(coach) == (0, 2)
    _ = club.ann.matches(club.cy)
    expect loops_and_results(coach) == (0, 3)
  })
}

test "two coaches who mend one loop at once set only one result aside" {
  play(() => {
    club = triangle()
    coaches = [head_coach(), member("zoe", :coach)]
    choices = [club.stale, club.ann_and_bo]
    simulate(only: [], () => {
      _ = tasks.map_index(2, i => coaches[i].client.post_call(Server.review.set_aside(choices[i])))
      expect loops_and_results(coaches[0]) == (0, 2)
    })
  })
}

// ## Through the page

test "the coach is shown each contradiction, and sets the old result aside" with test_tabs {
  play(() => {
    (ann, bo, cy, di, ed) = (member("ann"), member("bo"), member("cy"), member("di"), member("ed"))
    _ = ann.matches(bo)
    wait(24h)
    _ = (bo.matches(cy), ann.outplays(cy), ann.outplays(di), di.matches(ed), ed.matches(bo))
    tab = head_coach().client.open_tab("/ladder")
    expect tab.is_visible("This band contradicts itself") and tab.is_visible("1 of 2")
    expect tab.texts(css(".leg p"))
      == ["ann was stronger than cy", "cy was even with bo", "bo was even with ann"]
    expect tab.texts(css(".leg small"))
      == ["Mar 2, 2027", "Mar 2, 2027", "Mar 1, 2027 Oldest Would end the loop"]

    // The ring's one arrow is on the quarter from Ann, at the top, to Di, on the right.
    tab.click("Next contradiction")
    expect tab.texts(css(".first-name")) == ["ann", "di", "ed", "bo"]
    expect tab.texts(css(".right .first-name")) == ["di"] and tab.count(css(".arc.even")) == 3
    expect tab.attribute(css(".arrow"), "transform") == "rotate(45)"
    expect tab.attribute(css(".arc:not(.even) > path"), "d") == "M0 -88 A88 88 0 0 1 88 0"

    tab.click("Set aside: bo was even with ann")
    tab.click("Set it aside")
    expect tab.count(css(".loop")) == 0 and tab.texts(css(".rung h3 .name")) == ["ann", "bo's band"]
  })
}

test "two loops on one ladder each have their own results" with test_tabs {
  play(() => {
    (club, di, ed, flo) = (triangle(), member("di"), member("ed"), member("flo"))
    _ = (club.cy.outplays(di), di.outplays(ed), ed.outplays(flo), flo.outplays(di))
    tab = head_coach().client.open_tab("/ladder")
    expect tab.texts(css(".loop h2"))
      == ["This band contradicts itself", "These 3 bands form a loop"]
    expect tab.texts(css(".first-name")) == ["ann", "cy", "bo", "di", "ed", "flo"]
    expect tab.count(css(".leg .success")) == 6 and tab.count(css(".rung")) == 0
  })
}

test "the coach sees what has become of every result, and restores one" with test_tabs {
  play(() => {
    (club, coach) = (triangle(), head_coach())
    wait(24h)
    _ = club.bo.matches(club.ann)
    coach.client.send(Server.review.set_aside(club.stale))
    expect club.ann.client.send(Server.review.results()) fails e and e.kind is :forbidden

    tab = coach.client.open_tab("/results")
    expect tab.texts(css(".summary")) == [
      "bo was even with ann",
      "bo was even with cy",
      "ann was even with bo",
      "ann was stronger than cy",
    ]
    expect tab.texts(css("td time"))[..2] == ["Mar 2, 2027", "Mar 1, 2027"]
    expect tab.texts(css("td .badge"))
      == ["Counts", "Counts", "Replaced by a later hit", "Set aside by Head coach, Mar 2, 2027"]
    tab.click("Restore: ann was stronger than cy")
    expect tab.texts(css("td .badge")).last() == "Counts"
  })
}

test "a result that's restored after its pair have a later one stays out of use" with test_tabs {
  play(() => {
    (club, coach) = (triangle(), head_coach())
    coach.client.send(Server.review.set_aside(club.stale))
    _ = club.ann.matches(club.cy)
    tab = coach.client.open_tab("/results")
    tab.click("Restore: ann was stronger than cy")
    expect tab.texts(css(".summary")).last() == "ann was stronger than cy"
    expect tab.texts(css("td .badge")) == ["Counts", "Counts", "Counts", "Replaced by a later hit"]

    tab.click("Ladder")
    expect tab.texts(css(".band .names .name")) == ["ann", "bo", "cy"]
    expect tab.texts(css(".stats dd"))[..3] == ["1", "0", "3"] and tab.count(css(".loop")) == 0
  })
}

test "an old upset can be set aside, however many shorter contradictions its loop has"
    with test_tabs {
  play(() => {
    (hub, xan, yui, zed) = (member("hub"), member("xan"), member("yui"), member("zed"))
    _ = (zed.outplays(hub), hub.outplays(xan), xan.outplays(yui), yui.outplays(zed))

    // Each two of these six make a triangle with Hub, which is 15 contradictions.
    mates = ["ann", "bo", "cy", "di", "ed", "flo"].map(name => member(name))
    for at, mate in mates {
      _ = hub.matches(mate)
      for earlier in mates[..at] { _ = earlier.outplays(mate) }
    }

    tab = head_coach().client.open_tab("/ladder")
    expect tab.count(css(".rung")) == 0
    expect tab.has_text(css(".more"), "Those are the 12 shortest of 16 contradictions.")
    tab.click("See every result that you can set aside.")
    tab.click("Set aside: zed was stronger than hub")
    tab.click("Set it aside")
    expect not tab.is_visible("Set aside: hub was stronger than xan")
    tab.click("Filter by Contradicted")
    tab.click(css("label", showing: "Yes"))
    tab.press("escape")
    expect tab.count(css(".summary")) == 21
    tab.click("Ladder")
    expect tab.texts(css(".rung h3 .name")) == ["xan", "yui", "zed"]
  })
}
