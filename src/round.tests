import test_tabs { css }
import server/scenarios { checkpoint, wait }
import ./club {
  Member, card_id, cards, change_profile, introduce, listed, mail_to, member, played, resting_coach,
  signed_in,
}
import ./main { play }
import ./partners
import ./recommendations
import ./review

with scenarios

fn words(player: FreePlayer) -> Text { "{player.name} {player.standing}" }

// The pairs, and then those who are left over, each with their standing.
pub fn in_words(round: Round) -> List<Text> {
  round.pairs.map(pair => "{words(pair.one)} with {words(pair.other)}") + round.left_over.map(words)
}

fn shown_to(coach: Member) -> List<Text> { in_words(coach.client.send(Server.round.proposed())) }

fn four_and_coach() -> (Member, Member, Member, Member, Member) {
  (member("ann"), member("ben"), member("cy"), member("di"), resting_coach())
}

test "players of equal standing are paired, and only those who are sent get anything" {
  play(() => {
    ((ann, ben, cy, di, coach), ed) = (four_and_coach(), member("ed"))
    _ = (ann.outplays(ben), cy.outplays(di))
    _ = coach.adds("flo")
    wait(30s)
    since = checkpoint()
    expect shown_to(coach) == ["ann 1 with cy 1", "ben -1 with di -1", "ed 0"]
      and listed(coach) == []

    introduce(coach, ann, cy)
    everyone = [ann, ben, cy, di, ed]
    expect cards(everyone) == ["cy", "", "ann", "", ""]
    expect ["ann", "ben", "cy", "di", "ed"].map(name => mail_to(name, since).size)
      == [1, 0, 1, 0, 0]
    expect everyone.map(it => it.hits().size) == [1, 1, 1, 1, 0]
    expect everyone.all(it => it.client.send(Server.partners.my_band()).suggestions.is_empty())
    expect shown_to(coach) == ["ben -1 with di -1", "ed 0"]
  })
}

test "no pair is proposed if just one reaches the other, even through someone who has left" {
  play(() => {
    (ann, ben, cy, di, coach) = four_and_coach()
    _ = (ann.outplays(ben), ben.matches(cy), cy.outplays(di))
    expect shown_to(coach) == ["ann 3", "ben 0", "cy 0", "di -3"]
    _ = member("ed")
    expect shown_to(coach) == ["ben 0 with ed 0", "ann 3", "cy 0", "di -3"]
    coach.disables(ben)
    expect shown_to(coach) == ["cy 0 with ed 0", "ann 3", "di -3"]
    introduce(coach, ann, di)
    expect cards([ann, di]) == ["di", "ann"]
  })
}

test "players in a loop reach each other, until one of its results is set aside" {
  play(() => {
    (ann, ben, cy, di, coach) = four_and_coach()
    (_, _, id, _) = (ann.outplays(ben), ben.matches(cy), cy.matches(di), di.matches(ann))
    expect shown_to(coach) == ["ann 0 with cy 0", "ben 0 with di 0"]
    coach.client.send(Server.review.set_aside(id))
    expect shown_to(coach) == ["ann 2", "ben -2", "cy -2", "di 2"]
    coach.client.send(Server.review.restore(id))
    expect shown_to(coach) == ["ann 0 with cy 0", "ben 0 with di 0"]
  })
}

test "a pair has to share a time and be untried, whatever was said of their hit" {
  play(() => {
    (ann, ben, cy, _, coach) = four_and_coach()
    change_profile(ann, own => { own.times = [:saturdays] })
    change_profile(ben, own => { own.times = [:sundays] })
    change_profile(cy, own => { own.times = [:saturdays, :sundays] })
    expect shown_to(coach) == ["ann 0 with cy 0", "ben 0 with di 0"]
    id = played(ann, cy)
    expect shown_to(coach) == ["ann 0 with di 0", "ben 0 with cy 0"]
    for player in [ann, cy] {
      player.says(id, :weaker)
      expect shown_to(coach) == ["ann 0 with di 0", "ben 0 with cy 0"] and listed(coach) == []
    }
  })
}

test "a pair is proposed again after 90 days, though they can be introduced by hand at once" {
  play(() => {
    (ann, ben, coach) = (member("ann"), member("ben"), resting_coach())
    introduce(coach, ann, ben)
    ben.client.send(Server.recommendations.pass(card_id(ben)))
    expect cards([ann, ben]) == ["", ""] and listed(coach) == ["ann with ben: Passed"]
    wait(24h * 90 - 1m)
    later = resting_coach()
    expect shown_to(later) == ["ann 0", "ben 0"]
    wait(1m)
    expect shown_to(later) == ["ann 0 with ben 0"]

    introduce(later, ann, ben)
    wait(24h * 14 - 1m)
    last = resting_coach()
    expect listed(last)[0] == "ann with ben: Open" and shown_to(last) == []
    wait(1m)
    expect listed(last)[0] == "ann with ben: Lapsed" and shown_to(last) == ["ann 0", "ben 0"]

    introduce(last, ann, ben)
    last.disables(ben)
    last.enables(ben)
    expect listed(last)
      == ["ann with ben: Withdrawn", "ann with ben: Lapsed", "ann with ben: Passed"]
    expect cards([
      Member { ..ann, client: signed_in("ann") },
      Member { ..ben, client: signed_in("ben") },
    ]) == ["", ""]
  })
}

test "a player can't see the round" {
  play(() => {
    expect member("ann").client.send(Server.round.proposed()) fails e and e.kind is :forbidden
  })
}

// ## Through the page

test "the coach unticks a pair, sends the rest, and withdraws one" with test_tabs {
  play(() => {
    ((ann, ben, cy, di, coach), _) = (four_and_coach(), member("ed"))
    _ = (ann.outplays(ben), cy.outplays(di))
    tab = coach.client.open_tab("/")
    tab.click("Introductions")
    expect tab.texts(css("#round li")) == ["ann 1 with cy 1", "ben -1 with di -1", "ed 0"]
    expect tab.is_visible("Send 2 introductions")
      and tab.is_visible("Nobody has been introduced yet.")
    tab.click("ben with di")
    tab.click("Send 1 introduction")
    expect cards([ann, ben, cy, di]) == ["cy", "", "ann", ""]
    expect tab.texts(css("#round li")) == ["ben -1 with di -1", "ed 0"]
    expect tab.is_disabled("Send 0 introductions")

    wait(24h)
    tab.click("ben with di")
    tab.click("Send 1 introduction")
    tab.click("Withdraw: ann with cy")
    expect tab.texts(css("td :is(.summary, .name, time, .badge, button)")) == [
      "ben with di", "Head coach", "Mar 2, 2027", "Open", "Withdraw",
      "ann with cy", "Head coach", "Mar 1, 2027", "Withdrawn",
    ]
    expect tab.texts(css("#round li")) == ["ann 1 with ed 0", "cy 1"]
    tab.click("Send 1 introduction")
    expect tab.is_visible("No pair can be proposed just now.")
    expect tab.texts(css(".left-over li")) == ["cy 1"]
  })
}

test "a round that the coach has begun on stays put, and they're told if it can't be sent"
    with test_tabs {
  play(() => {
    (ann, _, _, di, coach) = four_and_coach()
    tab = coach.client.open_tab("/introductions")
    _ = (member("ed"), member("flo"))
    wait(5s)
    tab.click("ed with flo")
    change_profile(di, own => { own.is_available = false })
    wait(5s)
    expect tab.texts(css("#round li")) == ["ann 0 with ben 0", "cy 0 with di 0", "ed 0 with flo 0"]
    tab.click("Send 2 introductions")
    expect tab.is_visible(
      "Nothing was sent. cy and di can't be introduced: di isn't taking invitations just now."
    )
    expect cards([ann]) == [""]

    tab.click("Show the new round")
    expect tab.texts(css("#round li")) == ["ann 0 with ben 0", "cy 0 with ed 0", "flo 0"]
    tab.click("Send 2 introductions")
    expect listed(coach) == ["cy with ed: Open", "ann with ben: Open"]
  })
}

test "what's ticked is what's sent, once, even after a reload and a lost reply" with test_tabs {
  play(() => {
    (_, _, _, _, coach) = four_and_coach()
    (tab, since) = (coach.client.open_tab("/introductions"), checkpoint())
    tab.click("cy with di")
    wait(5s)
    tab.reload()
    expect tab.is_checked("cy with di")
    tab.set_network(:lost_reply(1))
    tab.click("Send 2 introductions")
    wait(30s)
    expect tab.texts(css("td .summary")) == ["cy with di", "ann with ben"]
    expect not tab.screen().contains("Nothing was sent") and mail_to("di", since).size == 1
  })
}
