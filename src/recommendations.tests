import tasks
import test_tabs { css }
import server/backend { fake_user }
import server/saved_state { fake_tx }
import server/scenarios { wait }
import ./club {
  Member, booked, card_id, cards, change_profile, introduce, introduced, introducing, listed,
  member, signed_in,
}
import ./introduction { Introduction }
import ./introductions
import ./invitations
import ./main { play }
import ./state { Player, empty_club }

with scenarios

test "an invitation takes the card's place, and accepting it arranges the introduction for good" {
  play(() => {
    (ann, ben, coach) = introduced()
    cy = member("cy")
    expect cards([ann, ben, cy, coach]) == ["ben", "ann", "", ""]
    declined = ann.invites(ben)
    expect cards([ann, ben]) == ["", ""] and listed(coach) == ["ann with ben: Open"]
    ben.client.send(Server.invitations.decline(declined))
    expect cards([ann, ben]) == ["ben", "ann"]

    id = booked(ben, ann)
    expect cards([ann, ben]) == ["", ""] and listed(coach) == ["ann with ben: Arranged"]
    expect coach.refusal(introducing([(ann, ben)])).ends_with("a hit planned together.")
    introduce(coach, ann, cy)
    ben.client.send(Server.invitations.call_off(id))
    expect listed(coach) == ["ann with cy: Open", "ann with ben: Arranged"]
    expect cards([ann, ben, cy]) == ["cy", "", "ann"]
  })
}

test "a card outlasts an invitation that lapses and hits with others, but not a recorded hit" {
  play(() => {
    ((ann, ben, coach), cy) = (introduced(), member("cy"))
    _ = (ann.invites(ben), booked(ann, cy), booked(cy, ben))
    wait(1h)
    expect cards([ann, ben]) == ["ben", "ann"]
    id = ann.records(ben, 7h)
    expect cards([ann, ben]) == ["", ""]
    ben.client.send(Server.invitations.accept(id))
    expect listed(coach) == ["ann with ben: Arranged"]
  })
}

test "each way of ending an introduction takes both cards away for good, and changes no hit" {
  play(() => {
    (ann, ben, coach) = introduced()
    (id, player) = (card_id(ann), each(copy ann, copy ben))
    invitation = ann.invites(ben)
    ending = match each(0..4) {
      0 => {
        player.client.send(Server.recommendations.pass(id))
        "Passed"
      }
      1 => {
        for is_open in [false, true] {
          change_profile(player, own => { own.is_available = is_open })
        }

        "Passed"
      }
      2 => {
        coach.client.send(Server.introductions.withdraw(id))
        "Withdrawn"
      }
      else => {
        coach.disables(player)
        coach.enables(player)
        "Withdrawn"
      }
    }

    pair = [ann, ben].map(it => Member {
      id: it.id,
      client: signed_in(if it.id == ann.id { "ann" } else { "ben" }),
    })

    expect pair[0].hits().map(hit => hit.stage) == [:sent]
    pair[1].client.send(Server.invitations.decline(invitation))
    expect cards(pair) == ["", ""]
    expect pair[0].refusal(Server.recommendations.pass(id))
      == "That introduction has already ended."
    expect coach.refusal(Server.introductions.withdraw(id))
      == "That introduction has already ended."
    _ = booked(pair[0], pair[1])
    expect listed(coach) == ["ann with ben: {ending}"]
  })
}

test "saving other details, or enabling someone who isn't disabled, ends nothing" {
  play(() => {
    (ann, ben, coach) = introduced()
    change_profile(ann, own => { own.name = "Ann Lee" })
    coach.enables(ben)
    expect cards([ann, ben]) == ["ben", "Ann Lee"]
  })
}

test "only its players pass on an introduction, and only a coach withdraws it" {
  play(() => {
    (ann, ben, coach) = introduced()
    id = card_id(ann)
    for stranger in [member("cy"), coach] {
      expect stranger.client.send(Server.recommendations.pass(id)) fails e and e.kind is :not_found
    }

    expect ann.client.send(Server.introductions.withdraw(id)) fails e and e.kind is :forbidden
    expect cards([ann, ben]) == ["ben", "ann"]
  })
}

test "if a player passes just as the coach withdraws, the first of them is what's listed" {
  play(() => {
    (ann, _, coach) = introduced()
    id = card_id(ann)
    simulate(only: [], () => {
      told = tasks.map_index(2, i => if i == 0 {
        ann.refusal(Server.recommendations.pass(id))
      } else {
        coach.refusal(Server.introductions.withdraw(id))
      })

      (done, late) = ("It wasn't refused.", "That introduction has already ended.")
      expect (told == [done, late] and listed(coach) == ["ann with ben: Passed"])
        or (told == [late, done] and listed(coach) == ["ann with ben: Withdrawn"])
    })
  })
}

test "an introduction lapses after exactly 14 days, and stays lapsed once that's saved" {
  var db = empty_club()
  for id in ["ann", "ben"] { db.players.insert(id, Player(id)) }
  (sent, ann) = (Moment.epoch(), fake_user("ann"))
  db.introductions.insert("id", Introduction { one: "ann", other: "ben", coach: "zoe", at: sent })
  expect mine(ann, db, sent + 336h - 1ms) is not none and mine(ann, db, sent + 336h) is none

  var late = fake_tx("ann", sent + 336h)
  expect pass(ann, edit db, edit late, "id") fails _
  endings.end_for_player(edit db, "ben", :withdrawn, sent + 336h)
  expect db.introductions.get("id")?.saved_as == :lapsed and mine(ann, db, sent) is none
}

// ## Through the page

test "a player invites from the card, which comes back when that's declined" with test_tabs {
  play(() => {
    (ann, ben, coach) = introduced()
    change_profile(ann, own => { own.times = [:weekday_mornings, :saturdays, :sundays] })
    change_profile(ben, own => { own.times = [:weekday_evenings, :saturdays, :sundays] })
    (hers, his) = (ann.client.open_tab("/"), ben.client.open_tab("/"))
    expect hers.texts(css("#recommendation :is(h2, p, button)")) == [
      "Your coach recommends a hit with ben",
      "You both play: Saturdays, Sundays",
      "Invite",
      "No thanks",
    ]

    hers.click("Invite ben")
    hers.type("When", "2027-03-06T10:00")
    hers.click("Send invitation")
    wait(5s)
    expect hers.is_visible("Waiting for a reply") and his.is_visible("ann invites you to a hit.")
    expect [hers, his].all(tab => tab.count(css("#recommendation, dialog[open]")) == 0)

    his.click("Decline ann")
    wait(5s)
    expect hers.is_visible("Your coach recommends a hit with ben")
    expect his.is_visible("Your coach recommends a hit with ann")

    his.click("No thanks")
    wait(5s)
    expect [hers, his].all(tab => tab.count(css("#recommendation")) == 0)
    expect listed(coach) == ["ann with ben: Passed"]
  })
}
