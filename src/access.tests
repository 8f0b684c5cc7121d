import server/access_test { Customer }
import server/request_search
import server/scenarios { anonymous }
import server/two_worlds
import ../share/impression { Impression }
import ./club {
  Member, booked, card_id, head_coach, introduced, introducing, joined, member, outcomes, played,
}
import ./impressions
import ./introductions
import ./invitations
import ./main { play }
import ./people
import ./recommendations
import ./review

// This fails if a player can see or change what's another's, or use what's only for a coach. It
// finds each export by itself, so whatever is meant to be shared has to be listed here.
test "each route keeps users apart" with scenarios {
  set_time_limit(5m)
  access_test.run(play, set_up_users, [
    :shared("/_calls/account/join"),
    :shared("/_calls/reset/*"),
    :shared_reply("/_calls/partners/everyone"),
    :shared_input("/_calls/invitations/send", "guest"),
    :shared_input("/_calls/invitations/record", "guest"),
  ])
}

// This sends generated requests, and fails if one panics or gets as far as breaking a rule.
test "every bad request is refused in words" (seed: request_search.Seed) with scenarios {
  set_time_limit(5m)
  request_search.run(play, seed, set_up_users)
}

// This plays a scene twice, changing only a secret, and fails if any route then sends an outsider
// something different.
test "only a coach can tell what a player's email address is" with scenarios {
  set_time_limit(5m)
  two_worlds.run(play, worlds => {
    (coach, bo) = (head_coach(), member("bo"))
    _ = worlds.secretly_either(
      owner: coach.client,
      outsiders: [bo.client, anonymous()],
      () => coach.client.post_call(Server.people.invite("Ann", "ann@example.com", :player)),
      () => coach.client.post_call(Server.people.invite("Ann", "amy@example.com", :player)),
    )
  })
}

test "nobody can tell what an impression says until they've answered it" with scenarios {
  set_time_limit(5m)
  two_worlds.run(
    play,
    worlds => {
      (ann, bo) = (member("ann"), member("bo"))
      id = played(ann, bo)
      _ = worlds.secretly_either(
        owner: ann.client,
        outsiders: [bo.client, head_coach().client, anonymous()],
        () => ann.client.post_call(Server.impressions.give(id, :even)),
        () => ann.client.post_call(Server.impressions.give(id, :weaker)),
      )
    },
    except: ["POST /_calls/impressions/give"],
  )
}

test "not even a coach can tell what two players said if they disagreed" with scenarios {
  set_time_limit(5m)
  two_worlds.run(play, worlds => {
    (ann, bo, cy) = (member("ann"), member("bo"), member("cy"))
    id = played(ann, bo)
    bo.says(id, :weaker)
    _ = worlds.secretly_either(
      owner: ann.client,
      outsiders: [cy.client, head_coach().client],
      () => ann.client.post_call(Server.impressions.give(id, :even)),
      () => ann.client.post_call(Server.impressions.give(id, :weaker)),
    )
  })
}

test "nothing that a coach is sent shows whether an introduced pair have both answered"
    with scenarios {
  set_time_limit(5m)
  two_worlds.run(play, worlds => {
    (ann, bo, coach) = introduced()
    (id, hit_id) = (card_id(ann), played(ann, bo))
    bo.says(hit_id, :weaker)
    _ = worlds.secretly(
      owner: ann.client,
      outsiders: [coach.client],
      () => ann.client.post_call(Server.impressions.give(hit_id, :weaker)),
    )
    coach.client.send(Server.introductions.remind(id))
    coach.client.send(introducing([(ann, bo)]))  // for the test to withdraw
  })
}

test "a player can't tell that two others agreed on an uneven game, though it flags their band"
    with scenarios {
  set_time_limit(5m)
  two_worlds.run(play, worlds => {
    (ann, bo, cy) = (member("ann"), member("bo"), member("cy"))
    (_, _, id) = (cy.matches(ann), cy.matches(bo), played(ann, bo))
    bo.says(id, :stronger)
    _ = worlds.secretly_either(
      owner: ann.client,
      outsiders: [cy.client, anonymous()],
      () => ann.client.post_call(Server.impressions.give(id, :weaker)),
      () => ann.client.post_call(Server.impressions.give(id, :even)),
    )
  })
}

test "another player can't tell who has been introduced" with scenarios {
  set_time_limit(5m)
  two_worlds.run(play, worlds => {
    (ann, bo, cy, di, coach) =
      (member("ann"), member("bo"), member("cy"), member("di"), head_coach())
    _ = worlds.secretly_either(
      owner: coach.client,
      outsiders: [di.client, anonymous()],
      () => coach.client.post_call(introducing([(ann, bo)])),
      () => coach.client.post_call(introducing([(ann, cy)])),
    )
    _ = di.client.post_call(Server.introductions.remind(card_id(ann)))
  })
}

// Ann and Bo say these of their hit, or nothing. No two of them make a result.
const unagreed: List<(Impression?, Impression?)> = [
  (none, none), (:even, none), (none, :weaker), (:even, :weaker),
]

test "a coach can't tell who has answered, or that both have and disagree" with scenarios {
  play(() => {
    (ann, bo, coach) = introduced()
    (id, hit_id, (by_ann, by_bo)) = (card_id(ann), played(ann, bo), unagreed[each(0..4)])
    if by_ann is some(said) { ann.says(hit_id, said) }
    if by_bo is some(said) { bo.says(hit_id, said) }
    expect outcomes(coach) == [:waiting]
    coach.client.send(Server.introductions.remind(id))
    expect outcomes(coach) == [:reminded]
    coach.disables(bo)
    expect outcomes(coach) == [:closed]
  })
}

// The first test can't try this, since it looks for a query that takes an id, and there's none.
test "someone who has left can do nothing with the hits that were theirs" with scenarios {
  play(() => {
    (ann, bo, cy) = (member("ann"), member("bo"), member("cy"))
    (to_rate, to_answer, sent) = (played(ann, bo), ann.invites(bo, 7h), bo.invites(cy))
    head_coach().disables(bo)
    expect bo.hits() fails e and e.kind is :signed_out
    for call in [
      Server.impressions.give(to_rate, :even),
      Server.invitations.call_off(to_rate),
      Server.invitations.accept(to_answer),
      Server.invitations.decline(to_answer),
      Server.invitations.withdraw(sent),
    ] {
      expect bo.client.send(call) fails e and e.kind is :signed_out
    }
  })
}

// List what a lower role may use after `except`, so that a route that's added later is refused too.
const only_for_admins = """
  /_calls/people/* except /_calls/people/list /_calls/people/invite /_calls/people/withdraw
  /_calls/people/set_disabled
  """

// This is called for each of two users, on one server. If the test can't make an export work, it
// prints a line to add here, and a release waits for that.
fn set_up_users(name: Str) -> Customer {
  (user, signed_out, coach) = (member(name), joined("old-{name}"), head_coach())
  expect signed_out.post("/_calls/sign_out", "").status() == 204
  (clerk, leaver) = (member("clerk-{name}", :coach), member("left-{name}", :coach))
  (partner, rival) = (member("partner-{name}"), member("rival-{name}"))
  try_everything(user, partner)
  try_coaching(coach, [partner.matches(rival), user.outplays(rival)])
  _ = user.invites(leaver)
  try_reminding(coach, user, rival)
  try_introducing(coach, user, rival)
  Customer {
    people: [user.client, partner.client, rival.client],
    staff: [copy coach.client, copy clerk.client],  // They may see every user's data.
    staff_only: [
      "/_calls/people/*", "/_calls/ladder/*", "/_calls/review/*", "/_calls/introductions/*",
      "/_calls/round/*",
    ],
    refused: [(signed_out, "/_calls/account/me"), (clerk.client, only_for_admins)],
    leavers: [(leaver.client, coach.client.new_call(Server.people.set_disabled(leaver.id, true)))],
  }
}

// Makes each call once, and leaves a hit at each stage for the test to try.
fn try_everything(host: Member, guest: Member) {
  guest.client.send(Server.invitations.decline(host.invites(guest)))
  host.client.send(Server.invitations.withdraw(host.invites(guest)))
  host.client.send(Server.invitations.call_off(booked(host, guest)))
  finished = host.records(guest, 7h)
  guest.client.send(Server.invitations.accept(finished))
  host.says(finished, :even)
  guest.says(finished, :even)
  _ = (played(host, guest), booked(host, guest, 7h), host.invites(guest, 14h))
}

// Leaves one of these contradicted results set aside, for the search to restore.
fn try_coaching(coach: Member, circle: [Text]) {
  coach.client.send(Server.review.set_aside(circle[0]))
  coach.client.send(Server.review.restore(circle[0]))
  coach.client.send(Server.review.set_aside(circle[1]))
}

// Leaves one hit reminded, and one for the search to remind.
fn try_reminding(coach: Member, one: Member, other: Member) {
  for days_ago in [1, 2] {
    coach.client.send(introducing([(one, other)]))
    (id, hit_id) = (card_id(one), one.records(other, 24h * days_ago))
    other.client.send(Server.invitations.accept(hit_id))
    if days_ago == 1 { coach.client.send(Server.introductions.remind(id)) }
  }
}

// Leaves an introduction open.
fn try_introducing(coach: Member, one: Member, other: Member) {
  coach.client.send(introducing([(one, other)]))
  coach.client.send(Server.introductions.withdraw(card_id(one)))
  coach.client.send(introducing([(one, other)]))
  one.client.send(Server.recommendations.pass(card_id(one)))
  coach.client.send(introducing([(one, other)]))
}
