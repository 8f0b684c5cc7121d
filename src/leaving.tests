// What a player's partners are told when a coach disables or enables them.
import test_tabs { css }
import server/scenarios { checkpoint, wait }
import ./club { booked, member }
import ./hit_mail { mail_to }
import ./introductions { head_coach }
import ./main { play }
import ./profile { change_profile }

with scenarios

const has_left = "ben has left the club, so your planned hits together are off."
const is_back = "ben is back at the club, so your planned hits together are on again."

test "a partner with hits to come gets one mail when someone leaves, and one when they're back" {
  play(() => {
    (ann, ben, cy, di, ed) =
      (member("ann"), member("ben"), member("cy"), member("di"), member("ed"))
    change_profile(cy, own => { own.wants_mail = false })
    _ = (booked(ben, ann, 168h), booked(ann, ben, 192h), booked(ben, cy, 168h))
    _ = (ben.invites(di, 168h), booked(ben, ed, 1m))
    wait(61m)
    (coach, since, names) = (head_coach(), checkpoint(), ["ann", "ben", "cy", "di", "ed"])
    for _ in 0..2 {
      coach.disables(ben)
      expect names.map(name => mail_to(name, since)) == [[has_left], [], [], [], []]
    }

    since_back = checkpoint()
    for _ in 0..2 {
      coach.enables(ben)
      expect names.map(name => mail_to(name, since_back)) == [[is_back], [], [], [], []]
    }
  })
}

test "a closed hit keeps its card, and isn't said to be on again once its time has passed"
    with test_tabs {
  play(() => {
    (ann, ben, coach) = (member("ann"), member("ben"), head_coach())
    _ = booked(ann, ben, 24h)
    wait(30s)
    since = checkpoint()
    coach.disables(ben)
    expect mail_to("ann", since) == [has_left]
    tab = ann.client.open_tab("/")
    expect tab.texts(css("#coming-up :is(h3, .badge)")) == ["ben", "They've left the club"]
    tab.close()
    wait(48h)
    coach.enables(ben)
    expect mail_to("ann", since) == [has_left]
  })
}
