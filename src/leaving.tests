// What a player's partners are told when a coach disables or enables them.
import tasks
import test_tabs { css }
import server/scenarios { checkpoint, wait }
import ./club {
  Member, booked, change_profile, head_coach, inbox, invitation_to, mail_to, member, signed_in,
}
import ./invitations
import ./main { play }

with scenarios

const has_left = "ben has left the club, so your planned hits together are off."
const is_back = "ben is back at the club, so your planned hits together are on again."

test "a partner with hits to come gets one mail when someone leaves, and one when they're back" {
  play(() => {
    (ann, ben, cy, di, ed) =
      (member("ann"), member("ben"), member("cy"), member("di"), member("ed"))
    change_profile(cy, own => { own.wants_mail = false })
    _ = (booked(ben, ann, 168h), booked(ann, ben, 192h), booked(ben, cy, 168h))
    _ = (ben.invites(di, 168h), booked(ben, ed, 1m))
    wait(61m)
    (coach, since, names) = (head_coach(), checkpoint(), ["ann", "ben", "cy", "di", "ed"])
    for _ in 0..2 {
      coach.disables(ben)
      expect names.map(name => mail_to(name, since)) == [[has_left], [], [], [], []]
    }

    since_back = checkpoint()
    for _ in 0..2 {
      coach.enables(ben)
      expect names.map(name => mail_to(name, since_back)) == [[is_back], [], [], [], []]
    }
  })
}

test "a closed hit keeps its card, and isn't said to be on again once its time has passed"
    with test_tabs {
  play(() => {
    (ann, ben, coach) = (member("ann"), member("ben"), head_coach())
    _ = booked(ann, ben, 24h)
    wait(30s)
    since = checkpoint()
    coach.disables(ben)
    expect mail_to("ann", since) == [has_left]
    tab = ann.client.open_tab("/")
    expect tab.texts(css("#coming-up :is(h3, .badge)")) == ["ben", "They've left the club"]
    tab.close()
    wait(48h)
    coach.enables(ben)
    expect mail_to("ann", since) == [has_left]
  })
}

test "someone who is enabled isn't mailed about a partner who left while they were away"
    with test_tabs {
  play(() => {
    (ann, ben, coach) = (member("ann"), member("ben"), head_coach())
    _ = booked(ann, ben, 24h)
    wait(30s)
    since = checkpoint()
    coach.disables(ann)
    told: List<Text> = ["ann has left the club, so your planned hits together are off."]
    expect mail_to("ben", since) == told

    coach.disables(ben)
    coach.enables(ann)
    expect mail_to("ann", since) == [] and mail_to("ben", since) == told
    tab = signed_in("ann").open_tab("/")
    expect tab.texts(css("#coming-up .badge")) == ["They've left the club"]

    coach.enables(ben)
    expect mail_to("ann", since) == [is_back] and mail_to("ben", since) == told
    expect tab.texts(css("#coming-up .badge")) == ["Confirmed"]
  })
}

test "two coaches who disable someone at once send one mail" {
  play(() => {
    (ann, ben, zoe) = (member("ann"), member("ben"), member("zoe", :coach))
    _ = booked(ann, ben, 24h)
    wait(30s)
    (coaches, since) = ([head_coach(), zoe], checkpoint())
    simulate(only: [], () => _ = tasks.map_index(2, i => coaches[i].disables(ben)))
    expect mail_to("ann", since) == [has_left]
  })
}

// ## Any club

type Who = ann | ben | cy
type Fate = accepted | unanswered | declined | withdrawn | called_off
data Meeting { host: Who, guest: Who, fate: Fate }
type Step = disable(Who) | enable(Who) | wait_half_a_day

fn Meeting.is_between(self, one: Who, other: Who) -> Bool {
  (@host, @guest) == (one, other) or (@host, @guest) == (other, one)
}

// Returns those that were accepted and still stand, each with when it begins.
fn arrange(players: [Member], meetings: [Meeting]) -> List<(Meeting, Moment)> {
  var standing = List<(Meeting, Moment)>()
  for number, meeting in meetings {
    (host, guest) = (players[Int(meeting.host)], players[Int(meeting.guest)])
    delay = 6h * number + 1m * number + 3h

    // It's refused if they're one player, or have an invitation that's unanswered.
    id = host.client.send(invitation_to(guest, delay)) catch _ { continue }
    match meeting.fate {
      :unanswered => {}
      :declined => guest.client.send(Server.invitations.decline(id))
      :withdrawn => host.client.send(Server.invitations.withdraw(id))
      :accepted | :called_off => guest.client.send(Server.invitations.accept(id))
    }

    if meeting.fate is :called_off { host.client.send(Server.invitations.call_off(id)) }
    if meeting.fate is :accepted { standing.push((meeting, Clock.now() + delay)) }
  }

  standing
}

test "a player is mailed exactly when a coach turns their hits to come with someone off or on" (
  meetings: [Meeting; 10],
  steps: [Step; 10],
  without_mail: Who?,
) {
  set_time_limit(5m)
  play(() => {
    (players, coach) = (Who.all.map(who => member(who.name)), head_coach())
    standing = arrange(players, meetings)
    if without_mail is some(who) {
      change_profile(players[Int(who)], own => { own.wants_mail = false })
    }

    wait(30s)
    var away = Set<Who>()
    for step in steps {
      (was_away, since) = (copy away, checkpoint())
      match step {
        :disable(who) => {
          coach.disables(players[Int(who)])
          away.add(who)
        }
        :enable(who) => {
          coach.enables(players[Int(who)])
          away.swap_remove(who)
        }
        :wait_half_a_day => wait(12h)
      }

      wait(5s)
      for reader in Who.all {
        partners = Who.all.filter(
          who => away.has(who) != was_away.has(who)
            and not away.has(reader)
            and without_mail != reader
            and standing.any(
              ((hit, starts)) => hit.is_between(reader, who) and Clock.now() < starts
            )
        )
        expect inbox(reader.name, since) == partners.map(who => if away.has(who) {
          "{who.name} has left the club, so your planned hits together are off."
        } else {
          "{who.name} is back at the club, so your planned hits together are on again."
        })
      }
    }
  })
}
