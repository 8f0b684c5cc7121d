import calls { ExportCall }
import tasks
import test_tabs
import server/scenarios {
  Checkpoint, becomes_true, checkpoint, kill, last_as_reply, set_peer, start, wait,
}
import ./club {
  Member, booked, cells, change_profile, introduced, listed, mail_to, member, outcomes, played,
}
import ./introductions
import ./invitations
import ./main { play }

with scenarios

// A reminder for the newest introduction.
fn reminding(coach: Member) -> ExportCall<()> {
  Server.introductions.remind(coach.client.send(Server.introductions.list())[0].id)
}

// The reminders that Ann and Ben have been sent.
fn reminders(since: Checkpoint) -> List<List<Text>> {
  ["ann", "ben"].map(name => mail_to(name, since).filter(line => line.contains("like to know")))
}

const to_ann = "Your coach would like to know how your hit with ben went."
const to_ben = "Your coach would like to know how your hit with ann went."

test "each player gets one reminder, and a second is refused even after a restart" {
  play(() => {
    (ann, ben, coach) = introduced()
    _ = played(ann, ben)
    wait(30s)
    (since, hits) = (checkpoint(), ann.hits())
    coach.client.send(reminding(coach))
    expect mail_to("ann", since) == [to_ann] and mail_to("ben", since) == [to_ben]
    expect last_as_reply(since.outgoing_calls("MAIL ann@example.com"))
      .contains("https://app.example")
    kill()
    start([])
    expect outcomes(coach) == [:reminded]
    expect coach.refusal(reminding(coach)) == "They've already been reminded of that hit."
    expect reminders(since) == [[to_ann], [to_ben]]
    expect ann.hits() == hits and listed(coach) == ["ann with ben: Arranged"]
  })
}

test "a reminder is refused unless the introduction's hit is waiting for a result" {
  play(() => {
    ((ann, ben, coach), since) = (introduced(), checkpoint())
    why = match each(0..5) {
      0 => {
        _ = ann.invites(ben)
        "They haven't arranged a hit."
      }
      1 => {
        _ = booked(ann, ben, 48h)
        "That hit hasn't begun yet."
      }
      2 => {
        ben.client.send(Server.invitations.call_off(played(ben, ann)))
        _ = played(ann, ben)
        "That hit was called off."
      }
      3 => {
        _ = (ann.outplays(ben), played(ann, ben))
        "That hit already has a result."
      }
      else => {
        _ = played(ann, ben)
        coach.disables(ben)
        "One of them has left the club."
      }
    }

    expect coach.refusal(reminding(coach)) == why and reminders(since) == [[], []]
    expect coach.refusal(Server.introductions.remind("nothing")) == "There's no such introduction."
  })
}

test "only those who still owe their impression are reminded" {
  play(() => {
    ((ann, ben, coach), since) = (introduced(), checkpoint())
    (id, by_ann, by_ben) = (played(ann, ben), each(false, true), each(false, true))
    if by_ann { ann.says(id, :weaker) }
    if by_ben { ben.says(id, :weaker) }
    coach.client.send(reminding(coach))
    expect reminders(since).map(sent => sent.size)
      == [by_ann, by_ben].map(has_answered => if has_answered { 0 } else { 1 })
  })
}

test "a player can't remind, and of two coaches who do at once, only one sends it" {
  play(() => {
    ((ann, ben, coach), cy, zoe) = (introduced(), member("cy"), member("zoe", :coach))
    hit_id = ann.records(ben, 24h)
    ben.client.send(Server.invitations.accept(hit_id))
    change_profile(ben, own => { own.wants_mail = false })
    (call, since) = (reminding(coach), checkpoint())
    for player in [cy, ann] {
      expect player.client.send(call) fails e and e.kind is :forbidden
    }

    coaches = [coach, zoe]
    simulate(only: [], () => {
      expect tasks.map_index(2, i => coaches[i].refusal(call)).sorted()
        == ["It wasn't refused.", "They've already been reminded of that hit."]
    })

    expect reminders(since) == [[to_ann], []]
  })
}

test "a reminder outlasts a relay that's down, and is then only sent if it's still owed" {
  play(() => {
    ((ann, ben, coach), since) = (introduced(), checkpoint())
    id = played(ann, ben)
    set_peer("smtp", :down)
    coach.client.send(reminding(coach))
    wait(5m)
    due: List<List<Text>> = match each(0..4) {
      0 => {
        kill()
        start([])
        [[to_ann], [to_ben]]
      }
      1 => {
        ann.says(id, :even)
        [[], [to_ben]]
      }
      2 => {
        ann.client.send(Server.invitations.call_off(id))
        [[], []]
      }
      else => {
        coach.disables(ben)
        [[], []]
      }
    }

    set_peer("smtp", :ok)
    wait(5m)
    expect reminders(since) == due
  })
}

test "whatever fails, nobody gets a reminder twice" {
  set_time_limit(5m)
  play(() => {
    (ann, ben, coach) = introduced()
    _ = played(ann, ben)
    wait(30s)
    (call, since) = (reminding(coach), checkpoint())
    simulate(() => {
      _ = coach.client.post_call(call)
      wait(5s)
    })

    _ = coach.client.post_call(call)
    wait(10m)
    expect outcomes(coach) == [:reminded] and reminders(since).all(sent => sent.size <= 1)
  })
}

// ## Through the page

test "the coach chooses Remind and is told so, and the row says Reminded until there's a result"
    with test_tabs {
  play(() => {
    ((ann, ben, coach), since) = (introduced(), checkpoint())
    (id, tab) = (booked(ann, ben, 1m), coach.client.open_tab("/introductions"))
    expect tab.is_visible("Booked for Mar 1, 2027") and not tab.is_visible("Remind: ann with ben")
    wait(65s)
    tab.set_network(each(:ok, :lost_reply(1)))
    tab.click("Remind: ann with ben")
    expect becomes_true(10s, () => {
      tab.is_visible("Done. The reminder goes to whoever still owes their impression.")
    })

    expect reminders(since) == [[to_ann], [to_ben]]
    expect tab.is_visible("Reminded") and not tab.is_visible("Remind: ann with ben")
    kill()
    start([])
    expect cells(coach) == ["Arranged", "Waiting for an agreed result", "Reminded"]
    for player in [ann, ben] { player.says(id, :even) }
    expect cells(coach) == ["Arranged", "ann was even with ben"]
  })
}

test "a reminded hit that's closed and opened again still says Reminded, and mails nobody"
    with test_tabs {
  play(() => {
    (ann, ben, coach) = introduced()
    _ = played(ann, ben)
    wait(30s)
    since = checkpoint()
    coach.client.open_tab("/introductions").click("Remind: ann with ben")
    expect reminders(since) == [[to_ann], [to_ben]]
    coach.disables(ben)
    expect cells(coach) == ["Arranged", "Closed, as a player has left"]
    coach.enables(ben)
    expect cells(coach) == ["Arranged", "Waiting for an agreed result", "Reminded"]
    expect coach.refusal(reminding(coach)) == "They've already been reminded of that hit."
    expect mail_to("ann", since) == [to_ann] and mail_to("ben", since) == [to_ben]
  })
}
