import server/saved_state
import server/scenarios { checkpoint, set_peer, start, wait }
import ../club { inbox, member, played }
import ../invitations
import ../main { play_with }

with scenarios

// Earlier releases saved every mail like this, in one of these two queues.
data OldNotice { from: Text, to: Text, news: News, hit_id: Text? = none }
OldNotice is Json { is_saved = true }

data OldHitMail {}

OldHitMail is jobs.Queue {
  name = "hit_mail"
  Value = OldNotice
}

data OldReminders {}

OldReminders is jobs.Queue {
  name = "reminders"
  Value = OldNotice
}

// Given a hit, it queues a reminder, and otherwise an introduction and some news.
fn queue_as_an_earlier_release(from: Str, to: Str, hit_id: Str) {
  with saved_state.Store = database.open(state.store_options) {
    if not hit_id.is_empty() {
      return database.change(rules.no_caller(), (_, tx) => {
        OldReminders {}.add(edit tx, to, OldNotice { from, to, news: :reminded, hit_id })
      })
    }

    for news in [News.introduced, :invited, :withdrawn, :recorded] {
      owner = if news is :introduced { "introductions" } else { from }
      database.change(rules.no_caller(), (_, tx) => {
        OldHitMail {}.add(edit tx, owner, OldNotice { from, to, news })
      })
    }
  }
}

fn either_release() -> u8 {
  if Env.get("RELEASE") != "earlier" { return main.main() }
  (from, to) = (Env.get("FROM") else "", Env.get("TO") else "")
  queue_as_an_earlier_release(from, to, Env.get("HIT") else "") catch _ { return 1 }
  0
}

test "the news that an earlier release had queued goes once, in order, and before any that's newer" {
  play_with(either_release, () => {
    (ann, ben, since) = (member("ann"), member("ben"), checkpoint())
    set_peer("smtp", :status(421))
    start(["RELEASE=earlier", "FROM={ann.id}", "TO={ben.id}"])
    for _ in 0..2 { start(["RELEASE=this"]) }
    set_peer("smtp", :ok)
    ann.client.send(Server.invitations.accept(ben.invites(ann)))
    wait(15m)
    expect inbox("ben", since).filter(line => line.starts_with("ann")) == [
      "ann has invited you to a hit.",
      "ann has withdrawn their invitation.",
      "ann asks you to confirm that you've had a hit.",
      "ann has confirmed your hit.",
    ]
    expect inbox("ben", since).count(line => line.starts_with("Your coach")) == 1
  })
}

test "a reminder that an earlier release had queued goes once, if it's still owed" {
  play_with(either_release, () => {
    (ann, ben, has_answered) = (member("ann"), member("ben"), each(false, true))
    id = played(ann, ben)
    if has_answered { ben.says(id, :even) }
    wait(30s)
    since = checkpoint()
    start(["RELEASE=earlier", "FROM={ann.id}", "TO={ben.id}", "HIT={id}"])
    start(["RELEASE=this"])
    wait(15m)
    reminder: Text = "Your coach would like to know how your hit with ann went."
    expect inbox("ben", since) == List.filled(if has_answered { 0 } else { 1 }, reminder)
  })
}
