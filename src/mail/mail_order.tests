// The order of a player's mail, when the relay doesn't take it at once.
import server/scenarios {
  Behavior, Checkpoint, checkpoint, kill, set_peer, set_peer_behavior, start, wait,
}
import ../club { Member, booked, head_coach, inbox, member }
import ../impressions
import ../invitations
import ../main { play }

with scenarios

// Has the relay answer this one address with `status`, and take all other mail.
pub fn refuse_address(name: Str, status: Int) {
  refusal = Behavior { response: :status(status), path: "{name}@example.com" }
  set_peer("smtp", :ok, optional: true)
  set_peer_behavior("smtp", refusal, optional: true)
}

test "a hit that's accepted during an outage and called off after it is last said to be off" {
  play(() => {
    (ann, ben, since) = (member("ann"), member("ben"), checkpoint())
    id = ann.invites(ben, 24h)
    set_peer("smtp", :status(421))
    ben.client.send(Server.invitations.accept(id))
    wait(1m)
    if each(false, true) {
      kill()
      start([])
    }

    wait(1m)
    set_peer("smtp", :ok)
    wait(2s)
    ben.client.send(Server.invitations.call_off(id))
    wait(15m)
    expect inbox("ann", since)
      == ["ben has confirmed your hit.", "ben has called off a hit with you."]
  })
}

test "an invitation follows the withdrawal of the last one, and waits for nobody else's mail" {
  play(() => {
    (ann, ben, cy) = (member("ann"), member("ben"), member("cy"))
    sent = [ann.invites(cy, 24h), ann.invites(ben, 24h)]
    wait(30s)
    since = checkpoint()
    set_peer("smtp", :down)
    for id in sent { ann.client.send(Server.invitations.withdraw(id)) }
    wait(2m)
    refuse_address("cy", 450)
    wait(2s)
    _ = ann.invites(ben, 48h)
    wait(15m)
    expect inbox("ben", since)
      == ["ann has withdrawn their invitation.", "ann has invited you to a hit."]
    expect inbox("cy", since) == []
  })
}

test "news that a partner has left or is back keeps its place among the rest" {
  play(() => {
    (ann, ben, coach, since) = (member("ann"), member("ben"), head_coach(), checkpoint())
    set_peer("smtp", :status(421))
    _ = booked(ann, ben, 24h)
    coach.disables(ben)
    wait(1m)
    coach.enables(ben)
    wait(1m)
    set_peer("smtp", :ok)
    coach.disables(ben)
    wait(15m)
    expect inbox("ann", since) == [
      "ben has confirmed your hit.",
      "ben has left the club, so your planned hits together are off.",
      "ben is back at the club, so your planned hits together are on again.",
      "ben has left the club, so your planned hits together are off.",
    ]
  })
}

test "a mail that's refused for good is given up, and the next still goes" {
  play(() => {
    (ann, ben, since) = (member("ann"), member("ben"), checkpoint())
    refuse_address("ben", 550)
    id = ann.invites(ben)
    wait(5s)
    expect since.was_logged("a mail about a hit was given up")
    set_peer("smtp", :ok)
    ann.client.send(Server.invitations.withdraw(id))
    wait(15m)
    expect inbox("ben", since) == ["ann has withdrawn their invitation."]
  })
}

test "a mail is tried until it's three days old, however long it has waited in line" {
  play(() => {
    (ann, ben, since) = (member("ann"), member("ben"), checkpoint())
    set_peer("smtp", each(:down, :status(450), :stall))
    ann.client.send(Server.invitations.withdraw(ann.invites(ben)))
    wait(2h)
    _ = ann.invites(ben, 96h)
    wait(71h)
    set_peer("smtp", :ok)
    since_back = checkpoint()
    wait(30m)
    expect inbox("ben", since_back) == ["ann has invited you to a hit."]
    expect since.was_logged("a mail about a hit was given up")
  })
}

// ## Any news, and any trouble

type Who = ann | ben | cy

table Turn   | who: Who | whom: Who {
  ann_to_ben | :ann     | :ben
  ben_to_ann | :ben     | :ann
  ann_to_cy  | :ann     | :cy
  cy_to_ann  | :cy      | :ann
}

type Trouble = over | down | busy | refuses(Who) | restart
type Pause = short | long
data Step { trouble: Trouble?, turn: Turn, is_keen: Bool, pause: Pause }

// A mail that's due.
data Told { turn: Turn, line: Text }

fn cause(trouble: Trouble) {
  match trouble {
    :over => set_peer("smtp", :ok, optional: true)
    :down => set_peer("smtp", :down, optional: true)
    :busy => set_peer("smtp", :status(421), optional: true)
    :refuses(who) => refuse_address(who.name, 450)
    :restart => start([])
  }
}

// Takes the pair's newest hit a step further, or begins another, and returns the words for that.
fn take_turn(player: Member, partner: Member, name: Str, is_keen: Bool, number: Int) -> Str {
  newest = player.hits().filter(hit => hit.partner == name).max_by(hit => hit.id)
  id = newest?.id else ""
  (call, words) = match (newest?.stage, is_keen) {
    (some(:to_answer), true) => (Server.invitations.accept(id), "has confirmed your hit.")
    (some(:to_answer), false) => (Server.invitations.decline(id), "has declined your invitation.")
    (some(:sent), _) => (Server.invitations.withdraw(id), "has withdrawn their invitation.")
    (some(:booked | :to_rate), false) =>
      (Server.invitations.call_off(id), "has called off a hit with you.")
    (some(:to_rate), true) if partner.hits().any(hit => hit.id == id and hit.stage is :to_rate) =>
      (Server.impressions.give(id, :even), "has sealed their impression, so it's your turn.")
    (_, true) => {
      _ = player.invites(partner, 24h * (number + 1))
      return "has invited you to a hit."
    }
    (_, false) => {
      _ = player.records(partner, 8h * (number + 1))
      return "asks you to confirm that you've had a hit."
    }
  }

  player.client.send(call)
  words
}

fn has_been_told(reader: Who, due: [Told], since: Checkpoint) -> Bool {
  Turn.all.filter(turn => turn.whom == reader).all(turn => {
    inbox(reader.name, since).filter(line => line.starts_with(turn.who.name))
      == due.filter(told => told.turn == turn).map(told => told.line)
  })
}

test "whatever the relay does, each partner's news arrives in the order that it happened" (
  steps: [Step; 16],
  refused: Who,
) {
  set_time_limit(5m)
  play(() => {
    (players, since) = (Who.all.map(who => member(who.name)), checkpoint())
    var due = List<Told>()
    for number, Step { trouble, turn, is_keen, pause } in steps {
      if trouble is some(begun) { cause(begun) }
      (player, partner) = (players[Int(turn.who)], players[Int(turn.whom)])
      words = take_turn(player, partner, turn.whom.name, is_keen, number)
      due.push(Told { turn, line: "{turn.who.name} {words}" })
      if pause is :long { wait(90s) }
    }

    cause(:refuses(refused))
    wait(15m)
    for reader in Who.all {
      expect reader == refused or has_been_told(reader, due, since)
    }

    cause(:over)
    wait(15m)
    expect has_been_told(refused, due, since)
  })
}

test "a crash or a lost reply may repeat a mail, but never after a later one" {
  set_time_limit(5m)
  play(() => {
    (ann, ben, since) = (member("ann"), member("ben"), checkpoint())
    set_peer("smtp", :down)
    ann.client.send(Server.invitations.call_off(booked(ann, ben, 24h)))
    wait(5s)
    set_peer("smtp", :ok)
    simulate(() => wait(20s))
    wait(30m)
    sent = inbox("ben", since)
    (invited, called_off) = ("ann has invited you to a hit.", "ann has called off a hit with you.")
    first_off = sent.find(called_off) else 0
    expect first_off > 0 and sent[..first_off].all(line => line == invited)
    expect sent[first_off..].all(line => line == called_off)
  })
}
