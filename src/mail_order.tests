// The order of a player's mail, when the relay doesn't take it at once.
import server/scenarios { Behavior, checkpoint, kill, set_peer, set_peer_behavior, start, wait }
import ./club { member }
import ./hit_mail { inbox }
import ./invitations
import ./main { play }

with scenarios

// Has the relay answer this one address with `status`, and take all other mail.
pub fn refuse_address(name: Str, status: Int) {
  refusal = Behavior { response: :status(status), path: "{name}@example.com" }
  set_peer("smtp", :ok, optional: true)
  set_peer_behavior("smtp", refusal, optional: true)
}

test "a hit that's accepted during an outage and called off after it is last said to be off" {
  play(() => {
    (ann, ben, since) = (member("ann"), member("ben"), checkpoint())
    id = ann.invites(ben, 24h)
    set_peer("smtp", :status(421))
    ben.client.send(Server.invitations.accept(id))
    wait(1m)
    if each(false, true) {
      kill()
      start([])
    }

    wait(1m)
    set_peer("smtp", :ok)
    wait(2s)
    ben.client.send(Server.invitations.call_off(id))
    wait(15m)
    expect inbox("ann", since)
      == ["ben has confirmed your hit.", "ben has called off a hit with you."]
  })
}

test "an invitation follows the withdrawal of the last one, and waits for nobody else's mail" {
  play(() => {
    (ann, ben, cy) = (member("ann"), member("ben"), member("cy"))
    sent = [ann.invites(cy, 24h), ann.invites(ben, 24h)]
    wait(30s)
    since = checkpoint()
    set_peer("smtp", :down)
    for id in sent { ann.client.send(Server.invitations.withdraw(id)) }
    wait(2m)
    refuse_address("cy", 450)
    wait(2s)
    _ = ann.invites(ben, 48h)
    wait(15m)
    expect inbox("ben", since)
      == ["ann has withdrawn their invitation.", "ann has invited you to a hit."]
    expect inbox("cy", since) == []
  })
}
