import tasks
import test_tabs { css }
import server/scenarios { power_loss, set_disk_fault, start, wait }
import ./club { booked, head_coach, member, played }
import ./hits
import ./invitations
import ./main { play }

with scenarios

test "a player sees their partner's impression only after giving their own, which is final" {
  play(() => {
    (ann, bo) = (member("ann"), member("bo"))
    id = played(ann, bo)
    ann.says(id, :stronger)
    expect (ann.hits()[0].i_said, ann.hits()[0].they_said) == (:stronger, none)
    expect (bo.hits()[0].i_said, bo.hits()[0].they_said) == (none, none)

    bo.says(id, :even)
    expect (bo.hits()[0].i_said, bo.hits()[0].they_said) == (:even, :stronger)
    expect bo.refusal(Server.impressions.give(id, :weaker))
      == "You've already given your impression of this hit, and it's final."
  })
}

test "an impression is only taken from a hit's own players, once they've played" {
  play(() => {
    (ann, bo) = (member("ann"), member("bo"))
    (id, unanswered) = (booked(ann, bo, 1m), ann.invites(bo, 7h))
    expect ann.refusal(Server.impressions.give(unanswered, :even))
      == "Your partner has to answer this invitation first."
    expect ann.refusal(Server.impressions.give(id, :even)) == "This hit hasn't begun yet."
    wait(1m)
    expect head_coach().client.send(Server.impressions.give(id, :even)) fails e
      and e.kind is :not_found
  })
}

test "saying that a hit didn't happen doesn't unseal the other's impression" {
  play(() => {
    (ann, bo) = (member("ann"), member("bo"))
    id = played(ann, bo)
    ann.says(id, :weaker)
    expect ann.refusal(Server.invitations.call_off(id)).contains("it's final")
    bo.client.send(Server.invitations.call_off(id))
    expect bo.hits()[0].they_said is none
    expect bo.refusal(Server.impressions.give(id, :even)) == "This hit was called off."
  })
}

test "two impressions that are given at once are both kept" {
  play(() => {
    pair = [member("ann"), member("bo")]
    id = played(pair[0], pair[1])
    simulate(only: [], () => {
      _ = tasks.map_index(2, i => pair[i].says(id, :even))
      expect pair.all(player => player.hits()[0].they_said == :even)
    })
  })
}

test "an impression is saved once, even if the server crashes or its disk fails" {
  play(() => {
    (ann, bo) = (member("ann"), member("bo"))
    id = played(ann, bo)
    ann.says(id, :even)
    same_call = bo.client.with_header("idempotency-key", "first-impression")
    _ = simulate(() => same_call.post_call(Server.impressions.give(id, :even)))
    same_call.send(Server.impressions.give(id, :even))
    expect ann.hits()[0].they_said == :even
  })
}

test "an answer that the disk doesn't take never unseals the partner's" {
  play(() => {
    (ann, bo) = (member("ann"), member("bo"))
    id = played(ann, bo)
    ann.says(id, :weaker)
    wait(30s)
    set_disk_fault(each(:full, :error, :slow(20s)))
    _ = bo.client.with_timeout(2s).post_call(Server.impressions.give(id, :even))
    expect not bo.client.with_timeout(2s).post_call(Server.hits.mine()).body.contains("weaker")
    power_loss()
    set_disk_fault(:ok)
    start([])
    expect (bo.hits()[0].i_said, bo.hits()[0].they_said) == (none, none)
  })
}

// ## Through the page

test "both players are asked once the hit begins, and see both answers at the end" with test_tabs {
  play(() => {
    (host, guest) = (member("ann"), member("bo"))
    _ = booked(host, guest, 20s)
    (ann, bo) = (host.client.open_tab("/"), guest.client.open_tab("/"))
    expect not ann.is_visible("Stronger")
    wait(25s)

    ann.click("Seal my answer about bo")
    expect host.hits()[0].i_said is none
    ann.click("Stronger")
    ann.click("Seal my answer about bo")
    wait(5s)
    expect ann.texts(css(".said")) == ["You found them stronger."]
    expect ann.is_visible("Waiting for their impression") and bo.count(css(".said")) == 0

    bo.click("About even")
    bo.click("Seal my answer about ann")
    wait(5s)
    expect ann.texts(css(".said")) == ["You found them stronger. They found you about even."]
    expect bo.texts(css(".said")) == ["You found them about even. They found you stronger."]
  })
}
