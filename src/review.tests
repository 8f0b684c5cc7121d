import tasks
import server/scenarios { TestClient, kill, start }
import ./account { signed_in }
import ./club { Member, member }
import ./ladder
import ./main { play }
import ./partners
import ./people { invited }

with scenarios

// Ann outplayed Cy, in the hit `stale`. Since then, each of them has been even with Bo.
type Triangle { ann: Member, bo: Member, cy: Member, stale: Text, ann_and_bo: Text }

fn triangle() -> Triangle {
  (ann, bo, cy) = (member("ann"), member("bo"), member("cy"))
  (stale, ann_and_bo, _) = (ann.outplays(cy), ann.matches(bo), bo.matches(cy))
  Triangle { ann, bo, cy, stale, ann_and_bo }
}

fn loops_and_results(coach: TestClient) -> (Int, Int) {
  club = coach.send(Server.ladder.standings())
  (club.loops.size, club.result_count)
}

test "setting a result aside ends its loop, and restoring it brings that back" {
  play(() => {
    (club, coach) = (triangle(), signed_in("admin"))
    coach.send(Server.review.set_aside(club.stale))
    kill()
    start([])
    expect loops_and_results(coach) == (0, 2)
    expect coach.send(Server.review.set_aside(club.stale)) fails e
      and e.message == "That result has already been set aside."

    coach.send(Server.review.restore(club.stale))
    expect loops_and_results(coach) == (1, 3)
    expect coach.send(Server.review.restore(club.stale)) fails e
      and e.message == "That result isn't set aside."
  })
}

test "an even result that's set aside no longer holds a player in a band" {
  play(() => {
    club = triangle()
    signed_in("admin").send(Server.review.set_aside(club.ann_and_bo))
    expect club.ann.client.send(Server.partners.my_band()).mates.is_empty()
  })
}

test "a player can't set a result aside or restore one" {
  play(() => {
    club = triangle()
    expect club.cy.client.send(Server.review.set_aside(club.stale)) fails e and e.kind is :forbidden
    signed_in("admin").send(Server.review.set_aside(club.stale))
    expect club.ann.client.send(Server.review.restore(club.stale)) fails e and e.kind is :forbidden
  })
}

test "a result that contradicts nothing, or has been replaced, can't be set aside" {
  play(() => {
    (club, coach) = (triangle(), signed_in("admin"))
    (harmless, _) = (club.bo.matches(member("di")), club.ann.outplays(club.cy))
    for id in [harmless, club.stale] {
      expect coach.send(Server.review.set_aside(id)) fails e and e.message.contains("so it stays")
    }
  })
}

test "a pair whose result is set aside has none until they agree on a new one" {
  play(() => {
    (club, coach) = (triangle(), signed_in("admin"))
    coach.send(Server.review.set_aside(club.cy.outplays(club.ann)))
    expect loops_and_results(coach) == (0, 2)
    _ = club.ann.matches(club.cy)
    expect loops_and_results(coach) == (0, 3)
  })
}

test "two coaches who mend one loop at once set only one result aside" {
  play(() => {
    club = triangle()
    coaches = [signed_in("admin"), invited("zoe", :coach).0]
    choices = [club.stale, club.ann_and_bo]
    simulate(only: [], () => {
      _ = tasks.map_index(2, i => coaches[i].post_call(Server.review.set_aside(choices[i])))
      expect loops_and_results(coaches[0]) == (0, 2)
    })
  })
}
