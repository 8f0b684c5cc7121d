// Who is mailed, and what the mail says. mail_order.tests is about when it goes.
import server/scenarios { checkpoint, last_as_reply, set_peer, wait }
import ../club {
  booked, card_id, cards, change_profile, head_coach, inbox, introduce, introducing, invitation_to,
  mail_to, mailed_code, member, played,
}
import ../introductions
import ../invitations
import ../main { play }
import ../recommendations

with scenarios

test "each player is told what the other has done about a hit" {
  play(() => {
    (ann, bo) = (member("ann"), member("bo"))
    since = checkpoint()
    bo.client.send(Server.invitations.decline(ann.invites(bo)))
    bo.client.send(Server.invitations.withdraw(bo.invites(ann)))
    ann.client.send(Server.invitations.call_off(booked(ann, bo)))
    expect mail_to("ann", since) == [
      "bo has declined your invitation.",
      "bo has invited you to a hit.",
      "bo has withdrawn their invitation.",
      "bo has confirmed your hit.",
    ]
    expect mail_to("bo", since) == [
      "ann has invited you to a hit.",
      "ann has invited you to a hit.",
      "ann has called off a hit with you.",
    ]
  })
}

test "the first impression of a hit prompts the other player, without giving it away" {
  play(() => {
    (ann, bo) = (member("ann"), member("bo"))
    (id, since) = (played(ann, bo), checkpoint())
    ann.says(id, each(:weaker, :even))
    bo.says(id, :even)
    expect mail_to("bo", since) == ["ann has sealed their impression, so it's your turn."]
    expect mail_to("ann", since).is_empty()
  })
}

test "a player can turn the mail off" {
  play(() => {
    (ann, bo, since) = (member("ann"), member("bo"), checkpoint())
    change_profile(bo, own => { own.wants_mail = false })
    _ = ann.invites(bo)
    expect mail_to("bo", since).is_empty()
  })
}

test "a mail that has waited goes by the name and the settings of the moment when it's sent" {
  play(() => {
    (ann, ben, cy, since) = (member("ann"), member("ben"), member("cy"), checkpoint())
    set_peer("smtp", :down)
    _ = (ann.invites(ben), ann.invites(cy))
    change_profile(ann, own => { own.name = "Ann Lee" })
    change_profile(cy, own => { own.wants_mail = false })
    wait(1m)
    set_peer("smtp", :ok)
    wait(15m)
    expect inbox("ben", since).size == 1 and inbox("cy", since) == []
    sent = last_as_reply(since.outgoing_calls("MAIL ben@example.com"))
    expect sent.header("subject") == "You're invited to a hit"
    expect sent.body.lines() == [
      "Ann Lee has invited you to a hit.",
      "",
      "https://app.example",
      "",
      "You can turn these emails off in your account.",
    ]

    change_profile(cy, own => { own.wants_mail = true })
    wait(15m)
    expect inbox("cy", since) == []
  })
}

test "a player can't write paragraphs of the club's mail by way of their name" {
  play(() => {
    (ann, bo) = (member("ann"), member("bo"))
    change_profile(ann, own => { own.name = "Your account is locked.\r\n\r\nCall me.\n\n\n\n" })
    since = checkpoint()
    _ = ann.invites(bo)
    expect mail_to("bo", since) == ["Your account is locked. Call me. has invited you to a hit."]
  })
}

test "someone who hasn't used a coach's invitation gets no mail about hits" {
  play(() => {
    (ben, before) = (member("ben"), checkpoint())
    cy = head_coach().adds("Cy Dunn", "cy")
    (_, since) = (mailed_code("cy", before), checkpoint())
    _ = ben.client.post_call(invitation_to(cy))
    expect mail_to("cy", since) == []
  })
}

test "each player who is introduced gets one email, unless they've turned mail off" {
  play(() => {
    (ann, ben, cy, di, _) = (member("ann"), member("ben"), member("cy"), member("di"), member("ed"))
    change_profile(di, own => { own.wants_mail = false })
    (coach, since) = (head_coach(), checkpoint())
    coach.client.send(introducing([(ann, ben), (cy, di)]))
    expect ["ann", "ben", "cy", "di", "ed", "admin"].map(name => mail_to(name, since)) == [
      ["Your coach recommends a hit with ben."],
      ["Your coach recommends a hit with ann."],
      ["Your coach recommends a hit with di."],
      [],
      [],
      [],
    ]
    expect cards([di]) == ["cy"]
  })
}

test "a round that's refused mails nobody, and nor does the end of an introduction" {
  play(() => {
    (ann, ben, cy, di, ed) =
      (member("ann"), member("ben"), member("cy"), member("di"), member("ed"))
    coach = head_coach()
    introduce(coach, ben, ed)
    wait(30s)
    since = checkpoint()
    expect coach.client.send(introducing([(cy, di), (ann, ben)])) fails _
    match each(0..5) {
      0 => ben.client.send(Server.recommendations.pass(card_id(ben)))
      1 => change_profile(ben, own => { own.is_available = false })
      2 => coach.client.send(Server.introductions.withdraw(card_id(ben)))
      3 => coach.disables(ben)
      else => wait(336h)
    }

    expect cards([ann, cy, di, ed]) == ["", "", "", ""]
    for name in ["ann", "ben", "cy", "di", "ed", "admin"] { expect mail_to(name, since) == [] }
  })
}
