// Choosing a name, as someone joins, edits their profile or is invited by a coach.
import calls { Edit }
import tasks
import test_tabs { css, open_tab }
import server/backend
import server/saved_state
import server/scenarios { TestClient, anonymous, checkpoint, start, wait }
import ./account
import ./club { Member, change_profile, head_coach, id_of, mailed_code, member, signed_in }
import ./main { play }
import ./people
import ./profile { Profile }
import ./state { database, empty_club }

with scenarios

const taken = "That name is taken. Choose another."
const reserved = "That name is kept for the head coach. Choose another."
const like_an_address = "A name can't have a slash, or a dot followed directly by two letters."

// Returns the reason that the page is to show beside the name, or none if the name is accepted.
fn refusal(choose: fn() fails calls.CallError) -> Text? {
  choose() catch error {
    expect error.field == "name"
    return error.message
  }

  none
}

fn renaming(player: Member, name: Text) -> Text? {
  refusal(() => change_profile(player, own => { own.name = name }))
}

fn joining(name: Text, code: Text?) -> Text? {
  refusal(() => anonymous().send(Server.account.join(name, "zed@example.com", "a-password", code)))
}

fn code_to_join() -> Text {
  since = checkpoint()
  expect joining("zed", none) is none
  mailed_code("zed", since)
}

fn inviting(coach: Member, name: Text, mailbox: Str) -> Text? {
  refusal(() => coach.client.send(Server.people.invite(name, "{mailbox}@example.com", :player)))
}

fn name_of(client: TestClient) -> Text { client.send(Server.account.me()).name }

test "nobody joins as the head coach, as another player, or as a web address" {
  play(() => {
    expect renaming(member("ann"), "Ann Lee") is none
    (name, reason) = each(
      ("Head coach", reserved),
      ("ann  lee", taken),
      ("Pay your fees at https://example.com/pay", like_an_address),
    )
    expect joining(name, code_to_join()) == reason
  })
}

test "someone who is joining learns that a name is taken only with the right code" with test_tabs {
  play(() => {
    expect renaming(member("ann"), "Ann Lee") is none
    (tab, since) = (open_tab("/"), checkpoint())
    tab.click("Create an account")
    tab.type("Email", "zed@example.com")
    tab.type("Name", "ann  LEE")
    tab.type("Password", "a-password")
    tab.click("Join")
    code = mailed_code("zed", since)
    tab.type("Code", "aaaa-bbbb-cccc")
    tab.click("Join")
    expect tab.screen().contains("That code is wrong") and not tab.is_visible(taken)

    tab.type("Code", code)
    tab.click("Join")
    expect tab.is_visible(taken) and tab.attribute("Name", "aria-invalid") == "true"
    tab.type("Name", "Ann Lee Jr")
    tab.click("Join")
    expect name_of(signed_in("zed")) == "Ann Lee Jr"
  })
}

test "one right code may try any number of names" {
  play(() => {
    (_, code) = (member("ann"), code_to_join())
    for _ in 0..50 { expect joining("ann", code) == taken }
    expect joining("zed", code) is none
  })
}

test "a name that nobody may have is refused before a code is asked for" {
  play(() => {
    expect joining("Head coach", none) == reserved and joining("St.John", none) == like_an_address
  })
}

test "a name stays its owner's, even once they're disabled, until they change it" {
  play(() => {
    (ann, ben) = (member("ann"), member("ben"))
    expect renaming(ann, "Ann Lee") is none and renaming(ann, "ANN LEE") is none
    if each(false, true) { head_coach().disables(ann) }

    for name in ["Ann Lee", "An\u{200b}n Lee", "Ann\u{3164}Lee", "An\u{3164}n Lee"] {
      expect renaming(ben, name) == taken
    }

    expect name_of(ben.client) == "ben"
    expect renaming(ben, "ann") is none
  })
}

test "the head coach's name is kept for admins who are added at start-up" {
  play(() => {
    (ann, first) = (member("ann"), head_coach())
    change_profile(first, own => { own.times = [:sundays] })
    if each(false, true) { expect renaming(first, "Zoe Park") is none }
    expect renaming(ann, "head coach") == reserved
    expect inviting(first, "head coach", "cy") == reserved

    start(["ADMIN_EMAIL=second@example.com"])
    expect name_of(signed_in("second")) == "Head coach"
  })
}

test "a coach's invitation holds its name, and can be sent again, until it's withdrawn" {
  play(() => {
    (coach, ben) = (head_coach(), member("ben"))
    for _ in 0..2 { expect inviting(coach, "Cy Dunn", "cy") is none }
    since = checkpoint()
    expect renaming(ben, "Cy Dunn") == taken and joining("Cy Dunn", code_to_join()) == taken
    expect inviting(coach, "cy dunn", "di") == taken and inviting(coach, "Ben", "cy") == taken
    expect inviting(coach, "example.com", "di") == like_an_address
    wait(30s)
    expect since.outgoing_calls("MAIL di@example.com").is_empty()
    expect coach.client.send(Server.people.list()).map(it => it.name)
      == ["Head coach", "ben", "Cy Dunn"]

    coach.client.send(Server.people.withdraw(id_of(coach.client, "cy")))
    expect renaming(ben, "Cy Dunn") is none
  })
}

test "the profile and a coach's invitation show the reason beside the name" with test_tabs {
  play(() => {
    (_, tab) = (member("ann"), head_coach().client.open_tab("/account"))
    tab.type("Name", "example.com")
    tab.click("Save profile")
    expect tab.is_visible(like_an_address) and tab.attribute("Name", "aria-invalid") == "true"

    tab.visit("/people")
    tab.click("Add someone")
    tab.type("Their name", "Ann")
    tab.type("Their email", "cy@example.com")
    tab.click("Invite")
    expect tab.is_visible(taken) and tab.attribute("Their name", "aria-invalid") == "true"
  })
}

test "a name can't turn the coach's list of results backward, or be invisible there"
    with test_tabs {
  play(() => {
    (ann, bo) = (member("ann"), member("bo"))
    _ = ann.outplays(bo)
    change_profile(ann, own => { own.name = "ann\u{202e}" })
    change_profile(bo, own => { own.name = "\u{3164}" })
    expect head_coach().client.open_tab("/results").texts(css(".summary"))
      == ["ann was stronger than Unnamed player"]
  })
}

test "of two players who take one name at once, one gets it and the other keeps their own" {
  play(() => {
    pair = [member("ben"), member("di")]
    simulate(only: [], () => {
      told = tasks.map_index(2, i => renaming(pair[i], "Sam Poe"))
      names = pair.map(player => name_of(player.client))
      expect (told == [none, taken] and names == ["Sam Poe", "di"])
        or (told == [taken, none] and names == ["ben", "Sam Poe"])
    })
  })
}

test "someone who joins and someone who is invited can't get one name at once" {
  play(() => {
    (coach, code) = (head_coach(), code_to_join())
    simulate(only: [], () => {
      told = tasks.map_index(2, i => if i == 0 {
        joining("Sam Poe", code)
      } else {
        inviting(coach, "Sam Poe", "sam")
      })

      expect told == [none, taken] or told == [taken, none]
      expect coach.client.send(Server.people.list()).map(it => it.name) == ["Head coach", "Sam Poe"]
    })
  })
}

test "names that an earlier release saved stay, and their owners can save their other details" {
  for name in ["Sam  Roe", "head coach", "example.com", "\u{3164}"] {
    var before = empty_club(), setup = saved_state.fake_tx("", Moment.epoch())
    for login in ["one", "two"] {
      account = members.add_account(edit setup, login, members.no_password(), database)
      before.players.insert(account.id, Player(name))
    }

    for id in before.players.all().keys() {
      var db = copy before, tx = saved_state.fake_tx(id, Moment.epoch())
      tx.members = copy setup.members
      saved = profile.mine(backend.fake_user(id), db)
      edited = Profile { ..saved, times: [:sundays] }
      expect profile.save(backend.fake_user(id), edit db, edit tx, Edit.of(saved, edited)) == edited
      saved_state.run_rules(before, db, edit tx)
      expect tx.broken_rule is none
    }
  }
}
