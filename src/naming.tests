// Choosing a name, as someone joins, edits their profile or is invited by a coach.
import calls
import server/scenarios { anonymous, checkpoint }
import ./account { mailed_code }
import ./club { Member, member }
import ./main { play }
import ./profile { change_profile }

with scenarios

const taken = "Someone else has that name. Choose another."
const reserved = "That name is kept for the head coach. Choose another."
const like_an_address = "A name can't have a slash, or a dot followed directly by two letters."

// Returns the reason that the page is to show beside the name, or none if the name is accepted.
fn refusal(choose: fn() fails calls.CallError) -> Text? {
  choose() catch error {
    expect error.field == "name"
    return error.message
  }

  none
}

fn renaming(player: Member, name: Text) -> Text? {
  refusal(() => change_profile(player, own => { own.name = name }))
}

fn joining(name: Text, code: Text?) -> Text? {
  refusal(() => anonymous().send(Server.account.join(name, "zed@example.com", "a-password", code)))
}

fn code_to_join() -> Text {
  since = checkpoint()
  expect joining("zed", none) is none
  mailed_code("zed", since)
}

test "nobody joins as the head coach, as another player, or as a web address" {
  play(() => {
    expect renaming(member("ann"), "Ann Lee") is none
    (name, reason) = each(
      ("Head coach", reserved),
      ("ann  lee", taken),
      ("Pay your fees at https://example.com/pay", like_an_address),
    )
    expect joining(name, code_to_join()) == reason
  })
}
