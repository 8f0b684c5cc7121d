// What the scenes share: players, and the hits between them.
import calls { ExportCall }
import server/scenarios { TestClient, wait }
import ../share/impression { Impression }
import ./hit { Plan }
import ./hits { ShownHit }
import ./impressions
import ./invitations
import ./partners
import ./people { invited }

pub type Member { pub client: TestClient, pub id: Text }

pub fn member(name: Str) -> Member {
  (client, id) = invited(name)
  Member { client, id }
}

// Returns the id of a new invitation, for a hit that starts after `delay`.
pub fn Member.invites(self, guest: Member, delay: Duration = 1h) -> Text {
  @client.send(invitation_to(guest, delay))
}

pub fn invitation_to(guest: Member, delay: Duration = 1h) -> ExportCall<Text> {
  Server.invitations.send(guest.id, Plan { starts: Clock.now() + delay })
}

pub fn booked(host: Member, guest: Member, delay: Duration = 1h) -> Text {
  id = host.invites(guest, delay)
  guest.client.send(Server.invitations.accept(id))
  id
}

// Returns the id of a hit that has just been played. A pair who've played before first wait until
// they may again.
pub fn played(host: Member, guest: Member) -> Text {
  listed = host.client.send(Server.partners.everyone())
  if listed.any(it => it.id == guest.id and it.hits_together > 0) { wait(6h) }
  id = booked(host, guest, 5s)
  wait(5s)
  id
}

pub fn Member.says(self, id: Str, said: Impression) {
  @client.send(Server.impressions.give(id, said))
}

// Has two players agree that a hit was even, and returns its id.
pub fn Member.matches(self, other: Member) -> Text {
  id = played(self, other)
  @says(id, :even)
  other.says(id, :even)
  id
}

// Has two players agree that this one is stronger, and returns the hit's id.
pub fn Member.outplays(self, other: Member) -> Text {
  id = played(self, other)
  @says(id, :weaker)
  other.says(id, :stronger)
  id
}

pub fn Member.disables(self, player: Member) {
  @client.send(Server.people.set_disabled(player.id, true))
}

pub fn Member.enables(self, player: Member) {
  @client.send(Server.people.set_disabled(player.id, false))
}

pub fn Member.hits(self) -> List<ShownHit> { @client.send(Server.hits.mine()) }

// Returns the words that the server refuses this call with.
pub fn Member.refusal<T: Owned>(self, call: ExportCall<T>) -> Text {
  _ = @client.send(call) catch error { return error.message }
  "It wasn't refused."
}
