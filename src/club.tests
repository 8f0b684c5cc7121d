// The helpers that scenes share. One that only a single file's tests use stays in that file.
//
// `Server.FILE.NAME(…)` makes the call that the page would. A client's `send` sends it and returns
// the result, or fails as it would on the page. `post_call` returns the whole reply.
import calls { Edit, ExportCall }
import test_tabs { BrowserTab, css }
import server/scenarios {
  Checkpoint, Reply, TestClient, anonymous, as_user, becomes_true, checkpoint, last_as_reply, wait,
}
import ../share/impression { Impression }
import ../share/joining { anyone_may_join }
import ../share/pair { Pair }
import ./account
import ./hit { Plan }
import ./hits { ShownHit }
import ./impressions
import ./introductions
import ./invitations
import ./outcome { Outcome }
import ./partners
import ./people
import ./profile { Profile }
import ./recommendations
import ./reset
import ./roles { Role }

// ## Players and coaches

// Anyone at the club, coaches included.
pub type Member { pub client: TestClient, pub id: Text }

// Someone whom the head coach has invited, and who has joined.
pub fn member(name: Str, role: Role = :player) -> Member {
  (admin, since) = (signed_in("admin"), checkpoint())
  admin.send(Server.people.invite(name, "{name}@example.com", role))
  anonymous().send(Server.reset.set_password(mailed_code(name, since), "a-password"))
  Member { client: signed_in(name), id: id_of(admin, name) }
}

// The admin whom the settings in `play` add, unless a later start has added another.
pub fn head_coach(mailbox: Str = "admin") -> Member {
  client = signed_in(mailbox)
  Member { id: id_of(client, mailbox), client }
}

// The head coach, who stops taking invitations, so that no round pairs them.
pub fn resting_coach() -> Member {
  coach = head_coach()
  change_profile(coach, own => { own.is_available = false })
  coach
}

// Has this coach invite someone to the club. They haven't joined, so their client is a visitor's.
pub fn Member.adds(self, name: Str, mailbox: Str? = none) -> Member {
  @client.send(Server.people.invite(name, "{mailbox else name}@example.com", :player))
  Member { client: anonymous(), id: id_of(@client, mailbox else name) }
}

// Returns the words that the server refuses this call with.
pub fn Member.refusal<T: Owned>(self, call: ExportCall<T>) -> Text {
  _ = @client.send(call) catch error { return error.message }
  "It wasn't refused."
}

pub fn change_profile(player: Member, change: fn(edit Profile)) {
  saved = player.client.send(Server.profile.mine())
  var edited = copy saved
  change(edit edited)
  _ = player.client.send(Server.profile.save(Edit.of(saved, edited)))
}

pub fn Member.disables(self, player: Member) {
  @client.send(Server.people.set_disabled(player.id, true))
}

pub fn Member.enables(self, player: Member) {
  @client.send(Server.people.set_disabled(player.id, false))
}

// ## Hits

// Returns the id of a new invitation, for a hit that starts after `delay`.
pub fn Member.invites(self, guest: Member, delay: Duration = 1h) -> Text {
  @client.send(invitation_to(guest, delay))
}

pub fn invitation_to(guest: Member, delay: Duration = 1h) -> ExportCall<Text> {
  Server.invitations.send(guest.id, Plan { starts: Clock.now() + delay })
}

// The same for a hit that began this long ago, which the guest has yet to confirm.
pub fn Member.records(self, guest: Member, ago: Duration) -> Text {
  @client.send(record_of(guest, Clock.now() - ago))
}

pub fn record_of(guest: Member, starts: Moment) -> ExportCall<Text> {
  Server.invitations.record(guest.id, Plan { starts })
}

pub fn booked(host: Member, guest: Member, delay: Duration = 1h) -> Text {
  id = host.invites(guest, delay)
  guest.client.send(Server.invitations.accept(id))
  id
}

// Returns the id of a hit that has just been played. A pair who've played before first wait until
// they may again.
pub fn played(host: Member, guest: Member) -> Text {
  listed = host.client.send(Server.partners.everyone())
  if listed.any(it => it.id == guest.id and it.hits_together > 0) { wait(6h) }
  id = booked(host, guest, 5s)
  wait(5s)
  id
}

pub fn Member.says(self, id: Str, said: Impression) {
  @client.send(Server.impressions.give(id, said))
}

// Has two players agree that a hit was even, and returns its id.
pub fn Member.matches(self, other: Member) -> Text {
  id = played(self, other)
  @says(id, :even)
  other.says(id, :even)
  id
}

// Has two players agree that this one is stronger, and returns the hit's id.
pub fn Member.outplays(self, other: Member) -> Text {
  id = played(self, other)
  @says(id, :weaker)
  other.says(id, :stronger)
  id
}

pub fn Member.hits(self) -> List<ShownHit> { @client.send(Server.hits.mine()) }

// ## Introductions

pub fn introducing(pairs: [(Member, Member)]) -> ExportCall<()> {
  Server.introductions.send(pairs.map(((one, other)) => Pair { one: one.id, other: other.id }))
}

pub fn introduce(coach: Member, one: Member, other: Member) {
  coach.client.send(introducing([(one, other)]))
}

// Ann, Ben, and the coach who has introduced them.
pub fn introduced() -> (Member, Member, Member) {
  (ann, ben, coach) = (member("ann"), member("ben"), resting_coach())
  introduce(coach, ann, ben)
  (ann, ben, coach)
}

// Whom the coach recommends to each of them, or "" for nobody.
pub fn cards(players: [Member]) -> List<Text> {
  players.map(player => player.client.send(Server.recommendations.mine())?.partner.name else "")
}

pub fn card_id(player: Member) -> Text {
  player.client.send(Server.recommendations.mine())?.id else panic("they have no card")
}

pub fn listed(coach: Member) -> List<Text> {
  coach.client.send(Server.introductions.list()).map(it => "{it.players}: {it.progress.label}")
}

// The newest comes first.
pub fn outcomes(coach: Member) -> List<Outcome?> {
  coach.client.send(Server.introductions.list()).map(it => it.outcome)
}

// The state, the outcome and any button in each row that the coach sees.
pub fn cells(coach: Member) -> List<Text> {
  tab = coach.client.open_tab("/introductions")
  shown = tab.texts(css("td :is(.badge, .outcome, .reminded, button)"))
  tab.close()
  shown
}

// ## Mail

// The first line of each mail that they've been sent so far, in the order that the relay took them.
pub fn inbox(name: Str, since: Checkpoint) -> List<Text> {
  sent = since.outgoing_calls("MAIL {name}@example.com")
  sent.map(call => Text(last_as_reply([call]).body.lines()[0]))
}

// The same once the mail has had time to go.
pub fn mail_to(name: Str, since: Checkpoint) -> List<Text> {
  wait(30s)
  inbox(name, since)
}

// Returns the code in the newest mail to them, which starts with that or with a link that ends in
// it.
pub fn mailed_code(name: Str, since: Checkpoint) -> Text {
  to_them: Text = "MAIL {name.lower_ascii()}@example.com"
  expect becomes_true(20s, () => not since.outgoing_calls(to_them).is_empty())
  line = copy last_as_reply(since.outgoing_calls(to_them)).body.lines()[0]
  Text(line.cut('#').1 else line)
}

// ## Accounts

pub fn joined(name: Str) -> TestClient {
  if not anyone_may_join { return member(name).client }
  since = checkpoint()
  _ = post_join(name, none)
  as_user(name).with_login(post_join(name, mailed_code(name, since)))
}

pub fn post_join(name: Str, code: Text?) -> Reply {
  anonymous().post_call(Server.account.join(name, "{name}@example.com", "a-password", code))
}

pub fn id_of(staff: TestClient, name: Str) -> Text {
  everyone = staff.send(Server.people.list())
  copy (everyone.first_where(it => it.email == "{name}@example.com") else panic("not listed")).id
}

// A new session for someone who has an account.
pub fn signed_in(name: Str) -> TestClient {
  signing_in = Server.account.sign_in("{name}@example.com", "a-password")
  as_user(name).with_login(anonymous().post_call(signing_in))
}

pub fn join_by_form(tab: BrowserTab, name: Str) {
  if not anyone_may_join {
    _ = member(name)
    return sign_in_by_form(tab, name, "a-password")
  }

  tab.click("Create an account")
  tab.type("Email", "{name}@example.com")
  tab.type("Name", name)
  tab.type("Password", "a-password")
  since = checkpoint()
  tab.click("Join")
  tab.type("Code", mailed_code(name, since))
  tab.click("Join")
}

pub fn sign_in_by_form(tab: BrowserTab, name: Str, password: Str) {
  tab.type("Email", "{name}@example.com")
  tab.type("Password", password)
  tab.click("Sign in")
}
