// What the server saves, and the rules that it follows. Rows are held in memory, and each change is
// synced to a log on disk before the reply is sent.
part rules
part sealed
part unsent

import server/backend { User }
import server/members
import server/private_rows { Private }
import server/saved_state
import server/store
import ../share/impression { Impression }
import ../share/play_time { PlayTime }
import ../share/usage { Usage }
import ./hit { Hit }
import ./introduction { Introduction }
import ./mail/news { Envelope, Unsent }
import ./name { NameKeys, ShownName, UserName, are_same, head_coach_name, objection_to, shown_name }
import ./ranking/evidence { Evidence }
import ./result { Result, agreed_result, in_use }
import ./roles { Role }

// Everyone who has an account is a player, coaches included. The row stays after they've left.
pub type Player {
  typed_name: UserName,  // This is private, so that no other module can show it as it is.
  pub times: List<PlayTime> = [],
  pub is_available: Bool = true,
  pub wants_mail: Bool = true,
  pub has_left: Bool = false,
}

pub Player is store.Row { typed_name as "name" }

pub fn Player.new(name: UserName) -> Player { Player { typed_name: name } }
pub fn Player.rename(edit self, name: UserName) { @typed_name = name }
pub fn Player.name(self) -> ShownName { shown_name(@typed_name) }
pub fn Player.gets_mail(self) -> Bool { @wants_mail and not @has_left }

pub fn Player.label(self) -> Text {
  if @has_left { "{@name()} (left)" } else { @name() }
}

// A name isn't unique here, since head coaches share one, and an earlier release let anyone.
pub data PlayerIndexes { spaced_name: store.Index<Text>, closed_name: store.Index<Text> }

pub PlayerIndexes is store.Indexes<Text, Player> {
  fn add_keys(edit self, _id: Text, player: Player) {
    keys = NameKeys(player.name())
    @spaced_name.add(keys.spaced)
    @closed_name.add(keys.closed)
  }
}

pub data SetAside { coach: Text, at: Moment }

pub data HitIndexes { player: store.Index<Text> }

pub HitIndexes is store.Indexes<Text, Hit> {
  fn add_keys(edit self, _id: Text, hit: Hit) {
    @player.add(hit.host)
    @player.add(hit.guest)
  }
}

// This finds the one that a player has saved as open, which may have lapsed since.
pub data IntroductionIndexes { open_to: store.Index<Text> }

pub IntroductionIndexes is store.Indexes<Text, Introduction> {
  fn add_keys(edit self, _id: Text, made: Introduction) {
    if made.saved_as is not :open { return }
    @open_to.add(made.one)
    @open_to.add(made.other)
  }
}

pub type State {
  // By account id. Show these to others, and not email addresses.
  pub players: store.Table<Text, Player, store.InMemory, PlayerIndexes> = store.Table(),
  pub hits: store.Table<Text, Hit, store.InMemory, HitIndexes> = store.Table(),  // by id

  // By hit and by the player who gave it, who is its owner.
  impressions: store.Table<(Text, Text), Private<Impression>> = store.Table(),

  // By hit. The bands are worked out from these alone, so they can't give an impression away.
  pub results: store.Table<Text, Result> = store.Table(),
  pub set_asides: store.Table<Text, SetAside> = store.Table(),  // by hit

  // By id, so the oldest comes first.
  pub introductions: store.Table<Text, Introduction, store.InMemory, IntroductionIndexes> =
    store.Table(),

  // When a coach sent each reminder, by hit. It doesn't say who was mailed, which is private.
  pub reminders: store.Table<Text, Moment> = store.Table(),

  // Each line of news, by partner and by reader. The oldest comes first.
  unsent: store.Table<(Text, Text), List<Unsent>> = store.Table(),
}

pub State is store.Tables

pub fn State.player(self, id: Str) -> Player {
  @players.get(id) else panic("every account has a player, who is never removed")
}

// Whether any account but `id` has this name. A withdrawn invitation leaves a row, but no account.
pub fn State.is_name_taken(self, accounts: members.Members, id: Str, name: ShownName) -> Bool {
  // A rule and the mutations that it judges all ask this, so only a claim would notice a slip here.
  claim every other: Text {
    if other != id and accounts.get(other) is not none and @players.row(other) is some(player) {
      if are_same(name, player.name()) returns true { result }
    }
  }

  keys = NameKeys(name)
  namesakes = @players.all_with_key(it => it.spaced_name, keys.spaced).keys()
    + @players.all_with_key(it => it.closed_name, keys.closed).keys()
  namesakes.any(other => other != id and accounts.get(other) is not none)
}

// The results that the bands are made from.
pub fn State.results_in_use(self) -> List<Result> {
  // Each is a saved result that hasn't been set aside, and its pair has no later one.
  claim every used in result {
    (any id: Text { @results.row(id) == used })
      and @set_asides.row(used.hit_id) is none
      and every id: Text {
        if @results.row(id) is some(other) and other.pair() == used.pair() {
          other.played_at <= used.played_at
        }
      }
  }

  // A saved result is only left out if it's set aside, or its pair has another that's as late.
  claim every id: Text {
    if @results.row(id) is some(unused) and not result.has(unused) {
      @set_asides.row(unused.hit_id) is not none or any other_id: Text {
        @results.row(other_id) is some(other)
          and other != unused
          and other.pair() == unused.pair()
          and other.played_at >= unused.played_at
      }
    }
  }

  in_use(@results.all().values(), Set.of(@set_asides.all().keys()))
}

// Says by hit how each of these results is used. They have to include all of each pair's.
pub fn State.usages(self, results: [Result]) -> Map<Text, Usage> {
  set_aside = Set.of(@set_asides.all().keys())
  var found = Map.of(results, agreed => (agreed.hit_id, Usage.replaced))
  for used in in_use(results, set_aside) { found[used.hit_id] = :counts }
  for id, edit usage in found {
    if set_aside.has(id) { usage = :set_aside }
  }

  found
}

// Whether this hit's result is on one of the circles that explain a loop.
pub fn State.is_contradicted(self, hit_id: Str) -> Bool {
  // A rule and the mutation that it judges both ask this, so only a claim would notice a slip here.
  spec club = Evidence(@results_in_use())
  claim if result {
    club.is_in_a_contradiction(hit_id) and club.is_in_a_loop(hit_id)
  }

  claim if club.denies(hit_id) { result }

  Evidence(@results_in_use()).contradicted().has(hit_id)
}

pub fn State.has_hit_planned(self, one: Str, other: Str, now: Moment) -> Bool {
  // A rule and the mutation that it judges both ask this, so only a claim would notice a slip here.
  claim if one != other {
    result == any id: Text {
      @hits.row(id) is some(hit) and hit.is_between(one, other) and match hit.status {
        :invited =>
          now < (if hit.plan.starts > hit.sent_at { hit.plan.starts } else { hit.sent_at + 168h })
        :accepted => now < hit.plan.starts
        else => false
      }
    }
  }

  @hits
    .all_with_key(it => it.player, one)
    .values()
    .any(hit => hit.partner_of(one) == other and hit.is_planned(now))
}

// The introduction that this player has open, with its id.
pub fn State.open_introduction(self, player: Str, now: Moment) -> (Text, Introduction)? {
  claim if result is some((id, made)) {
    @introductions.row(id) == made and made.is_open_to(player) and made.progress(now) is :open
  }

  claim every id: Text {
    if @introductions.row(id) is some(made)
        and made.is_open_to(player)
        and made.progress(now) is :open {
      result is not none
    }
  }

  @introductions
    .all_with_key(it => it.open_to, player)
    .to_list()
    .first_where(((_, made)) => made.progress(now) is :open)
}

pub const database = saved_state.Database<State>.new()

// Users sign in with an email address that they've shown is theirs. Their session is in a cookie.
pub const store_options: saved_state.Options = saved_state.Options {
  members: members.Options {
    token_transport: :cookie,
    names: :confirmed_emails,
    // So that an admin who leaves can be removed by another. Any admin can then demote or disable
    // the rest.
    top_role: Role.admin.rank(),
  },
}

pub State is saved_state.Stored {
  keeps_members = true
  keeps_jobs = true
  staff_role = Role.coach.rank()  // The lowest rank for an export that takes `Staff`.

  // This runs after every change, whichever mutation, job or sign-up made it. If a rule is broken,
  // nothing is saved. Each rule has a check in rules.stet, and state.tests breaks it on purpose.
  // The list can't be split into helpers, since a `proved require` only covers every change if it's
  // in this function.
  fn rules(before: State, after: State, edit tx: saved_state.Tx) {
    // A new table won't compile until it's listed here, so that its rules aren't forgotten.
    State {
      players: _,
      hits: _,
      impressions: _,
      results: _,
      set_asides: _,
      introductions: _,
      reminders: _,
      unsent: _,
    } = after

    // ## Players

    players_edit_own_rows =
      tx.keeps_rule("only a coach can change another player", changes_own_player(before, after, tx))
    proved require players_edit_own_rows

    players_are_never_removed =
      tx.keeps_rule("a player is never removed", removes_no_player(before, after))
    proved require players_are_never_removed

    new_names_are_free = tx.keeps_rule(
      "nobody chooses a name that's taken, kept for the head coach, or like a web address",
      chooses_free_names(before, after, tx),
    )
    proved require new_names_are_free

    // ## Hits

    hosts_send_own_invitations = tx.keeps_rule(
      "nobody invites in someone else's name",
      invites_in_own_name(before, after, tx.user_id),
    )
    proved require hosts_send_own_invitations

    guests_have_joined = tx.keeps_rule(
      "no hit is sent to someone who has yet to use a coach's invitation",
      waits_for_guests_to_join(before, after, tx.members),
    )
    proved require guests_have_joined

    plans_are_fixed =
      tx.keeps_rule("a hit's players and plan never change", keeps_plans(before, after))
    proved require plans_are_fixed

    right_player_answers = tx.keeps_rule(
      "only the right player answers or ends a hit",
      takes_own_steps(before, after, tx.user_id),
    )
    proved require right_player_answers

    hits_are_spaced_out = tx.keeps_rule(
      "no hit is accepted less than 6 hours from another accepted hit of the same pair",
      spaces_hits_out(before, after),
    )
    proved require hits_are_spaced_out

    // ## Impressions and results

    impressions_are_own = tx.keeps_rule(
      "a player gives only their own impression, of a hit that they've played",
      speaks_for_self(before, after, tx.user_id, tx.now),
    )
    proved require impressions_are_own

    impressions_are_final =
      tx.keeps_rule("an impression is final", changes_no_impression(before, after))
    proved require impressions_are_final

    results_follow_impressions = tx.keeps_rule(
      "a hit has a result exactly when both impressions agree",
      results_match_impressions(before, after),
    )
    proved require results_follow_impressions

    // ## Setting results aside

    only_coaches_set_aside = tx.keeps_rule(
      "only a coach sets a result aside or restores it",
      sets_aside_as_coach(before, after, tx),
    )
    proved require only_coaches_set_aside

    set_asides_are_signed = tx.keeps_rule(
      "a result is set aside in the name of the coach who did it",
      sets_aside_in_own_name(before, after, tx),
    )
    proved require set_asides_are_signed

    set_asides_are_contradicted = tx.keeps_rule(
      "a result is only set aside while it's part of a contradiction",
      sets_aside_contradicted(before, after),
    )
    proved require set_asides_are_contradicted

    // ## Introductions

    one_open_introduction_each =
      tx.keeps_rule("nobody has two open introductions", opens_one_each(before, after))
    proved require one_open_introduction_each

    only_coaches_introduce = tx.keeps_rule(
      "only a coach introduces players, in their own name",
      introduces_as_coach(before, after, tx),
    )
    proved require only_coaches_introduce

    introduced_players_are_free = tx.keeps_rule(
      "only players who are free and have no hit planned together are introduced",
      introduces_free_players(before, after, tx),
    )
    proved require introduced_players_are_free

    introducing_changes_no_hit = tx.keeps_rule(
      "an introduction never creates or changes a hit, a result or a band",
      introduces_and_no_more(before, after),
    )
    proved require introducing_changes_no_hit

    endings_have_reasons = tx.keeps_rule(
      "an introduction only ends for the reason that it gives, and never reopens",
      ends_for_a_reason(before, after, tx),
    )
    proved require endings_have_reasons

    introductions_end_when_due = tx.keeps_rule(
      "an introduction ends once its hit is accepted, or a player stops taking invitations",
      ends_when_due(before, after),
    )
    proved require introductions_end_when_due

    // ## Reminders

    coaches_remind_once = tx.keeps_rule(
      "only a coach sends a reminder, and only one for a hit that has begun and has no result",
      reminds_once(before, after, tx),
    )
    proved require coaches_remind_once

    reminding_changes_no_hit = tx.keeps_rule(
      "a reminder changes no hit, result or introduction",
      reminds_and_no_more(before, after),
    )
    proved require reminding_changes_no_hit

    // ## Mail

    news_stays_in_order = tx.keeps_rule(
      "news only joins the back of its line, and only leaves from the front",
      keeps_news_in_order(before, after),
    )
    proved require news_stays_in_order
  }
}
