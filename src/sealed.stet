// The only ways to the saved impressions. Their table is private to this module, since `==` can
// test a guess at a Private row, and three guesses are enough. main.stet lists who may call these.
part of state

pub fn State.has_rated(self, hit_id: Str, player: Str) -> Bool {
  claim result == (@impressions.row((hit_id, player)) is not none)

  @impressions.has((hit_id, player))
}

// What `player` said after a hit, or none if they haven't said or the user may not know.
pub fn State.impression(self, user: User, hit_id: Str, player: Str) -> Impression? {
  // Only someone who has given their own impression of a hit can read one of it. By `State.rules`,
  // that's one of its two players.
  claim if result is not none { @impressions.row((hit_id, user.id)) is not none }

  if not @has_rated(hit_id, user.id) { return none }
  sealed = try @impressions.get((hit_id, player))
  sealed.read(private_rows.read_as(sealed.owner))
}

// This would replace an earlier impression, as the proof in hits.stet does. `State.rules` refuses
// to save that.
pub fn State.seal(edit self, hit_id: Str, player: Str, said: Impression) {
  claim @impressions.row((hit_id, player)) == Private(player, said)

  @impressions.put((hit_id, player), Private(player, said))
}
