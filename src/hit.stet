// A hit is a practice session for two players. It begins as an invitation from host to guest.

pub type Place = Text where it.char_count() <= 60, "Keep the place to 60 characters."
pub type Note = Text where it.char_count() <= 300, "Keep the note to 300 characters."

// When and where a hit is. It's fixed once it's sent, so nobody accepts a plan they haven't seen.
pub data Plan { starts: Moment, place: Place = "", note: Note = "" }

pub type Status = invited | accepted | declined | withdrawn | called_off

pub data Hit { host: Text, guest: Text, plan: Plan, sent_at: Moment, status: Status = :invited }
  where host != guest

pub fn Hit.has_player(self, id: Str) -> Bool { @host == id or @guest == id }

pub spec fn Hit.is_between(self, one: Str, other: Str) -> Bool {
  (@host == one and @guest == other) or (@host == other and @guest == one)
}

pub fn Hit.partner_of(self, id: Str) -> Str {
  if @host == id { @guest } else { @host }
}

// Whether both players agreed to it, and its time has come, even if one of them has left.
pub fn Hit.is_played(self, now: Moment) -> Bool { @status is :accepted and @plan.starts <= now }

// Whether it can still be accepted, or has been and is still to come, even if a player has left.
pub fn Hit.is_planned(self, now: Moment) -> Bool {
  (@status is :invited and now < @reply_deadline()) or (@status is :accepted and now < @plan.starts)
}

pub const min_hours_apart = 6

// Whether this keeps its pair from having another hit that begins then.
pub fn Hit.blocks(self, starts: Moment) -> Bool {
  gap = 1h * min_hours_apart
  @status is :accepted and starts - @plan.starts < gap and @plan.starts - starts < gap
}

// Whether its host entered it afterward, so that its guest is asked to confirm that they played.
pub fn Hit.is_recorded(self) -> Bool { @plan.starts <= @sent_at }

pub fn Hit.reply_deadline(self) -> Moment {
  if @is_recorded() { @sent_at + 24h * 7 } else { @plan.starts }
}
