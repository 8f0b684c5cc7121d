// An introduction is a coach's recommendation that two players have a hit.
import ../share/progress { Progress }

// Nothing is saved at the moment when one lapses, so ask `progress` whether it's still open.
pub data Introduction {
  one: Text,
  other: Text,
  coach: Text,
  at: Moment,
  saved_as: Progress = :open,
  // The hit whose acceptance arranged it. An earlier release didn't save this.
  hit_id: Text? = none,
} where one != other

pub fn Introduction.is_between(self, one: Str, other: Str) -> Bool {
  (@one == one and @other == other) or (@one == other and @other == one)
}

pub fn Introduction.partner_of(self, id: Str) -> Str {
  if @one == id { @other } else { @one }
}

const days_open = 14

pub fn Introduction.progress(self, now: Moment) -> Progress {
  if @saved_as is :open and now - @at >= 24h * days_open { :lapsed } else { @saved_as }
}

// Whether it's saved as open, and this is one of its players.
pub fn Introduction.is_open_to(self, player: Str) -> Bool {
  @saved_as is :open and (@one == player or @other == player)
}

pub type Ending = arranged(hit_id: Text) | passed | withdrawn | lapsed

// If it has already lapsed, that's how it ended.
pub fn Introduction.ended(self, ending: Ending, now: Moment) -> Introduction {
  if @progress(now) is not :open { return Introduction { ..self, saved_as: @progress(now) } }
  match ending {
    :arranged(hit_id) => Introduction { ..self, saved_as: :arranged, hit_id }
    :passed => Introduction { ..self, saved_as: :passed }
    :withdrawn => Introduction { ..self, saved_as: :withdrawn }
    :lapsed => Introduction { ..self, saved_as: :lapsed }
  }
}
