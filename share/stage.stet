// Where a hit has got to, from the side of one of its players. src/hit_stage.stet works it out.
pub table Stage | label: Str                     | tone: Literal {
  to_answer     | "Your reply is due"            | "warning"
  sent          | "Waiting for a reply"          | ""
  booked        | "Confirmed"                    | "success"
  to_rate       | "Your impression is due"       | "warning"
  waiting       | "Waiting for their impression" | ""
  finished      | "Finished"                     | ""
  declined      | "Declined"                     | "danger"
  withdrawn     | "Withdrawn"                    | "danger"
  called_off    | "Called off"                   | "danger"
  lapsed        | "Not answered in time"         | "danger"
  partner_left  | "They've left the club"        | "danger"
}

// Unlike `Hit.is_planned`, this is false while the partner has left.
pub fn Stage.expects_to_meet(self) -> Bool { self is :to_answer | :sent | :booked }

// Unlike `Hit.is_played`, this is false while the partner has left, unless both have answered.
pub fn Stage.has_met(self) -> Bool { self is :to_rate | :waiting | :finished }
