// Where a hit has got to, from the side of one of its players.
pub table Stage | label: Str                     | tone: Literal {
  to_answer     | "Your reply is due"            | "warning"
  sent          | "Waiting for a reply"          | ""
  booked        | "Confirmed"                    | "success"
  to_rate       | "Your impression is due"       | "warning"
  waiting       | "Waiting for their impression" | ""
  finished      | "Finished"                     | ""
  declined      | "Declined"                     | "danger"
  withdrawn     | "Withdrawn"                    | "danger"
  called_off    | "Called off"                   | "danger"
  lapsed        | "Not answered in time"         | "danger"
  partner_left  | "They've left the club"        | "danger"
}

// Whether the two are still expecting to meet.
pub fn Stage.is_planned(self) -> Bool { self is :to_answer | :sent | :booked }

pub fn Stage.is_played(self) -> Bool { self is :to_rate | :waiting | :finished }
