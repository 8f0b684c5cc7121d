// Where a hit has got to, from the side of one of its players.
pub table Stage | label: Str                     | tone: Literal {
  to_answer     | "Your reply is due"            | "primary"
  sent          | "Waiting for a reply"          | ""
  booked        | "Confirmed"                    | "success"
  to_rate       | "Your impression is due"       | "primary"
  waiting       | "Waiting for their impression" | ""
  finished      | "Finished"                     | ""
  declined      | "Declined"                     | "warning"
  withdrawn     | "Withdrawn"                    | "warning"
  called_off    | "Called off"                   | "warning"
  lapsed        | "Not answered in time"         | "warning"
  partner_left  | "They've left the club"        | "warning"
}

// Whether the two are still expecting to meet.
pub fn Stage.is_planned(self) -> Bool { self is :to_answer | :sent | :booked }
