// Where a hit has got to, from the side of one of its players.
pub table Stage | label: Str {
  to_answer     | "Your reply is due"
  sent          | "Waiting for a reply"
  booked        | "Confirmed"
  to_rate       | "Your impression is due"
  waiting       | "Waiting for their impression"
  finished      | "Finished"
  declined      | "Declined"
  withdrawn     | "Withdrawn"
  called_off    | "Called off"
  lapsed        | "Not answered in time"
  partner_left  | "They've left the club"
}

// Whether the two are still expecting to meet.
pub fn Stage.is_planned(self) -> Bool { self is :to_answer | :sent | :booked }
