// How a class ended for someone who had a place in it, gave one up late, or walked in.

pub type Outcome =
  | came
  | no_show
  | missed_at_short_notice  // a no-show that's excused automatically
  | forgiven                // They canceled late, and a replacement came.
  // They canceled late and weren't forgiven, but there's no empty place to answer for.
  | left_no_gap
  | left_empty_place

pub fn Outcome.is_strike(self) -> Bool { self is :no_show | :left_empty_place }
