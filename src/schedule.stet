// When classes may start.
import calls
import tzdata
import zone { Zone }

pub const a_year = 24h * 366

pub fn check_start(starts_at: Moment, now: Moment) {
  if starts_at <= now {
    fail calls.invalid("That time has already passed.", field: "starts_at")
  }

  if starts_at > now + a_year {
    fail calls.invalid("Choose a time within the next year.", field: "starts_at")
  }
}

// A browser may name a zone that's newer than our copy of the database, and that shouldn't stop a
// class from being posted.
pub fn zone_named(name: Str) -> Zone { tzdata.load(name) else Zone.new_utc() }

// The same time on the clocks in that zone, some weeks later.
pub fn weeks_after(first: Moment, weeks: Int, zone_name: Str) -> Moment {
  if weeks == 0 { return first }
  clocks = zone_named(zone_name)
  later =
    clocks.to_local(first).plus(168h * weeks) else panic("check_start rules out the year 9999")
  match clocks.to_moment(later) {
    :unique(moment) | :ambiguous(moment, _) => moment
    :skipped(one, other) => max(one, other)
  }
}
