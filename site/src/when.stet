// Dates and times, in the reader's time zone.
import locale

// As in "Tuesday, Mar 2".
pub fn day(at: Moment) -> Text {
  "{locale.moment_date(at, :weekday)}, {locale.moment_date(at, :month_and_day)}"
}

// As in "Mar 2, 6:00 AM".
pub fn briefly(at: Moment) -> Text {
  "{locale.moment_date(at, :month_and_day)}, {locale.moment_time(at)}"
}

// As in "Tuesday, Mar 2 at 6:00 AM".
pub fn day_and_time(at: Moment) -> Text { "{day(at)} at {locale.moment_time(at)}" }
