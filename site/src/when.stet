// Dates and times, in the reader's time zone.
import locale

// As in "Tuesday, Mar 2".
pub fn day(at: Moment) -> Text {
  "{locale.moment_date(at, :weekday)}, {locale.moment_date(at, :month_and_day)}"
}
