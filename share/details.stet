// What an instructor says about a class. A form shows the message that follows each `where`.

pub type Title = Text
  where not it.is_blank() and it.char_count() <= 60, "Name the class, in up to 60 characters."

pub type Location = Text
  where not it.is_blank() and it.char_count() <= 80, "Say where it is, in up to 80 characters."

pub type Notes = Text where it.char_count() <= 600, "Keep the notes to 600 characters."
pub type Minutes = Int where 5 <= it <= 480, "A class lasts from 5 to 480 minutes."
pub type Capacity = Int where 1 <= it <= 200, "A class has from 1 to 200 places."
pub type NoticeHours = Int where 0 <= it <= 168, "Choose from 0 to 168 hours, which is a week."

pub data Details {
  title: Title,
  location: Location,
  starts_at: Moment,
  minutes: Minutes = 60,
  capacity: Capacity = 12,
  notice_hours: NoticeHours = 12,
  notes: Notes = "",
}

// The last moment at which a member can cancel without risking a strike.
pub fn Details.deadline(self) -> Moment {
  claim if is_ordinary(@starts_at) {
    @starts_at.seconds() - result.seconds() == @notice_hours * 3600
  }

  @starts_at - 1h * @notice_hours
}

pub fn Details.ends_at(self) -> Moment {
  claim if is_ordinary(@starts_at) { result.seconds() - @starts_at.seconds() == @minutes * 60 }

  @starts_at + 1m * @minutes
}

// Within 9,000 years of 1970. Sums are clamped at the ends of a Moment's range, which is twice
// that.
spec fn is_ordinary(moment: Moment) -> Bool { moment.seconds().abs() <= 9000 * 366 * 86_400 }

// What a member agrees to when they sign up.
pub data Terms { starts_at: Moment, minutes: Minutes, deadline: Moment }

pub fn Details.terms(self) -> Terms {
  Terms { starts_at: @starts_at, minutes: @minutes, deadline: @deadline() }
}
