// A class as it was saved before its list recorded which places had been taken out.
import server/store
import ../share/details { Details }
import ./class { Class, Stage }
import ./roster { Roster }

pub data ClassV1 {
  instructor_id: Text,
  details: Details,
  zone: Text = "UTC",
  stage: Stage = :scheduled,
  roster: Roster = Roster {},
  excused: List<Text> = [],
}

pub ClassV1 is store.Row

// A place that was given up late and no longer fits has been taken out. If another has come free
// since, nothing shows that it was, so it stays in. Either way, no outcome changes.
pub fn ClassV1.with_places_taken_out(self) -> Class {
  var roster = copy @roster
  roster.shrink_to(@details.capacity)
  Class {
    instructor_id: @instructor_id,
    details: @details,
    zone: @zone,
    stage: @stage,
    roster,
    excused: @excused,
  }
}
