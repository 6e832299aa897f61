// The first screen has the upcoming classes, by day.
import ../../src/listing { Listing }
import ../../src/timetable
import ./class_card { ClassCard }
import ./layout { Shell }
import ./when

view TimetableScreen() at "/" in Shell {
  live upcoming = await Server.timetable.upcoming()

  <title>"Timetable"</title>
  <h1>"Timetable"</h1>
  if @upcoming.is_empty() { <p class="empty">"No classes are coming up."</p> }
  for day, listings in by_day(@upcoming) key day {
    <div class="day">
      <h2>{day}</h2>
      <ul class="cards">
        for listing in listings { <ClassCard listing={listing}/> }
      </ul>
    </div>
  }
}

fn by_day(listings: [Listing]) -> Map<Text, List<Listing>> {
  var days = Map<Text, List<Listing>>()
  for listing in listings {
    days.get_or_insert(when.day(listing.details.starts_at), []).push(listing)
  }

  days
}
