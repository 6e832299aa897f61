// The first screen has the upcoming classes, by day.
import ../../src/bookings
import ../../src/timetable
import ./allowance_card { WithAllowance }
import ./class_card { ClassesByDay }
import ./layout { Shell }

view TimetableScreen() at "/" in Shell {
  live upcoming = await Server.timetable.upcoming()
  live allowance = await Server.bookings.my_allowance()

  <title>"Timetable"</title>
  <h1>"Timetable"</h1>
  <WithAllowance allowance={@allowance}>
    if @upcoming.is_empty() { <p class="empty">"No classes are coming up."</p> }
    <ClassesByDay listings={@upcoming}/>
  </WithAllowance>
}
