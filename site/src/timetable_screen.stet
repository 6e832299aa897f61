// The first screen has the upcoming classes, by day.
import ../../src/timetable
import ./class_card { ClassesByDay }
import ./layout { Shell }

view TimetableScreen() at "/" in Shell {
  live upcoming = await Server.timetable.upcoming()

  <title>"Timetable"</title>
  <h1>"Timetable"</h1>
  if @upcoming.is_empty() { <p class="empty">"No classes are coming up."</p> }
  <ClassesByDay listings={@upcoming}/>
}
