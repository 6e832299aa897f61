// The first screen has the upcoming classes, by day.
import text_search
import ../../src/bookings
import ../../src/listing { Listing }
import ../../src/timetable
import ./allowance_card { WithAllowance }
import ./class_card { ClassesByDay }
import ./layout { Shell }
import ./offers { has_room }

view TimetableScreen(edit search: Text = "", edit only_free: Bool = false) at "/" in Shell {
  live upcoming = await Server.timetable.upcoming()
  live allowance = await Server.bookings.my_allowance()
  live matching = @upcoming.filter(it => mentions(it, @search) and (has_room(it) or not @only_free))

  <title>"Timetable"</title>
  <h1>"Timetable"</h1>
  <WithAllowance allowance={@allowance}>
    if @upcoming.is_empty() {
      <p class="empty">"No classes are coming up."</p>
    } else {
      <div class="row">
        <input
          type="search"
          aria-label="Search"
          placeholder="Class, location or instructor"
          value={edit @search}
        />
        <label><input type="checkbox" role="switch" checked={edit @only_free}/>"Has places"</label>
      </div>
      if @matching.is_empty() { <p class="empty">"No classes match."</p> }
      <ClassesByDay listings={@matching}/>
    }
  </WithAllowance>
}

fn mentions(listing: Listing, search: Str) -> Bool {
  text = "{listing.details.title} {listing.details.location} {listing.instructor}"
  search.words().list().all(word => text_search.contains(text, word))
}
