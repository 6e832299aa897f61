// A member's own bookings, strikes and past classes.
import locale
import ../../share/policy { history_days }
import ../../src/bookings
import ../../src/listing { Listing }
import ./allowance_card { WithAllowance }
import ./badges { StandingBadge }
import ./class_card { ClassesByDay }
import ./layout { Shell }
import ./when

view MyClassesScreen() at "/mine" in Shell {
  live mine = await Server.bookings.mine()
  live allowance = await Server.bookings.my_allowance()
  live strikes = @mine.past.filter(it => it.strike_until is not none)

  <title>"My classes"</title>
  <h1>"My classes"</h1>
  <WithAllowance allowance={@allowance}>
    if @mine.upcoming.is_empty() {
      <div class="empty"><p>"You have nothing booked."</p><a href="/">"Find a class"</a></div>
    }
    <ClassesByDay listings={@mine.upcoming}/>
    if not @strikes.is_empty() {
      <section class="strikes">
        <h2>"Recent strikes"</h2>
        <ul class="list">
          for listing in @strikes {
            <PastClass listing={listing} until={listing.strike_until}/>
          }
        </ul>
      </section>
    }
    <section class="history">
      <h2>"The last {history_days} days"</h2>
      if @mine.past.is_empty() {
        <p class="muted">"Your classes will be listed here once they've happened."</p>
      } else {
        <ul class="list">
          for listing in @mine.past { <PastClass listing={listing}/> }
        </ul>
      }
    </section>
  </WithAllowance>
}

view PastClass(listing: Listing, until: Moment? = none) {
  <li>
    <div>
      <a href="/classes/{listing.id}">{listing.details.title}</a>
      <small>
        {when.day(listing.details.starts_at)}
        if until is some(end) { " · counts until {locale.moment_date(end, :month_and_day)}" }
      </small>
    </div>
    <StandingBadge listing={listing}/>
  </li>
}
