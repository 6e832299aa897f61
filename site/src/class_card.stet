// Lists of classes, with a card for each.
import locale
import ../../src/listing { Listing }
import ./badges { PlacesMeter, StandingBadge }
import ./booking_button { BookingButton }
import ./when

const cards_at_a_time = 20

// Each card offers what the reader can do next about its class.
pub view ClassesByDay(listings: List<Listing>) {
  <CardsByDay listings={listings}>
    view card(listing) {
      <ClassCard listing={listing} late_warning="Any cancellation is now late">
        <NextStep listing={listing}/>
      </ClassCard>
    }
  </CardsByDay>
}

view NextStep(listing: Listing) {
  if listing.standing is :teaching and listing.phase.is_taking_attendance() {
    <a
      class="button"
      href="/classes/{listing.id}"
      aria-label="Take attendance for {listing.details.title}"
    >
      "Take attendance"
    </a>
  } else {
    <BookingButton listing={listing}/>
  }
}

// For a list whose cards offer something else.
pub view CardsByDay(listings: List<Listing>, card: view(Listing)) {
  var shown: Size = cards_at_a_time

  for date, same_day in by_date(listings[..min(@shown, listings.size)]) key date {
    first = same_day.first() else continue
    <div class="day">
      <h2>{when.day(first.details.starts_at)}</h2>
      <ul class="cards">
        for listing in same_day { card(listing) }
      </ul>
    </div>
  }
  if listings.size > @shown {
    <button on.click={@shown += cards_at_a_time}>"Show later classes"</button>
  }
}

fn by_date(listings: [Listing]) -> Map<Text, List<Listing>> {
  var days = Map<Text, List<Listing>>()
  for listing in listings {
    days.get_or_insert(locale.moment_date(listing.details.starts_at), []).push(listing)
  }

  days
}

// `children` is its button, and `late_warning` replaces its deadline once that has passed.
pub view ClassCard(listing: Listing, late_warning: Str, children: view()) {
  live details = listing.details

  <li
    class="class-card card"
    class.mine={listing.standing is :booked and listing.phase.is_upcoming()}
  >
    <p class="time">
      <strong>{locale.moment_time(@details.starts_at)}</strong>
      <small>"{@details.minutes} min"</small>
    </p>
    <div class="about">
      <div class="line">
        <h3><a href="/classes/{listing.id}">{@details.title}</a></h3>
        <StandingBadge listing={listing}/>
      </div>
      <p class="muted">"{@details.location} · with {listing.instructor}"</p>
      if listing.phase.is_upcoming() {
        <div class="line">
          <PlacesMeter listing={listing}/>
          if listing.has_short_notice {
            <small>"Short notice: please cancel if you can't come"</small>
          } else if listing.phase is :after_deadline {
            <small class="warning">{late_warning}</small>
          } else {
            <small>"Cancel by {when.briefly(@details.deadline())}"</small>
          }
        </div>
      }
    </div>
    <div class="action">children()</div>
  </li>
}
