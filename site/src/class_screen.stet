// One class, with the reader's own part in it.
import icons { Icon }
import locale
import ../../src/listing { Listing }
import ../../src/timetable
import ./badges { PlacesMeter, StandingBadge }
import ./booking_button { BookingButton }
import ./layout { Shell }
import ./when

view ClassScreen(id: Text) at "/classes/{id}" in Shell {
  live listing = await Server.timetable.one(id)

  <ClassHeading listing={@listing}/>
  if @listing.standing is not :teaching { <OwnPart listing={@listing}/> }
}

// `children` are the buttons that go beside the title.
pub view ClassHeading(listing: Listing, children: view()) {
  live details = listing.details

  <title>{@details.title}</title>
  <header>
    <hgroup><h1>{@details.title}</h1><p>"with {listing.instructor}"</p></hgroup>
    children()
  </header>
  <dl class="facts card">
    <div>
      <dt><Icon name={icons.clock}/>"When"</dt>
      <dd>{when.day(@details.starts_at)}</dd>
      <dd>
        "{locale.moment_time(@details.starts_at)} to {locale.moment_time(@details.ends_at())}"
      </dd>
    </div>
    <div><dt><Icon name={icons.map_pin}/>"Where"</dt><dd>{@details.location}</dd></div>
    <div>
      <dt><Icon name={icons.hourglass}/>"Cancel by"</dt>
      <dd>{when.day(@details.deadline())}</dd>
      <dd>{locale.moment_time(@details.deadline())}</dd>
    </div>
    <div>
      <dt><Icon name={icons.users}/>"Places"</dt>
      <dd>"{listing.booked} of {@details.capacity} booked"</dd>
      <dd><PlacesMeter listing={listing}/></dd>
    </div>
  </dl>
  if not @details.notes.is_blank() { <p class="notes">{@details.notes}</p> }
}

view OwnPart(listing: Listing) {
  <div class="own-part card">
    <div class="stack">
      <div class="row"><h2>"Your place"</h2><StandingBadge listing={listing}/></div>
      <p>{advice(listing)}</p>
    </div>
    <BookingButton listing={listing}/>
  </div>
}

fn advice(listing: Listing) -> Str {
  match listing.standing {
    :waiting(_) => "When it's your turn you're booked automatically, and we email you. The deadline applies even if it has passed by then, so leave the list if your plans change."
    :booked if listing.is_past_deadline => "The deadline has passed. If you can't come, cancel anyway: that's only a strike if your place goes unused."
    :booked => "If you can't come, cancel by the deadline and it won't count against you."
    _ if listing.has_canceled_late => "That's only a strike if your place goes unused. You'll see here once the instructor has ticked off who came."
    _ if listing.is_past_deadline =>
      "The deadline has passed, so only put your name down if you're sure that you can come."
    else => "You aren't on the list for this class."
  }
}
