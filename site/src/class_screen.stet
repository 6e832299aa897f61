// One class, with the reader's own part in it.
import icons { Icon }
import locale
import widgets/dialog
import ../../share/outcome { Outcome }
import ../../share/policy { short_notice_hours }
import ../../src/account
import ../../src/classes
import ../../src/listing { Listing }
import ../../src/timetable
import ./badges { PlacesMeter, StandingBadge }
import ./booking_button { BookingButton }
import ./layout { Shell }
import ./offers { can_move }
import ./register { ClassRegister }
import ./when

view ClassScreen(id: Text) at "/classes/{id}" in Shell {
  live listing = await Server.timetable.one(id)
  live is_admin = await Server.account.is_admin()
  live is_instructor = await Server.account.is_instructor()
  live is_teaching = @listing.standing is :teaching and @is_instructor
  live can_call_off = (@is_teaching or @is_admin) and @listing.phase is not :called_off | :confirmed

  // At the door, the instructor needs the names before anything else.
  live has_names_first = @is_teaching and @listing.phase.has_begun()

  <ClassHeading listing={@listing} shows_time={@has_names_first}>
    if @is_teaching and @listing.phase.is_upcoming() {
      <a class="button" href="/classes/{id}/edit"><Icon name={icons.pencil}/>"Edit"</a>
    }
    if @can_call_off and not @has_names_first { <CallOffButton listing={@listing}/> }
  </ClassHeading>
  if not @has_names_first { <ClassFacts listing={@listing}/> }
  if @listing.phase is :called_off {
    <p class="alert warning">"This class has been called off. Nobody gets a strike for it."</p>
  } else if @listing.standing is not :teaching {
    <OwnPart listing={@listing}/>
  }
  if @is_teaching { <ClassRegister id={id} phase={@listing.phase}/> }
  if @has_names_first {
    <ClassFacts listing={@listing}/>
    if @can_call_off { <div><CallOffButton listing={@listing}/></div> }
  }
}

view CallOffButton(listing: Listing) {
  <button on.click={await call_off(listing)}><Icon name={icons.calendar_x}/>"Call off"</button>
}

fn call_off(listing: Listing) {
  is_sure = await dialog.confirm(
    "Call off {listing.details.title} on {when.day(listing.details.starts_at)}?",
    detail: "Nobody gets a strike, and if it isn't over yet we email everyone on the list. This can't be undone.",
    accept: "Call it off",
    decline: "Keep the class",
    is_destructive: true,
  )

  if is_sure { await Server.classes.call_off(listing.id) }
}

// `children` are the buttons that go beside the title.
view ClassHeading(listing: Listing, shows_time: Bool, children: view()) {
  live details = listing.details

  <title>{@details.title}</title>
  <header>
    <hgroup>
      <h1>{@details.title}</h1>
      <p>
        if shows_time { {when.briefly(@details.starts_at)} } else { "with {listing.instructor}" }
      </p>
    </hgroup>
    children()
  </header>
}

view ClassFacts(listing: Listing) {
  live details = listing.details

  <dl class="facts card">
    <div>
      <dt><Icon name={icons.clock}/>"When"</dt>
      <dd>{when.day(@details.starts_at)}</dd>
      <dd>
        "{locale.moment_time(@details.starts_at)} to {locale.moment_time(@details.ends_at())}"
      </dd>
    </div>
    <div><dt><Icon name={icons.map_pin}/>"Where"</dt><dd>{@details.location}</dd></div>
    <div>
      <dt><Icon name={icons.hourglass}/>"Cancel by"</dt>
      <dd>{when.day(@details.deadline())}</dd>
      <dd>{locale.moment_time(@details.deadline())}</dd>
    </div>
    <div>
      <dt><Icon name={icons.users}/>"Places"</dt>
      <dd>"{listing.booked} of {@details.capacity} booked"</dd>
      if listing.phase.is_upcoming() { <dd><PlacesMeter listing={listing}/></dd> }
    </div>
  </dl>
  if not @details.notes.is_blank() { <p class="notes">{@details.notes}</p> }
}

view OwnPart(listing: Listing) {
  <div class="own-part card">
    <div class="stack">
      <div class="row"><h2>"Your place"</h2><StandingBadge listing={listing}/></div>
      <p>{advice(listing)}</p>
      if listing.standing is :booked and listing.phase.is_upcoming() and not can_move(listing) {
        <p class="muted">"It's too late to move this place to another class."</p>
      }
    </div>
    <div class="row">
      if can_move(listing) {
        <a class="button" href="/classes/{listing.id}/move">"Move to another class"</a>
      }
      <BookingButton listing={listing}/>
    </div>
  </div>
}

const how_waiting_works = "When it's your turn you're booked automatically, and we email you. The deadline applies even if it has passed by then, so leave the list if your plans change."

fn advice(listing: Listing) -> Text {
  if listing.is_excused {
    return "The instructor has excused your strike, so it doesn't count."
  }

  if listing.outcome is some(outcome) { return explanation(outcome) }
  if not listing.phase.is_upcoming() { return "This class has started, so its list is closed." }
  match listing.standing {
    :waiting(_) if listing.has_canceled_late => how_waiting_works
    :waiting(_) => "{how_waiting_works} But a place that comes less than {short_notice_hours} hours before the start never counts against you."
    :booked if listing.has_short_notice => "You got this place at short notice, so missing it won't count against you. If you can't come, please cancel to free it."
    :booked if listing.phase is :after_deadline => "The deadline has passed. If you can't come, cancel anyway: that's only a strike if your place goes unused."
    :booked => "If you can't come, cancel by the deadline and it won't count against you."
    _ if listing.has_canceled_late => "That's only a strike if your place goes unused. You'll see here once the instructor has ticked off who came."
    _ if listing.phase is :after_deadline =>
      "The deadline has passed, so only put your name down if you're sure that you can come."
    else => "You aren't on the list for this class."
  }
}

table explanation(outcome: Outcome) -> Str {
  :came                   => "Thanks for coming!"
  :no_show                => "You had a place and weren't ticked off, which is a strike. If that's a mistake, tell the instructor."
  :missed_at_short_notice => "You weren't ticked off, but you got this place at short notice, so it doesn't count against you."
  :forgiven               => "You canceled late, but a replacement came, so there's no strike."
  :left_no_gap            => "You canceled late, but didn't leave a place empty, so there's no strike."
  :left_empty_place       => "You canceled late and a place went unused, which is a strike. Those who cancel earliest are forgiven first."
}
