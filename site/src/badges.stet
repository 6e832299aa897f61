// Small summaries of a class, which several screens show.
import ../../share/outcome { Outcome }
import ../../src/listing { Listing }

pub view PlacesMeter(listing: Listing) {
  live capacity = listing.details.capacity
  live left = @capacity - listing.booked

  <span class="places" class.full={@left <= 0}>
    <span class="track" aria-hidden="true">
      <span class="taken" style.width="{listing.booked * 100 / @capacity}%"></span>
    </span>
    if @left > 0 {
      "{@left} of {@capacity.with_noun("place", "places")} left"
    } else if listing.waiting > 0 {
      "Full, {listing.waiting} waiting"
    } else {
      "Full"
    }
  </span>
}

pub view StandingBadge(listing: Listing) {
  if listing.phase is :called_off {
    <span class="badge danger">"Called off"</span>
  } else if listing.outcome is some(outcome) {
    <OutcomeBadge outcome={outcome} is_excused={listing.is_excused}/>
  } else {
    <BookingBadges listing={listing}/>
  }
}

view BookingBadges(listing: Listing) {
  match listing.standing {
    :teaching => <span class="badge primary">"You're teaching"</span>
    :booked if listing.phase is :ended => <span class="badge">"Attendance not in yet"</span>
    :booked => <span class="badge success">"You're booked"</span>
    :waiting(_) if not listing.phase.is_upcoming() => <span class="badge">
      "No place came free"
    </span>
    :waiting(1) => <span class="badge primary">"You're next in line"</span>
    :waiting(position) => <span class="badge primary">"You're number {position} in line"</span>
    :not_listed => {}
  }
  if listing.has_canceled_late { <span class="badge warning">"You canceled late"</span> }
}

pub view OutcomeBadge(outcome: Outcome, is_excused: Bool = false) {
  if outcome is :missed_at_short_notice {
    <span class="badge">{outcome_label(outcome)}</span>
  } else if not outcome.is_strike() {
    <span class="badge success">{outcome_label(outcome)}</span>
  } else if is_excused {
    <span class="badge">"Excused"</span>
  } else {
    <span class="badge danger">{outcome_label(outcome)}</span>
  }
}

pub table outcome_label(outcome: Outcome) -> Str {
  :came                   => "Came"
  :no_show                => "No-show"
  :missed_at_short_notice => "Excused: short notice"
  :forgiven               => "Forgiven"
  :left_no_gap            => "Left no gap"
  :left_empty_place       => "Left an empty place"
}
