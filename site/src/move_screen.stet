// The classes that a member can move their place to.
import calls { Seen }
import router
import widgets/dialog
import widgets/toasts
import ../../src/bookings
import ../../src/listing { Listing }
import ../../src/timetable
import ./class_card { CardsByDay, ClassCard }
import ./layout { Shell }
import ./offers { has_room, obstacle_to_moving }
import ./when

view MoveScreen(id: Text) at "/classes/{id}/move" in Shell {
  live current = await Server.timetable.one(id)
  live upcoming = await Server.timetable.upcoming()
  live choices = @upcoming.filter(it => has_room(it) and it.standing is :not_listed)

  // This is a copy of the class as they saw it, since its card goes if it fills or is called off.
  // dialog.confirm would go with the card, and they'd never be told the reason.
  var chosen: Listing? = none

  action move_to(choice: Listing) {
    skip if running

    // allow(unchecked-edit): no refresh changes this copy, and the question showed its terms.
    await Server.bookings.move_place(
      id,
      choice.id,
      Seen.of(choice.details.terms()),
      knows_deadline_has_passed: needs_warning(choice),
    ) catch refusal {
      @chosen = none
      fail refusal
    }

    toasts.show("You've moved to {choice.details.title}.", kind: :success)
    router.replace("/classes/{choice.id}")
  }

  <title>"Move to another class"</title>
  <header>
    <hgroup>
      <h1>"Move to another class"</h1>
      <p class="moving-from">
        "From "
        <a href="/classes/{id}">{@current.details.title}</a>
        " on {when.day_and_time(@current.details.starts_at)}"
      </p>
    </hgroup>
  </header>
  if obstacle_to_moving(@current) is some(reason) {
    <p class="empty">{reason}</p>
  } else if @choices.is_empty() {
    <p class="empty">"No other class has a free place that you could move to."</p>
  } else {
    <div class="stack">
      <CardsByDay listings={@choices}>
        view card(listing) {
          <ChoiceCard listing={listing} on.choose={@chosen = listing}/>
        }
      </CardsByDay>
    </div>
  }
  if @chosen is some(choice) {
    question = "Move to {choice.details.title} on {when.day_and_time(choice.details.starts_at)}?"
    <dialog.Dialog aria-label={question} on.close={@chosen = none}>
      <h2>{question}</h2>
      <p>{consequence(@current, choice)}</p>
      <footer>
        <button disabled={move_to.running} on.click={@chosen = none}>"Keep my place"</button>
        <button class="primary" disabled={move_to.running} on.click={move_to(choice)}>
          "Move my place"
        </button>
      </footer>
    </dialog.Dialog>
  }
}

view ChoiceCard(listing: Listing, on.choose) {
  live details = listing.details

  <ClassCard
    listing={listing}
    late_warning="Its deadline passed on {when.briefly(@details.deadline())}"
  >
    <button
      class="primary"
      aria-label="Move here: {@details.title} on {when.day_and_time(@details.starts_at)}"
      on.click={on.choose()}
    >
      "Move here"
    </button>
  </ClassCard>
}

// The server is told whether the question had this warning, in case the deadline passes meanwhile.
fn needs_warning(choice: Listing) -> Bool { choice.phase is :after_deadline }

fn consequence(current: Listing, choice: Listing) -> Text {
  deadline = when.day_and_time(choice.details.deadline())
  warning = if needs_warning(choice) {
    "That has passed, so you couldn't move again, and canceling would be late. "
  } else {
    ""
  }

  "It lasts {choice.details.minutes} minutes, and its deadline is {deadline}. {warning}You give up your place in {current.details.title}, with no strike."
}
