// A class's list, which only its instructor sees. Once the class has started, they tick off who
// came.
import avatar { Avatar }
import calls
import locale
import widgets/dialog
import ../../share/outcome { Outcome }
import ../../share/phase { Phase }
import ../../src/attendance { Attendee, LateCanceler, Register, Waiter }
import ./badges { OutcomeBadge }
import ./when

pub view ClassRegister(id: Text, phase: Phase) {
  live loaded = Server.attendance.register(id)

  register = @loaded else return

  if phase is :running | :ended {
    <Confirmation id={id} register={register} is_over={phase is :ended}/>
  }
  if phase is :confirmed { <Confirmed id={id} register={register}/> }
  <div class="columns">
    <section class="booked">
      <h2>
        if phase is :running | :ended | :confirmed { "Who came" } else { "Booked" }
      </h2>
      if register.booked.is_empty() { <p class="muted">"Nobody has a place."</p> }
      <ul class="list">
        for attendee in register.booked {
          <AttendeeRow id={id} attendee={attendee} phase={phase}/>
        }
      </ul>
    </section>
    <div class="stack side-lists">
      <LateCancelers late={register.late} phase={phase}/>
      <WaitingList waiting={register.waiting}/>
    </div>
  </div>
}

view AttendeeRow(id: Text, attendee: Attendee, phase: Phase) {
  // The box shows a tick at once, and goes back if it can't be saved.
  live came = Server.attendance.tick.pending_for(attendee.id)?.came else attendee.came

  <li>
    if phase is :running | :ended {
      <label class="tick">
        <input
          type="checkbox"
          aria-label="{attendee.name} came"
          checked={@came}
          on.change={Server.attendance.tick(attendee.id, id, checked)}
        />
        <Avatar name={attendee.name}/>
        <span class="name">{attendee.name}</span>
      </label>
    } else {
      <Avatar name={attendee.name}/>
      <div class="name">{attendee.name}</div>
      if phase is :confirmed {
        <OutcomeBadge outcome={if @came { Outcome.came } else { Outcome.no_show }}/>
      }
    }
  </li>
}

view LateCancelers(late: List<LateCanceler>, phase: Phase) {
  <section class="late">
    <h2>"Canceled late"</h2>
    <p class="muted">
      if late.is_empty() {
        "Nobody."
      } else if phase is :running | :ended {
        "Earliest first, with what your ticks so far would mean."
      } else {
        "Earliest first, which is the order that they're forgiven in."
      }
    </p>
    <ul class="list">
      for canceler in late {
        <li>
          <Avatar name={canceler.name}/>
          <div>
            <span class="name">{canceler.name}</span>
            <small>{when.weekday_and_time(canceler.at)}</small>
          </div>
          if phase is :running | :ended | :confirmed { <OutcomeBadge outcome={canceler.outcome}/> }
        </li>
      }
    </ul>
  </section>
}

view WaitingList(waiting: List<Waiter>) {
  <section class="waiting">
    <h2>"Waiting list"</h2>
    if waiting.is_empty() { <p class="muted">"Nobody."</p> }
    <ul class="list">
      for i, waiter in waiting {
        <li><span class="position">"{i + 1}"</span><div class="name">{waiter.name}</div></li>
      }
    </ul>
  </section>
}

view Confirmation(id: Text, register: Register, is_over: Bool) {
  live decision = calls.deciding_on(register.booked.filter(it => it.came).map(it => it.id))
  live is_saving = not Server.attendance.tick.pending.is_empty()

  fn tick_everyone() {
    for attendee in register.booked {
      if not attendee.came { Server.attendance.tick(attendee.id, id, true) }
    }
  }

  fn confirm() {
    if await dialog.confirm("Confirm who came?", detail: summary(register), accept: "Confirm") {
      await Server.attendance.confirm(id, @decision.seen)
    }
  }

  <div class="bar card">
    <p>
      <strong>"{came_count(register)} of {register.booked.size} ticked. "</strong>
      if is_over {
        "There are no strikes until you confirm."
      } else {
        "You can confirm when the class is over."
      }
    </p>
    <button on.click={tick_everyone()}>"Tick everyone"</button>
    <button class="primary" disabled={not is_over or @is_saving} on.click={await confirm()}>
      "Confirm attendance"
    </button>
  </div>
}

view Confirmed(id: Text, register: Register) {
  <div class="bar card">
    <p>{summary(register)}</p>
    <button on.click={await Server.attendance.reopen(id)}>"Correct attendance"</button>
  </div>
}

fn came_count(register: Register) -> Int { register.booked.count(it => it.came) }

fn summary(register: Register) -> Text {
  struck = register.booked.filter(it => not it.came).map(it => it.name)
    + register.late.filter(it => it.outcome.is_strike()).map(it => it.name)
  strikes = if struck.is_empty() {
    "No strikes"
  } else {
    "{struck.size.with_noun("strike", "strikes")}: {locale.list(struck)}"
  }

  "{came_count(register)} of {register.booked.size} came. {strikes}."
}
