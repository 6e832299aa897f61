// A class's list, which only its instructor sees. Once the class has started, they tick off who
// came and record walk-ins.
import avatar { Avatar }
import ../../share/phase { Phase }
import ../../src/attendance { Attendee, Register }
import ./badges { OutcomeBadge }
import ./confirmation { Confirmation, Confirmed }
import ./identity { Identity }
import ./walk_ins { AddFromRow, Headcount, WalkInList }
import ./when

pub view ClassRegister(id: Text, phase: Phase) {
  live loaded = Server.attendance.register(id)

  register = @loaded else return
  can_change = phase.is_taking_attendance()

  if phase.has_begun() {
    <Headcount id={id} register={register} can_change={can_change}/>
  }
  <div class="columns">
    <div class="booked card stack">
      <div class="row">
        <h2>
          if phase.has_begun() { "Who came" } else { "Booked" }
        </h2>
        if can_change {
          <button class="small end" on.click={tick_everyone(id, register)}>"Tick everyone"</button>
        }
      </div>
      if register.booked.is_empty() { <p class="muted">"Nobody has a place."</p> }
      <ul class="list">
        for attendee in register.booked key attendee.person.value.id {
          <AttendeeRow id={id} attendee={attendee} phase={phase} register={register}/>
        }
      </ul>
    </div>
    <div class="stack">
      <WalkInList id={id} register={register} can_change={can_change}/>
      <LateCancelers id={id} register={register} phase={phase}/>
      <WaitingList id={id} register={register} can_change={can_change}/>
    </div>
  </div>
  if can_change {
    <Confirmation id={id} register={register} is_over={phase is :ended}/>
  }
  if phase is :confirmed { <Confirmed id={id} register={register}/> }
}

// A tab's changes are saved in order, so these ticks come after any that are still on their way.
fn tick_everyone(id: Text, register: Register) {
  for attendee in register.booked {
    member = attendee.person.value.id
    is_changing = Server.attendance.tick.pending_for(member) is not none
    if is_changing or not attendee.came { Server.attendance.tick(member, id, true) }
  }
}

view AttendeeRow(id: Text, attendee: Attendee, phase: Phase, register: Register) {
  live person = attendee.person.value

  // The box shows a tick at once, and goes back if it can't be saved.
  live came = Server.attendance.tick.pending_for(@person.id)?.came else attendee.came

  <li>
    if phase.is_taking_attendance() {
      <label class="tick">
        <input
          type="checkbox"
          aria-label="{identity.in_words(@person)} came"
          checked={@came}
          on.change={Server.attendance.tick(@person.id, id, checked)}
        />
        <Avatar name={@person.name}/>
        <Identity person={@person}/>
      </label>
    } else {
      <Avatar name={@person.name}/>
      <div class="entry">
        <Identity person={@person}/>
        if phase is :confirmed {
          <OutcomeBadge outcome={attendee.outcome} is_excused={register.excused.has(@person.id)}/>
        }
      </div>
    }
  </li>
}

view LateCancelers(id: Text, register: Register, phase: Phase) {
  <div class="late card stack">
    <h2>"Canceled late"</h2>
    <p class="muted">
      if register.late.is_empty() {
        "Nobody."
      } else if phase.is_taking_attendance() {
        "Earliest first, with what your ticks and walk-ins so far would mean."
      } else {
        "Earliest first, which is the order that they're forgiven in."
      }
    </p>
    <ul class="list">
      for canceler in register.late key canceler.person.value.id {
        person = canceler.person.value
        <li>
          <Avatar name={person.name}/>
          <div class="entry">
            <div>
              <Identity person={person}/>
              <small class="when muted">{when.briefly(canceler.at)}</small>
            </div>
            if phase.has_begun() {
              <OutcomeBadge
                outcome={canceler.outcome}
                is_excused={register.excused.has(person.id)}
              />
            }
            if phase.is_taking_attendance() and canceler.outcome is not :came {
              <AddFromRow id={id} person={person}/>
            }
          </div>
        </li>
      }
    </ul>
  </div>
}

view WaitingList(id: Text, register: Register, can_change: Bool) {
  <div class="waiting card stack">
    <h2>"Waiting list"</h2>
    if register.waiting.is_empty() { <p class="muted">"Nobody."</p> }
    <ul class="list">
      for i, waiter in register.waiting {
        <li>
          <span class="position">"{i + 1}"</span>
          <div class="entry">
            <div><Identity person={waiter}/></div>
            if register.walk_ins.any(it => it.id == waiter.id) {
              <span class="badge success">"Walked in"</span>
            } else if can_change {
              <AddFromRow id={id} person={waiter}/>
            }
          </div>
        </li>
      }
    </ul>
  </div>
}
