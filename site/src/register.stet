// A class's list, which only its instructor sees. Once the class has started, they tick off who
// came and record walk-ins.
import avatar { Avatar }
import ../../share/phase { Phase }
import ../../src/attendance { Attendee, Register }
import ./badges { OutcomeBadge }
import ./confirmation { Confirmation, Confirmed }
import ./identity { Identity }
import ./walk_ins { AddFromRow, Headcount, WalkInList }
import ./when

pub view ClassRegister(id: Text, phase: Phase) {
  live loaded = Server.attendance.register(id)

  register = @loaded else return
  can_change = phase is :running | :ended

  if phase.has_begun() {
    <Headcount id={id} register={register} can_change={can_change}/>
  }
  <div class="columns">
    <div class="booked card stack">
      <div class="row">
        <h2>
          if phase.has_begun() { "Who came" } else { "Booked" }
        </h2>
        if can_change {
          <button class="small end" on.click={tick_everyone(id, register)}>"Tick everyone"</button>
        }
      </div>
      if register.booked.is_empty() { <p class="muted">"Nobody has a place."</p> }
      <ul class="list">
        for attendee in register.booked {
          <AttendeeRow id={id} attendee={attendee} phase={phase} register={register}/>
        }
      </ul>
    </div>
    <div class="stack">
      <WalkInList id={id} register={register} can_change={can_change}/>
      <LateCancelers id={id} register={register} phase={phase}/>
      <WaitingList id={id} register={register} can_change={can_change}/>
    </div>
  </div>
  if can_change {
    <Confirmation id={id} register={register} is_over={phase is :ended}/>
  }
  if phase is :confirmed { <Confirmed id={id} register={register}/> }
}

// A tab's changes are saved in order, so these ticks come after any that are still on their way.
fn tick_everyone(id: Text, register: Register) {
  for attendee in register.booked {
    is_changing = Server.attendance.tick.pending_for(attendee.id) is not none
    if is_changing or not attendee.came { Server.attendance.tick(attendee.id, id, true) }
  }
}

view AttendeeRow(id: Text, attendee: Attendee, phase: Phase, register: Register) {
  // The box shows a tick at once, and goes back if it can't be saved.
  live came = Server.attendance.tick.pending_for(attendee.id)?.came else attendee.came

  <li>
    if phase is :running | :ended {
      <label class="tick">
        <input
          type="checkbox"
          aria-label="{identity.in_words(attendee.name, attendee.email)} came"
          checked={@came}
          on.change={Server.attendance.tick(attendee.id, id, checked)}
        />
        <Avatar name={attendee.name}/>
        <Identity name={attendee.name} email={attendee.email}/>
      </label>
    } else {
      <Avatar name={attendee.name}/>
      <div class="entry">
        <Identity name={attendee.name} email={attendee.email}/>
        if phase is :confirmed {
          <OutcomeBadge outcome={attendee.outcome} is_excused={register.excused.has(attendee.id)}/>
        }
      </div>
    }
  </li>
}

view LateCancelers(id: Text, register: Register, phase: Phase) {
  <div class="late card stack">
    <h2>"Canceled late"</h2>
    <p class="muted">
      if register.late.is_empty() {
        "Nobody."
      } else if phase is :running | :ended {
        "Earliest first, with what your ticks and walk-ins so far would mean."
      } else {
        "Earliest first, which is the order that they're forgiven in."
      }
    </p>
    <ul class="list">
      for canceler in register.late {
        <li>
          <Avatar name={canceler.name}/>
          <div class="entry">
            <div>
              <Identity name={canceler.name} email={canceler.email}/>
              <small class="when muted">{when.briefly(canceler.at)}</small>
            </div>
            if phase.has_begun() {
              <OutcomeBadge
                outcome={canceler.outcome}
                is_excused={register.excused.has(canceler.id)}
              />
            }
            if phase is :running | :ended and canceler.outcome is not :came {
              <AddFromRow id={id} member={canceler.id} name={canceler.name} email={canceler.email}/>
            }
          </div>
        </li>
      }
    </ul>
  </div>
}

view WaitingList(id: Text, register: Register, can_change: Bool) {
  <div class="waiting card stack">
    <h2>"Waiting list"</h2>
    if register.waiting.is_empty() { <p class="muted">"Nobody."</p> }
    <ul class="list">
      for i, waiter in register.waiting {
        <li>
          <span class="position">"{i + 1}"</span>
          <div class="entry">
            <div><Identity name={waiter.name} email={waiter.email}/></div>
            if register.walk_ins.any(it => it.id == waiter.id) {
              <span class="badge success">"Walked in"</span>
            } else if can_change {
              <AddFromRow id={id} member={waiter.id} name={waiter.name} email={waiter.email}/>
            }
          </div>
        </li>
      }
    </ul>
  </div>
}
