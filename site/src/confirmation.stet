// The bar below a class's list, where its instructor confirms who came, or corrects that.
import calls
import locale
import widgets/dialog
import ../../src/attendance { Present, Register }
import ./identity

pub view Confirmation(id: Text, register: Register, is_over: Bool) {
  live decision = calls.deciding_on(Present {
    ticked: register.booked.filter(it => it.came).map(it => it.person.value.id),
    walk_ins: register.walk_ins.map(it => it.id),
    guests: register.guests,
  })

  live is_saving = not Server.attendance.tick.pending.is_empty()
  live is_overfull = register.present > register.capacity

  fn confirm() {
    if await dialog.confirm("Confirm who came?", detail: summary(register), accept: "Confirm") {
      await Server.attendance.confirm(id, @decision.seen)
    }
  }

  <div class="bar card">
    <p>
      <strong>"{came_count(register)} of {register.booked.size} ticked. "</strong>
      if @is_overfull {
        "Too many are present, so remove a walk-in or a tick before you confirm."
      } else if is_over {
        "There are no strikes until you confirm."
      } else {
        "You can confirm when the class is over."
      }
    </p>
    <button
      class="primary"
      disabled={not is_over or @is_saving or @is_overfull}
      on.click={await confirm()}
    >
      "Confirm attendance"
    </button>
  </div>
}

pub view Confirmed(id: Text, register: Register) {
  <div class="bar card">
    <p>{summary(register)}</p>
    <button on.click={await Server.attendance.reopen(id)}>"Correct attendance"</button>
  </div>
}

fn came_count(register: Register) -> Int { register.booked.count(it => it.came) }

fn summary(register: Register) -> Text {
  at_fault = register.booked.filter(it => it.outcome.is_strike()).map(it => it.person.value)
    + register.late.filter(it => it.outcome.is_strike()).map(it => it.person.value)
  struck = at_fault.filter(it => not register.excused.has(it.id)).map(it => identity.in_words(it))
  strikes = if struck.is_empty() {
    "No strikes"
  } else {
    "{struck.size.with_noun("strike", "strikes")}: {locale.list(struck)}"
  }

  ticked = "{came_count(register)} of {register.booked.size}"
  walk_ins = register.walk_ins.size + register.guests
  if walk_ins == 0 { return "{ticked} came. {strikes}." }
  "{register.present} came: {ticked} booked, and {walk_ins.with_noun("walk-in", "walk-ins")}. {strikes}."
}
