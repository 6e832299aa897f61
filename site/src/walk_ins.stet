// The parts of the register for those who turn up without a place.
import avatar { Avatar }
import icons { Icon }
import text_search
import widgets/combobox
import widgets/dialog
import ../../src/attendance { Register }
import ../../src/people { Contact, Person }
import ../../src/walk_ins { WalkIn }
import ./identity { Identity }

pub view Headcount(id: Text, register: Register, can_change: Bool) {
  var is_adding = false
  live left = register.capacity - register.present

  <div class="headcount card" class.overfull={@left < 0}>
    <p role="status">
      <strong>"{register.present} present "</strong>
      if @left < 0 {
        "for {register.capacity.with_noun("place", "places")}"
      } else {
        "{@left.with_noun("place", "places")} left"
      }
    </p>
    if can_change {
      <button on.click={@is_adding = true}><Icon name={icons.user_plus}/>"Add walk-in"</button>
    }
  </div>
  if can_change and @is_adding { <WalkInDialog id={id} on.close={@is_adding = false}/> }
}

const most_shown = 50

// It offers everyone who matches, so that the server can say why someone can't be added.
view WalkInDialog(id: Text, on.close) {
  var search = ""
  var refusal = ""
  live everyone = Server.people.list()
  live found = matching(@everyone else [], @search)

  fn add(walk_in: WalkIn) {
    await Server.attendance.add_walk_in(id, walk_in) catch e {
      @refusal = e.message
      return
    }

    await on.close()
  }

  <dialog.Dialog class="adding" aria-label="Add a walk-in" on.close={on.close()}>
    <div class="stack">
      <h2>"Add a walk-in"</h2>
      <div class="row">
        <button on.click={await add(:guest)}>"Add a guest"</button>
        <button class="ghost end" on.click={on.close()}>"Close"</button>
      </div>
      if @refusal != "" { <p class="alert danger" role="alert">{@refusal}</p> }
      <combobox.Combobox
        aria-label="Find a member"
        placeholder="Member's name or address"
        autofocus={true}
        mode={:always_open}
        text={@search}
        options={@found[..min(most_shown, @found.size)]}
        no_options={if @everyone is none { "Looking…" } else { "Nobody matches." }}
        on.input={
          @search = value
          @refusal = ""
        }
        on.pick={await add(:member(value.id))}
      >
        view row(it) {
          <Identity person={Contact { id: it.id, name: it.name, email: it.email }}/>
        }
      </combobox.Combobox>
      if @found.size > most_shown { <small class="muted">"Type more to see the rest."</small> }
    </div>
  </dialog.Dialog>
}

// Shorter addresses come first, so typing the whole of one always puts it within reach.
fn matching(everyone: [Person], search: Str) -> List<Person> {
  words = search.words().list()
  if words.is_empty() { return [] }
  everyone
    .filter(it => words.all(word => text_search.contains("{it.name} {it.email}", word)))
    .sorted_by(it => (not it.email.contains(words[0]), it.email.size, it.email[..]))
}

// For the row of someone who was waiting or canceled late.
pub view AddFromRow(id: Text, person: Contact) {
  <button
    class="small"
    aria-label="Add {identity.in_words(person)} as a walk-in"
    on.click={await Server.attendance.add_walk_in(id, :member(person.id))}
  >
    "Add as walk-in"
  </button>
}

pub view WalkInList(id: Text, register: Register, can_change: Bool) {
  if register.walk_ins.is_empty() and register.guests == 0 { return }
  <div class="walk-ins card stack">
    <h2>"Walk-ins"</h2>
    <ul class="list">
      for member in register.walk_ins {
        <li>
          <Avatar name={member.name}/>
          <div class="entry">
            <div><Identity person={member}/></div>
            if can_change {
              <Remove id={id} walk_in={:member(member.id)} who={identity.in_words(member)}/>
            }
          </div>
        </li>
      }
      if register.guests > 0 {
        <li>
          <div class="guests">{register.guests.with_noun("guest", "guests")}</div>
          if can_change { <Remove id={id} walk_in={:guest} who="a guest"/> }
        </li>
      }
    </ul>
  </div>
}

view Remove(id: Text, walk_in: WalkIn, who: Str) {
  <button
    class="small"
    aria-label="Remove {who}"
    on.click={await Server.attendance.remove_walk_in(id, walk_in)}
  >
    if walk_in is :guest { "Remove one" } else { "Remove" }
  </button>
}
