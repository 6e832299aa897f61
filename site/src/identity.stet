// How a member is named to an instructor. Anyone can take a name that looks like another's, and
// ticking or excusing the wrong one leaves the other with a strike, so the address always goes too.
import ../../src/people { Contact }

pub view Identity(person: Contact) {
  <span class="identity">
    <span class="name">{person.name}</span>
    <small class="email muted">{person.email}</small>
  </span>
}

// For a sentence or a label.
pub fn in_words(person: Contact) -> Text { "{person.name} ({person.email})" }
