// How a member is named to an instructor. Anyone can take a name that looks like another's, and
// ticking or excusing the wrong one leaves the other with a strike, so the address always goes too.

pub view Identity(name: Str, email: Str) {
  <span class="identity">
    <span class="name">{name}</span>
    <small class="email muted">{email}</small>
  </span>
}

// For a sentence or a label.
pub fn in_words(name: Str, email: Str) -> Text { "{name} ({email})" }
