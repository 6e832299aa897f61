// Ticking or excusing the wrong one of two people with the same name leaves the other with a
// strike.
import text_search
import ../../src/people

// Takes ids and names, and returns the ids of those who share a name. Capitals, accents and spacing
// aren't enough for an instructor to go by.
pub fn among(members: [(Text, Text)]) -> List<Text> {
  var by_name = Map<Text, List<Text>>()
  for (id, name) in members {
    edit ids = by_name.get_or_insert(text_search.fold(name).words().list().join(""), [])
    if not ids.has(id) { ids.push(id) }
  }

  by_name.values().filter(ids => ids.size > 1).flat_map(ids => ids)
}

pub view EmailAddress(member_id: Text) {
  live everyone = Server.people.list()

  person = @everyone?.first_where(it => it.id == member_id) else return

  <small class="muted">{person.email}</small>
}
