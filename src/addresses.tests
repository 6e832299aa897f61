// Anyone can take any name, so an instructor goes by email addresses.
import calls { Edit }
import test_tabs { BrowserTab, css }
import server/scenarios
import ./account { joined }
import ./cast { SmallCapacity, Who, names, those_who }
import ./evenings { Evening, monday }
import ./main { play }
import ./studio {
  book, change_mind, instructor, march, post, seen_by, take_attendance, wait_until, walk_in, yoga,
}

with scenarios

test "a name that only looks like another's doesn't pass for it" with test_tabs {
  name = each("\u{430}nn", "ann\u{200B}", "bo")
  play(() => {
    Evening { id, ida, bo, .. } = monday()
    _ = bo.send(Server.account.rename(Edit.of("bo", name)))
    expect ida.open_tab("/classes/{id}").texts(css(".list small"))
      == ["ann@example.com", "bo@example.com", "cy@example.com"]

    wait_until(march(2, 19))
    take_attendance(ida, id, [])
    expect ida.open_tab("/records").texts(css("td small")) == ["ann@example.com", "bo@example.com"]
  })
}

// Each name ends in a mark of its own, so that it can be found on the page whatever the rest is.
fn mark(who: Int) -> Text { "member#{who}" }

// Each mention of someone, whether it's shown or read out, is followed by their own address.
// Returns how many people are mentioned.
fn check_addresses(tab: BrowserTab) -> Int {
  screen = tab.screen()
  for mention in screen.split_text("member#").list()[1..] {
    if mention[1..].starts_with(")") { continue }  // an avatar, which is beside the name itself
    who = mention[..1].to_int() else panic("a mark ends in a digit")
    expect mention.contains("{names[who]}@example.com")
  }

  those_who(who => screen.contains(mark(who))).size
}

test "an instructor never sees a name without its address, whatever the names and the evening" (
  spellings: [Char; 6],
  capacity: SmallCapacity,
  late_changes: [Who; 4],
) with test_tabs {
  set_time_limit(5m)
  play(() => {
    (ida, members) = (instructor(), names.map(name => joined(name)))
    for who, member in members {
      _ = member.send(Server.account.rename(Edit.of(names[who], "{spellings[who]}{mark(who)}")))
    }

    id = post(ida, yoga(capacity))
    book(id, members)
    wait_until(march(2, 12))
    for who in late_changes { change_mind(members[who], id) }
    listed = members
      .map(it => seen_by(it, id))
      .count(it => it.standing is not :not_listed or it.has_canceled_late)
    before = ida.open_tab("/classes/{id}")
    expect check_addresses(before) == listed
    before.close()

    wait_until(march(2, 19))
    tab = ida.open_tab("/classes/{id}")
    expect check_addresses(tab) == listed
    tab.click("Confirm attendance")
    expect check_addresses(tab) > 0
    tab.click("Confirm")
    expect check_addresses(tab) == listed
    tab.click("Records")
    expect check_addresses(tab) == members.count(it => seen_by(it, id).strike_until is not none)
  })
}

test "long names and addresses fit on a phone, in full" with test_tabs {
  set_time_limit(2m)
  play(() => {
    (ida, members) = (instructor(), [0, 1, 2].map(i => joined("{"w".repeat(60)}{i}")))
    id = post(ida, yoga(capacity: 1, day: 1))
    book(id, members)
    change_mind(members[0], id)
    wait_until(march(1, 19))
    tab = ida.open_tab("/classes/{id}")
    tab.resize(320, 700)
    check_fit(tab, addresses: 3)
    tab.click("Confirm attendance")
    expect not tab.overflows_horizontally(css("dialog"))
    tab.click("Confirm")
    check_fit(tab, addresses: 3)
    tab.click("Records")
    check_fit(tab, addresses: 2)
  })
}

test "long addresses fit on a phone among the walk-ins, and in the search for one" with test_tabs {
  set_time_limit(2m)
  play(() => {
    (ida, long_names) = (instructor(), [0, 1].map(i => "{"w".repeat(60)}{i}"))
    for name in long_names { _ = joined(name) }
    id = post(ida, yoga(day: 1))
    wait_until(march(1, 18))
    walk_in(ida, id, long_names[..1])
    tab = ida.open_tab("/classes/{id}")
    tab.resize(320, 700)
    check_fit(tab, addresses: 1)
    tab.click("Add walk-in")
    tab.type("Find a member", "w1")
    shown = tab.texts(css(".walk-ins .email")) + tab.texts(css("[role=option] .email"))
    expect shown == long_names.map(name => "{name}@example.com")
    check_fit(tab, addresses: 2)
    expect not tab.overflows_horizontally(css("dialog"))
    expect not tab.overflows_horizontally(css("[role=option]"))
  })
}

fn check_fit(tab: BrowserTab, addresses: Int) {
  boxes = tab.bounding_boxes(css(".email"))
  expect boxes.size == addresses and boxes.all(it => 0.0 <= it.x and it.x + it.width <= 320.0)
  expect not tab.overflows_horizontally(css("html"))
  for text in tab.texts(css(".email")) {
    expect not tab.overflows_horizontally(css(".email", text))
  }
}

test "a member's browser is sent no classmate's name or address" with test_tabs {
  play(() => {
    Evening { id, ida, ann, bo, cy, .. } = monday()
    _ = bo.send(Server.account.rename(Edit.of("bo", mark(1))))
    _ = cy.send(Server.account.rename(Edit.of("cy", mark(2))))
    wait_until(march(2, 19))
    take_attendance(ida, id, [])
    for (viewer, is_sent) in [(ida, true), (ann, false)] {
      tab = viewer.open_tab("/")
      for address in ["/mine", "/people", "/records", "/classes/{id}"] { tab.visit(address) }
      for secret in ["member#", "bo@example.com", "cy@example.com"] {
        expect tab.received_text().contains(secret) == is_sent
      }
    }
  })
}
