import calls { Edit }
import test_tabs { BrowserTab, css }
import time
import server/scenarios { wait }
import ./account { signed_in }
import ./evenings { Evening, di_still_waiting, quiet_monday, tuesday }
import ./main { play }
import ./studio {
  allowance_of, cancel_late, instructor, march, post, search, seen_by, take_attendance, wait_until,
  walk_in, yoga,
}

with scenarios

// Only Di came, so Cy and Ann have strikes, and Bo is forgiven.
fn after_tuesday() -> Evening {
  evening = tuesday()
  wait_until(march(2, 19))
  expect evening.ida.send(Server.records.recent()) == Records {}
  take_attendance(evening.ida, evening.id, ["di"])
  evening
}

test "an instructor sees their strikes and turnout, and excuses a strike" with test_tabs {
  play(() => {
    Evening { id, ida, ann, bo, .. } = after_tuesday()
    tab = ida.open_tab("/records")
    tab.click("Excuse the strike of ann (ann@example.com) for Yoga")
    expect tab.texts(css("td")) == [
      "cy cy@example.com", "Yoga", "Mar 2, 2027", "No-show", "Apr 1, 2027", "Excuse",
      "ann ann@example.com", "Yoga", "Mar 2, 2027", "Left an empty place", "Excused", "Restore",
    ]
    expect allowance_of(ann).limit == 4
    expect ann.open_tab("/mine").texts(css(".history .badge")) == ["Excused"]
    expect seen_by(bo, id).outcome == :forgiven

    tab.click("Turnout")
    expect tab.texts(css("td")) == ["Yoga", "Mar 2, 2027, 6:00 PM", "3", "1", "0", "2", "1"]
    tab.click("Yoga")
    expect tab.texts(css(".late .badge")) == ["Forgiven", "Excused"]
    expect tab.is_visible("1 of 2 came. 1 strike: cy (cy@example.com).")

    tab.click("Records")
    tab.click("Restore the strike of ann (ann@example.com) for Yoga")
    expect allowance_of(ann).limit == 3
  })
}

test "turnout counts walk-ins among those who came, and says how many there were" with test_tabs {
  name = each("di", "ann", "guest")
  play(() => {
    Evening { id, ida, .. } = di_still_waiting()
    walk_in(ida, id, [name])
    take_attendance(ida, id, ["bo"])
    tab = ida.open_tab("/records?show=turnout")
    expect tab.texts(css("th"))[2..] == ["Places", "Came", "Walked in", "Canceled late", "Strikes"]
    expect tab.texts(css("td"))[2..] == ["2", "2", "1", "1", "1"]
  })
}

test "two people with the same name are told apart, so that the right one is excused"
    with test_tabs {
  play(() => {
    Evening { ida, ann, .. } = after_tuesday()
    _ = ann.send(Server.account.rename(Edit.of("ann", each("cy", "Cy "))))
    expect ida.open_tab("/records").texts(css("td small")) == ["cy@example.com", "ann@example.com"]
  })
}

fn names_found(tab: BrowserTab, words: Str) -> List<Text> { search(tab, words, "td .name") }

test "a strike is found by its reason, and by whether it's excused" with test_tabs {
  play(() => {
    Evening { id, ida, bo, .. } = quiet_monday()
    wait_until(march(2, 12))
    cancel_late(id, [bo])
    wait_until(march(2, 19))
    take_attendance(ida, id, [])
    tab = ida.open_tab("/records")
    for words in ["Yoga", "Mar 2", "example.com"] {
      expect names_found(tab, words) == ["ann", "bo"]
    }

    for words in ["No-show", "no-show", "no show", "ann@"] {
      expect names_found(tab, words) == ["ann"]
    }

    expect names_found(tab, "Left an empty place") == ["bo"]
    expect names_found(tab, "Excused").is_empty()

    _ = names_found(tab, "")
    tab.click("Excuse the strike of ann (ann@example.com) for Yoga")
    expect names_found(tab, "Excused") == ["ann"]
  })
}

test "an old strike is listed as expired" with test_tabs {
  play(() => {
    _ = after_tuesday()
    wait_until(march(2, 18) + 720h)
    expect signed_in("ida").open_tab("/records").count(css("td", text: "Expired")) == 2
  })
}

test "a class leaves the lists of past classes after 90 days, but its own page keeps the outcome"
    with test_tabs {
  play(() => {
    Evening { id, ida, .. } = quiet_monday()
    wait_until(march(2, 19))
    take_attendance(ida, id, ["bo"])
    may_31 = time.parse("2027-05-31T18:00:00Z") else never
    for (now, count) in [(may_31 - 1m, 1), (may_31 + 1m, 0)] {
      wait_until(now)
      (anns, idas) = (signed_in("ann").open_tab("/mine"), signed_in("ida").open_tab("/records"))
      expect anns.count(css(".history a", text: "Yoga")) == count
      expect idas.count(css("td .email", text: "ann@example.com")) == count
      idas.click("Turnout")
      expect idas.count(css("td a", text: "Yoga")) == count
      anns.visit("/classes/{id}")
      expect anns.texts(css(".own-part .badge")) == ["No-show"]
    }
  })
}

test "nobody else can list or excuse a class's strikes" {
  play(() => {
    Evening { id, ida, cy, .. } = after_tuesday()
    excusing =
      Server.records.excuse(id, ida.send(Server.records.recent()).strikes[0].member_id, true)
    expect cy.send(Server.records.recent()) fails e and e.kind is :forbidden
    expect cy.send(excusing) fails e and e.kind is :forbidden
    for other in [instructor("joe"), signed_in("admin")] {
      expect other.send(Server.records.recent()) == Records {}
      expect other.send(excusing) fails e and e.kind is :forbidden
    }

    expect ida.send(Server.records.excuse(id, "nobody", true)) fails e
      and e.message.contains("no strike")
  })
}

test "a past class waits under Teaching until it's confirmed, and then tops the records"
    with test_tabs {
  play(() => {
    ida = after_tuesday().ida
    _ = post(ida, yoga(day: 3, title: "Spin"))
    wait_until(march(8, 9))
    tab = ida.open_tab("/teaching")
    expect tab.texts(css(".class-card h3")) == ["Spin"]
    tab.click("Take attendance for Spin")
    tab.click("Confirm attendance")
    tab.click("Confirm")
    tab.visit("/records?show=turnout")
    expect tab.texts(css("td a")) == ["Spin", "Yoga"]
  })
}
