// Recording walk-ins through the page.
import calls { Edit }
import test_tabs { BrowserTab, css }
import server/scenarios { becomes_true, wait }
import ../share/details { Details }
import ./account { joined }
import ./evenings { Evening, both_canceled, di_still_waiting, monday, quiet_monday }
import ./main { play }
import ./studio { book, cancel_late, instructor, march, post, seen_by, wait_until, walk_in, yoga }

with scenarios

fn headcount(tab: BrowserTab) -> Text { tab.texts(css(".headcount p")).join("") }

test "someone who was waiting is added from their row, and the preview follows" with test_tabs {
  play(() => {
    Evening { id, ida, .. } = di_still_waiting()
    tab = ida.open_tab("/classes/{id}")
    tab.click("bo (bo@example.com) came")
    expect headcount(tab) == "1 present 1 place left"
    tab.click("Add di (di@example.com) as a walk-in")
    expect headcount(tab) == "2 present 0 places left"
    expect tab.texts(css(".walk-ins .name")) == ["di"]
      and tab.texts(css(".waiting .badge")) == ["Walked in"]
    expect tab.texts(css(".late .badge")) == ["Forgiven"]
    tab.click("Confirm attendance")
    expect tab.is_visible("2 came: 1 of 2 booked, and 1 walk-in. 1 strike: cy (cy@example.com).")
    tab.click("Confirm")
    expect tab.texts(css("main button")) == ["Correct attendance"]
    expect tab.texts(css(".walk-ins .name")) == ["di"]
      and headcount(tab) == "2 present 0 places left"

    tab.click("Correct attendance")
    tab.click("Remove di (di@example.com)")
    expect tab.texts(css(".late .badge")) == ["Left an empty place"]
      and tab.count(css(".walk-ins")) == 0
    tab.click("Tick everyone")
    expect headcount(tab) == "2 present 0 places left" and tab.count(css(".walk-ins")) == 0
  })
}

test "a late canceler is added from their row, and guests are counted" with test_tabs {
  play(() => {
    Evening { id, ida, .. } = both_canceled()
    tab = ida.open_tab("/classes/{id}")
    tab.click("Add ann (ann@example.com) as a walk-in")
    expect tab.texts(css(".late .badge")) == ["Came", "Left an empty place"]
    expect tab.count(css(".late button")) == 1
    tab.click("Remove ann (ann@example.com)")
    for _ in 0..3 {
      tab.click("Add walk-in")
      tab.click("Add a guest")
    }

    expect tab.has_text(css("dialog"), "Those present already fill the class.")
    tab.click("Close")
    expect tab.is_visible("2 guests") and tab.texts(css(".late .badge")) == ["Forgiven", "Forgiven"]
    tab.click("Remove a guest")
    expect tab.is_visible("1 guest")
    tab.click("Confirm attendance")
    tab.click("Confirm")
    expect tab.is_visible("Correct attendance")
    expect tab.texts(css(".late .badge")) == ["Forgiven", "Left an empty place"]
  })
}

test "a late canceler who waits and then walks in is in all three lists, each with her address"
    with test_tabs {
  play(() => {
    Evening { id, ida, ann, .. } = monday()
    wait_until(march(2, 12))
    cancel_late(id, [ann])
    book(id, [ann])
    wait_until(march(2, 19))
    tab = ida.open_tab("/classes/{id}")
    tab.click("bo (bo@example.com) came")
    tab.click(css(".waiting button", text: "Add as walk-in"))
    expect tab.texts(css(".walk-ins .identity")) == ["ann ann@example.com"]
    expect tab.texts(css(".late :is(.identity, .badge)")) == ["ann ann@example.com", "Came"]
    expect tab.texts(css(".waiting :is(.identity, .badge)")) == ["ann ann@example.com", "Walked in"]
    expect tab.count(css("button", text: "Add as walk-in")) == 0
    tab.click("Confirm attendance")
    expect tab.is_visible("2 came: 1 of 2 booked, and 1 walk-in. 1 strike: cy (cy@example.com).")
  })
}

test "anyone else is found by part of their name or address, and a refusal says why"
    with test_tabs {
  play(() => {
    (Evening { id, ida, .. }, ed, _) = (quiet_monday(), joined("ed"), joined("fred"))
    _ = ed.send(Server.account.rename(Edit.of("ed", "Édouard Roy")))
    wait_until(march(2, 18) + 5m)
    tab = ida.open_tab("/classes/{id}")
    tab.click("Add walk-in")
    for (typed, found) in [
      ("roy edou", "ed@example.com"),
      ("ED@EX", "ed@example.com fred@example.com"),
      ("zed", ""),
      (" ", ""),
    ] {
      tab.type("Find a member", typed)
      expect tab.texts(css("[role=option] .email")).join(" ") == found
    }

    tab.type("Find a member", "bo@")
    tab.click(css("[role=option]"))
    expect tab.has_text(css("dialog"), "That person has a place, so tick them off instead.")
    tab.type("Find a member", "ed@")
    tab.press("enter")
    expect tab.count(css("dialog")) == 0
      and tab.texts(css(".walk-ins .email")) == ["ed@example.com"]
  })
}

test "the search for a walk-in shows 50 matches, and says when there are more" with test_tabs {
  set_time_limit(2m)
  play(() => {
    Evening { id, ida, .. } = quiet_monday()
    for i in 1..=51 { _ = joined("pat{i}") }
    wait_until(march(2, 18))
    tab = ida.open_tab("/classes/{id}")
    tab.click("Add walk-in")
    tab.type("Find a member", "pat")
    expect tab.texts(css("[role=option] .email"))
      == List.filled_by(50, i => "pat{i + 1}@example.com")
    expect tab.is_visible("Type more to see the rest.")
    tab.type("Find a member", "pat51")
    expect tab.texts(css("[role=option] .email")) == ["pat51@example.com"]
    expect not tab.is_visible("Type more to see the rest.")
  })
}

test "the register says when too many are present, and holds up the confirmation" with test_tabs {
  play(() => {
    Evening { id, ida, .. } = quiet_monday()
    wait_until(march(2, 19))
    walk_in(ida, id, ["di"])
    tab = ida.open_tab("/classes/{id}")
    tab.click("Tick everyone")
    expect headcount(tab) == "3 present for 2 places" and tab.is_disabled("Confirm attendance")
    expect tab.has_text(css(".bar"), "Too many are present")
    tab.click("Remove di (di@example.com)")
    expect tab.is_enabled("Confirm attendance")
  })
}

test "a guest from another device stops a confirmation that didn't show them" with test_tabs {
  play(() => {
    Evening { id, ida, ann, .. } = both_canceled()
    tab = ida.open_tab("/classes/{id}")
    tab.click("Confirm attendance")
    walk_in(ida, id, ["guest"])
    wait(each(0s, 10s))
    tab.click("Confirm")
    expect seen_by(ann, id).outcome is none
    expect becomes_true(5s, () => tab.is_visible("1 guest"))
    tab.click("Confirm attendance")
    tab.click("Confirm")
    expect seen_by(ann, id).outcome == :forgiven
  })
}

// Whether it's all on the screen, between the bars at the top and the bottom.
fn is_in_view(tab: BrowserTab, box: test_tabs.BoundingBox) -> Bool {
  top = tab.bounding_box(css(".shell > header"))
  box.y >= max(0.0, top.y + top.height) and box.y + box.height <= tab.bounding_box(css("nav")).y
}

test "on a phone the names come first, and a walk-in can be added from anywhere among them"
    with test_tabs {
  set_time_limit(2m)
  details = each(yoga(capacity: 12), Details {
    ..yoga(capacity: 12, title: "Gentle yoga ".repeat(5)),
    notes: "Bring a mat. ".repeat(46),
  })

  play(() => {
    ida = instructor()
    id = post(ida, details)
    book(id, List.filled_by(12, i => joined("member{i}")))
    wait_until(march(2, 18))
    tab = ida.open_tab("/classes/{id}")
    tab.resize(390, 800)
    rows = tab.bounding_boxes(css(".booked .identity"))
    expect rows.count(it => is_in_view(tab, it)) >= 4
    expect is_in_view(tab, tab.bounding_box("Add walk-in"))
    expect tab.bounding_box("Call off").y > rows[11].y

    tab.click("member11 (member11@example.com) came")
    expect not is_in_view(tab, tab.bounding_boxes(css(".booked .identity"))[0])
    expect is_in_view(tab, tab.bounding_box("Add walk-in"))
  })
}
