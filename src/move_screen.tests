// Moving to another class through the page.
import test_tabs { BrowserTab, css }
import server/scenarios { TestClient, becomes_true, checkpoint, wait }
import ../share/details { Details }
import ./account { joined }
import ./classes
import ./evenings { Evening, monday, quiet_monday }
import ./main { play }
import ./studio {
  book, cancel_late, instructor, mail_to, march, pilates, post, revise, seen_by, spin, wait_until,
  yoga,
}

with scenarios

const to_pilates = "Move here: Pilates on Thursday, Mar 4 at 6:00 PM"
const to_spin = "Move here: Spin on Monday, Mar 1 at 6:00 PM"

fn open_choices(member: TestClient, id: Str) -> BrowserTab {
  tab = member.open_tab("/classes/{id}")
  tab.click("Move to another class")
  tab
}

test "a member moves from their class's page, and lands on the new one" with test_tabs {
  play(() => {
    Evening { id, ann, cy, .. } = monday()
    thursday = post(instructor("joe"), pilates())
    tab = open_choices(ann, id)
    tab.click(to_pilates)
    expect tab.is_visible(
      "It lasts 60 minutes, and its deadline is Thursday, Mar 4 at 6:00 AM. You give up your place in Yoga, with no strike."
    )
    tab.click("Keep my place")
    expect seen_by(ann, id).standing == :booked

    tab.click(to_pilates)
    tab.set_network(each(:ok, :lost_request(1), :lost_reply(1), :repeat(5s)))
    tab.click("Move my place")
    expect becomes_true(30s, () => tab.is_visible("You've moved to Pilates."))
    wait(10s)
    expect tab.address() == "/classes/{thursday}" and tab.is_visible("You're booked")
    expect seen_by(cy, id).standing == :booked
    tab.click("My classes")
    expect tab.texts(css(".class-card h3")) == ["Pilates"]
  })
}

test "the choices are the classes with a free place that they could book, soonest first"
    with test_tabs {
  play(() => {
    (Evening { id, ida, ann, bo, di, .. }, joe) = (monday(), instructor("joe"))
    _ = post(joe, pilates())
    [_, barre, dance, circuits] = ["Stretch", "Barre", "Dance", "Circuits"].map(
      title => post(ida, yoga(day: 3, title: title))
    ) else never
    book(barre, [bo, di])
    ida.send(Server.classes.call_off(dance))
    book(circuits, [ann])
    tab = open_choices(ann, id)
    expect tab.texts(css(".day h2, .class-card :is(h3, .muted, strong, .line > small)")) == [
      "Wednesday, Mar 3", "6:00 PM", "Stretch", "Main hall · with ida", "Cancel by Mar 3, 6:00 AM",
      "Thursday, Mar 4", "6:00 PM", "Pilates", "Main hall · with joe", "Cancel by Mar 4, 6:00 AM",
    ]

    // Joe isn't offered his own class.
    book(circuits, [joe])
    expect open_choices(joe, circuits).texts(css(".class-card h3")) == ["Stretch"]
  })
}

test "a long list of choices is shown 20 at a time, each with only \"Move here\"" with test_tabs {
  play(() => {
    Evening { id, ida, ann, .. } = quiet_monday()
    for day in [3, 4] {
      _ = ida.send(Server.classes.post("UTC", yoga(day: day, title: "Pilates"), 11))
    }

    tab = open_choices(ann, id)
    for count in [20, 22] {
      if count > 20 { tab.click("Show later classes") }
      expect tab.count(css(".class-card")) == count
      expect tab.texts(css(".class-card :is(button, .button)"))
        == List.filled(count, Text("Move here"))
    }

    tab.click("Move here: Pilates on Thursday, May 13 at 6:00 PM")
    tab.click("Move my place")
    tab.click("My classes")
    expect tab.texts(css(".day h2, .class-card h3")) == ["Thursday, May 13", "Pilates"]
  })
}

test "if there's no class to move to, the page says so" with test_tabs {
  play(() => {
    Evening { id, ida, ann, .. } = monday()
    _ = post(ida, yoga(day: 1))
    wait_until(march(1, 18))
    expect open_choices(ann, id)
      .is_visible("No other class has a free place that you could move to.")
  })
}

test "a move is only offered for a place that can be moved" with test_tabs {
  play(() => {
    Evening { id, ida, ann, bo, cy, di } = monday()
    _ = post(instructor("joe"), pilates())
    check_no_move(cy, id, "A spot on a waiting list can't be moved.")
    check_no_move(di, id, "You don't have a place in this class.")
    check_no_move(ida, id, "You don't have a place in this class.")

    wait_until(march(2, 17))
    check_no_move(
      bo,
      id,
      "The deadline has passed, so your place can't be moved. You still have it.",
    )
    expect bo.open_tab("/classes/{id}")
      .is_visible("It's too late to move this place to another class.")
    cancel_late(id, [ann])
    expect open_choices(cy, id).is_visible(to_pilates)  // since he has short notice

    wait_until(march(2, 18))
    check_no_move(cy, id, "This class has already started.")
    ida.send(Server.classes.call_off(id))
    check_no_move(cy, id, "This class has been called off.")
  })
}

fn check_no_move(member: TestClient, id: Str, reason: Str) {
  tab = member.open_tab("/classes/{id}")
  expect not tab.is_visible("Move to another class")
  tab.visit("/classes/{id}/move")
  expect tab.is_visible(reason) and tab.count(css("main button")) == 0
  tab.close()
}

test "a member is warned if the new class's deadline has passed" with test_tabs {
  play(() => {
    Evening { id, ida, ann, .. } = monday()
    _ = post(ida, yoga(day: 1, title: "Barre"))
    tab = open_choices(ann, id)
    expect tab.is_visible("Its deadline passed on Mar 1, 6:00 AM")
    tab.click("Move here: Barre on Monday, Mar 1 at 6:00 PM")
    expect tab.has_text(css("dialog"), "canceling would be late")
  })
}

// The question is either left open across the deadline, or the request is on its way.
test "if the new class's deadline passes meanwhile, a member is warned before they're moved"
    with test_tabs {
  set_time_limit(2m)
  (is_on_its_way, goes_ahead) = (each(false, true), each(false, true))
  play(() => {
    Evening { id, ann, cy, .. } = monday()
    (tonight, since) = (post(instructor("joe"), spin()), checkpoint())
    wait_until(march(1, 12) - 30s)
    tab = open_choices(ann, id)
    tab.click(to_spin)
    expect not tab.has_text(css("body"), "would be late")
    wait_until(march(1, 12) + if is_on_its_way { -1s } else { 90s })
    if is_on_its_way { tab.set_network(:late_request(2s)) }
    tab.click("Move my place")
    wait(5s)
    expect seen_by(ann, id).standing == :booked and seen_by(ann, tonight).standing == :not_listed
    expect tab.has_text(css("body"), "deadline has just passed")
    expect tab.has_text(css("body"), "canceling would be late")
    expect mail_to("cy", since).is_empty()

    tab.click(to_spin)
    expect tab.has_text(css("dialog"), "canceling would be late")
    tab.click(if goes_ahead { "Move my place" } else { "Keep my place" })
    expect (seen_by(ann, tonight).standing is :booked) == goes_ahead
    expect (seen_by(ann, id).standing is :booked) != goes_ahead
    expect (seen_by(cy, id).standing is :booked) == goes_ahead
    expect mail_to("cy", since).size == Int(goes_ahead)
  })
}

test "a move that arrives just before the new class's deadline needs no warning" with test_tabs {
  play(() => {
    Evening { id, ann, .. } = monday()
    tonight = post(instructor("joe"), spin())
    wait_until(march(1, 12) - 30s)
    tab = open_choices(ann, id)
    tab.click(to_spin)
    wait_until(march(1, 12) - 1s)
    tab.click("Move my place")
    expect seen_by(ann, tonight).standing == :booked
  })
}

type Upset = later | longer | called_off | filled

// The news either reaches their page while they're deciding, or crosses with their request.
test "if the new class changes while a member is deciding, they're told and keep their place"
    with test_tabs {
  play(() => {
    (Evening { id, ann, bo, cy, di, .. }, joe) = (monday(), instructor("joe"))
    (thursday, since) = (post(joe, pilates()), checkpoint())
    (tab, upset, crosses) = (open_choices(ann, id), each(Upset.all), each(false, true))
    tab.click(to_pilates)
    if crosses {
      tab.set_network(:late_request(2s))
      tab.click("Move my place")
      expect tab.is_disabled("Move my place") and tab.is_disabled("Keep my place")
    }

    match upset {
      :later => revise(joe, thursday, Details { ..pilates(), starts_at: march(4, 19) })
      :longer => revise(joe, thursday, Details { ..pilates(), minutes: 90 })
      :called_off => joe.send(Server.classes.call_off(thursday))
      :filled => book(thursday, [bo, di])
    }

    wait(3s)
    if not crosses { tab.click("Move my place") }
    reason = match upset {
      :later | :longer => "start, length or deadline has just changed"
      :called_off => "This class has been called off."
      :filled => "The last place has just gone."
    }

    expect becomes_true(10s, () => tab.has_text(css("body"), reason))
    expect not tab.is_visible("Move my place")
    expect seen_by(ann, id).standing == :booked and seen_by(ann, thursday).standing == :not_listed
    expect seen_by(cy, id).standing == :waiting(1) and mail_to("cy", since).is_empty()
  })
}

test "if the deadline passes while a member is deciding, they keep their place" with test_tabs {
  play(() => {
    Evening { id, ida, ann, .. } = monday()
    _ = post(ida, pilates())
    wait_until(march(2, 6) - 10s)
    tab = open_choices(ann, id)
    tab.click(to_pilates)
    wait(20s)
    tab.click("Move my place")
    expect tab.has_text(css("body"), "The deadline has passed, so your place can't be moved.")
    expect seen_by(ann, id).standing == :booked
  })
}

test "moving fits on a phone, even with long titles" with test_tabs {
  set_time_limit(2m)
  play(() => {
    (ida, ann, title) = (instructor(), joined("ann"), "W".repeat(60))
    (id, _) = (post(ida, yoga(title: title)), post(ida, yoga(day: 4, title: title)))
    book(id, [ann])
    tab = ann.open_tab("/classes/{id}")
    tab.resize(320, 700)
    for target in ["Move to another class", "Move here: {title} on Thursday, Mar 4 at 6:00 PM"] {
      expect not tab.overflows_horizontally(css("html"))
      tab.click(target)
    }

    expect not tab.overflows_horizontally(css("dialog"))
    tab.click("Move my place")
    expect seen_by(ann, id).standing == :not_listed
  })
}
