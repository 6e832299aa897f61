import test_tabs { css }
import server/scenarios { anonymous, wait }
import ./account { joined }
import ./classes
import ./main { play }
import ./studio { book, instructor, post, yoga }

with scenarios

test "the timetable has the classes that haven't started, by day" with test_tabs {
  play(() => {
    ida = instructor()
    _ = post(ida, yoga(day: 5, title: "Pilates"))
    _ = post(ida, yoga(day: 2))
    _ = post(ida, yoga(day: 1, title: "Circuits"))
    wait(9h)
    tab = joined("ann").open_tab("/")
    expect tab.texts(css(".day h2")) == ["Tuesday, Mar 2", "Friday, Mar 5"]
    expect tab.texts(css(".class-card h3")) == ["Yoga", "Pilates"]
  })
}

test "an empty timetable says so, and a visitor sees none" with test_tabs {
  play(() => {
    expect joined("ann").open_tab("/").is_visible("No classes are coming up.")
    expect anonymous().send(Server.timetable.upcoming()) fails e and e.kind is :signed_out
  })
}

test "a member narrows a long timetable, or asks for more of it" with test_tabs {
  play(() => {
    (ida, joe) = (instructor(), instructor("joe"))
    for day in [2, 3] { _ = ida.send(Server.classes.post("UTC", yoga(day: day), 11)) }
    book(post(joe, yoga(capacity: 1, title: "Spin")), [joined("bo")])
    _ = post(joe, yoga(title: "Judo"))

    tab = joined("ann").open_tab("/")
    expect tab.count(css(".class-card")) == 20
    tab.click("Show later classes")
    expect tab.count(css(".class-card")) == 24 and not tab.is_visible("Show later classes")
    tab.type("Search", "hall JOE")
    expect tab.texts(css(".class-card h3")) == ["Spin", "Judo"]
    tab.click("Has places")
    expect tab.texts(css(".class-card h3")) == ["Judo"]
    tab.type("Search", "spin")
    expect tab.is_visible("No classes match.")
  })
}
