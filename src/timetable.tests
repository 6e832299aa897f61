import test_tabs { css }
import server/scenarios { anonymous, wait }
import ./account { joined }
import ./main { play }
import ./studio { instructor, post, yoga }

with scenarios

test "the timetable has the classes that haven't started, by day" with test_tabs {
  play(() => {
    ida = instructor()
    _ = post(ida, yoga(day: 5, title: "Pilates"))
    _ = post(ida, yoga(day: 2))
    _ = post(ida, yoga(day: 1, title: "Circuits"))
    wait(9h)
    tab = joined("ann").open_tab("/")
    expect tab.texts(css(".day h2")) == ["Tuesday, Mar 2", "Friday, Mar 5"]
    expect tab.texts(css(".class-card h3")) == ["Yoga", "Pilates"]
  })
}

test "an empty timetable says so, and a visitor sees none" with test_tabs {
  play(() => {
    expect joined("ann").open_tab("/").is_visible("No classes are coming up.")
    expect anonymous().send(Server.timetable.upcoming()) fails e and e.kind is :signed_out
  })
}
