// Taking attendance through the page.
import calls { Edit }
import test_server { NetworkMode }
import test_tabs { css }
import server/scenarios { becomes_true, wait }
import ./account { joined }
import ./attendance
import ./cast { those_who }
import ./evenings { Evening, quiet_monday, tuesday }
import ./main { play }
import ./people { id_of }
import ./records
import ./studio { book, limits, march, take_attendance, tick_off, wait_until }

with scenarios

test "before a class, its instructor sees who is booked, waiting and late" with test_tabs {
  play(() => {
    evening = tuesday()
    book(evening.id, [joined("ed"), joined("gus"), joined("flo")])
    tab = evening.ida.open_tab("/classes/{evening.id}")
    expect tab.texts(css(".booked .name")) == ["cy", "di", "ed"]
    expect tab.texts(css(".waiting .name")) == ["gus", "flo"]
    expect tab.texts(css(".waiting .position")) == ["1", "2"]
    expect tab.texts(css(".late .name")) == ["bo", "ann"]
    expect tab.texts(css(".late .when")) == ["Mar 2, 12:00 PM", "Mar 2, 1:00 PM"]
    expect not tab.is_visible("cy (cy@example.com) came")
  })
}

test "the instructor sees what the ticks mean before confirming, and members see it after"
    with test_tabs {
  play(() => {
    evening = tuesday()
    wait_until(march(2, 19) - 20s)
    (tab, anns) = (evening.ida.open_tab("/teaching"), evening.ann.open_tab("/classes/{evening.id}"))
    tab.click("Take attendance for Yoga")
    expect tab.is_disabled("Confirm attendance")
    expect tab.texts(css(".late .badge")) == ["Left an empty place", "Left an empty place"]
    tab.click("di (di@example.com) came")
    expect tab.texts(css(".late .badge")) == ["Forgiven", "Left an empty place"]
    expect tab.has_text(css(".bar"), "1 of 2 ticked.")

    wait(30s)
    tab.click("Confirm attendance")
    expect tab.is_visible("1 of 2 came. 2 strikes: cy (cy@example.com) and ann (ann@example.com).")
    expect anns.texts(css(".own-part .badge")) == ["You canceled late"]
    tab.click("Confirm")
    expect tab.texts(css(".booked .badge")) == ["No-show", "Came"]
    expect becomes_true(5s, () => anns.texts(css(".own-part .badge")) == ["Left an empty place"])

    tab.click("Correct attendance")
    tab.click("Tick everyone")
    tab.click("Confirm attendance")
    tab.click("Confirm")
    expect tab.is_visible("2 of 2 came. 1 strike: ann (ann@example.com).")
    tab.click("Teaching")
    expect not tab.is_visible("Take attendance for Yoga")
  })
}

test "an excuse still stands after attendance is corrected" with test_tabs {
  play(() => {
    Evening { id, ida, ann, bo, .. } = quiet_monday()
    wait_until(march(2, 19))
    take_attendance(ida, id, [])
    ida.send(Server.records.excuse(id, id_of(ida, "ann"), true))
    tab = ida.open_tab("/classes/{id}")
    tab.click("Correct attendance")
    tab.click("Confirm attendance")
    expect tab.has_text(css("dialog"), "0 of 2 came. 1 strike: bo (bo@example.com).")
    tab.click("Confirm")
    expect tab.texts(css(".booked :is(.name, .badge)")) == ["ann", "Excused", "bo", "No-show"]
    expect limits([ann, bo]) == [4, 3]
  })
}

test "a tick that can't be saved goes back, and holds up the confirmation meanwhile"
    with test_tabs {
  play(() => {
    evening = tuesday()
    wait_until(march(2, 19))
    tab = evening.ida.open_tab("/classes/{evening.id}")
    tab.set_network(:offline)
    tab.click("cy (cy@example.com) came")
    expect tab.is_checked("cy (cy@example.com) came") and tab.is_disabled("Confirm attendance")
    wait(1m)
    expect not tab.is_checked("cy (cy@example.com) came")
  })
}

const anns_box = "ann (ann@example.com) came"
const bos_box = "bo (bo@example.com) came"

test "\"Tick everyone\" ticks someone whose untick is still being saved" with test_tabs {
  play(() => {
    Evening { id, ida, .. } = quiet_monday()
    wait_until(march(2, 19))
    tick_off(ida, id, ["ann", "bo"])
    tab = ida.open_tab("/classes/{id}")
    tab.set_network(:late_request(2s))
    tab.click(anns_box)
    tab.click("Tick everyone")
    wait(5s)
    expect tab.is_checked(anns_box) and tab.is_checked(bos_box)
    tab.reload()
    expect tab.is_checked(anns_box) and tab.is_checked(bos_box)
    tab.click("Confirm attendance")
    tab.click("Confirm")
    expect tab.is_visible("2 of 2 came. No strikes.")
  })
}

test "an untick wins over a \"Tick everyone\" that's still being saved" with test_tabs {
  play(() => {
    Evening { id, ida, .. } = quiet_monday()
    wait_until(march(2, 19))
    tab = ida.open_tab("/classes/{id}")
    tab.set_network(:late_request(2s))
    tab.click("Tick everyone")
    tab.click(bos_box)
    wait(5s)
    tab.reload()
    expect tab.is_checked(anns_box) and not tab.is_checked(bos_box)
  })
}

type Press = ann | bo | everyone
type Hitch = none_at_all | slow_request | slow_reply | lost_request | lost_reply | repeated

table network(hitch: Hitch) -> NetworkMode {
  :none_at_all  => :ok
  :slow_request => :late_request(5s)
  :slow_reply   => :late_reply(5s)
  :lost_request => :lost_request(2)
  :lost_reply   => :lost_reply(2)
  :repeated     => :repeat(5s)
}

test "everyone ends up as the instructor last asked, however slowly the changes are saved" (
  were_ticked: [Bool; 2],
  presses: [(Hitch, Press, Bool); 6],
) with test_tabs {
  set_time_limit(5m)
  play(() => {
    Evening { id, ida, .. } = quiet_monday()
    wait_until(march(2, 19))
    tick_off(ida, id, those_who(who => who < 2 and were_ticked[who]))
    (tab, boxes) = (ida.open_tab("/classes/{id}"), [anns_box, bos_box])
    var asked = were_ticked
    for (hitch, press, does_pause) in presses {
      tab.set_network(network(hitch), optional: true)
      if press is :everyone {
        tab.click("Tick everyone")
        asked = [true, true]
      } else {
        tab.click(boxes[Int(press)])
        asked[Int(press)] = not asked[Int(press)]
      }

      if does_pause { wait(1s) }
      expect boxes.map(box => tab.is_checked(box)) == asked[..]
    }

    wait(2m)
    expect boxes.map(box => tab.is_checked(box)) == asked[..]
    expect ida.send(Server.attendance.register(id)).booked.map(it => it.came) == asked[..]
  })
}

test "two people with the same name are told apart by their email addresses" with test_tabs {
  play(() => {
    evening = tuesday()
    book(evening.id, [joined("ed")])
    _ = evening.di.send(Server.account.rename(Edit.of("di", each("cy", "Cy", "cy ", " CY"))))
    wait_until(march(2, 19))
    expect evening.ida.open_tab("/classes/{evening.id}").texts(css(".booked small"))
      == ["cy@example.com", "di@example.com", "ed@example.com"]
  })
}
