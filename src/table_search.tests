// A table searches its rows' fields, and can't see what a cell draws. So these scenes fill a table
// with every kind of row, read each cell from the screen, and search for it.
import test_tabs { BrowserTab, css }
import server/scenarios { wait }
import ./account { joined, signed_in }
import ./evenings { Evening, monday }
import ./main { play }
import ./people
import ./records
import ./studio {
  book, cancel_late, march, post, search, set_disabled, take_attendance, wait_until, yoga,
}

with scenarios

// A cell's text has to find just the rows that show each of its words, in either case. The last
// cell only has a button.
fn check_search(tab: BrowserTab, row_count: Int, columns: Int) {
  (rows, cells) = (tab.texts(css("tbody tr")), tab.texts(css("tbody td:not(:last-child)")))
  expect rows.size == row_count and cells.size == row_count * columns
  shown = cells.chunks(columns).map(row => row.join(" ").lower_ascii())
  for cell in Set.of(cells) {
    words = cell.lower_ascii().words().list().map(word => Text(word))
    expected = List
      .filled_by(row_count, i => i)
      .filter(i => words.all(word => shown[i].contains(word)))
      .map(i => copy rows[i])
    for typed in [copy cell, cell.lower_ascii(), cell.upper_ascii()] {
      expect search(tab, typed, "tbody tr") == expected
    }
  }
}

test "a strike is found by anything that its row shows" with test_tabs {
  set_time_limit(2m)
  play(() => {
    Evening { id, ida, ann, bo, di, .. } = monday()
    later = post(ida, yoga(day: 20, title: "Spin"))
    book(later, [bo, di])
    wait_until(march(2, 17))
    cancel_late(id, [ann])
    wait_until(march(20, 19))
    for class_id in [id, later] { take_attendance(ida, class_id, []) }
    ida.send(Server.records.excuse(later, people.id_of(ida, "di"), true))
    wait_until(march(2, 18) + 720h)
    tab = signed_in("ida").open_tab("/records")
    expect tab.texts(css("td:nth-child(4), td:nth-child(5)")) == [
      "No-show", "Apr 19, 2027",
      "No-show", "Excused",
      "No-show", "Expired",
      "Excused: short notice", "Doesn't count",
      "Left an empty place", "Expired",
    ]
    check_search(tab, row_count: 5, columns: 5)
  })
}

test "a person is found by anything that their row shows" with test_tabs {
  set_time_limit(2m)
  play(() => {
    (admin, _, _) = (signed_in("admin"), joined("ann"), joined("bo"))
    for name in ["cy", "flo"] {
      admin.send(Server.people.invite(name, "{name}@example.com", :member))
    }

    for name in ["bo", "flo"] { set_disabled(name, true) }
    check_search(admin.open_tab("/people"), row_count: 5, columns: 3)
  })
}
