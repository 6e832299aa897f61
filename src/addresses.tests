// Anyone can take any name, so an instructor goes by email addresses.
import calls { Edit }
import test_tabs { css }
import server/scenarios
import ./account
import ./attendance { Evening, monday }
import ./main { play }
import ./studio { march, take_attendance, wait_until }

with scenarios

test "a name that only looks like another's doesn't pass for it" with test_tabs {
  name = each("\u{430}nn", "ann\u{200B}", "bo")
  play(() => {
    Evening { id, ida, bo, .. } = monday()
    _ = bo.send(Server.account.rename(Edit.of("bo", name)))
    expect ida.open_tab("/classes/{id}").texts(css(".list small"))
      == ["ann@example.com", "bo@example.com", "cy@example.com"]

    wait_until(march(2, 19))
    take_attendance(ida, id, [])
    expect ida.open_tab("/records").texts(css("td small")) == ["ann@example.com", "bo@example.com"]
  })
}
