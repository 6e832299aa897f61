import server/scenarios { anonymous }
import ./account { joined }
import ./main { play }
import ./studio { instructor, march, yoga }

with scenarios

test "only an instructor can post a class" {
  play(() => {
    expect studio.post(joined("ann"), yoga()) fails e and e.kind is :forbidden
    expect studio.post(anonymous(), yoga()) fails e and e.kind is :signed_out
  })
}

test "a class can't start in the past, or years from now" {
  play(() => {
    ida = instructor()
    expect studio.post(ida, Details { ..yoga(), starts_at: march(1, 8) }) fails e
      and e.message == "That time has already passed."
    expect studio.post(ida, Details { ..yoga(), starts_at: march(9, 8) + a_year }) fails e
      and e.message == "Choose a time within the next year."
  })
}
