import test_tabs { css, open_blank_tab }
import server/scenarios { anonymous }
import ./account { joined, sign_in_by_form }
import ./main { play }
import ./studio { instructor, march, yoga }

with scenarios

test "only an instructor can post a class" {
  play(() => {
    expect studio.post(joined("ann"), yoga()) fails e and e.kind is :forbidden
    expect studio.post(anonymous(), yoga()) fails e and e.kind is :signed_out
  })
}

test "a class can't start in the past, or years from now" {
  play(() => {
    ida = instructor()
    expect studio.post(ida, Details { ..yoga(), starts_at: march(1, 8) }) fails e
      and e.message == "That time has already passed."
    expect studio.post(ida, Details { ..yoga(), starts_at: march(9, 8) + schedule.a_year }) fails e
      and e.message == "Choose a time within the next year."
  })
}

test "an instructor posts a weekly class, and sees only their own under Teaching" with test_tabs {
  play(() => {
    _ = studio.post(instructor("joe"), yoga())
    (_, tab) = (instructor("ida"), open_blank_tab())
    tab.set_time_zone("America/New_York")
    tab.visit("/teaching")
    sign_in_by_form(tab, "ida", "a-password")
    expect tab.is_visible("You have no classes coming up.")
    tab.click("Post a class")
    tab.type("Name", "Tai chi")
    tab.type("Location", "The park")
    tab.type("Starts", "2027-03-09T18:30")
    tab.type("Deadline to cancel, in hours before", "24")
    expect tab.is_visible("Canceling is late after Monday, Mar 8 at 6:30 PM.")
    tab.type("Repeat", "Weekly, for 2 weeks")
    tab.type("Places", "0")
    tab.click("Post")
    expect tab.is_visible("A class has from 1 to 200 places.")

    tab.type("Places", "8")
    tab.click("Post")
    expect tab.texts(css(".day h2")) == ["Tuesday, Mar 9", "Tuesday, Mar 16"]
    expect tab.texts(css(".time strong")) == ["6:30 PM", "6:30 PM"]
    expect tab.texts(css(".places")) == ["8 of 8 places left", "8 of 8 places left"]
    expect joined("ann").open_tab("/teaching/new").is_visible("This page is for instructors.")
  })
}
