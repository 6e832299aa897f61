// Scenes run the real main on a simulated network, disk and clock. studio.tests has their helpers.
import test_tabs { css, open_tab }
import server/scenarios { wait }
import ./account { join_by_form, joined, sign_in_by_form }  // `joined` is for stet eval.

// Starts the server and runs a scene.
pub fn play(scene: fn()) {
  settings: [Str] = [
    "ADMIN_EMAIL=admin@example.com",
    "ADMIN_PASSWORD=a-password",
    "SMTP={scenarios.mail_relay_address("smtp")}",
    "MAIL_FROM=app@example.com",
    "SITE_URL=https://app.example",
  ]

  scenarios.run(main, settings: settings, scene)
}

test "the example in README.md works as it's told" with scenarios, test_tabs {
  play(() => {
    (ann, admin) = (open_tab("/", browser: "private"), open_tab("/"))
    join_by_form(ann, "Ann")
    sign_in_by_form(admin, "admin", "a-password")
    for target in ["Teaching", "Post a class"] { admin.click(target) }
    admin.type("Name", "Yoga")
    admin.type("Location", "Main hall")
    admin.type("Starts", "2027-03-01T09:03")
    admin.type("Length in minutes", "5")
    admin.click("Post")

    wait(5s)
    for target in ["Book Yoga", "Cancel Yoga", "Cancel late"] { ann.click(target) }
    wait(9m)
    for target in ["Take attendance for Yoga", "Confirm attendance", "Confirm", "Records"] {
      admin.click(target)
    }

    expect admin.texts(css("td :is(.name, .badge)")) == ["Ann", "Left an empty place"]
    ann.click("My classes")
    expect ann.texts(css(".strikes a")) == ["Yoga"] and ann.is_visible("You hold 0 of 3 bookings")

    for target in [
      "Yoga", "Correct attendance", "Add walk-in", "Add a guest", "Confirm attendance", "Confirm",
    ] {
      admin.click(target)
    }

    wait(5s)
    expect ann.texts(css(".history .badge")) == ["Forgiven"]
    expect ann.is_visible("You hold 0 of 4 bookings")
  })
}
