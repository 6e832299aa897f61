import server/scenarios {
  Checkpoint, TestClient, checkpoint, kill, last_as_reply, set_peer, start, wait,
}
import ../share/details { Details }
import ./account { joined, signed_in }
import ./bookings
import ./classes
import ./evenings { Evening, monday }
import ./listing { Listing }
import ./main { play }
import ./studio {
  book, cancel_late, change_mind, instructor, mail_to, march, post, revise, seen_by, set_disabled,
  subjects_to, wait_until, yoga,
}

with scenarios

test "only the person who gets a freed place is told, in the class's time zone" {
  play(() => {
    id = instructor().send(Server.classes.post("Europe/Paris", yoga(capacity: 1), 1))
    ann = joined("ann")
    book(id, [ann, joined("bo"), joined("cy")])
    since = checkpoint()
    ann.send(Server.bookings.cancel(id, false))
    expect mail_to("bo", since) == [
      "A place has come free in Yoga on Tuesday, March 2 at 19:00 CET, and it's yours. If you can't come, cancel by Tuesday, March 2 at 07:00 CET.",
    ]
    expect mail_to("ann", since).is_empty() and mail_to("cy", since).is_empty()
  })
}

test "those on the list are told when a class grows, changes location or is called off" {
  play(() => {
    ida = instructor()
    id = post(ida, yoga(capacity: 1))
    book(id, [joined("ann"), joined("bo"), joined("cy")])
    since = checkpoint()
    revise(ida, id, yoga(capacity: 2))
    expect mail_to("bo", since).size == 1
    revise(ida, id, Details { ..yoga(), location: "The park" })
    wait(1m)
    ida.send(Server.classes.call_off(id))
    for name in ["ann", "cy"] {
      expect mail_to(name, since) == [
        "Yoga on Tuesday, March 2 at 18:00 UTC has moved to The park.",
        "Yoga on Tuesday, March 2 at 18:00 UTC has been called off. Nobody gets a strike for it.",
      ]
    }
  })
}

test "a notice outlasts a mail outage and a restart, but not its class" {
  play(() => {
    (id, ann) = (post(instructor(), yoga(capacity: 1)), joined("ann"))
    book(id, [ann, joined("bo")])

    // What it says goes by when he got the place, and not by when it's sent.
    (given_at, advice) = each(
      (march(2, 16) - 5m, "cancel as soon as you can"),
      (march(2, 17), "missing it won't count against you"),
    )
    wait_until(given_at)
    (since, outage) = (checkpoint(), each(10m, 4h))
    set_peer("smtp", :down)
    cancel_late(id, [ann])
    wait(outage)
    kill()
    set_peer("smtp", :ok)
    start([])
    sent = mail_to("bo", since).count(it => it.contains(advice))
    expect sent == if outage == 10m { 1 } else { 0 }
  })
}

// Ann has the one place in Barre on March 12, and Bo is waiting.
fn distant_class() -> (Text, TestClient, TestClient) {
  (ida, ann) = (instructor(), joined("ann"))
  id = post(ida, yoga(capacity: 1, day: 12, title: "Barre"))
  book(id, [ann, joined("bo")])
  (id, ida, ann)
}

type Sequel = nothing_else | a_restart | calling_off | the_end

test "a mail outlasts an outage of over three days, for as long as it applies" {
  set_time_limit(2m)
  sequel = each(Sequel.all)
  play(() => {
    ((id, ida, ann), since) = (distant_class(), checkpoint())
    set_peer("smtp", :down)
    ann.send(Server.bookings.cancel(id, false))
    wait(1h)
    if sequel is :calling_off { ida.send(Server.classes.call_off(id)) }
    if sequel is :a_restart {
      kill()
      start([])
    }

    wait_until(if sequel is :the_end { march(12, 19) } else { march(4, 12) })
    set_peer("smtp", :ok)
    expect subjects_to("bo", since).join(", ") == match sequel {
      :nothing_else | :a_restart => "You have a place: Barre"
      :calling_off => "Called off: Barre"
      :the_end => ""
    }
  })
}

test "a mail is tried again after the relay says that the mailbox is full" {
  play(() => {
    ((id, _, ann), since) = (distant_class(), checkpoint())
    set_peer("smtp", :status(552))
    ann.send(Server.bookings.cancel(id, false))
    wait(20s)
    set_peer("smtp", :ok)
    expect subjects_to("bo", since) == ["You have a place: Barre"]
  })
}

type Trouble = down | hangs_up | answers(Refusal)
type Refusal = Int where 400 <= it <= 559
type Hours = Int where 0 <= it <= 250

test "every kind of mail is sent once in the end, whatever the relay does and for however long" (
  troubles: [(Trouble, Hours); 2],
) {
  set_time_limit(5m)
  play(() => {
    (ida, ann, bo, cy) = (instructor(), joined("ann"), joined("bo"), joined("cy"))
    [barre, dance, judo] = ["Barre", "Dance", "Judo"].map(
      title => post(ida, yoga(capacity: 1, day: 31, title: title))
    ) else never
    book(barre, [ann, bo])
    book(dance, [bo, ann])
    book(judo, [cy])
    since = checkpoint()
    for i, (trouble, hours) in troubles {
      set_peer(
        "smtp",
        response: match trouble {
          :down => :down
          :hangs_up => :drop
          :answers(code) => :status(code)
        },
        optional: true,
      )

      if i == 0 {
        set_disabled("ann", true)
        revise(ida, dance, Details { ..seen_by(ida, dance).details, location: "The park" })
        ida.send(Server.classes.call_off(judo))
      }

      wait(1m + 1h * hours)
    }

    // A relay that hangs up has read the mail without confirming it, so the server can't know.
    expect since.outgoing_calls("MAIL").is_empty() or troubles.any(it => it.0 is :hangs_up)
    recovery = checkpoint()
    set_peer("smtp", :ok)
    expect subjects_to("ann", recovery).sorted()
      == ["You're off the waiting list: Dance", "You've lost your place: Barre"]
    expect subjects_to("bo", recovery).sorted()
      == ["New location: Dance", "You have a place: Barre"]
    expect subjects_to("cy", recovery) == ["Called off: Judo"]
  })
}

// He stays on the list of a class that's called off, so no other mail would tell him.
test "a mail waits while its reader's account is disabled, for as long as it applies" {
  play(() => {
    ((id, ida, _), since) = (distant_class(), checkpoint())
    set_peer("smtp", :down)
    ida.send(Server.classes.call_off(id))
    set_disabled("bo", true)
    wait(1h)
    set_peer("smtp", :ok)
    expect subjects_to("bo", since).is_empty()
    set_disabled("bo", false)
    expect subjects_to("bo", since) == ["Called off: Barre"]
  })
}

test "a mail that was held up doesn't offer a place in a class that has since been called off" {
  play(() => {
    (ida, ann) = (instructor(), joined("ann"))
    id = post(ida, yoga(capacity: 1))
    book(id, [ann, joined("bo")])
    since = checkpoint()
    set_peer("smtp", :down)
    ann.send(Server.bookings.cancel(id, false))
    wait(20m)
    set_peer("smtp", :ok)
    ida.send(Server.classes.call_off(id))
    expect mail_to("bo", since)
      == ["Yoga on Tuesday, March 2 at 18:00 UTC has been called off. Nobody gets a strike for it."]
  })
}

test "a member who is disabled gets one mail for each place or waiting spot that they lose" {
  play(() => {
    Evening { ida, ann, bo, .. } = monday()
    [past, full, off] =
      [1, 3, 4].map(day => post(ida, yoga(capacity: 1, day, title: "Barre"))) else never
    book(full, [bo, ann])
    for id in [past, off] { book(id, [ann]) }
    ida.send(Server.classes.call_off(off))
    wait_until(march(2, 12))
    since = checkpoint()
    for _ in 0..2 { set_disabled("ann", true) }
    expect mail_to("ann", since).sorted() == [
      "You lost your place in Yoga on Tuesday, March 2 at 18:00 UTC, because an admin disabled your account.",
      "You lost your spot on the waiting list for Barre on Wednesday, March 3 at 18:00 UTC, because an admin disabled your account.",
    ]
    expect mail_to("cy", since).size == 1 and mail_to("bo", since).is_empty()
  })
}

type Meanwhile = nothing_changes | she_rejoins | it_is_called_off | it_ends

test "a mail about a lost place that's held up is only dropped if it has been overtaken" {
  meanwhile = each(Meanwhile.all)
  play(() => {
    Evening { id, ida, .. } = monday()
    wait_until(march(2, 11))
    since = checkpoint()
    set_peer("smtp", :down)
    wait_until(march(2, 12))
    for is_disabled in [true, false] { set_disabled("ann", is_disabled) }
    if meanwhile is :she_rejoins { book(id, [signed_in("ann")]) }
    if meanwhile is :it_is_called_off { ida.send(Server.classes.call_off(id)) }
    wait_until(march(2, if meanwhile is :it_ends { 19 } else { 13 }))
    set_peer("smtp", :ok)
    expect mail_to("ann", since).size == Int(meanwhile is :nothing_changes)
  })
}

test "a notice that an earlier release queued is still understood" {
  (heading, news) = each(
    ("You have a place", News.got_place),
    ("New location", News.relocated),
    ("Called off", News.called_off),
  )
  queued = NoticeV1 {
    member: "bo",
    class_id: "1",
    subject: "{heading}: Yoga: level 2",
    text: "",
    useful_until: march(2, 19),
  }

  expect json.decode_saved<Notice>(json.encode(queued))
    == Notice { member: "bo", class_id: "1", news }
}

type Step = ann_changes_mind | bo_changes_mind | bo_is_disabled | location_changes | hours_pass

test "after an outage, each mail is true when it's sent, and no news is lost" (
  steps: [Step; 6],
  is_called_off: Bool,
) {
  set_time_limit(5m)
  play(() => {
    (ida, ann) = (instructor(), joined("ann"))
    var bo = joined("bo")
    id = post(ida, yoga(capacity: 1))
    book(id, [ann, bo])
    wait_until(march(2, 5))
    since = checkpoint()
    set_peer("smtp", :down, optional: true)

    // Bo is only owed what has happened since he last joined the list, when he saw the class.
    var happened = List<News>(), owed = List<News>()
    for i, step in steps {
      was = seen_by(bo, id).standing
      var news = List<News>()
      match step {
        :ann_changes_mind => {
          change_mind(ann, id)
          if was is :waiting(_) { news.push(:got_place) }
        }
        :bo_changes_mind => {
          change_mind(bo, id)
          owed.clear()
        }
        :bo_is_disabled => {
          for is_disabled in [true, false] { set_disabled("bo", is_disabled) }
          bo = signed_in("bo")
          if was is :booked { news.push(:lost_place) }
          if was is :waiting(_) { news.push(:lost_waiting_spot) }
        }
        :location_changes => {
          revise(ida, id, Details { ..yoga(capacity: 1), location: "Hall {i}" })
          if was is not :not_listed { news.push(:relocated) }
        }
        :hours_pass => wait(90m)
      }

      happened.extend(news)
      owed.extend(news)
    }

    if is_called_off {
      ida.send(Server.classes.call_off(id))
      happened.push(:called_off)
      owed.push(:called_off)
    }

    set_peer("smtp", :ok, optional: true)
    (shown, sent) = (seen_by(bo, id), mail_to("bo", since))
    allowed = happened.filter_map(it => opening_if_true(it, shown))
    for line in sent { expect allowed.any(opening => line.starts_with(opening)) }
    for opening in owed.filter_map(it => opening_if_true(it, shown)) {
      expect sent.any(line => line.starts_with(opening))
    }
  })
}

// How a mail with that news begins, if the member's own screen bears it out.
fn opening_if_true(news: News, shown: Listing) -> Text? {
  if (shown.standing is :not_listed) != (news is :lost_place | :lost_waiting_spot) { return none }
  which = "Yoga on Tuesday, March 2 at 18:00 UTC"
  how = if shown.phase is :before_deadline { "by Tuesday" } else { "as soon as you can" }
  match (news, shown.phase is :called_off) {
    (:called_off, true) => "{which} has been called off."
    (:relocated, false) => "{which} has moved to {shown.details.location}."
    (:got_place, false) if shown.standing is :booked =>
      "A place has come free in {which}, and it's yours. If you can't come, cancel {how}"
    (:lost_place, false) => "You lost your place in {which}"
    (:lost_waiting_spot, false) => "You lost your spot on the waiting list for {which}"
    else => none
  }
}
