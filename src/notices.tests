import server/scenarios { Checkpoint, checkpoint, kill, last_as_reply, set_peer, start, wait }
import ../share/details { Details }
import ./account { joined }
import ./bookings
import ./classes
import ./main { play }
import ./studio {
  book, cancel_late, change_mind, instructor, march, post, revise, seen_by, wait_until, yoga,
}

with scenarios

// The first line of each mail that they've been sent.
fn mail_to(name: Str, since: Checkpoint) -> List<Text> {
  wait(15m)
  since.outgoing_calls("MAIL {name}@example.com")
    .map(it => Text(last_as_reply([copy it]).body.lines()[0]))
}

test "only the person who gets a freed place is told, in the class's time zone" {
  play(() => {
    id = instructor().send(Server.classes.post("Europe/Paris", yoga(capacity: 1), 1))
    ann = joined("ann")
    book(id, [ann, joined("bo"), joined("cy")])
    since = checkpoint()
    ann.send(Server.bookings.cancel(id, false))
    expect mail_to("bo", since) == [
      "A place has come free in Yoga on Tuesday, March 2 at 19:00 CET, and it's yours. If you can't come, cancel by Tuesday, March 2 at 07:00 CET.",
    ]
    expect mail_to("ann", since).is_empty() and mail_to("cy", since).is_empty()
  })
}

test "those on the list are told when a class grows, moves or is called off" {
  play(() => {
    ida = instructor()
    id = post(ida, yoga(capacity: 1))
    book(id, [joined("ann"), joined("bo"), joined("cy")])
    since = checkpoint()
    revise(ida, id, yoga(capacity: 2))
    expect mail_to("bo", since).size == 1
    revise(ida, id, Details { ..yoga(), location: "The park" })
    wait(1m)
    ida.send(Server.classes.call_off(id))
    for name in ["ann", "cy"] {
      expect mail_to(name, since) == [
        "Yoga on Tuesday, March 2 at 18:00 UTC has moved to The park.",
        "Yoga on Tuesday, March 2 at 18:00 UTC has been called off. Nobody gets a strike for it.",
      ]
    }
  })
}

test "a notice outlasts a mail outage and a restart, but not its class" {
  play(() => {
    (id, ann) = (post(instructor(), yoga(capacity: 1)), joined("ann"))
    book(id, [ann, joined("bo")])
    wait_until(march(2, 17))
    (since, outage) = (checkpoint(), each(10m, 3h))
    set_peer("smtp", :down)
    cancel_late(id, [ann])
    wait(outage)
    kill()
    set_peer("smtp", :ok)
    start([])
    sent = mail_to("bo", since).count(it => it.contains("cancel as soon as you can"))
    expect sent == if outage == 10m { 1 } else { 0 }
  })
}

test "a mail that was held up doesn't offer a place in a class that has since been called off" {
  play(() => {
    (ida, ann) = (instructor(), joined("ann"))
    id = post(ida, yoga(capacity: 1))
    book(id, [ann, joined("bo")])
    since = checkpoint()
    set_peer("smtp", :down)
    ann.send(Server.bookings.cancel(id, false))
    wait(20m)
    set_peer("smtp", :ok)
    ida.send(Server.classes.call_off(id))
    expect mail_to("bo", since)
      == ["Yoga on Tuesday, March 2 at 18:00 UTC has been called off. Nobody gets a strike for it."]
  })
}

test "a notice that an earlier release queued is still understood" {
  (heading, news) = each(
    ("You have a place", News.got_place),
    ("New location", News.relocated),
    ("Called off", News.called_off),
  )
  queued = NoticeV1 {
    member: "bo",
    class_id: "1",
    subject: "{heading}: Yoga: level 2",
    text: "",
    useful_until: march(2, 19),
  }

  expect json.decode_saved<Notice>(json.encode(queued))
    == Notice { member: "bo", class_id: "1", news }
}

type Step = ann_changes_mind | bo_changes_mind | class_moves | hours_pass

test "after an outage, each mail is true when it's sent, and no news is lost" (
  steps: [Step; 6],
  is_called_off: Bool,
) {
  set_time_limit(5m)
  play(() => {
    (ida, ann, bo) = (instructor(), joined("ann"), joined("bo"))
    id = post(ida, yoga(capacity: 1))
    book(id, [ann, bo])
    wait_until(march(2, 5))
    since = checkpoint()
    set_peer("smtp", :down, optional: true)
    var has_moved_on_bo = false
    for i, step in steps {
      match step {
        :ann_changes_mind => change_mind(ann, id)
        :bo_changes_mind => change_mind(bo, id)
        :class_moves => {
          revise(ida, id, Details { ..yoga(capacity: 1), location: "Hall {i}" })
          if seen_by(bo, id).standing is not :not_listed { has_moved_on_bo = true }
        }
        :hours_pass => wait(90m)
      }
    }

    if is_called_off { ida.send(Server.classes.call_off(id)) }
    set_peer("smtp", :ok, optional: true)

    (shown, which) = (seen_by(bo, id), "Yoga on Tuesday, March 2 at 18:00 UTC")
    var news = List<Text>()
    if shown.standing is not :not_listed {
      if is_called_off {
        news.push("{which} has been called off.")
      } else if has_moved_on_bo {
        news.push("{which} has moved to {shown.details.location}.")
      }
    }

    if shown.standing is :booked and not is_called_off {
      how = if shown.phase is :before_deadline { "by Tuesday" } else { "as soon as you can" }
      news.push("A place has come free in {which}, and it's yours. If you can't come, cancel {how}")
    }

    sent = mail_to("bo", since)
    for line in sent { expect news.any(it => line.starts_with(it)) }
    for it in news { expect sent.any(line => line.starts_with(it)) }
  })
}
