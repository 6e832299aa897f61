// Emails about a class. Each is saved along with the change that it reports, and sent afterward.
import error
import json { Json }
import smtp
import server/backend { Tx }
import server/jobs
import server/mail
import ./class { Class }
import ./mail_settings
import ./schedule
import ./state { database }

pub type News = got_place | relocated | called_off

table subject(news: News) -> Str {
  :got_place  => "You have a place"
  :relocated  => "New location"
  :called_off => "Called off"
}

data Notice { member: Text, class_id: Text, subject: Text, text: Text, useful_until: Moment }
Notice is Json { is_saved = true }

data Notices {}

Notices is jobs.Queue {
  name = "notices"
  Value = Notice
}

pub fn tell(edit tx: Tx, members: [Text], news: News, class_id: Str, class: Class) {
  for member in members {
    Notices {}.add(edit tx, class_id, Notice {
      member,
      class_id,
      subject: "{subject(news)}: {class.details.title.words().list().join(" ")}",  // on one line
      text: text_of(news, class, tx.now),
      useful_until: class.details.ends_at(),
    })
  }
}

fn text_of(news: News, class: Class, now: Moment) -> Text {
  details = class.details
  which = "{details.title} on {local_time(details.starts_at, class.zone)}"
  match news {
    :got_place => "A place has come free in {which}, and it's yours. {how_to_cancel(class, now)}"
    :relocated => "{which} has moved to {details.location}."
    :called_off => "{which} has been called off. Nobody gets a strike for it."
  }
}

fn how_to_cancel(class: Class, now: Moment) -> Text {
  deadline = class.details.deadline()
  if now <= deadline {
    return "If you can't come, cancel by {local_time(deadline, class.zone)}."
  }

  "If you can't come, cancel as soon as you can. That's only a strike if the place goes unused."
}

fn local_time(moment: Moment, zone_name: Str) -> Text {
  schedule.zone_named(zone_name).format("%A, %B %-d at %H:%M %Z", moment)
}

// Sends the notices until the server stops.
pub fn send_all() { Notices {}.run_calls(database, :one_peer, send) }

// If this fails, it's called again later.
fn send(job: jobs.Job<Notice>) {
  notice = job.value
  member = database.members().get(notice.member) else return
  if member.disabled or Clock.now() >= notice.useful_until { return }

  mailer = mail_settings.mailer()
  address =
    smtp.Address.parse_international(member.name) else fail jobs.give_up(error.other("bad address"))
  link: Href = "{mail_settings.site_url()}/classes/{notice.class_id}"
  message = smtp.Mail {
    sender: smtp.Mailbox { name: "Class Places", address: mailer.sender },
    to: [smtp.Mailbox { name: "", address }],
    subject: notice.subject,
    text: "{notice.text}\n\n{link}\n",
  }

  with mail.Transport = mailer.relay {
    jobs.require_sent(mail.try_send(job.idempotency_key, message))
  }
}
