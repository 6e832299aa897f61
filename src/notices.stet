// Emails about a class. Each is saved along with the change that it reports, and sent afterward.
// That can be hours later, and in any order, so it's worded from the class as it is by then.
import error
import json { Json }
import smtp
import server/backend { Tx }
import server/jobs
import server/mail
import server/rules
import ./access
import ./class { Class }
import ./mail_settings
import ./schedule
import ./state { database }

pub type News = got_place | relocated | called_off | lost_place | lost_waiting_spot

// These two come of an account being disabled, so they're all that such an account is sent.
fn News.is_loss(self) -> Bool { self is :lost_place | :lost_waiting_spot }

table subject(news: News) -> Str {
  :got_place         => "You have a place"
  :relocated         => "New location"
  :called_off        => "Called off"
  :lost_place        => "You've lost your place"
  :lost_waiting_spot => "You're off the waiting list"
}

pub data Notice { member: Text, class_id: Text, news: News }

pub Notice is Json {
  is_saved = true
  version = 2

  fn upgrade(take old: NoticeV1) -> Notice {
    news: News = match old.subject.cut(':').0 {
      "You have a place" => :got_place
      "New location" => :relocated
      else => :called_off
    }

    Notice { member: old.member, class_id: old.class_id, news }
  }
}

data NoticeV1 { member: Text, class_id: Text, subject: Text, text: Text, useful_until: Moment }
pub NoticeV1 is Json

data Notices {}

Notices is jobs.Queue {
  name = "notices"
  Value = Notice
}

pub fn tell(edit tx: Tx, members: [Text], news: News, class_id: Str) {
  for member in members {
    Notices {}.add(edit tx, member, Notice { member, class_id, news })
  }
}

pub data Letter { subject: Text, text: Text }

// Returns none if the news is no longer true, or no longer concerns them.
pub fn Notice.letter(self, class: Class, now: Moment) -> Letter? {
  is_concerned = match @news {
    :got_place => class.roster.has_place(@member)
    :relocated | :called_off => class.roster.is_listed(@member)
    :lost_place | :lost_waiting_spot => not class.roster.is_listed(@member)
  }

  is_overtaken = class.stage is :called_off and @news is not :called_off
  if not is_concerned or is_overtaken or now >= class.details.ends_at() { return none }
  Letter {
    subject: "{subject(@news)}: {class.details.title.words().list().join(" ")}",  // on one line
    text: text_of(self, class, now),
  }
}

fn text_of(notice: Notice, class: Class, now: Moment) -> Text {
  details = class.details
  which = "{details.title} on {local_time(details.starts_at, class.zone)}"
  match notice.news {
    :got_place =>
      "A place has come free in {which}, and it's yours. {how_to_cancel(class, notice.member, now)}"
    :relocated => "{which} has moved to {details.location}."
    :called_off => "{which} has been called off. Nobody gets a strike for it."
    :lost_place => "You lost your place in {which}, because an admin disabled your account."
    :lost_waiting_spot =>
      "You lost your spot on the waiting list for {which}, because an admin disabled your account."
  }
}

fn how_to_cancel(class: Class, member: Str, now: Moment) -> Text {
  if class.roster.has_short_notice(member) {
    return "It's short notice, so missing it won't count against you. If you can't come, please cancel to free it."
  }

  deadline = class.details.deadline()
  if now <= deadline {
    return "If you can't come, cancel by {local_time(deadline, class.zone)}."
  }

  "If you can't come, cancel as soon as you can. That's only a strike if the place goes unused."
}

fn local_time(moment: Moment, zone_name: Str) -> Text {
  schedule.zone_named(zone_name).format("%A, %B %-d at %H:%M %Z", moment)
}

// Sends the notices until the server stops. Only `send` decides when one is finished with. Each is
// retried on its own, and a member's go one at a time, so a bad address holds up no other.
pub fn send_all() {
  // An earlier release gave up on some that may still apply.
  if database.jobs().count_given_up(Notices {}) > 0 {
    database.change(rules.no_caller(), (_, tx) => Notices {}.retry_all_now(edit tx))
  }

  options = jobs.Options { give_up: :not_ever, max_concurrent: 8, max_concurrent_per_owner: 1 }
  Notices {}.run_calls(database, :exact, send, options)
}

// If this fails, it's called again later.
fn send(job: jobs.Job<Notice>) {
  // A notice is only finished with once the relay has taken it, or there's nothing left to say.
  claim if succeeds {
    mail.try_send returned :done(_) or access.letter returned none
  }

  claim jobs.give_up never called

  notice = job.value
  stored = database.state().classes.get(notice.class_id) else panic("a class is never deleted")
  letter = access.letter(notice, stored, Clock.now()) else return
  member = database.members().get(notice.member)
    else panic("an account that has been used is never removed")
  if member.disabled and not notice.news.is_loss() { fail jobs.again_in(10m) }

  mailer = mail_settings.mailer()
  address = smtp.Address.parse_international(member.name) else fail error.other("bad address")
  link: Href = "{mail_settings.site_url()}/classes/{notice.class_id}"
  message = smtp.Mail {
    sender: smtp.Mailbox { name: "Class Places", address: mailer.sender },
    to: [smtp.Mailbox { name: "", address }],
    subject: letter.subject,
    text: "{letter.text}\n\n{link}\n",
  }

  // There's no key, since a mailbox might then hide a second try whose words had changed.
  // Every refusal is an ordinary failure. `jobs.require_sent` would give up on some.
  with mail.Transport = mailer.relay {
    match mail.try_send("", message) {
      :done(_) => {}
      :give_up(e, _) | :retry(e) | :busy(e) | :outcome_unknown(e) => fail e
    }
  }
}
