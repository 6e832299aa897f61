// What one member may know about a class. It has counts, and nothing about any other member.
import ../share/details { Details }
import ../share/outcome { Outcome }
import ../share/phase { Phase }
import ./class { Class }

pub type Standing =
  | not_listed
  | teaching
  | booked
  | waiting(position: Int)  // from 1

pub data Listing {
  key id: Text,
  details: Details,
  instructor: Text,
  booked: Size,
  waiting: Size,
  phase: Phase,
  standing: Standing,
  has_short_notice: Bool,
  has_canceled_late: Bool,
  outcome: Outcome?,
  is_excused: Bool,
  strike_until: Moment?,
}

pub fn Listing.new(id: Str, class: Class, instructor: Str, member: Str, now: Moment) -> Listing {
  claim result.is_true_of(class, member, now)

  outcome = class.outcome_for(member)
  Listing {
    id,
    details: class.details,
    instructor,
    booked: class.roster.places.size,
    waiting: class.roster.waiting.size,
    phase: phase_of(class, now),
    standing: standing_of(class, member),
    has_short_notice: class.roster.has_short_notice(member),
    has_canceled_late: class.roster.late.any(it => it.member == member),
    outcome,
    is_excused: outcome?.is_strike() == true and class.excused.has(member),
    strike_until: class.strike_until(member, now),
  }
}

// The parts that a member's strikes and limit are read from.
pub spec fn Listing.is_true_of(self, class: Class, member: Str, now: Moment) -> Bool {
  @outcome == class.outcome_for(member)
    and (@strike_until is not none) == class.counts_against(member, now)
    and (@phase.is_upcoming() and @standing is :booked | :waiting(_))
      == class.is_held_by(member, now)
}

fn phase_of(class: Class, now: Moment) -> Phase {
  match class.stage {
    :called_off => :called_off
    :confirmed => :confirmed
    :scheduled if now >= class.details.ends_at() => :ended
    :scheduled if now >= class.details.starts_at => :running
    :scheduled if now > class.details.deadline() => :after_deadline
    :scheduled => :before_deadline
  }
}

fn standing_of(class: Class, member: Str) -> Standing {
  if class.instructor_id == member { return :teaching }
  if class.roster.has_place(member) { return :booked }
  ahead = class.roster.waiting.find(member) else return :not_listed
  :waiting(ahead + 1)
}
