// A short way to build a class's list, for tests that need no server. A story such as
// "+ann +bo -ann !bo" has a word for each step. A + joins the list, a - leaves it in time, and a !
// cancels late.
import ./roster { Roster }

pub fn after(capacity: Size, story: Str) -> Roster {
  var list = Roster {}
  for step in story.words() {
    member = step[1..]
    match step[0] {
      '+' => if not list.is_listed(member) { list.join(member) }
      '-' => list.leave(member)
      '!' => list.cancel_late(member, Moment.epoch())
      else => panic("a step starts with +, - or !")
    }

    _ = list.fill(capacity, at_short_notice: false)
  }

  list
}

pub type Step = joins | cancels_late | leaves

table sign(step: Step) -> Str {
  :joins        => "+"
  :cancels_late => "!"
  :leaves       => "-"
}

// Carries a story on with generated steps, in which members go by numbers.
pub fn continued<Member: Shown>(opening: Str, steps: [(Step, Member)]) -> Text {
  var story = Text(opening)
  for (step, member) in steps { story.add(" {sign(step)}{member}") }
  story
}

expect continued("+0", [(Step.joins, 1), (:cancels_late, 0), (:leaves, 1)]) == "+0 +1 !0 -1"
