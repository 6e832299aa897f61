// A plain version of one class, written from NOTES.md. It has no turns and calls none of the real
// code. It hands each person a mat and keeps a diary, and reads the strikes from those.
import ../share/outcome { Outcome }
import ./cast { SmallCapacity, Who, name_at_door, names, those_who }
import ./class { Class }
import ./studio { march, yoga }
import ./walk_ins { WalkIn }

// Someone who `changes_mind` joins the list if they aren't on it, and otherwise leaves it.
pub type Step =
  | changes_mind(Who)
  | is_disabled(Who)
  | resizes(SmallCapacity)
  | deadline_passes
  | last_hour_begins

type Event = got_place(Text) | canceled_late(Text)

// The room has a mat for each place, and those at the front of the queue have them.
pub data Model {
  room: List<Int>,
  mats_bought: Int,
  queue: List<Text> = [],
  diary: List<Event> = [],
  mats: Map<Text, Int> = Map(),  // the one that each person has, or last had
  is_past_deadline: Bool = false,
  is_last_hour: Bool = false,
  surprised: List<Text> = [],  // those who have a place at short notice
}

pub fn Model.new(capacity: SmallCapacity) -> Model {
  Model { room: List.filled_by(capacity, mat => mat), mats_bought: capacity }
}

pub fn Model.booked(self) -> List<Text> { @queue[..min(@room.size, @queue.size)] }

pub fn Model.apply(edit self, step: Step) {
  (had_places, were_listed) = (@booked(), copy @queue)
  match step {
    :changes_mind(who) if not @queue.has(names[who]) => @queue.push(names[who])
    :changes_mind(who) => @leave(names[who], is_late: @is_past_deadline)
    :is_disabled(who) => @leave(names[who], is_late: false)
    :resizes(capacity) => if capacity >= had_places.size { @resize(capacity) }
    :deadline_passes => @is_past_deadline = true
    :last_hour_begins => (@is_past_deadline, @is_last_hour) = (true, true)
  }

  for ahead, name in @booked() {
    if had_places.has(name) { continue }
    @hand_out_mat(name, @booked()[..ahead])
    match @diary.find(:canceled_late(name)) {
      some(position) => _ = @diary.remove(position)  // as though they had never canceled
      none => {
        @diary.push(:got_place(name))
        if @is_last_hour and were_listed.has(name) { @surprised.push(name) }
      }
    }
  }
}

// Nothing else carries a mat out of the room, or into it.
fn Model.resize(edit self, capacity: SmallCapacity) {
  while @room.size > capacity {
    unwanted = @other_free_mat(@booked()) else @abandoned_mats(@booked()).reversed()[0]
    @room.retain(mat => mat != unwanted)
  }

  while @room.size < capacity {
    wanted = @mats_given_up().first_where(mat => not @room.has(mat)) else @mats_bought
    @room.push(wanted)
    @mats_bought += 1
  }
}

fn Model.hand_out_mat(edit self, name: Str, others: [Text]) {
  abandoned = @abandoned_mats(others)
  if @diary.has(:canceled_late(name)) and abandoned.has(@mats[name]) { return }
  @mats[name] = @other_free_mat(others) else abandoned[0]
}

// The most recently given up is first.
fn Model.mats_given_up(self) -> List<Int> {
  var found = List<Int>()
  for event in reverse @diary {
    if event is :canceled_late(name) and not found.has(@mats[name]) { found.push(@mats[name]) }
  }

  found
}

// Those of them that are in the room, and that nobody has.
fn Model.abandoned_mats(self, booked: [Text]) -> List<Int> {
  @mats_given_up().filter(mat => @is_free(mat, booked))
}

fn Model.other_free_mat(self, booked: [Text]) -> Int? {
  @room.first_where(mat => @is_free(mat, booked) and not @mats_given_up().has(mat))
}

fn Model.is_free(self, mat: Int, booked: [Text]) -> Bool {
  @room.has(mat) and booked.all(name => @mats[name] != mat)
}

fn Model.leave(edit self, name: Str, is_late: Bool) {
  if @booked().has(name) {
    if is_late and not @surprised.has(name) {
      @diary.push(:canceled_late(name))
    } else {
      @diary.retain(it => it != :got_place(name))
    }
  }

  @queue.retain(it => it != name)
  @surprised.retain(it => it != name)
}

// Each of `arrivals` is a name or "guest". Returns those who are let in, once `came` are ticked
// off.
pub fn Model.admitted(self, came: [Text], arrivals: [Text]) -> List<Text> {
  var inside = @booked().filter(name => came.has(name)), walk_ins = List<Text>()
  for name in arrivals {
    if inside.size == @room.size { break }
    if name != "guest" and (@booked().has(name) or inside.has(name)) { continue }
    inside.push(name)
    walk_ins.push(name)
  }

  walk_ins
}

// Returns an outcome for each of `names`.
pub fn Model.outcomes(self, came: [Text], walk_ins: [Text]) -> List<Outcome?> {
  var outcomes = Map<Text, Outcome>(), unforgiven = List<Text>()
  for event in @diary {
    match event {
      :canceled_late(name) => if not walk_ins.has(name) { unforgiven.push(name) }
      :got_place(name) if not @booked().has(name) => {}
      :got_place(name) if came.has(name) => {
        outcomes[name] = :came
        if not unforgiven.is_empty() { outcomes[unforgiven.remove(0)] = :forgiven }
      }
      :got_place(name) if @surprised.has(name) => outcomes[name] = :missed_at_short_notice
      :got_place(name) => outcomes[name] = :no_show
    }
  }

  var unused = @abandoned_mats(@booked()).size
    + @booked().count(name => not came.has(name) and @mats_given_up().has(@mats[name]))
  for name in walk_ins {
    outcomes[name] = :came
    if unused > 0 { unused -= 1 }
    if not @diary.has(:canceled_late(name)) and not unforgiven.is_empty() {
      outcomes[unforgiven.remove(0)] = :forgiven
    }
  }

  for i, name in unforgiven.reversed() {
    outcomes[name] = if i < unused { :left_empty_place } else { :left_no_gap }
  }

  names.map(name => copy outcomes.get(name))
}

// Takes the same steps in a real class, and ticks off those who came.
fn real_class(capacity: SmallCapacity, steps: [Step], came: [Text]) -> Class {
  var class = Class { instructor_id: "ida", details: yoga(capacity) }, now = march(1, 12)
  for step in steps {
    match step {
      :changes_mind(who) if class.roster.has_place(names[who]) =>
        _ = class.cancel(names[who], now, knows_it_is_late: true)
      :changes_mind(who) if class.roster.is_listed(names[who]) =>
        class.stop_waiting(names[who], now)
      :changes_mind(who) => class.book(names[who], now, will_wait: true)
      :is_disabled(who) => _ = class.release(names[who], now)
      :resizes(size) => if size >= class.roster.places.size { _ = class.revise(yoga(size), now) }
      :deadline_passes => now = max(now, march(2, 12))
      :last_hour_begins => now = march(2, 17)
    }
  }

  for name in came {
    if class.roster.has_place(name) { class.tick(name, came: true, march(2, 18)) }
  }

  class
}

fn as_walk_in(name: Str) -> WalkIn {
  if name == "guest" { :guest } else { :member(name) }
}

// Returns whether they were let in.
fn arrives(edit class: Class, name: Str) -> Bool {
  class.add_walk_in(as_walk_in(name), march(2, 18)) catch _ { return false }
  true
}

fn once_confirmed(take class: Class) -> List<Outcome?> {
  class.confirm(march(2, 19))
  names.map(name => class.outcome_for(name))
}

fn check_against_model(
  capacity: SmallCapacity,
  steps: [Step],
  came: [Text],
  arrivals: [Text] = [],
) {
  var model = Model(capacity), class = real_class(capacity, steps, came)
  for step in steps { model.apply(step) }
  var admitted = List<Text>()
  for name in arrivals {
    if arrives(edit class, name) { admitted.push(name) }
  }

  expect admitted == model.admitted(came, arrivals)
  expect once_confirmed(class) == model.outcomes(came, admitted)
}

// The first `count` people join the list, and then the deadline passes.
pub fn signing_up(count: Who) -> List<Step> {
  List.filled_by(count, who => Step.changes_mind(who)) + [Step.deadline_passes]
}

test "everyone's outcome matches the model's, whatever happens to a class" (
  capacity: SmallCapacity,
  early: List<Step>,
  late: List<(Who, Who, Step)>,
  turnout: [Bool; 6],
  arrivals: List<Who?>,
) {
  var steps = early + signing_up(4)
  for (one, other, step) in late { steps += [:changes_mind(one), :changes_mind(other), step] }
  came = those_who(who => turnout[who])
  check_against_model(capacity, steps, came)
  check_against_model(capacity, steps, came, arrivals.map(name_at_door))
}

// Each base 4 digit of `story` says who changes their mind, and each bit of `turnout` who came.
test "outcomes match the model's after any four late changes of mind, whoever comes" {
  set_time_limit(2m)
  (capacity, count) = each((1, 3), (2, 2), (2, 4), (3, 2), (4, 2))
  start = signing_up(count) + [each(Step.deadline_passes, Step.last_hour_begins)]
  for story in 0..256 {
    steps = start + List.filled_by(4, i => Step.changes_mind((story >> (2 * i)) & 3))
    for turnout in 0..16 {
      came = those_who(who => ((turnout >> who) & 1) == 1)
      check_against_model(capacity, steps, came)
    }
  }
}

// Each base 8 digit of `story` picks a step.
test "outcomes match the model's however a class shrinks, grows and frees places after a late cancellation" {
  set_time_limit(2m)
  (capacity, count) = each((2, 2), (3, 2), (3, 3), (2, 4))
  start = signing_up(count) + [each(Step.deadline_passes, Step.last_hour_begins), :changes_mind(0)]
  choices: [Step] = [
    :changes_mind(0), :changes_mind(1), :changes_mind(2), :changes_mind(3), :is_disabled(1),
    :resizes(1), :resizes(2), :resizes(3),
  ]
  for story in 0..4096 {
    steps = start + List.filled_by(4, i => copy choices[(story >> (3 * i)) & 7])
    check_against_model(capacity, steps, came: [])
    check_against_model(capacity, steps, came: ["ann", "cy"])
  }
}

test "outcomes match the model's after any three late changes of mind, whoever comes or walks in" {
  set_time_limit(2m)
  (capacity, count) = each((2, 2), (2, 4), (3, 4), (4, 3))
  first = each("ann", "bo", "di", "guest")
  for story in 0..64 {
    steps = signing_up(count) + List.filled_by(3, i => Step.changes_mind((story >> (2 * i)) & 3))
    for turnout in 0..16 {
      came = those_who(who => ((turnout >> who) & 1) == 1)
      check_against_model(capacity, steps, came, [first])
      check_against_model(capacity, steps, came, [first, "cy", "guest"])
    }
  }
}

test "a walk-in gives no strike and lifts at most one, and removing them undoes it all" (
  capacity: SmallCapacity,
  late: [Who; 6],
  turnout: [Bool; 6],
  arrivals: [Who?; 5],
) {
  steps = signing_up(4) + late.map(who => Step.changes_mind(who))
  var class = real_class(capacity, steps, those_who(who => turnout[who]))
  for name in arrivals.map(name_at_door) {
    before = copy class
    if not arrives(edit class, name) { continue }
    (was_struck, is_struck) = (struck_in(before), struck_in(class))
    expect is_struck.all(it => was_struck.has(it)) and was_struck.size <= is_struck.size + 1
    expect not is_struck.has(name)
    expect class.roster.present() < capacity or is_struck.all(it => class.roster.has_place(it))

    var undone = copy class
    undone.remove_walk_in(as_walk_in(name), march(2, 18))
    expect undone == before
  }
}

fn struck_in(class: Class) -> List<Text> {
  outcomes = once_confirmed(class)
  those_who(who => outcomes[who]?.is_strike() == true)
}
