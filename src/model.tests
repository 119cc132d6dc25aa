// Checks whole reports against a slow model, which ticks one minute at a time. It follows the words
// of SPEC.md and NOTES.md, and shares only data types with the library.
import time
import ./calendars { Calendar }
import ./clocks { Breach, Promise }
import ./desks { Desk }
import ./history { Assignment, Event }
import ./hours { Hours, SpanText, Week }
import ./policy { Percent, Policy, Targets, Team }
import ./replays
import ./reports { ClockState, Deadline, EscalationReport, PromiseReport, Responsible }
import ./reports { TeamReport, TicketReport }
import ./samples { event, extend, merge, moment, open, reply, transfer }
import ./tickets { Author, Status }

data ModelClock {
  made_on: Text,
  started_at: Int,
  target: Int,
  working_hours: Bool,
  missed_at: Int? = none,
  holders: List<Text> = [],  // The team in each minute that it counted.
  rung: Int = 0,
}

data ModelTicket {
  id: Text,
  priority: Text,
  team: Text,
  update_target: Int,
  updates_in_working_hours: Bool,
  clocks: Map<Promise, ModelClock>,
  assignee: Text? = none,
  status: Status = :running,
  merged_into: Text? = none,
  closed_at: Int = 0,
  life: List<Text?> = [],  // The team charged for each minute of its age, or none if it was paused.
  out_of_hours: Int = 0,
  stopped: List<PromiseReport> = [],
  escalations: List<EscalationReport> = [],
}

fn start_clock(made_on: Str, now: Int, target: Int, working_hours: Bool) -> ModelClock {
  ModelClock { made_on, started_at: now, target, working_hours }
}

// The model's desk is in UTC. Other zones are in calendars.tests.
fn is_working(rules: Policy, minute: Int) -> Bool {
  written = (rules.hours else panic("the policy has no hours")).hours
  week = written.week
  date = time.date(moment(minute))
  days = [week.mon[..], week.tue, week.wed, week.thu, week.fri, week.sat, week.sun]
  shown = "{time.time_of_day(moment(minute))}"
  not written.holidays.has(date)
    and days[date.weekday() - 1].any(span => span[..5] <= shown[..5] < span[6..])
}

fn minute_of_day(text: Str) -> Int {
  (text[..2].to_int() else panic("not an hour")) * 60
    + (text[3..].to_int() else panic("not a minute"))
}

fn ModelClock.longest_target(self, rules: Policy) -> Int {
  if not @working_hours { return 2_147_483_647 }
  week = (rules.hours else panic("the policy has no hours")).hours.week
  days = [week.mon[..], week.tue, week.wed, week.thu, week.fri, week.sat, week.sun]
  520 * days.sum(day => day.sum(span => minute_of_day(span[6..]) - minute_of_day(span[..5])))
}

fn ModelClock.counts(self, rules: Policy, minute: Int) -> Bool {
  not @working_hours or is_working(rules, minute)
}

// Runs the clock ahead, to the first minute that would make it late.
fn ModelClock.due(self, rules: Policy, now: Int) -> Int {
  if @missed_at is some(minute) { return minute }
  var minute = now, used = @holders.size
  loop {
    if @counts(rules, minute) { used += 1 }
    if used > @target { return minute }
    minute += 1
  }
}

fn ModelClock.report(self, promise: Promise, state: ClockState) -> PromiseReport {
  PromiseReport {
    promise,
    made_on: @made_on,
    started_at: @started_at,
    target: @target,
    used: @holders.size,
    working_hours: @working_hours,
    state,
    breach: @missed_at.map(due => Breach { due, team: @holders[@target - 1] }),
  }
}

fn ModelTicket.is_open(self) -> Bool { @status == :running or @status == :paused }

fn ModelTicket.holds(self, promise: Promise) -> Bool {
  if promise == :first_reply { not @is_open() } else { @status != :running }
}

// Lives through the minute that ends at `now`.
fn ModelTicket.tick(edit self, rules: Policy, now: Int) {
  is_counted = @clocks.any((_, clock) => clock.counts(rules, now - 1))
  if @status == :running and not is_counted { @out_of_hours += 1 }
  if @is_open() {
    @life.push(if @status == :running and is_counted { some(@team) } else { none })
  }

  for promise in Promise.all {
    is_held = @holds(promise)
    edit clock = @clocks.get(promise) else continue
    if is_held or not clock.counts(rules, now - 1) { continue }
    if clock.holders.size == clock.target { clock.missed_at = now - 1 }
    clock.holders.push(@team)
    for index, percent in rules.ladder {
      if index < clock.rung or clock.holders.size * 100 < clock.target * percent { continue }
      clock.rung = index + 1
      person = rules.teams[@team].escalates_to[index]
      @escalations.push(EscalationReport { at: now, promise, rung: index + 1, person })
    }
  }
}

fn ModelTicket.state_of(self, promise: Promise, clock: ModelClock, due: Int) -> ClockState {
  match @status {
    :running => :running(due)
    :paused if promise == :first_reply => :running(due)
    :paused => :paused
    _ if promise == :fix => :fulfilled(@closed_at)
    else => :dropped(max(@closed_at, clock.started_at))
  }
}

fn ModelTicket.stop(edit self, promise: Promise, state: ClockState) {
  if @clocks.swap_remove(promise) is some(clock) { @stopped.push(clock.report(promise, state)) }
}

fn ModelTicket.revive(edit self, status: Status, now: Int) {
  if @status == :resolved {
    for _ in @closed_at..now { @life.push(none) }
  }

  @status = status
}

fn ModelTicket.absorb(edit self, edit other: ModelTicket, rules: Policy, now: Int) {
  other.merged_into = @id
  if other.status == :resolved { return }
  if @status == :resolved {
    for promise in Promise.all {
      if @clocks.get(promise) is some(clock) {
        @stop(promise, @state_of(promise, clock, clock.due(rules, now)))
      }
    }
  }

  @revive(if @status == :running or other.status == :running { :running } else { :paused }, now)
  other.status = :merged
  intervals = [
    (@update_target, @updates_in_working_hours),
    (other.update_target, other.updates_in_working_hours),
  ].sorted()
  @update_target = intervals[0].0
  @updates_in_working_hours = intervals[0].1
  for promise in Promise.all {
    theirs = copy (other.clocks.get(promise) else continue)
    ours = copy @clocks.get(promise)
    if ours is none or theirs.due(rules, now) < (ours?.due(rules, now) else 0) {
      @stop(promise, :superseded(now))
      @clocks[promise] = theirs
      other.clocks.swap_remove(promise)
    }

    other.stop(promise, :superseded(now))
    @clocks[promise].rung = max(theirs.rung, ours?.rung else 0)
  }
}

fn ModelTicket.report(self, rules: Policy, now: Int) -> TicketReport {
  var promises = @stopped, next_deadline: Deadline? = none, rung = 0
  for promise in Promise.all {
    clock = @clocks.get(promise) else continue
    due = clock.due(rules, now)
    promises.push(clock.report(promise, @state_of(promise, clock, due)))
    rung = max(rung, clock.rung)
    if not @holds(promise) and due < (next_deadline?.due else Int.max_value()) {
      next_deadline = Deadline { promise, due }
    }
  }

  var charged = Map<Text, Int>()
  for holder in @life {
    if holder is some(team) { charged.increment(team) }
  }

  team = rules.teams[@team]
  var people: List<Text> = [@assignee else team.owner]
  people.extend(team.escalates_to)
  TicketReport {
    id: @id,
    priority: @priority,
    status: @status,
    merged_into: @merged_into,
    team: @team,
    responsible: if @is_open() { Responsible { person: people[rung], rung } } else { none },
    next_deadline,
    age: @life.size,
    charged,
    paused: @life.count(holder => holder is none),
    out_of_hours: @out_of_hours,
    promises,
    escalations: @escalations,
  }
}

data Model {
  rules: Policy,
  now: Int = 0,
  tickets: Map<Text, ModelTicket> = Map(),
  granted: List<(Text, Moment, Int)> = [],  // Each accepted extension's ticket, time and minutes.
}

fn Model.survivor(self, id: Text) -> Text {
  if @tickets.get(id)?.merged_into is some(into) { @survivor(into) } else { id }
}

fn Model.tick(edit self) {
  @now += 1
  for _, edit ticket in @tickets { ticket.tick(@rules, @now) }
}

fn Model.wait_until(edit self, at: Moment) {
  while moment(@now + 1) <= at { @tick() }
}

// Lives through the events up to `until`, and returns the position of one that should be refused.
// It looks through them all for each next one, so that it shares no sort with the library.
fn Model.replay(edit self, events: [Event], until: Moment) -> Int? {
  var done = Set<Int>()
  loop {
    var next: Int? = none
    for index, candidate in events {
      if done.has(index) or candidate.at > until or is_void(candidate, events) { continue }
      if next is some(best) and not goes_first(candidate, events[best]) { continue }
      next = index
    }

    index = next else break
    done.add(index)
    @wait_until(events[index].at)
    if not @apply(events[index]) { return index }
  }

  @wait_until(until)
  none
}

// A resolve at the very time of its ticket's merge changes nothing, so the model skips it.
fn is_void(line: Event, events: [Event]) -> Bool {
  line.action.value is :resolve
    and events.any(
      it => it.action.value is :merge(_) and (it.ticket, it.at) == (line.ticket, line.at)
    )
}

// Says whether an event happened before one that's written above it.
fn goes_first(below: Event, above: Event) -> Bool {
  if below.at != above.at { return below.at < above.at }
  below.action.value is :open(_) and above.action.value is not :open(_)
}

// Returns false if the event should be refused.
fn Model.apply(edit self, next: Event) -> Bool {
  now = @now
  action = next.action.value
  id = if action is :reply(_) { @survivor(next.ticket) } else { next.ticket }
  if action is :open(opening) {
    if @tickets.has(id) or not @rules.teams.has(opening.team) { return false }
    targets = @rules.priorities.get(opening.priority) else return false
    @tickets[id] = ModelTicket {
      id,
      priority: opening.priority,
      team: opening.team,
      update_target: targets.update_minutes,
      updates_in_working_hours: targets.working_hours,
      clocks: Map.of_pairs([
        (
          Promise.first_reply,
          start_clock(id, now, targets.first_reply_minutes, targets.working_hours),
        ),
        (Promise.fix, start_clock(id, now, targets.fix_minutes, targets.working_hours)),
      ]),
    }
  }

  var ticket = @tickets.get(id) else return false
  if ticket.merged_into is not none { return action is :resolve }
  match action {
    :open(_) => {}
    :reply(message) if message.from == :agent => {
      ticket.stop(:first_reply, :fulfilled(now))
      ticket.stop(:update, :fulfilled(now))
      ticket.clocks[:update] =
        start_clock(id, now, ticket.update_target, ticket.updates_in_working_hours)
    }
    :reply(message) if message.from == :automation => {}
    :reply(_) | :resume => if ticket.status == :paused { ticket.status = :running }
    :pause => if ticket.status == :running { ticket.status = :paused }
    :resolve => if ticket.is_open() {
      ticket.status = :resolved
      ticket.closed_at = now
    }
    :reopen => if ticket.status == :resolved { ticket.revive(:running, now) }
    :extend(extension) => {
      if @granted.has((id, next.at, extension.minutes)) { return false }
      if ticket.is_open() {
        edit fix = ticket.clocks[:fix]
        if fix.target + extension.minutes > fix.longest_target(@rules) { return false }
        if fix.holders.size <= fix.target { fix.target += extension.minutes }
      }

      @granted.push((id, next.at, extension.minutes))
    }
    :assign(to) => ticket.assignee = to.person
    :transfer(to) if not @rules.teams.has(to.team) => return false
    :transfer(to) => if to.team != ticket.team {
      ticket.team = to.team
      ticket.assignee = none
    }
    :merge(to) => {
      into = @survivor(to.into)
      if into == id or not @tickets.has(into) { return false }
      @tickets[into].absorb(edit ticket, @rules, now)
    }
  }

  @tickets[id] = ticket
  true
}

// The targets are short, so that a few steps can reach a tie, a rung or a breach.
type ShortTarget = Int where 1 <= it <= 12

// What a policy is generated from. Its ladder has the `percents` that `rungs` picks.
data Terms { high: [ShortTarget; 3], low: [ShortTarget; 3], rungs: [Bool; 7] }

const percents: [Percent; 7] = [1, 33, 50, 51, 100, 150, 200]

const usual_terms = Terms {
  high: [1, 3, 7],
  low: [4, 5, 10],
  rungs: [false, false, true, false, true, true, false],
}

fn targets_of(minutes: [ShortTarget; 3]) -> Targets {
  Targets { first_reply_minutes: minutes[0], update_minutes: minutes[1], fix_minutes: minutes[2] }
}

fn policy_of(terms: Terms) -> Policy {
  var ladder = List<Percent>()
  for index, is_picked in terms.rungs {
    if is_picked { ladder.push(percents[index]) }
  }

  Policy {
    priorities: Map.of_pairs([("high", targets_of(terms.high)), ("low", targets_of(terms.low))]),
    ladder,
    teams: Map.of(
      Side.all,
      side => (
        "{side.name}",
        Team {
          owner: "{side.name} owner",
          escalates_to: List.filled_by(ladder.size, index => "{side.name} {index + 1}"),
        },
      ),
    ),
  }
}

// The desk opens and closes every few minutes around the start of 1970, which was a Thursday. Each
// of `is_open` stands for three minutes, from a quarter to midnight on.
data Timetable { is_open: [Bool; 25], high_too: Bool, eve_is_holiday: Bool }

fn time_text(of_day: Int) -> Text { "{(of_day / 60).zero_pad(2)}:{(of_day % 60).zero_pad(2)}" }

// The low priority counts working hours, and the high one may.
fn policy_with_hours(terms: Terms, timetable: Timetable) -> Policy {
  var wed = List<SpanText>(), thu = List<SpanText>()
  for slot, is_open in timetable.is_open {
    if not is_open { continue }
    start = (3 * slot - 15).floor_mod(24 * 60)
    span = "{time_text(start)}-{time_text(start + 3)}"
    if slot < 5 { wed.push(span) } else { thu.push(span) }
  }

  thu.push("01:10-24:00")  // So the model never has to look far for a deadline.
  holidays: List<time.Date> = if timetable.eve_is_holiday { [time.date(moment(-1))] } else { [] }
  calendar = Calendar.new(Hours { time_zone: "UTC", week: Week { wed, thu }, holidays })
  var rules = Policy { ..policy_of(terms), hours: calendar }
  rules.priorities["low"].working_hours = true
  rules.priorities["high"].working_hours = timetable.high_too
  rules
}

type Id = a | b | c | d
type Side = red | blue | green
type Wait = Int where 0 <= it <= 3

// A name that the desk doesn't know, a ticket that it already has, too long a target, or a repeat.
type Mistake =
  | no_such_ticket
  | no_such_priority
  | opens_with_no_team
  | moves_to_no_team
  | opens_again
  | extends_too_far
  | extends_again

type Move =
  | replies(Author)
  | moves(Side)
  | merges(Id)
  | extends(ShortTarget)
  | assigns
  | pauses
  | resumes
  | resolves
  | reopens
  | errs(Mistake)

// A ticket's first step opens it, with this priority and team, and its later ones make the move.
data Step { wait: Wait, ticket: Id, is_high: Bool, team: Side, move: Move }

fn Model.event_for(self, step: Step) -> Event {
  id = step.ticket.name
  opening = open(if step.is_high { "high" } else { "low" }, step.team.name)
  if not @tickets.has(id) { return event(@now, id, opening) }
  match step.move {
    :replies(author) => event(@now, id, reply(author))
    :moves(side) => event(@now, id, transfer(side.name))
    :merges(into) => event(@now, id, merge(into.name))
    :extends(minutes) => event(@now, id, extend(minutes))
    :assigns => event(@now, id, :assign(Assignment { person: "Ann" }))
    :pauses => event(@now, id, :pause)
    :resumes => event(@now, id, :resume)
    :resolves => event(@now, id, :resolve)
    :reopens => event(@now, id, :reopen)
    :errs(:no_such_ticket) => event(@now, "z", reply(:agent))
    :errs(:no_such_priority) => event(@now, "z", open("odd", "red"))
    :errs(:opens_with_no_team) => event(@now, "z", open("low", "gray"))
    :errs(:moves_to_no_team) => event(@now, id, transfer("gray"))
    :errs(:opens_again) => event(@now, id, opening)
    :errs(:extends_too_far) => event(@now, id, extend(2_147_483_647))
    :errs(:extends_again) => {
      (ticket, _, minutes) = @granted.last() else return event(@now, id, extend(1))
      event(@now, ticket, extend(minutes))
    }
  }
}

fn expect_same_report(desk: Desk, model: Model, as_of: Moment) {
  found = reports.report(desk, as_of)
  expect found.as_of == model.now
  expected = model.tickets.map((_, ticket) => ticket.report(model.rules, model.now))
  expect found.tickets
    == expected.sorted_by(ticket => ticket.next_deadline?.due else Int.max_value())
  expect found.teams.keys() == model.rules.teams.keys()
  for team, _ in model.rules.teams {
    expect found.teams[team] == TeamReport {
      charged: expected.sum(ticket => ticket.charged.get(team) else 0),
      broken_promises: expected.sum(ticket => ticket.promises.count(p => p.breach?.team == team)),
    }
  }
}

fn check_steps(rules: Policy, steps: [Step]) {
  var desk = Desk.new(rules), model = Model { rules }
  for step in steps {
    next = model.event_for(step)
    var is_accepted = true
    desk.apply(next) catch _ { is_accepted = false }
    expect is_accepted == model.apply(next)
    for _ in 0..step.wait { model.tick() }
    expect_same_report(desk, model, moment(model.now))
  }
}

test "reports match the model" (steps: List<Step>) { check_steps(policy_of(usual_terms), steps) }

// Generated lists are mostly short, so this makes sure that tickets also get long lives.
test "reports match the model over long histories" (steps: [Step; 40]) {
  check_steps(policy_of(usual_terms), steps)
}

test "reports match the model under any policy" (terms: Terms, steps: [Step; 40]) {
  check_steps(policy_of(terms), steps)
}

test "reports match the model in working hours" (
  terms: Terms,
  timetable: Timetable,
  steps: [Step; 40],
) {
  check_steps(policy_with_hours(terms, timetable), steps)
}

// Equal targets make for ties between the two ways of counting.
test "reports match the model when priorities differ only in how they count" (
  terms: Terms,
  timetable: Timetable,
  steps: [Step; 40],
) {
  check_steps(
    policy_with_hours(
      Terms { ..terms, high: terms.low },
      Timetable { ..timetable, high_too: false },
    ),
    steps,
  )
}

// The model only makes the events here, so this doesn't share its mistakes.
test "a resolved ticket's promises stay as listed until a reopening or an agent's reply" (
  terms: Terms,
  steps: [Step; 40],
) {
  var desk = Desk.new(policy_of(terms)), model = Model { rules: policy_of(terms) }
  for step in steps {
    next = model.event_for(step)
    before = reports.report(desk, next.at).tickets
    if model.apply(next) { desk.apply(next) }
    for _ in 0..step.wait { model.tick() }
    if step.move is :reopens | :replies(:agent) { continue }
    for ticket in reports.report(desk, moment(model.now)).tickets {
      was = before.first_where(it => it.id == ticket.id and it.status is :resolved) else continue
      expect ticket.promises.first_items(was.promises.size) == was.promises
    }
  }
}

table Gap      | span: Duration {
  same_moment  | 0s
  one_tick     | 1us
  half_minute  | 30s
  all_but_tick | 59_999_999us
  one_minute   | 1m
  two_minutes  | 2m
}

// A line of a history. It happens `gap` after the one before, and the file is sorted by `place`.
data Line { step: Step, gap: Gap, place: u8 }

// The report is as of one event's time, or just before or after it.
type Nudge = Int where -1 <= it <= 1

// Histories start before 1970, so that times of both signs are rounded.
const first_minute = -10

// Returns a history that makes sense in the order that it was generated, unless it has mistakes.
// Its order in the file can still spoil it, by swapping two events at one moment.
fn write_history(rules: Policy, lines: [Line], has_mistakes: Bool) -> List<Event> {
  var model = Model { rules, now: first_minute }, at = moment(first_minute)
  var placed = List<(u8, Event)>()
  for line in lines {
    at += line.gap.span
    model.wait_until(at)
    next = Event { ..model.event_for(line.step), at }
    if model.apply(next) or has_mistakes { placed.push((line.place, next)) }
  }

  placed.sorted_by(pair => pair.0).map(pair => pair.1)
}

fn check_replay(rules: Policy, events: [Event], until: Moment) {
  var model = Model { rules, now: first_minute - 1 }
  if model.replay(events, until) is some(refused) {
    var found: Int? = none
    _ = replays.replay(rules, events, until) catch e { found = e.index }
    expect found == refused
  } else {
    expect_same_report(replays.replay(rules, events, until), model, until)
  }
}

test "a shuffled history is replayed as the model does, up to any moment" (
  terms: Terms,
  lines: [Line; 40],
  has_mistakes: Bool,
  nudge: Nudge,
) {
  rules = policy_of(terms)
  events = write_history(rules, lines, has_mistakes)
  for index in 0..events.size by 4 { check_replay(rules, events, events[index].at + 1us * nudge) }
  check_replay(rules, events, moment(first_minute + 2 * lines.size))
}

// The reports are far apart, so that one wait spans several openings and closings.
test "a shuffled history is replayed as the model does in working hours" (
  terms: Terms,
  timetable: Timetable,
  lines: [Line; 40],
) {
  rules = policy_with_hours(terms, timetable)
  events = write_history(rules, lines, false)
  for minute in first_minute..100 by 25 { check_replay(rules, events, moment(minute)) }
}

// Returns none if the history is refused.
fn report_of(rules: Policy, events: [Event], until: Moment) -> reports.Report? {
  reports.report(replays.replay(rules, events, until) catch _ { return none }, until)
}

// The model only makes the events here too.
test "closing a duplicate at the time of its merge changes nothing, wherever that's written" (
  terms: Terms,
  lines: [Line; 40],
) {
  rules = policy_of(terms)
  events = write_history(rules, lines, false)
  until = moment(first_minute + 2 * lines.size)
  expected = report_of(rules, events, until)
  for merger in events.filter(it => it.action.value is :merge(_)) {
    for place in 0..=events.size {
      var closed = copy events
      closed.insert(place, Event { ..event(0, merger.ticket, :resolve), at: merger.at })
      expect report_of(rules, closed, until) == expected
    }
  }
}
