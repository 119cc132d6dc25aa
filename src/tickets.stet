// One ticket: its clocks, who holds it, and what each change does to them.
import ./calendars { Calendar, beyond, counted }
import ./clocks { BrokenPromise, Promise, PromiseClock }
import ./ledger { Ledger }
import ./minutes { Minute }
import ./policy { Percent, Target, Targets, Team }
import ./rulebook { Owed, Standing, earlier }

pub type Author = agent | customer | automation

pub type Change =
  | reply(Author)
  | transfer(team: Text)
  | assign(person: Text)
  | extend(extra: Target)
  | pause
  | resume
  | resolve
  | reopen

// A resolved ticket keeps its clocks as they stood, in case it's reopened. A ticket is `merged` if
// it was merged away while it was open, and so gave its clocks up. One that's merged away once it's
// resolved stays `resolved`, so to tell whether a ticket was merged away, look at `merged_into`.
pub type Status = running | paused | resolved | merged

// Says whether time counts against a promise. A pause doesn't hold the first reply, or it could
// hide a customer whom nobody has answered.
pub fn Status.runs(self, promise: Promise) -> Bool {
  self is :running or (self is :paused and promise is :first_reply)
}

// A customer's reply ends a pause. It doesn't reopen a ticket, since it may only say thanks.
table status_after(status: Status, change: Change) -> Status {
  :merged   | _                            => :merged
  _         | :resolve                     => :resolved
  :running  | :pause                       => :paused
  :paused   | :resume or :reply(:customer) => :running
  :resolved | :reopen                      => :running
  _         | _                            => status
}

// A clock stops for good when an agent answers, when a merge brings one that's due sooner, or when
// its ticket was resolved and a merge gives that another's clocks.
pub type Ending = answered | superseded | resolved

pub data Finished { promise: Promise, clock: PromiseClock, ending: Ending, at: Minute }

// A clock reached a rung of the ladder while `team` held the ticket.
pub data Escalation { at: Minute, promise: Promise, rung: Size, team: Text }

// How long a customer may be left without an update, and which minutes count toward that.
pub data UpdateInterval { minutes: Target, working_hours: Bool }

// Only the minutes are compared, however they're counted. In a tie, round the clock wins.
fn shorter(a: UpdateInterval, b: UpdateInterval) -> UpdateInterval {
  if a.minutes < b.minutes or (a.minutes == b.minutes and not a.working_hours) { a } else { b }
}

pub type Ticket {
  pub readonly id: Text,
  pub readonly priority: Text,
  pub readonly team: Text,
  pub readonly assignee: Text? = none,
  pub readonly status: Status = :running,
  pub readonly merged_into: Text? = none,  // Any ticket that was merged away has this.
  pub readonly now: Minute,                // How far the ticket has been replayed.
  pub readonly ledger: Ledger,
  pub readonly update_interval: UpdateInterval,
  pub readonly clocks: [PromiseClock?; 3],  // The outstanding promises, in Promise's order.
  pub readonly finished: List<Finished> = [],
  pub readonly escalations: List<Escalation> = [],
}
  claim match @status {
    :running | :paused => @merged_into is none
    :resolved => true  // It may have been merged away since.
    :merged => @merged_into is not none
  }
  // A ticket stops aging when it's resolved or merged.
  claim if @is_open() { @ledger.until == @now } else { @ledger.until <= @now }
  claim every promise: Promise {
    if @clock(promise)?.missed_at is some(due) { due < @now }
  }
  claim every method { @ledger.opened_at == old @ledger.opened_at }

pub fn Ticket.new(id: Str, priority: Str, targets: Targets, team: Str, now: Minute) -> Ticket {
  claim every calendar: Calendar? {
    result.standing(calendar) == rulebook.opened(targets, team, now, calendar)
  }

  claim result.ledger.charged.is_empty()
  claim every entry: BrokenPromise { result.times_recorded(entry) == 0 }
  claim result.now == now and result.ledger.opened_at == now and result.status == :running
  claim result.clock(:update) is none
  claim every calendar: Calendar? {
    result.due(:first_reply, calendar)
        == beyond(calendar, targets.working_hours, now, targets.first_reply_minutes)
      and result.due(:fix, calendar)
        == beyond(calendar, targets.working_hours, now, targets.fix_minutes)
  }

  first_reply = PromiseClock.new(id, now, targets.first_reply_minutes, targets.working_hours)
  fix = PromiseClock.new(id, now, targets.fix_minutes, targets.working_hours)
  Ticket {
    id,
    priority,
    team,
    now,
    ledger: Ledger.new(now),
    update_interval: UpdateInterval {
      minutes: targets.update_minutes,
      working_hours: targets.working_hours,
    },
    clocks: [first_reply, none, fix],
  }
}

pub fn Ticket.is_open(self) -> Bool { @status is :running | :paused }

pub fn Ticket.clock(self, promise: Promise) -> PromiseClock? { @clocks[Int(promise)] }

// Returns when an outstanding promise is due, if its clock runs from now on.
pub fn Ticket.deadline(self, promise: Promise, calendar: Calendar?) -> Int? {
  claim result == @due(promise, calendar)

  (try @clock(promise)).deadline(@now, calendar)
}

pub spec fn Ticket.due(self, promise: Promise, calendar: Calendar?) -> Int? {
  @owed(promise, calendar)?.due
}

spec fn Ticket.owed(self, promise: Promise, calendar: Calendar?) -> Owed? {
  clock = try @clock(promise)
  Owed { due: clock.due(@now, calendar), target: clock.target, working_hours: clock.working_hours }
}

// Says whether none of the outstanding clocks counts a minute in which the desk is closed.
fn Ticket.rests_out_of_hours(self) -> Bool {
  Promise.all.all(promise => @clock(promise)?.working_hours != false)
}

// Returns when one of a resolved ticket's clocks stopped. A reply after the resolution starts an
// update clock that never runs.
pub fn Ticket.stopped_at(self, clock: PromiseClock) -> Minute {
  max(@ledger.until, clock.started_at)
}

// Returns the highest rung that an outstanding promise has reached, or 0 if none has escalated.
pub fn Ticket.rung(self) -> Size {
  claim every promise: Promise { @rung_of(promise) <= result }
  claim any promise: Promise { @rung_of(promise) == result }

  max(@rung_of(:first_reply), max(@rung_of(:update), @rung_of(:fix)))
}

fn Ticket.rung_of(self, promise: Promise) -> Size { @clock(promise)?.rung else 0 }

// Returns who answers for the ticket, given the people of the team that holds it.
pub fn Ticket.responsible(self, team: Team) -> Text {
  rung = @rung()
  if rung > 0 { team.escalates_to[rung - 1] } else { @assignee else team.owner }
}

// Counts how often a broken promise is on the ticket's record.
pub spec fn Ticket.times_recorded(self, entry: BrokenPromise) -> Int {
  opaque

  @finished.count(done => done.clock.shows(done.promise, entry))
    + @times_on_clock(:first_reply, entry)
    + @times_on_clock(:update, entry)
    + @times_on_clock(:fix, entry)
}

// Counts how often it will be at the minute `at`, if nothing happens to the ticket until then.
pub spec fn Ticket.times_broken(self, entry: BrokenPromise, at: Int, calendar: Calendar?) -> Int {
  opaque

  claim if at == @now { result == @times_recorded(entry) }

  @times_recorded(entry) + if @breaks(entry, at, calendar) { 1 } else { 0 }
}

// Counts how often it's on the outstanding clock of one promise, which is once at most.
spec fn Ticket.times_on_clock(self, promise: Promise, entry: BrokenPromise) -> Int {
  if @clock(promise) is some(clock) and clock.shows(promise, entry) { 1 } else { 0 }
}

spec fn Ticket.breaks(self, entry: BrokenPromise, at: Int, calendar: Calendar?) -> Bool {
  @status.runs(entry.promise)
    and @clock(entry.promise) is some(clock)
    and clock.will_show(entry.promise, entry, @now, at, @team, calendar)
}

// Says whether the ticket's record has a promise that was answered in the minute `at`.
pub spec fn Ticket.was_answered(self, at: Int) -> Bool {
  opaque

  @finished.any(done => done.ending is :answered and done.at == at)
}

spec fn Ticket.has_clock_of(self, other: Ticket, promise: Promise) -> Bool {
  @clock(promise)?.without_rung() == other.clock(promise)?.without_rung()
}

pub spec fn Ticket.standing(self, calendar: Calendar?) -> Standing {
  Standing {
    now: @now,
    status: @status,
    team: @team,
    opened_at: @ledger.opened_at,
    aged_until: @ledger.until,
    out_of_hours: @ledger.out_of_hours,
    update_target: @update_interval.minutes,
    updates_in_working_hours: @update_interval.working_hours,
    first_reply: @owed(:first_reply, calendar),
    update: @owed(:update, calendar),
    fix: @owed(:fix, calendar),
  }
}

// No time passes between a ticket's own minute and itself.
pub proof fn stands_at_its_minute(ticket: Ticket, calendar: Calendar?) {
  claim ticket.standing(calendar).waited(ticket.now, calendar) == ticket.standing(calendar)
}

// Returns what a team will have been charged at the minute `at`, if nothing happens until then.
pub spec fn Ticket.charged_by(self, team: Text, at: Int, calendar: Calendar?) -> Int {
  @ledger.charged_to(team)
    + if @team == team { @standing(calendar).charges(at, calendar) } else { 0 }
}

// Lets the time until `to` pass, with nothing happening to the ticket.
pub fn Ticket.advance(edit self, to: Minute, ladder: [Percent], calendar: Calendar?) {
  require to >= @now

  spec before = old self

  claim @standing(calendar) == before.standing(calendar).waited(to, calendar)
  claim @now == to and @status == before.status and identical(@finished, before.finished)

  // Waiting loses no broken promise, and adds just those that fall due.
  claim every entry: BrokenPromise {
    @times_recorded(entry) == before.times_broken(entry, to, calendar)
  }

  // A deadline stands still while its clock runs, and the clock does while it doesn't.
  claim every promise: Promise {
    if @status.runs(promise) {
      @due(promise, calendar) == before.due(promise, calendar)
    } else {
      @clock(promise) == before.clock(promise)
    }
  }

  // A working-hours promise never uses a minute in which the desk is closed, whatever the ticket's
  // other clocks count.
  claim every promise: Promise {
    if before.clock(promise) is some(was) and was.working_hours {
      @clock(promise) is some(clock)
        and clock.working_hours
        and clock.used - was.used
          == if @status.runs(promise) { counted(calendar, true, before.now, to) } else { 0 }
    }
  }

  // Only the team that holds the ticket can come to be blamed or charged.
  claim every promise: Promise {
    @clock(promise)?.ran_out_with == before.clock(promise)?.ran_out_with
      or @clock(promise)?.ran_out_with == before.team
  }

  claim every team: Text {
    team == before.team or @ledger.charged_to(team) == before.ledger.charged_to(team)
  }

  claim every team: Text {
    @ledger.charged_to(team) == before.charged_by(team, to, calendar)
  }

  // The minutes go to the team that holds the ticket, unless it's paused or they're out of hours.
  claim match @status {
    :running => @ledger.charged_to(@team) + @ledger.out_of_hours
      == before.ledger.charged_to(@team) + before.ledger.out_of_hours + to - before.now
    :paused => @ledger.paused == before.ledger.paused + to - before.now
    else => identical(@ledger, before.ledger)
  }

  rests = @rests_out_of_hours()
  for done, promise in Promise.all {
    // The record is followed one clock at a time, which keeps the search short.
    invariant every entry: BrokenPromise, each: Promise {
      is_new = Int(each) < done and each == entry.promise and before.breaks(entry, to, calendar)
      @times_on_clock(each, entry)
        == before.times_on_clock(each, entry) + if is_new { 1 } else { 0 }
    }

    if not @status.runs(promise) { continue }
    edit clock = @clocks[Int(promise)] else continue
    clock.run(@now, to, @team, calendar)
    for climb in clock.climb(ladder, to, calendar) {
      @escalations.push(Escalation { at: climb.at, promise, rung: climb.rung, team: @team })
    }
  }

  match @status {
    :running => @ledger.charge(@team, calendars.count_minutes(calendar, rests, @now, to), to)
    :paused => @ledger.pause(to)
    :resolved | :merged => {}
  }

  @now = to
}

// Makes a change at the ticket's current minute. Nothing changes a ticket that was merged away.
pub fn Ticket.apply(edit self, change: Change) {
  proved require @merged_into is none

  claim every calendar: Calendar? {
    @standing(calendar) == (old self).standing(calendar).changed(change, calendar)
  }

  // Nothing but an agent's reply stops, restarts or winds back a clock.
  claim if change is not :reply(:agent) {
    identical(@finished, old @finished)
      and @clock(:first_reply) == (old self).clock(:first_reply)
      and @clock(:update) == (old self).clock(:update)
  }

  // Only an extension changes the fix, and then just its target and who will be blamed.
  claim if change is :extend(_) and @is_open() and (old self).clock(:fix) is some(was) {
    @clock(:fix) is some(fix)
      and (fix.ticket, fix.started_at, fix.used, fix.working_hours, fix.rung)
        == (was.ticket, was.started_at, was.used, was.working_hours, was.rung)
  } else {
    @clock(:fix) == (old self).clock(:fix)
  }

  claim every at: Int {
    if @was_answered(at) {
      (old self).was_answered(at) or (change is :reply(:agent) and at == @now)
    }
  }

  claim if change is :reply(:automation) { identical(self, old self) }
  claim if change is :transfer(team) { @team == team and @status == old @status }
  claim @now == old @now and identical(@ledger.charged, old @ledger.charged)

  // A resolved ticket's age ends at the minute that it was resolved, until it's reopened.
  claim @ledger.until == if (old self).is_open() or @is_open() { @now } else { old @ledger.until }

  // An agent's reply does keep both response promises.
  claim if change is :reply(:agent) {
    @clock(:first_reply) is none and every calendar: Calendar? {
      @due(:update, calendar)
        == beyond(calendar, @update_interval.working_hours, @now, @update_interval.minutes)
    }
  }

  // A broken promise keeps its time and its team, even once it's answered.
  claim every entry: BrokenPromise { @times_recorded(entry) == (old self).times_recorded(entry) }

  @set_status(status_after(@status, change))
  match change {
    :reply(:agent) => @answer()
    :reply(:customer) | :reply(:automation) | :pause | :resume | :resolve | :reopen => {}
    :transfer(team) => @transfer(team)
    :assign(person) => @assignee = person
    :extend(extra) => @extend(extra)
  }
}

// Merges `other` into this ticket. Each keeps its own ledger, so no minute is charged twice.
pub fn Ticket.absorb(edit self, edit other: Ticket, calendar: Calendar?) {
  require @now == other.now and @merged_into is none and other.merged_into is none

  spec ours = old self
  spec theirs = old other

  claim @standing(calendar) == ours.standing(calendar).absorbed(theirs.standing(calendar))
  claim other.standing(calendar) == theirs.standing(calendar).merged_away()
  claim @now == ours.now and other.merged_into == @id and not other.is_open()
  claim if not theirs.is_open() {
    identical(self, ours)
  } else if ours.is_open() {
    @rung() == max(ours.rung(), theirs.rung()) and every promise: Promise {
      @due(promise, calendar) == earlier(ours.due(promise, calendar), theirs.due(promise, calendar))
    }
  } else {
    @status == theirs.status and every promise: Promise { @clock(promise) == theirs.clock(promise) }
  }

  // Each clock that goes on is one of the two, so no merge restarts one or moves its blame.
  claim every promise: Promise {
    @has_clock_of(ours, promise) or @has_clock_of(theirs, promise)
  }

  // A merge doesn't stop a ticket, or hide a promise that's already broken.
  claim if ours.status is :running or theirs.status is :running { @status is :running }
  claim if theirs.is_open() { @is_open() }
  claim every entry: BrokenPromise {
    @times_recorded(entry) + other.times_recorded(entry)
      == ours.times_recorded(entry) + theirs.times_recorded(entry)
  }

  // A merge answers nobody.
  claim every at: Int {
    @was_answered(at) == ours.was_answered(at) and other.was_answered(at) == theirs.was_answered(at)
  }

  // No minute moves from one ticket to the other, and the merged one's age ends where it stood.
  claim identical(other.ledger, theirs.ledger) and identical(@ledger.charged, ours.ledger.charged)

  // A resolved ticket has no deadlines, either to bring or to keep.
  if other.is_open() {
    if not @is_open() { @end_resolved_clocks() }
    @set_status(if @status is :running { :running } else { other.status })
    @update_interval = shorter(@update_interval, other.update_interval)
    @carry(:first_reply, edit other, calendar)
    @carry(:update, edit other, calendar)
    @carry(:fix, edit other, calendar)
  }

  other.merge_away(@id)
}

// Only this marks a ticket as merged, in either field. A resolved ticket keeps its status.
fn Ticket.merge_away(edit self, into: Str) {
  if @is_open() { @status = :merged }
  @merged_into = into
}

// Keeps whichever ticket's clock is due first, and its own in a tie. The other clock stays on the
// record of the ticket that it was on.
fn Ticket.carry(edit self, promise: Promise, edit other: Ticket, calendar: Calendar?) {
  proved require @now == other.now

  claim @owed(promise, calendar)
    == rulebook.due_first((old self).owed(promise, calendar), (old other).owed(promise, calendar))
  claim @rung_of(promise) == max((old self).rung_of(promise), (old other).rung_of(promise))
  claim @has_clock_of(old self, promise) or @has_clock_of(old other, promise)
  claim other.clock(promise) is none
  claim if (old self).clock(promise) is none { @clock(promise) == (old other).clock(promise) }
  claim every rest: Promise {
    rest == promise
      or (@clock(rest) == (old self).clock(rest) and other.clock(rest) == (old other).clock(rest))
  }

  claim every entry: BrokenPromise {
    @times_recorded(entry) + other.times_recorded(entry)
      == (old self).times_recorded(entry) + (old other).times_recorded(entry)
  }

  claim every at: Int {
    @was_answered(at) == (old self).was_answered(at)
      and other.was_answered(at) == (old other).was_answered(at)
  }

  theirs = other.clock(promise) else return
  rung = max(@rung_of(promise), theirs.rung)
  if @deadline(promise, calendar) is some(due) and due <= theirs.deadline(@now, calendar) {
    other.finish(promise, :superseded, @now)
  } else {
    @finish(promise, :superseded, @now)
    @clocks[Int(promise)] = other.clocks[Int(promise)].take()
  }

  if edit @clocks[Int(promise)] is some(kept) { kept.raise_to(rung) }
}

fn Ticket.set_status(edit self, status: Status) {
  proved require @merged_into is none and status is not :merged

  // The time that a reopened ticket lay resolved is part of its age, and no team's fault.
  if status is :running | :paused { @ledger.pause(@now) }
  @status = status
}

fn Ticket.answer(edit self) {
  @finish(:first_reply, :answered, @now)
  @finish(:update, :answered, @now)
  @clocks[Int(Promise.update)] =
    PromiseClock.new(@id, @now, @update_interval.minutes, @update_interval.working_hours)
}

fn Ticket.extend(edit self, extra: Target) {
  if @is_open() and edit @clocks[Int(Promise.fix)] is some(fix) { fix.extend(extra) }
}

fn Ticket.end_resolved_clocks(edit self) {
  claim @clock(:first_reply) is none and @clock(:update) is none and @clock(:fix) is none
  claim every entry: BrokenPromise { @times_recorded(entry) == (old self).times_recorded(entry) }
  claim every at: Int { @was_answered(at) == (old self).was_answered(at) }

  for promise in Promise.all {
    if @clock(promise) is some(clock) { @finish(promise, :resolved, @stopped_at(clock)) }
  }
}

fn Ticket.finish(edit self, promise: Promise, ending: Ending, at: Minute) {
  clock = @clocks[Int(promise)].take() else return
  @finished.push(Finished { promise, clock, ending, at })
}

fn Ticket.transfer(edit self, team: Str) {
  if team != @team { @assignee = none }
  @team = team
}
