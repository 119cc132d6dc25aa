// The clock of one promise. It only knows the minutes that it was made to run, so pausing a clock
// is simply not running it.
import ./calendars { Calendar, beyond, counted }
import ./minutes { Minute }
import ./policy { Percent, Target }

pub table Promise | title: Str {
  first_reply     | "first reply"
  update          | "update"
  fix             | "fix"
}

// When a broken promise was due, and which team held the ticket as its time ran out.
pub data Breach { due: Minute, team: Text }

// All that tells one broken promise from another. Claims count these, to show that none is lost,
// repeated or changed.
pub data BrokenPromise { promise: Promise, made_on: Text, started_at: Minute, breach: Breach }

// The minute at which a clock reached a rung of the ladder. The lowest rung is 1.
pub data Climb { rung: Size, at: Minute }

pub type PromiseClock {
  pub readonly ticket: Text,  // The ticket that the promise was made on.
  pub readonly started_at: Minute,
  pub readonly target: Target,
  pub readonly working_hours: Bool,  // It counts only the minutes in which the desk is open.
  pub readonly used: Size = 0,
  // The team that used the target's last minute. It gets the blame even if it hands the ticket over
  // exactly at the deadline, since the next team had no time at all.
  pub readonly ran_out_with: Text? = none,
  pub readonly missed_at: Minute? = none,
  pub readonly rung: Size = 0,  // How many rungs of the ladder it has climbed.
}
  claim (@ran_out_with is not none) == (@used >= @target)
  claim (@missed_at is not none) == (@used > @target)
  // Nothing winds a clock back, or changes how it counts.
  claim every method { @used >= old @used and @working_hours == old @working_hours }
  // Only an extension changes its target, or moves the blame once its time has run out.
  claim every method except [extend] {
    @target == old @target and (old @ran_out_with is none or @ran_out_with == old @ran_out_with)
  }

pub fn PromiseClock.new(
  ticket: Str,
  started_at: Minute,
  target: Target,
  working_hours: Bool,
) -> PromiseClock {
  PromiseClock { ticket, started_at, target, working_hours }
}

// Returns when the promise is due if the clock runs from `now` on, or else when it was missed.
pub fn PromiseClock.deadline(self, now: Minute, calendar: Calendar?) -> Int {
  claim result == @due(now, calendar)

  @missed_at else calendars.find_beyond(calendar, @working_hours, now, @target - @used)
}

pub spec fn PromiseClock.due(self, now: Int, calendar: Calendar?) -> Int {
  @missed_at else beyond(calendar, @working_hours, now, @target - @used)
}

pub fn PromiseClock.breach(self) -> Breach? {
  claim (result is not none) == (@used > @target)
  claim if result is some(breach) { breach.due == @missed_at and breach.team == @ran_out_with }

  Breach { due: try @missed_at, team: try @ran_out_with }
}

// Says whether this clock, which is kept for `promise`, is the record of `entry`.
pub spec fn PromiseClock.shows(self, promise: Promise, entry: BrokenPromise) -> Bool {
  @is_for(promise, entry) and @missed_at == entry.breach.due and @ran_out_with == entry.breach.team
}

// Says whether running this clock, while `team` holds the ticket, makes it the record of `entry`.
pub spec fn PromiseClock.will_show(
  self,
  promise: Promise,
  entry: BrokenPromise,
  from: Int,
  to: Int,
  team: Text,
  calendar: Calendar?,
) -> Bool {
  due = beyond(calendar, @working_hours, from, @target - @used)
  @is_for(promise, entry)
    and from <= due < to
    and entry.breach.due == due
    and entry.breach.team == (@ran_out_with else team)
}

spec fn PromiseClock.is_for(self, promise: Promise, entry: BrokenPromise) -> Bool {
  entry.promise == promise and entry.made_on == @ticket and entry.started_at == @started_at
}

pub spec fn PromiseClock.without_rung(self) -> PromiseClock { PromiseClock { ..self, rung: 0 } }

// Runs the clock from one minute to another, while `team` holds the ticket.
pub fn PromiseClock.run(edit self, from: Minute, to: Minute, team: Str, calendar: Calendar?) {
  require from <= to

  spec had_time = old @used < old @target
  spec last_minute = beyond(calendar, old @working_hours, from, old @target - old @used - 1)

  claim @used == old @used + counted(calendar, @working_hours, from, to) and @target == old @target
  claim @due(to, calendar) == (old self).due(from, calendar)
  claim @ran_out_with == if had_time and last_minute < to { some(team) } else { old @ran_out_with }
  claim if old @missed_at is not none { @missed_at == old @missed_at }
  claim @ticket == old @ticket and @started_at == old @started_at

  left = @target - @used
  spent = calendars.count_minutes(calendar, @working_hours, from, to)
  if 0 < left <= spent { @ran_out_with = team }
  if 0 <= left < spent {
    @missed_at = calendars.find_beyond(calendar, @working_hours, from, left)
  }

  @used += spent
}

// Adds to the target, unless the promise is already broken. That has to stay on the record, with
// the deadline that it missed.
pub fn PromiseClock.extend(edit self, extra: Target) {
  claim self
    == if old @used > old @target {
      old self
    } else {
      PromiseClock { ..old self, target: old @target + extra, ran_out_with: none }
    }

  if @missed_at is not none { return }
  @target += extra
  @ran_out_with = none  // The new target's last minute is still to come.
}

// Climbs each rung that the clock has reached, having just run until `now`.
pub fn PromiseClock.climb(
  edit self,
  ladder: [Percent],
  now: Minute,
  calendar: Calendar?,
) -> List<Climb> {
  // It climbs no rung early, and leaves none that's due.
  claim @rung >= old @rung and result.size == @rung - old @rung
  claim every i in old @rung..@rung { @used * 100 >= @target * ladder[i] }
  claim if @rung < ladder.size { @used * 100 < @target * ladder[@rung] }
  claim identical(self, PromiseClock { ..old self, rung: @rung })

  var climbs = List<Climb>()
  while @rung < ladder.size {
    needed = (@target * ladder[@rung]).ceil_div(100)
    if @used < needed { break }
    @rung += 1

    // A rung is reached as the last minute that it needs ends, which may be closing time.
    last_minute = calendars.find_beyond(calendar, @working_hours, now, needed - @used - 1)
    climbs.push(Climb { rung: @rung, at: last_minute + 1 })
  }

  climbs
}

// Lets a clock take over the escalation of one that it replaces.
pub fn PromiseClock.raise_to(edit self, rung: Size) { @rung = max(@rung, rung) }
