// What the desk promises, and who answers for it. The desk's lead writes this, as JSON.
import json { Json }
import ./calendars { Calendar }

// Targets and rungs fit in 32 bits, so that their product can't overflow.
const max_target_or_rung = 2_147_483_647

pub type Target = Int where 1 <= it <= max_target_or_rung
pub type Percent = Int where 1 <= it <= max_target_or_rung

pub type Name = Text where it.size > 0, "can't be empty"

// The minutes that one priority allows for each promise.
pub data Targets {
  first_reply_minutes: Target,
  update_minutes: Target,
  fix_minutes: Target,
  working_hours: Bool = false,  // Otherwise its clocks run round the clock.
}

// This is ten years or so of working time.
fn longest_working_target(calendar: Calendar) -> Int { 520 * calendar.minutes_per_week() }

fn Targets.fit(self, calendar: Calendar) -> Bool {
  longest = max(@first_reply_minutes, max(@update_minutes, @fix_minutes))
  not @working_hours or longest <= longest_working_target(calendar)
}

// Each rung is the share of a target that's been used when a clock reaches it.
pub type Ladder = List<Percent> where every i in 1..it.size { it[i - 1] < it[i] }, "must rise"

pub data Team {
  owner: Name,  // Answers for the team's tickets that aren't assigned or escalated.
  escalates_to: List<Name> = [],  // One person for each rung of the ladder.
}

pub data Policy {
  priorities: Map<Text, Targets>,
  ladder: Ladder = [],
  teams: Map<Text, Team>,
  hours: Calendar? = none,
}
  where every _, team in teams { team.escalates_to.size == ladder.size },
    "each team's escalates_to must name one person for each rung of the ladder",
    hours is not none or priorities.all((_, targets) => not targets.working_hours),
    "a priority with working_hours needs the desk's hours",
    if hours is some(calendar) { priorities.all((_, targets) => targets.fit(calendar)) },
    "a working-hours target can't be above 520 times the week's working minutes"

pub Policy is Json

// Returns the largest target that the policy could give a clock that counts this way.
pub fn Policy.longest_target(self, working_hours: Bool) -> Int {
  if working_hours and @hours is some(calendar) {
    longest_working_target(calendar)
  } else {
    max_target_or_rung
  }
}

// Unknown fields are refused, so that a misspelled "ladder" can't turn escalation off.
pub fn parse(source: [u8]) -> Policy { json.decode_strict<Policy>(source) }
