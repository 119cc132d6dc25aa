// What the desk promises, and who answers for it. The desk's lead writes this, as JSON.
import json { Json }

// Targets and rungs fit in 32 bits, so that their product can't overflow.
pub type Target = Int where 1 <= it <= 2_147_483_647
pub type Percent = Int where 1 <= it <= 2_147_483_647

pub type Name = Text where it.size > 0, "can't be empty"

// The minutes that one priority allows for each promise.
pub data Targets { first_reply_minutes: Target, update_minutes: Target, fix_minutes: Target }

// Each rung is the share of a target that's been used when a clock reaches it.
pub type Ladder = List<Percent> where every i in 1..it.size { it[i - 1] < it[i] }, "must rise"

pub data Team {
  owner: Name,  // Answers for the team's tickets that aren't assigned or escalated.
  escalates_to: List<Name> = [],  // One person for each rung of the ladder.
}

pub data Policy { priorities: Map<Text, Targets>, ladder: Ladder = [], teams: Map<Text, Team> }
  where every _, team in teams { team.escalates_to.size == ladder.size },
    "each team's escalates_to must name one person for each rung of the ladder"

pub Policy is Json

// Unknown fields are refused, so that a misspelled "ladder" can't turn escalation off.
pub fn parse(source: [u8]) -> Policy { json.decode_strict<Policy>(source) }
