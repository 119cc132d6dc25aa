// Why a desk refuses an event or a report, and how that's put to the user.
import ./minutes

pub type Refusal =
  | out_of_order(latest: Moment)
  | report_too_early(latest: Moment)
  | unknown_priority(Text)
  | unknown_team(Text)
  | not_opened(Text)
  | opened_twice(Text)
  | already_merged(ticket: Text, into: Text)
  | merged_with_itself(Text)
  | extended_too_far(ticket: Text, longest: Int)
  // `overtaken_by` is the time of the desk's last event, if the repeat is out of order too.
  | repeated_extension(ticket: Text, overtaken_by: Moment?)

pub fn Refusal.message(self) -> Text {
  match self {
    :out_of_order(latest) => "this time is {earlier_than(latest)}"
    :report_too_early(latest) => "the report's time is {earlier_than(latest)}"
    :unknown_priority(name) => "the policy has no priority {name}"
    :unknown_team(name) => "the policy has no team {name}"
    :not_opened(id) => "ticket {id} hasn't been opened by then"
    :opened_twice(id) => "ticket {id} was already opened"
    :already_merged(id, into) => {
      "ticket {id} was merged into {into}, and can't be transferred, assigned, paused, resumed, "
        + "reopened, extended or merged again"
    }
    :merged_with_itself(id) => "ticket {id} can't be merged into itself"
    :extended_too_far(id, longest) => {
      "ticket {id} can't be extended that far, since its fix's target can't be above "
        + "{longest} minutes"
    }
    :repeated_extension(id, overtaken_by) => {
      order = if overtaken_by is some(latest) { ", and is {earlier_than(latest)}" } else { "" }
      "this extension of ticket {id} is a repeat of one with the same time and minutes{order}"
    }
  }
}

// The last event's own time may be the mistake, so it's given exactly.
fn earlier_than(latest: Moment) -> Text {
  "earlier than the desk's last event, at {minutes.exact_timestamp(latest)}"
}
