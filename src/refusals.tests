import ./samples { moment }

test "a refusal's message names what's at fault" {
  expect Refusal.out_of_order(moment(5)).message()
    == "this time is earlier than the desk's last event, at 1970-01-01T00:05:00Z"
  expect Refusal.report_too_early(moment(5) + 30s).message()
    == "the report's time is earlier than the desk's last event, at 1970-01-01T00:05:30Z"
  expect Refusal.unknown_priority("odd").message() == "the policy has no priority odd"
  expect Refusal.unknown_team("legal").message() == "the policy has no team legal"
  expect Refusal.not_opened("E").message() == "ticket E hasn't been opened by then"
  expect Refusal.merged_with_itself("B").message() == "ticket B can't be merged into itself"
  expect Refusal.already_merged("A", "B").message()
    == "ticket A was merged into B, and can't be transferred, assigned, paused, resumed, "
      + "reopened, extended or merged again"
  expect Refusal.extended_too_far("A", 520).message()
    == "ticket A can't be extended that far, since its fix's target can't be above 520 minutes"
  expect Refusal.repeated_extension("A", none).message()
    == "this extension of ticket A is a repeat of one with the same time and minutes"
  expect Refusal.repeated_extension("A", moment(5)).message()
    == "this extension of ticket A is a repeat of one with the same time and minutes, and is "
      + "earlier than the desk's last event, at 1970-01-01T00:05:00Z"
}
