import ./samples { event, merge, moment, open, sample_policy }

test "a history may be listed ticket by ticket" {
  events = [
    event(0, "A", open("high", "support")),
    event(10, "A", merge("B")),
    event(10, "B", open("low", "billing")),
    event(20, "B", :resolve),
    event(20, "B", :reopen),
    event(21, "B", :pause),
  ]
  survivor = replay(sample_policy(), events, moment(20)).tickets["B"]
  expect survivor.status == :running and survivor.deadline(:first_reply, none) == 30
}

test "a replay says which event it refused" {
  events = [event(9, "A", open("high", "support")), event(8, "A", :pause)]
  expect replay(sample_policy(), events, moment(9)) fails RefusedEvent {
    index: 1,
    refusal: :not_opened("A"),
  }
}
