import ./samples { event, merge, open, reply, sample_report, transfer }

test "a report has every field" {
  events = [
    event(0, "A", open("high", "support")),
    event(25, "A", transfer("billing")),
    event(40, "A", reply(:agent)),
    event(45, "A", :pause),
    event(48, "A", :resume),
  ]
  report = sample_report(50, events)
  expected = `
    {"as_of": "1970-01-01T00:50:00Z",
     "tickets": [{
       "id": "A", "priority": "high", "status": "running", "merged_into": null, "team": "billing",
       "responsible": "Bea", "rung": 0,
       "next_deadline": "1970-01-01T01:43:00Z", "next_promise": "update",
       "age_minutes": 50, "charged_minutes": {"support": 25, "billing": 22}, "paused_minutes": 3,
       "out_of_hours_minutes": 0,
       "promises": [
         {"promise": "first_reply", "made_on": "A", "started_at": "1970-01-01T00:00:00Z",
          "target_minutes": 30, "used_minutes": 40, "working_hours": false, "state": "fulfilled",
          "due": null, "stopped_at": "1970-01-01T00:40:00Z",
          "broken_at": "1970-01-01T00:30:00Z", "broken_with": "billing"},
         {"promise": "update", "made_on": "A", "started_at": "1970-01-01T00:40:00Z",
          "target_minutes": 60, "used_minutes": 7, "working_hours": false, "state": "running",
          "due": "1970-01-01T01:43:00Z", "stopped_at": null,
          "broken_at": null, "broken_with": null},
         {"promise": "fix", "made_on": "A", "started_at": "1970-01-01T00:00:00Z",
          "target_minutes": 240, "used_minutes": 47, "working_hours": false, "state": "running",
          "due": "1970-01-01T04:03:00Z", "stopped_at": null,
          "broken_at": null, "broken_with": null}],
       "escalations": [
         {"at": "1970-01-01T00:23:00Z", "promise": "first_reply", "rung": 1, "person": "Lee"},
         {"at": "1970-01-01T00:30:00Z", "promise": "first_reply", "rung": 2, "person": "Max"}]}],
     "teams": [
       {"team": "support", "charged_minutes": 25, "broken_promises": 0},
       {"team": "billing", "charged_minutes": 22, "broken_promises": 1}]}
    `
  expect json.normalize(render(report)) == json.normalize(expected)
}

test "a promise that isn't running has no due time, and only a reply or a fix fulfills one" {
  events = [
    event(0, "A", open("high", "support")),
    event(0, "B", open("low", "support")),
    event(0, "C", open("low", "support")),
    event(5, "C", merge("B")),
    event(10, "A", :resolve),
    event(15, "B", :pause),
  ]
  output = render(sample_report(50, events))
  stopped = `"due":null,"stopped_at":"1970-01-01T00:`
  expect output.count(`"state":"dropped",` + stopped + `10:00Z"`) == 1
  expect output.count(`"state":"fulfilled",` + stopped + `10:00Z"`) == 1
  expect output.count(`"state":"superseded",` + stopped + `05:00Z"`) == 2
  expect output.count(`"state":"paused","due":null,"stopped_at":null`) == 1
  expect output.count(`"state":"running","due":"1970-01-01T02:00:00Z","stopped_at":null`) == 1
  expect output.count(`"status":"merged","merged_into":"B"`) == 1
}

test "an open ticket has its responsible person's rung, and a resolved one has neither" {
  events = [
    event(0, "A", open("high", "support")),
    event(0, "B", open("high", "billing")),
    event(24, "B", :resolve),
  ]
  output = render(sample_report(25, events))
  expect output.contains(`"team":"support","responsible":"Lee","rung":1,`)
  expect output.contains(`"team":"billing","responsible":null,"rung":null,`)
}
