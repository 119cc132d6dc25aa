import time
import ./history { Action, Assignment }
import ./reports
import ./samples { event, extend, merge, moment, open, reply, sample_policy, transfer }

// Returns a desk with the tickets A, B, C and D, where A has been merged into B at minute 5.
fn sample_desk() -> Desk {
  var desk = Desk.new(sample_policy())
  for id in ["A", "B", "C", "D"] { desk.apply(event(0, id, open("high", "support"))) }
  desk.apply(event(5, "A", merge("B")))
  desk
}

test "an event that makes no sense is refused" {
  var desk = sample_desk()
  expect desk.apply(event(4, "C", :pause)) fails :out_of_order(moment(5))
  expect desk.apply(event(9, "E", open("odd", "support"))) fails :unknown_priority("odd")
  expect desk.apply(event(9, "E", open("low", "legal"))) fails :unknown_team("legal")
  expect desk.apply(event(9, "B", transfer("legal"))) fails :unknown_team("legal")
  expect desk.apply(event(9, "A", open("low", "support"))) fails :opened_twice("A")
  expect desk.apply(event(9, "E", reply(:agent))) fails :not_opened("E")
  expect desk.apply(event(9, "B", merge("E"))) fails :not_opened("E")
  expect desk.apply(event(9, "B", merge(each("A", "B")))) fails :merged_with_itself("B")
  expect desk.apply(event(9, "E", :resolve)) fails :not_opened("E")
  expect desk.apply(event(9, "E", extend(5))) fails :not_opened("E")
  expect desk.apply(event(9, "B", extend(2_147_483_408))) fails :extended_too_far(
    "B",
    2_147_483_647,
  )
  desk.apply(event(5, "B", :pause))
}

// Merges C, resolved or not, into A's survivor, which is then merged into D.
fn desk_with_duplicate(was_resolved: Bool) -> Desk {
  var desk = sample_desk()
  if was_resolved { desk.apply(event(6, "C", :resolve)) }
  desk.apply(event(7, "C", merge("A")))
  desk.apply(event(8, "B", merge("D")))
  desk
}

test "closing a merged duplicate changes nothing, however often" {
  var desk = desk_with_duplicate(each(false, true))
  before = reports.report(desk, moment(500))
  for id in ["C", "C", "A", "B"] { desk.apply(event(9, id, :resolve)) }
  expect reports.report(desk, moment(500)) == before
}

test "a merged duplicate refuses other changes, even once it's closed" {
  var desk = desk_with_duplicate(each(false, true))
  if each(false, true) { desk.apply(event(9, "C", :resolve)) }
  assign = Action.assign(Assignment { person: "Ann" })
  action = each(transfer("billing"), assign, :pause, :resume, :reopen, extend(5), merge("D"))
  expect desk.apply(event(9, "C", action)) fails :already_merged("C", "B")
}

test "an extension is refused as a repeat, whatever has become of its ticket" {
  var desk = sample_desk()
  extension = event(9, "C", extend(each(60, 2_000_000_000)))
  if each(false, true) { desk.apply(event(6, "C", each(Action.pause, :resolve))) }
  desk.apply(extension)
  desk.apply(event(9, "C", each(reply(:agent), extend(5), :pause, :resolve, :reopen, merge("D"))))
  before = reports.report(desk, moment(500))
  expect desk.apply(extension) fails :repeated_extension("C", none)
  expect reports.report(desk, moment(500)) == before
  desk.apply(event(10, "B", :pause))
  expect desk.apply(extension) fails :repeated_extension("C", some(moment(10)))
}

test "an extension that was refused is no repeat when it's passed again" {
  var desk = sample_desk()
  extension = event(9, "E", extend(60))
  expect desk.apply(extension) fails :not_opened("E")
  desk.apply(event(9, "E", open("high", "support")))
  desk.apply(extension)
  expect desk.tickets["E"].clock(:fix)?.target == 300
}

test "replies and merges follow a chain of merges to its survivor" {
  var desk = sample_desk()
  desk.apply(event(6, "B", merge("C")))
  desk.apply(event(7, "D", merge("A")))
  desk.apply(event(8, "A", reply(:agent)))
  expect desk.tickets["D"].merged_into == "C"
  expect desk.tickets["C"].deadline(:update, none) == 68
}

// Says whether a message gives a time exactly. Other years are in minutes.tests.
fn gives_time(message: Str, at: Moment) -> Bool {
  stamp = time.Timestamp.of(at)
  stamp.moment() != at or message.contains("{stamp}")
}

// A call on a live desk, at any time or within a microsecond of the last event's.
type Nudge = Int where -1 <= it <= 1
type When = at(Moment) | near_last(Nudge)
data Call { when: When, is_report: Bool }

test "a live desk refuses just the calls before its last event, and gives that event's time" (
  first: Moment,
  calls: List<Call>,
) {
  var desk = Desk.new(sample_policy()), last = first
  desk.apply(Event { ..event(0, "A", open("high", "support")), at: first })
  for call in calls {
    at = match call.when {
      :at(time_given) => time_given
      :near_last(nudge) => last + 1us * nudge
    }

    before = reports.report(desk, last)
    var message: Text? = none
    if call.is_report {
      _ = reports.report(desk, at) catch e { message = e.message() }
    } else {
      desk.apply(Event { ..event(0, "A", reply(:agent)), at }) catch e { message = e.message() }
    }

    expect (message is not none) == (at < last)
    if message is some(text) {
      expect gives_time(text, last) and reports.report(desk, last) == before
    } else if not call.is_report {
      last = at
    }
  }
}
