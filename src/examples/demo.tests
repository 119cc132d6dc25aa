// The demo's policy, and the days and openings that the worked examples in this folder share.
import ../history { Event }
import ../minutes { Minute }
import ../policy { Policy }
import ../reports { Report }
import ../samples { event, minute_at, open, report_under }

const demo_policy_json: Str = embed "../../demo/policy.json"

pub fn demo_policy() -> Policy { policy.parse(demo_policy_json) }

// These take a time of day on 4 January and 4 February 2027, in UTC.
pub fn jan_4(clock: Str) -> Minute { minute_at("2027-01-04T{clock}:00Z") }
pub fn feb_4(clock: Str) -> Minute { minute_at("2027-02-04T{clock}:00Z") }

pub fn demo_report(minute: Minute, events: [Event]) -> Report {
  report_under(demo_policy(), minute, events)
}

pub fn urgent_a_opens() -> Event { event(jan_4("09:00"), "A", open("urgent", "support")) }

// An urgent ticket duplicates a normal one.
pub fn duplicate_pair() -> List<Event> {
  [
    event(jan_4("09:00"), "A", open("normal", "support")),
    event(jan_4("09:05"), "B", open("urgent", "support")),
  ]
}
