// Worked examples of the escalation ladder.
import ../clocks { Breach }
import ../policy { Policy }
import ../samples { report_under, ticket_in }
import ../text_report
import ./demo { demo_policy, jan_4, urgent_a_opens }

test "a rung above 100 is reached after the deadline, and breaks nothing more" {
  rules = Policy { ..demo_policy(), ladder: [100, 150] }
  (as_of, responsible, escalated_at) =
    each(("09:44", "Lee (rung 1)", "09:30"), ("09:45", "Max (rung 2)", "09:45"))
  found = report_under(rules, jan_4(as_of), [urgent_a_opens()])
  expect text_report.render(found).contains("Responsible: {responsible}\n")
  ticket = ticket_in(found, "A")
  expect ticket.escalations.last()?.at == jan_4(escalated_at)
  expect ticket.promises.map(it => (it.promise, it.breach))
    == [(:first_reply, Breach { due: jan_4("09:30"), team: "support" }), (:fix, none)]
}
