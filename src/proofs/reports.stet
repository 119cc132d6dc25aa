// The lemma that the claims in reports.stet are proved with.
part of reports

// Reports that agree with the desk's tickets agree with its history too.
proof fn reports_agree_with_history(reports: [TicketReport], desk: Desk, now: Minute) {
  require rulebook.ends_by(desk.history, now)
  require every ticket in reports {
    desk.standing(ticket.id, now) is some(standing) and tells(ticket, standing)
  }

  require every ticket in reports {
    every team: Text {
      (ticket.charged.get(team) else 0) == desk.charged(ticket.id, team, now)
    }
  }

  require every ticket in reports {
    every at: Int {
      if lists_answer(ticket.promises, at) { desk.was_answered(ticket.id, at) }
    }
  }

  claim every ticket in reports { stands_by_the_rulebook(ticket, desk, now) }
  claim every ticket in reports { charges_by_the_rulebook(ticket, desk, now) }
  claim every ticket in reports { lists_only_agents_answers(ticket, desk) }
  claim every ticket in reports { has_its_true_age(ticket, desk, now) } by {
    harms.ages_by_its_events(desk.policy, desk.history, ticket.id, now)
  }
}
