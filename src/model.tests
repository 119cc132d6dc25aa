// Checks whole reports against a slow model, which ticks one minute at a time. It follows the words
// of SPEC.md and NOTES.md, and shares only data types with the library.
import ./clocks { Breach, Promise }
import ./desks { Desk }
import ./history { Action, Assignment }
import ./policy { Policy, Targets, Team }
import ./reports { ClockState, Deadline, EscalationReport, PromiseReport, Responsible }
import ./reports { TeamReport, TicketReport }
import ./samples { event, merge, moment, open, reply, transfer }
import ./tickets { Author, Status }

// The targets are short, so that a few steps can reach a tie, a rung or a breach.
const rules = Policy {
  priorities: Map.of_pairs([
    ("high", Targets { first_reply_minutes: 1, update_minutes: 3, fix_minutes: 7 }),
    ("low", Targets { first_reply_minutes: 4, update_minutes: 5, fix_minutes: 10 }),
  ]),
  ladder: [50, 100, 150],
  teams: Map.of_pairs([
    ("red", Team { owner: "r0", escalates_to: ["r1", "r2", "r3"] }),
    ("blue", Team { owner: "b0", escalates_to: ["b1", "b2", "b3"] }),
  ]),
}

data ModelClock {
  made_on: Text,
  started_at: Int,
  target: Int,
  due: Int,
  holders: List<Text> = [],  // The team in each minute that it ran.
  rung: Int = 0,
}

data ModelTicket {
  id: Text,
  priority: Text,
  team: Text,
  update_target: Int,
  clocks: Map<Promise, ModelClock>,
  assignee: Text? = none,
  status: Status = :running,
  merged_into: Text? = none,
  closed_at: Int = 0,
  life: List<Text?> = [],  // The team charged for each minute of its age, or none if it was paused.
  stopped: List<PromiseReport> = [],
  escalations: List<EscalationReport> = [],
}

fn start_clock(made_on: Str, now: Int, target: Int) -> ModelClock {
  ModelClock { made_on, started_at: now, target, due: now + target }
}

fn ModelClock.is_late(self) -> Bool { @holders.size > @target }

fn ModelClock.report(self, promise: Promise, state: ClockState) -> PromiseReport {
  PromiseReport {
    promise,
    made_on: @made_on,
    started_at: @started_at,
    target: @target,
    used: @holders.size,
    state,
    breach: if @is_late() { Breach { due: @due, team: @holders[@target - 1] } } else { none },
  }
}

fn ModelTicket.is_open(self) -> Bool { @status == :running or @status == :paused }

// Lives through the minute that ends at `now`.
fn ModelTicket.tick(edit self, now: Int) {
  if @is_open() {
    @life.push(if @status == :running { some(@team) } else { none })
  }

  for promise in Promise.all {
    edit clock = @clocks.get(promise) else continue
    if @status != :running {
      if not clock.is_late() { clock.due += 1 }
      continue
    }

    clock.holders.push(@team)
    for index, percent in rules.ladder {
      if index < clock.rung or clock.holders.size * 100 < clock.target * percent { continue }
      clock.rung = index + 1
      person = rules.teams[@team].escalates_to[index]
      @escalations.push(EscalationReport { at: now, promise, rung: index + 1, person })
    }
  }
}

fn ModelTicket.stop(edit self, promise: Promise, state: ClockState) {
  if @clocks.swap_remove(promise) is some(clock) { @stopped.push(clock.report(promise, state)) }
}

fn ModelTicket.revive(edit self, status: Status, now: Int) {
  if @status == :resolved {
    for _ in @closed_at..now { @life.push(none) }
  }

  @status = status
}

fn ModelTicket.absorb(edit self, edit other: ModelTicket, now: Int) {
  other.merged_into = @id
  if other.status == :resolved { return }
  @revive(if @status == :running or other.status == :running { :running } else { :paused }, now)
  other.status = :merged
  @update_target = min(@update_target, other.update_target)
  for promise in Promise.all {
    theirs = copy (other.clocks.get(promise) else continue)
    ours = copy @clocks.get(promise)
    if ours is none or theirs.due < (ours?.due else 0) {
      @stop(promise, :superseded(now))
      @clocks[promise] = theirs
      other.clocks.swap_remove(promise)
    }

    other.stop(promise, :superseded(now))
    @clocks[promise].rung = max(theirs.rung, ours?.rung else 0)
  }
}

fn ModelTicket.report(self) -> TicketReport {
  var promises = @stopped, next_deadline: Deadline? = none, rung = 0
  for promise in Promise.all {
    clock = @clocks.get(promise) else continue
    promises.push(clock.report(promise, match @status {
      :running => :running(clock.due)
      :paused => :paused
      _ if promise == :fix => :fulfilled(@closed_at)
      else => :dropped(max(@closed_at, clock.started_at))
    }))

    rung = max(rung, clock.rung)
    if @status == :running and clock.due < (next_deadline?.due else Int.max_value()) {
      next_deadline = Deadline { promise, due: clock.due }
    }
  }

  var charged = Map<Text, Int>()
  for holder in @life {
    if holder is some(team) { charged.increment(team) }
  }

  team = rules.teams[@team]
  var people: List<Text> = [@assignee else team.owner]
  people.extend(team.escalates_to)
  TicketReport {
    id: @id,
    priority: @priority,
    status: @status,
    merged_into: @merged_into,
    team: @team,
    responsible: if @is_open() { Responsible { person: people[rung], rung } } else { none },
    next_deadline,
    age: @life.size,
    charged,
    paused: @life.count(holder => holder is none),
    promises,
    escalations: @escalations,
  }
}

data Model { now: Int = 0, tickets: Map<Text, ModelTicket> = Map() }

fn Model.survivor(self, id: Text) -> Text {
  if @tickets.get(id)?.merged_into is some(into) { @survivor(into) } else { id }
}

// Returns false if the event should be refused.
fn Model.apply(edit self, named: Text, action: Action) -> Bool {
  now = @now
  id = if action is :reply(_) { @survivor(named) } else { named }
  if action is :open(opening) {
    targets = rules.priorities[opening.priority]
    @tickets[id] = ModelTicket {
      id,
      priority: opening.priority,
      team: opening.team,
      update_target: targets.update_minutes,
      clocks: Map.of_pairs([
        (Promise.first_reply, start_clock(id, now, targets.first_reply_minutes)),
        (Promise.fix, start_clock(id, now, targets.fix_minutes)),
      ]),
    }
  }

  var ticket = @tickets[id]
  if ticket.merged_into is not none { return false }
  match action {
    :open(_) => {}
    :reply(message) if message.from == :agent => {
      ticket.stop(:first_reply, :fulfilled(now))
      ticket.stop(:update, :fulfilled(now))
      ticket.clocks[:update] = start_clock(id, now, ticket.update_target)
    }
    :reply(message) if message.from == :automation => {}
    :reply(_) | :resume => if ticket.status == :paused { ticket.status = :running }
    :pause => if ticket.status == :running { ticket.status = :paused }
    :resolve => if ticket.is_open() {
      ticket.status = :resolved
      ticket.closed_at = now
    }
    :reopen => if ticket.status == :resolved { ticket.revive(:running, now) }
    :assign(to) => ticket.assignee = to.person
    :transfer(to) => if to.team != ticket.team {
      ticket.team = to.team
      ticket.assignee = none
    }
    :merge(to) => {
      into = @survivor(to.into)
      if into == id or not @tickets.has(into) { return false }
      @tickets[into].absorb(edit ticket, now)
    }
  }

  @tickets[id] = ticket
  true
}

type Id = a | b | c | d
type Side = red | blue
type Wait = Int where 0 <= it <= 3

type Move =
  | replies(Author)
  | moves(Side)
  | merges(Id)
  | assigns
  | pauses
  | resumes
  | resolves
  | reopens

data Step { wait: Wait, ticket: Id, is_high: Bool, move: Move }

fn action_of(move: Move) -> Action {
  match move {
    :replies(author) => reply(author)
    :moves(side) => transfer(side.name)
    :merges(id) => merge(id.name)
    :assigns => :assign(Assignment { person: "Ann" })
    :pauses => :pause
    :resumes => :resume
    :resolves => :resolve
    :reopens => :reopen
  }
}

fn apply_to_both(edit desk: Desk, edit model: Model, id: Text, action: Action) {
  var is_accepted = true
  desk.apply(event(model.now, id, action)) catch _ { is_accepted = false }
  expect is_accepted == model.apply(id, action)
}

fn expect_same_report(desk: Desk, model: Model) {
  found = reports.report(desk, moment(model.now))
  expected = model.tickets.map((_, ticket) => ticket.report())
  expect found.tickets
    == expected.sorted_by(ticket => ticket.next_deadline?.due else Int.max_value())
  for team, _ in rules.teams {
    expect found.teams[team] == TeamReport {
      charged: expected.sum(ticket => ticket.charged.get(team) else 0),
      broken_promises: expected.sum(ticket => ticket.promises.count(p => p.breach?.team == team)),
    }
  }
}

fn check_steps(steps: [Step]) {
  var desk = Desk.new(rules), model = Model {}
  for step in steps {
    id = step.ticket.name
    if model.tickets.has(id) {
      apply_to_both(edit desk, edit model, id, action_of(step.move))
    } else {
      apply_to_both(
        edit desk,
        edit model,
        id,
        open(if step.is_high { "high" } else { "low" }, "red"),
      )
    }

    for _ in 0..step.wait {
      model.now += 1
      for _, edit ticket in model.tickets { ticket.tick(model.now) }
    }

    expect_same_report(desk, model)
  }
}

test "reports match the model" (steps: List<Step>) { check_steps(steps) }

// Generated lists are mostly short, so this makes sure that tickets also get long lives.
test "reports match the model over long histories" (steps: [Step; 40]) { check_steps(steps) }
