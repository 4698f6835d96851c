// A slow, plain reading of the spec, which tries every assignment. It calls none of the package's
// code.
import whomay { Assignment, Conflict, Problem, Records, Rule, Step, Team, Waiver }

pub data Case {
  steps: List<Step>,
  teams: List<Team>,
  rules: List<Rule>,
  done: Assignment,
  records: Records = Map(),
  waivers: List<Waiver> = [],
  away: List<Text> = [],
}

// Whether the steps that have people so far obey the rules.
pub fn Case.obeys(self, assignment: Assignment) -> Bool { @breach(assignment) is none }

fn Case.breach(self, assignment: Assignment) -> (Rule, Text, Text)? {
  for rule in @rules {
    for first in rule.steps {
      for second in rule.steps {
        if first == second or not assignment.has(first) or not assignment.has(second) { continue }
        if @breaks(rule, first, assignment[first], second, assignment[second]) {
          return (rule, first, second)
        }
      }
    }
  }

  none
}

fn Case.breaks(self, rule: Rule, first: Str, one: Str, second: Str, other: Str) -> Bool {
  if @is_waived(rule, first, one) or @is_waived(rule, second, other) { return false }
  match rule.kind {
    :same_person => one != other
    :different_person => one == other
    :different_team =>
      one == other or @teams.any(team => @is_on(team, first, one) and @is_on(team, second, other))
  }
}

fn Case.is_waived(self, rule: Rule, step: Str, person: Str) -> Bool {
  @waivers.any(waiver => waiver.step == step and waiver.person == person and covers(waiver, rule))
}

pub fn covers(waiver: Waiver, rule: Rule) -> Bool {
  rule.is_waivable and rule.name == waiver.rule and rule.steps.has(waiver.step)
}

// A step that has a record is judged by that, and any other by today's teams.
fn Case.is_on(self, team: Team, step: Str, person: Str) -> Bool {
  if @records.has(step) { @records[step].has(team.name) } else { team.members.has(person) }
}

pub fn Case.after(self, step: Str, person: Str) -> Case {
  var next = copy self
  next.done[step] = person
  next
}

pub fn Case.open_steps(self) -> List<Step> {
  @steps.filter(step => not @done.has(step.name)).map(step => @struck(step))
}

// Strikes those who are away from a step's candidates.
pub fn Case.struck(self, step: Step) -> Step {
  Step { ..step, candidates: step.candidates.filter(person => not @away.has(person)) }
}

pub fn Case.can_finish(self) -> Bool {
  if not @obeys(@done) { return false }
  step = @steps.first_where(step => not @done.has(step.name)) else return true
  @struck(step).candidates.any(person => @after(step.name, person).can_finish())
}

// Whether the case could be finished with up to `spare` further waivers for the steps in `open`.
pub fn Case.can_finish_with(self, spare: Int, open: [Text], may_double_up: Bool = true) -> Bool {
  if not may_double_up and @doubles_up(@done, open) { return false }
  if @breach(@done) is some((rule, first, second)) {
    return spare > 0 and rule.is_waivable and [first, second].any(step => {
      waivers = @waivers + [Waiver { rule: rule.name, step, person: @done[step] }]
      open.has(step) and Case { ..self, waivers }.can_finish_with(spare - 1, open, may_double_up)
    })
  }

  step = @steps.first_where(step => not @done.has(step.name)) else return true
  @struck(step).candidates
    .any(person => @after(step.name, person).can_finish_with(spare, open, may_double_up))
}

// Whether someone has one of the steps in `open`, and another of the same different-team rule.
pub fn Case.doubles_up(self, assignment: Assignment, open: [Text]) -> Bool {
  @rules.any(
    rule => rule.kind == :different_team and rule.steps.any(step => {
      person = assignment.get(step) else return false
      open.has(step) and rule.steps.any(other => other != step and assignment.get(other) == person)
    })
  )
}

// Gives the same answer as `can_finish`, quickly enough for larger cases. It fills the step with
// the fewest people left, but it never backs up past a choice, passes over a team or counts a
// panel.
pub fn Case.can_finish_by_narrowing(self) -> Bool {
  var open = @open_steps()
  for step, person in @done { open = @narrowed(open, step, person) }
  @obeys(@done) and @can_fill(open)
}

fn Case.can_fill(self, open: [Step]) -> Bool {
  step = open.min_by(step => step.candidates.size) else return true
  others = open.filter(other => other.name != step.name)
  step.candidates.any(person => @can_fill(@narrowed(others, step.name, person)))
}

// Leaves the open steps with just the candidates who could take them if `person` took `step`.
fn Case.narrowed(self, take open: List<Step>, step: Str, person: Str) -> List<Step> {
  for rule in @rules {
    if not rule.steps.has(step) { continue }
    for edit other in open {
      if rule.steps.has(other.name) {
        other.candidates.retain(candidate => not @breaks(rule, step, person, other.name, candidate))
      }
    }
  }

  open
}

pub fn Case.is_finished_by(self, sample: Assignment) -> Bool {
  sample.size == @steps.size
    and @done.all((step, person) => sample[step] == person)
    and @open_steps().all(step => step.candidates.has(sample[step.name]))
    and @obeys(sample)
}

pub fn Case.conflicts(self, step: Str, person: Str) -> List<Conflict> {
  var conflicts = List<Conflict>()
  for rule in @rules {
    for earlier_step in rule.steps {
      done_by = @done.get(earlier_step) else continue
      if rule.steps.has(step) and @breaks(rule, step, person, earlier_step, done_by) {
        conflicts.push(Conflict { rule, earlier_step, done_by })
      }
    }
  }

  conflicts
}

// Returns the refusal for a history whose steps all exist. A faulty record comes first, then a
// faulty waiver. An unknown person comes last, in the history and then among those who are away.
pub fn Case.history_problem(self) -> Problem? {
  for step, record in @records {
    if not @steps.any(other => other.name == step) { return :unknown_step(step) }
    if not @done.has(step) { return :not_finished(step) }
    for name in record {
      if not @teams.any(team => team.name == name) { return :unknown_team(step, name) }
    }
  }

  for waiver in @waivers {
    if not @rules.any(rule => covers(waiver, rule)) { return :covers_no_rule(waiver) }
    if not @knows(waiver.person) { return :for_unknown_person(waiver) }
  }

  for rule in @rules {
    finished = rule.steps.filter(step => @done.has(step))
    for step in finished {
      if rule.kind == :different_team and not @teams.any(team => @is_on(team, step, @done[step])) {
        return :no_team(rule.name, @done[step])
      }
    }

    for at, second in finished {
      for first in finished[..at] {
        if @breaks(rule, first, @done[first], second, @done[second]) {
          return :already_broken(rule.name, first, second)
        }
      }
    }
  }

  if @unknown_person() is some(problem) { return problem }
  :unknown_away(try @away.first_where(person => not @knows(person)))
}

pub fn Case.unknown_person(self) -> Problem? {
  for step in @steps {
    person = @done.get(step.name) else continue
    if not @knows(person) and @rules.any(rule => rule.steps.has(step.name)) {
      return :unknown_person(step.name, person)
    }
  }

  none
}

fn Case.knows(self, person: Str) -> Bool {
  @has_team(person) or @steps.any(step => step.candidates.has(person))
}

pub fn Case.has_team(self, person: Str) -> Bool { @teams.any(team => team.members.has(person)) }
