// What the rules mean, and whom they bar from a step. None of this looks ahead.

part of whomay

// A rule that a candidate would break, the earlier step responsible, and who did that step.
pub data Conflict { rule: Rule, earlier_step: Text, done_by: Text }

// Returns every way in which `person` would break a rule by taking `step`, in the rules' order.
fn Workflow.conflicts(self, step: Str, person: Str, done: Assignment) -> List<Conflict> {
  claim @are_all(result, step, person, done)

  var found = List<Conflict>()
  for rule in @rules { found.append(@conflicts_under(rule, step, person, done)) }

  found
}

fn Workflow.conflicts_under(
  self,
  rule: Rule,
  step: Str,
  person: Str,
  done: Assignment,
) -> List<Conflict> {
  claim every conflict in result {
    conflict.rule == rule
      and done.get(conflict.earlier_step) == conflict.done_by
      and @clashes(rule, step, person, conflict.earlier_step, done)
  }

  claim every earlier in rule.steps {
    if @clashes(rule, step, person, earlier, done) { cites(result, rule, earlier) }
  }

  if not rule.steps.has(step) { return [] }
  rule.steps.filter_map(earlier_step => {
    done_by = try done.get(earlier_step)
    if @permits(rule.kind, person, done_by) { return none }
    Conflict { rule, earlier_step, done_by }
  })
}

// Whether two people may take two steps that a rule of this kind relates.
fn Workflow.permits(self, kind: Kind, first: Str, second: Str) -> Bool {
  claim result == @may_pair(kind, first, second)

  match kind {
    :same_person => first == second
    :different_person => first != second
    :different_team => first != second and not @share_a_team(first, second)
  }
}

fn Workflow.share_a_team(self, first: Str, second: Str) -> Bool {
  claim result == @are_teammates(first, second)

  first_teams = @teams_of.get(first) else return false
  second_teams = @teams_of.get(second) else return false
  first_teams.has_any(second_teams)
}

// The claims are written in terms of these definitions, which read only what the user supplied.

pub spec fn Workflow.are_teammates(self, first: Str, second: Str) -> Bool {
  any team in @teams { team.members.has(first) and team.members.has(second) }
}

pub spec fn Workflow.may_pair(self, kind: Kind, first: Str, second: Str) -> Bool {
  match kind {
    :same_person => first == second
    :different_person => first != second
    :different_team => first != second and not @are_teammates(first, second)
  }
}

// Whether `person` would break `rule` by taking `step`, because of who did `earlier`.
pub spec fn Workflow.clashes(
  self,
  rule: Rule,
  step: Str,
  person: Str,
  earlier: Str,
  done: Assignment,
) -> Bool {
  rule.steps.has(step)
    and rule.steps.has(earlier)
    and done.get(earlier) is some(done_by)
    and not @may_pair(rule.kind, person, done_by)
}

pub spec fn Workflow.is_barred(self, step: Str, person: Str, done: Assignment) -> Bool {
  any rule in @rules {
    any earlier in rule.steps { @clashes(rule, step, person, earlier, done) }
  }
}

// Whether each of the conflicts is real, and no real one is missing.
pub spec fn Workflow.are_all(
  self,
  conflicts: [Conflict],
  step: Str,
  person: Str,
  done: Assignment,
) -> Bool {
  (every conflict in conflicts { @is_real(conflict, step, person, done) })
    and every rule in @rules {
      every earlier in rule.steps {
        if @clashes(rule, step, person, earlier, done) { cites(conflicts, rule, earlier) }
      }
    }
}

pub spec fn Workflow.is_real(
  self,
  conflict: Conflict,
  step: Str,
  person: Str,
  done: Assignment,
) -> Bool {
  @rules.has(conflict.rule)
    and done.get(conflict.earlier_step) == conflict.done_by
    and @clashes(conflict.rule, step, person, conflict.earlier_step, done)
}

pub spec fn cites(conflicts: [Conflict], rule: Rule, earlier: Str) -> Bool {
  any conflict in conflicts { conflict.rule == rule and conflict.earlier_step == earlier }
}
