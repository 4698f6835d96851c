// What the rules mean, and whom they bar from a step. None of this looks ahead.

part of whomay

// A rule that a candidate would break, the earlier step responsible, and who did that step.
pub data Conflict { rule: Rule, earlier_step: Text, done_by: Text }

// Returns every way in which `person` would break a rule by taking `step`, in the rules' order.
fn Workflow.conflicts(self, step: Str, person: Str, facts: Facts) -> List<Conflict> {
  claim @are_all_conflicts(result, step, person, facts)

  var found = List<Conflict>()
  for rule in @rules { found.append(@conflicts_with(rule, step, person, facts)) }

  found
}

fn Workflow.conflicts_with(
  self,
  rule: Rule,
  step: Str,
  person: Str,
  facts: Facts,
) -> List<Conflict> {
  claim every conflict in result {
    conflict.rule == rule
      and facts.done.get(conflict.earlier_step) == conflict.done_by
      and @clashes(rule, step, person, conflict.earlier_step, facts)
  }

  claim every earlier in rule.steps {
    if @clashes(rule, step, person, earlier, facts) { cites(result, rule, earlier) }
  }

  if not rule.steps.has(step) or rule.lets_off(step, person, facts.waivers) { return [] }
  rule.steps.filter_map(earlier_step => {
    done_by = try facts.done.get(earlier_step)
    if @permits(rule.kind, person, done_by, none, facts.records.get(earlier_step)) { return none }
    if rule.lets_off(earlier_step, done_by, facts.waivers) { return none }
    Conflict { rule, earlier_step, done_by }
  })
}

// Whether two people may take two steps that a rule of this kind relates, given those steps'
// records.
fn Workflow.permits(
  self,
  kind: Kind,
  first: Str,
  second: Str,
  first_record: read Set<Text>?,
  second_record: read Set<Text>?,
) -> Bool {
  proved require if first_record is some(record) { @lists_all_of(record) }
  claim result == @may_pair(kind, first, second, first_record, second_record)

  match kind {
    :same_person => first == second
    :different_person => first != second
    :different_team => first != second and not match (first_record, second_record) {
      (none, none) => @share_a_team(first, second)
      (none, some(record)) => @is_on_one_of(first, record)
      (some(record), none) => @is_on_one_of(second, record)
      (some(one), some(other)) => one.has_any(other)
    }
  }
}

fn Workflow.share_a_team(self, first: Str, second: Str) -> Bool {
  claim result == @are_teammates(first, second)

  first_teams = @teams_of.get(first) else return false
  second_teams = @teams_of.get(second) else return false
  first_teams.has_any(second_teams)
}

// Whether a person is on one of a record's teams today.
fn Workflow.is_on_one_of(self, person: Str, record: Set<Text>) -> Bool {
  claim result == any team in @teams { record.has(team.name) and team.members.has(person) }

  teams = @teams_of.get(person) else return false
  teams.any(at => record.has(@teams[at].name))
}

// The claims are written in terms of these definitions, which read only what the user supplied.

pub spec fn Workflow.are_teammates(self, first: Str, second: Str) -> Bool {
  any team in @teams { team.members.has(first) and team.members.has(second) }
}

pub spec fn Workflow.may_pair(
  self,
  kind: Kind,
  first: Str,
  second: Str,
  first_record: read Set<Text>?,
  second_record: read Set<Text>?,
) -> Bool {
  match kind {
    :same_person => first == second
    :different_person => first != second
    :different_team => first != second and not any team in @teams {
      team.counts(first, first_record) and team.counts(second, second_record)
    }
  }
}

// Whether `person` would break `rule` by taking `step`, because of who did `earlier`.
pub spec fn Workflow.clashes(
  self,
  rule: Rule,
  step: Str,
  person: Str,
  earlier: Str,
  facts: Facts,
) -> Bool {
  rule.steps.has(step)
    and rule.steps.has(earlier)
    and facts.done.get(earlier) is some(done_by)
    and not @may_pair(rule.kind, person, done_by, none, facts.records.get(earlier))
    and not rule.is_waived_for(step, person, facts.waivers)
    and not rule.is_waived_for(earlier, done_by, facts.waivers)
}

pub spec fn Workflow.is_barred(self, step: Str, person: Str, facts: Facts) -> Bool {
  any rule in @rules {
    any earlier in rule.steps { @clashes(rule, step, person, earlier, facts) }
  }
}

// Whether each of the conflicts is real, and no real one is missing.
pub spec fn Workflow.are_all_conflicts(
  self,
  conflicts: [Conflict],
  step: Str,
  person: Str,
  facts: Facts,
) -> Bool {
  (every conflict in conflicts { @is_real_conflict(conflict, step, person, facts) })
    and every rule in @rules {
      every earlier in rule.steps {
        if @clashes(rule, step, person, earlier, facts) { cites(conflicts, rule, earlier) }
      }
    }
}

pub spec fn Workflow.is_real_conflict(
  self,
  conflict: Conflict,
  step: Str,
  person: Str,
  facts: Facts,
) -> Bool {
  @rules.has(conflict.rule)
    and facts.done.get(conflict.earlier_step) == conflict.done_by
    and @clashes(conflict.rule, step, person, conflict.earlier_step, facts)
}

pub spec fn cites(conflicts: [Conflict], rule: Rule, earlier: Str) -> Bool {
  any conflict in conflicts { conflict.rule == rule and conflict.earlier_step == earlier }
}
