// Why steps that are merged into a group need the same person.

part of puzzle

spec fn are_merged(merged: UnionFind, a: Int, b: Int) -> Bool {
  merged.smallest_in_set(a) == merged.smallest_in_set(b)
}

spec fn has_merged(merged: UnionFind, rule: NumberedRule) -> Bool {
  rule.kind != :same_person or every step in rule.steps { are_merged(merged, rule.steps[0], step) }
}

// Whether a plan keeps the same-person rules whose first step is merged with `step`.
spec fn keeps_around(
  merged: UnionFind,
  roster: Roster,
  rules: [Size],
  plan: Plan,
  step: Int,
) -> Bool {
  every number in rules {
    if number < roster.rules.size
        and roster.rules[number].kind == :same_person
        and roster.rules[number].steps.size > 0
        and are_merged(merged, roster.rules[number].steps[0], step) {
      plan.gives_to_one(roster.rules[number].steps)
    }
  }
}

// Whether two steps are only merged if the rules around them give them to one person.
spec fn is_forced(merged: UnionFind, roster: Roster, rules: [Size]) -> Bool {
  every a in 0..roster.step_count, b in 0..roster.step_count, plan: Plan {
    if are_merged(merged, a, b) and keeps_around(merged, roster, rules, plan, a) {
      plan.at(a) == plan.at(b)
    }
  }
}

proof fn merging_is_forced(
  before: UnionFind,
  after: UnionFind,
  roster: Roster,
  rules: [Size],
  number: Size,
  step: Size,
) {
  require number < roster.rules.size, rules.has(number), roster.rules[number].kind == :same_person
  require roster.rules[number].steps.has(step), is_forced(before, roster, rules)

  spec first = roster.rules[number].steps[0]

  require every a: Size, b: Size {
    are_merged(after, a, b)
      == (are_merged(before, a, b)
        or (are_merged(before, a, first) and are_merged(before, b, step))
        or (are_merged(before, a, step) and are_merged(before, b, first)))
  }

  claim is_forced(after, roster, rules)

  prove every a in 0..roster.step_count, b in 0..roster.step_count, plan: Plan {
    if are_merged(after, a, b) and keeps_around(after, roster, rules, plan, a) {
      plan.at(a) == plan.at(b)
    }
  } by {
    // If the steps weren't merged before, this rule is what joins their people.
    prove are_merged(before, a, b) or plan.gives_to_one(roster.rules[number].steps)
  }
}

// Whether a same-person rule is among the inner rules of its group.
spec fn Puzzle.lists_as_inner(self, roster: Roster, number: Size) -> Bool {
  number < roster.rules.size
    and if roster.rules[number].kind == :same_person
        and roster.rules[number].steps.first() is some(step) {
          step < @group_of.size and @groups[@group_of[step]].inner_rules.has(number)
        }
}

// Whether the puzzle has the same groups as before, and asks for no less.
spec fn Puzzle.extends(self, before: Puzzle) -> Bool {
  @group_of == before.group_of
    and @groups.size == before.groups.size
    and (every first: Size, second: Size, by_team: Bool {
      if before.keeps_apart(first, second, by_team) { @keeps_apart(first, second, by_team) }
    })
    and every at, group in before.groups, number in group.inner_rules {
      @groups[at].inner_rules.has(number)
    }
}

spec fn Puzzle.adds_only(self, number: Size, before: Puzzle) -> Bool {
  every other: Size {
    if @mentions(other) { other == number or before.mentions(other) }
  }
}

proof fn groups_are_tied(puzzle: Puzzle, roster: Roster, rules: [Size], merged: UnionFind) {
  require puzzle.group_of.size == roster.step_count, is_forced(merged, roster, rules)
  require every number in rules {
    puzzle.lists_as_inner(roster, number) and has_merged(merged, roster.rules[number])
  }

  require every a in 0..roster.step_count, b in 0..roster.step_count {
    (puzzle.group_of[a] == puzzle.group_of[b]) == are_merged(merged, a, b)
  }

  claim puzzle.is_tied(roster)

  prove every a in 0..roster.step_count, plan: Plan {
    if puzzle.keeps_together(roster, plan, puzzle.group_of[a]) {
      keeps_around(merged, roster, rules, plan, a)
    }
  }
}

// Gives each group the person that a plan gives to its first step.
pub spec fn Puzzle.by_group(self, plan: Plan) -> Plan {
  opaque

  claim every group in 0..@groups.size { result.at(group) == plan.at(@first_step(group)) }

  Plan { people: range_list(0, @groups.size).map(group => plan.at(@first_step(group))) }
}

pub spec fn Puzzle.first_step(self, group: Int) -> Int {
  @group_of.find_where(other => other == group) else -1
}

// A plan that fills a cause gives each of its groups to one person, who's among the group's
// options.
pub proof fn filled_group(puzzle: Puzzle, roster: Roster, cause: Cause, plan: Plan, group: Size) {
  require puzzle.follows_from(roster),
    puzzle.shows_group(cause, group),
    cause.is_filled_by(plan, roster)

  spec person = puzzle.by_group(plan).at(group)
  claim every step: Size {
    if is_in(puzzle.group_of, step, group) { plan.at(step) == person }
  }

  claim puzzle.groups[group].options.has(person)

  prove every number in puzzle.groups[group].inner_rules {
    cause.is_kept_by(plan, roster, roster.rules[number])
  }

  prove puzzle.keeps_together(roster, plan, group)

  prove may_take_all(roster, puzzle.group_of, group, person)
}

// It keeps each of the cause's links too.
pub proof fn kept_link(puzzle: Puzzle, roster: Roster, cause: Cause, plan: Plan, link: Link) {
  require puzzle.follows_from(roster), cause.is_filled_by(plan, roster)
  require link.has_reason_in(roster, puzzle.group_of), cause.rules.has(link.rule)
  require puzzle.shows_group(cause, link.first), puzzle.shows_group(cause, link.second)

  spec by_group = puzzle.by_group(plan)
  claim roster.may_pair(
    roster.rules[link.rule].kind,
    by_group.at(link.first),
    by_group.at(link.second),
  )

  filled_group(puzzle, roster, cause, plan, link.first)
  filled_group(puzzle, roster, cause, plan, link.second)
  prove cause.is_kept_by(plan, roster, roster.rules[link.rule])
}

// A team link comes from a different-team rule, and everyone under one of those has a team.
pub proof fn options_have_teams(puzzle: Puzzle, roster: Roster, link: Link) {
  require puzzle.has_reasons_in(roster), link.has_reason_in(roster, puzzle.group_of), link.by_team
  claim every group in 0..puzzle.groups.size, person: Size {
    if link.touches(Size(group)) and puzzle.groups[group].options.has(person) {
      is_on_a_team(roster.members, person)
    }
  }
}
