// Why what's blamed for a dead end is enough to lead to it.
//
// A plan gives a person to each group. It *survives* a blame if it keeps the blamed links, and
// agrees with the holders at their ends. Across a team link, anyone who's on all the holder's
// blamed teams counts as agreeing, which is what lets the search pass over a team. A
// blame *refutes* the choices so far if no plan survives it.

part of search

// What a search is asked: whether the puzzle can be filled after `person` takes `step`.
spec data Goal { roster: Roster, puzzle: Puzzle, step: Size, person: Size }

spec fn Search.goal(self) -> Goal {
  Goal { roster: @roster, puzzle: @puzzle, step: @step, person: @person }
}

spec fn Goal.may_take(self, group: Size, person: Int) -> Bool {
  group < @puzzle.groups.size
    and @puzzle.groups[group].options.has(person)
    and (person == @person or not is_in(@puzzle.group_of, @step, group))
}

spec fn Goal.clash(self, by_team: Bool, one: Int, other: Int) -> Bool {
  if by_team { @roster.are_colleagues(one, other) } else { one == other }
}

// Whether two people clash, counting only these teams.
spec fn Goal.clash_over(self, teams: BitSet, by_team: Bool, one: Int, other: Int) -> Bool {
  if by_team { @roster.share_one_of(one, other, teams) } else { one == other }
}

// Whether `other` rules out everyone that `holder` does, counting only these teams.
spec fn Goal.stands_in(self, teams: BitSet, by_team: Bool, other: Int, holder: Int) -> Bool {
  if by_team { @roster.is_on_teams_of(other, holder, teams) } else { other == holder }
}

spec fn is_within(some_numbers: BitSet, all_numbers: BitSet) -> Bool {
  every number: Int {
    if some_numbers.has(number) { all_numbers.has(number) }
  }
}

spec fn Blame.is_union_of(self, one: Blame, other: Blame) -> Bool {
  (every number: Int {
    @links.has(number) == (one.links.has(number) or other.links.has(number))
  })
    and every number: Int {
      @teams.has(number) == (one.teams.has(number) or other.teams.has(number))
    }
}

spec fn holder_of(seats: [Seat], group: Size) -> Size? {
  if group < seats.size { seats[group].holder } else { none }
}

spec fn Goal.suits(
  self,
  plan: Plan,
  group: Size,
  teams: BitSet,
  by_team: Bool,
  seats: [Seat],
) -> Bool {
  @may_take(group, plan.at(group))
    and if holder_of(seats, group) is some(holder) {
      @stands_in(teams, by_team, plan.at(group), holder)
    }
}

spec fn Goal.survives(self, plan: Plan, blame: Blame, seats: [Seat]) -> Bool {
  every number, link in @puzzle.links {
    if blame.links.has(number) {
      not @clash(link.by_team, plan.at(link.first), plan.at(link.second))
        and @suits(plan, link.first, blame.teams, link.by_team, seats)
        and @suits(plan, link.second, blame.teams, link.by_team, seats)
    }
  }
}

spec fn Goal.refutes(self, blame: Blame, seats: [Seat]) -> Bool {
  every plan: Plan { not @survives(plan, blame, seats) }
}

// Whether a blame would refute the choices so far, if `person` had `group` too.
spec fn Goal.dooms(self, blame: Blame, seats: [Seat], group: Size, person: Size) -> Bool {
  every plan: Plan {
    if @survives(plan, blame, seats) {
      any number, link in @puzzle.links {
        blame.links.has(number)
          and link.touches(group)
          and not @stands_in(blame.teams, link.by_team, plan.at(group), person)
      }
    }
  }
}

// Whether a blame refutes the choices so far, or has no links because `group` never had anyone.
spec fn Goal.is_dead_end(self, blame: Blame, seats: [Seat], group: Size) -> Bool {
  @refutes(blame, seats)
    or (blame.links.is_empty() and every person: Int { not @may_take(group, person) })
}

spec fn Goal.link_between(self, group: Size, neighbor: Size) -> Size? {
  if group < @puzzle.groups.size { @puzzle.groups[group].links.get(neighbor) } else { none }
}

spec fn Goal.touches(self, links: BitSet, group: Size) -> Bool {
  any number, link in @puzzle.links { links.has(number) and link.touches(group) }
}

// Whether a choice's blame accounts for everyone who has failed in it.
spec fn Goal.is_blamed_rightly(self, choice: Choice, seats: [Seat]) -> Bool {
  (@touches(choice.blamed.links, choice.group)
      or (choice.failed.is_empty() and choice.blamed.links.is_empty()))
    and every plan: Plan {
      if @survives(plan, choice.blamed, seats) { not choice.failed.has(plan.at(choice.group)) }
    }
}

// Whether the holder at a link's other end rules a person out of a group.
spec fn Goal.rules_out(self, link: Link, seats: [Seat], group: Size, person: Int) -> Bool {
  link.touches(group)
    and holder_of(seats, link.other_end(group)) is some(holder)
    and @clash(link.by_team, holder, person)
}

// Whether an open group has lost only the people whom a neighbor's holder rules out.
spec fn Goal.explains(self, seats: [Seat]) -> Bool {
  every group in 0..seats.size, person: Int {
    if seats[group].holder is none and @has_lost(seats, Size(group), person) {
      any link in @puzzle.links { @rules_out(link, seats, Size(group), person) }
    }
  }
}

spec fn Goal.has_lost(self, seats: [Seat], group: Size, person: Int) -> Bool {
  group < seats.size and @may_take(group, person) and not seats[group].free.has(person)
}

// Whether the holder at a blamed link's other end rules a person out of a group, counting only the
// blamed teams.
spec fn Goal.keeps_out(self, blame: Blame, seats: [Seat], group: Size, person: Int) -> Bool {
  any number, link in @puzzle.links {
    blame.links.has(number)
      and link.touches(group)
      and holder_of(seats, link.other_end(group)) is some(holder)
      and @clash_over(blame.teams, link.by_team, holder, person)
  }
}

// Whether a blame accounts for everyone that a group has lost, apart from `except`.
spec fn Goal.narrows(self, blame: Blame, seats: [Seat], group: Size, except: BitSet) -> Bool {
  every person: Int {
    if @has_lost(seats, group, person) and not except.has(person) {
      @keeps_out(blame, seats, group, person)
    }
  }
}

// A blame that grows keeps out all that it did, and those whom a new link's holder clashes with.
proof fn more_kept_out(
  goal: Goal,
  before: Blame,
  blame: Blame,
  seats: [Seat],
  group: Size,
  number: Size,
  holder: Size,
) {
  require is_within(before.links, blame.links), is_within(before.teams, blame.teams)
  require number < goal.puzzle.links.size

  spec link = goal.puzzle.links[number]

  require link.touches(group), holder_of(seats, link.other_end(group)) == holder

  claim every person: Int {
    if goal.keeps_out(before, seats, group, person)
        or (blame.links.has(number)
          and goal.clash_over(blame.teams, link.by_team, holder, person)) {
      goal.keeps_out(blame, seats, group, person)
    }
  }
}

proof fn nobody_kept_out_survives(
  goal: Goal,
  plan: Plan,
  blame: Blame,
  seats: [Seat],
  group: Size,
) {
  require goal.survives(plan, blame, seats)
  claim not goal.keeps_out(blame, seats, group, plan.at(group))
  claim if goal.touches(blame.links, group) { goal.may_take(group, plan.at(group)) }
}

// Whether `listed` has just those of the links that touch a group.
spec fn Goal.lists_touching(self, listed: [Size], links: BitSet, group: Size) -> Bool {
  (every number in listed {
    number < @puzzle.links.size and @puzzle.links[number].touches(group) and links.has(number)
  })
    and every number, link in @puzzle.links {
      if links.has(number) and link.touches(group) { listed.has(Size(number)) }
    }
}

// A blame that dooms a person dooms anyone who stands in for them across all of its links.
proof fn learned_choice(
  goal: Goal,
  seats: [Seat],
  before: Choice,
  after: Choice,
  person: Size,
  blamed: Blame,
  touching: [Size],
) {
  spec group = before.group

  require goal.is_blamed_rightly(before, seats), goal.dooms(blamed, seats, group, person)
  require goal.lists_touching(touching, blamed.links, group),
    touching.size > 0,
    after.group == group
  require after.blamed.is_union_of(before.blamed, blamed)
  require every number in touching, other: Size {
    if after.failed.has(other) and not before.failed.has(other) {
      goal.stands_in(blamed.teams, goal.puzzle.links[number].by_team, other, person)
    }
  }

  claim goal.is_blamed_rightly(after, seats)

  prove every plan: Plan {
    if goal.survives(plan, after.blamed, seats) { not after.failed.has(plan.at(group)) }
  } by {
    prove any number in touching {
      not goal.stands_in(blamed.teams, goal.puzzle.links[number].by_team, plan.at(group), person)
    }
  }
}

// A choice that has nobody left to try is a dead end.
proof fn spent_choice(goal: Goal, seats: [Seat], spent: Choice, narrowing: Blame, blamed: Blame) {
  require spent.group < seats.size, goal.is_blamed_rightly(spent, seats)
  require every person: Size {
    if seats[spent.group].free.has(person) { spent.failed.has(person) }
  }

  require goal.narrows(narrowing, seats, spent.group, spent.failed)
  require narrowing.links.is_empty() or goal.touches(narrowing.links, spent.group)
  require blamed.is_union_of(narrowing, spent.blamed)

  claim goal.is_dead_end(blamed, seats, spent.group)

  if goal.touches(blamed.links, spent.group) {
    prove every plan: Plan { not goal.survives(plan, blamed, seats) } by {
      // The plan's person can't be one who failed, so they're one whom the group had lost.
      prove not spent.failed.has(plan.at(spent.group))
      nobody_kept_out_survives(goal, plan, blamed, seats, spent.group)
    }
  }
}

// A blame that refutes some choices dooms the holder of the last, once it's undone.
proof fn undone_choice(
  goal: Goal,
  blame: Blame,
  filled: [Seat],
  seats: [Seat],
  group: Size,
  person: Size,
) {
  require holder_of(filled, group) == person
  require every other: Size {
    other == group or holder_of(filled, other) == holder_of(seats, other)
  }

  claim if goal.refutes(blame, filled) { goal.dooms(blame, seats, group, person) }
}

// A dead end that no choice had a part in strands the case.
proof fn last_dead_end(goal: Goal, blamed: Blame, seats: [Seat], group: Size, cause: Cause) {
  spec puzzle = goal.puzzle
  spec roster = goal.roster

  require puzzle.follows_from(roster), goal.is_dead_end(blamed, seats, group)
  require every link in puzzle.links {
    holder_of(seats, link.first) is none and holder_of(seats, link.second) is none
  }

  require puzzle.shows_links(cause, blamed.links),
    not blamed.links.is_empty() or puzzle.shows_group(cause, group)
  require cause.is_within(roster)

  claim cause.strands(roster, goal.step, goal.person)

  prove every plan: Plan {
    not (plan.at(goal.step) == goal.person and cause.is_filled_by(plan, roster))
  } by {
    spec by_group = puzzle.by_group(plan)
    prove every at in 0..puzzle.groups.size {
      if puzzle.shows_group(cause, Size(at)) { goal.may_take(Size(at), by_group.at(at)) }
    } by {
      filled_group(puzzle, roster, cause, plan, Size(at))
    }

    prove every number, link in puzzle.links {
      if blamed.links.has(number) {
        not goal.clash(link.by_team, by_group.at(link.first), by_group.at(link.second))
      }
    } by {
      kept_link(puzzle, roster, cause, plan, link)
    }
  }
}
