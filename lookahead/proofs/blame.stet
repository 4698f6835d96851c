// Why the links that are blamed for a dead end are enough to lead to it.
//
// A plan gives a person to each group. It *survives* some links if it keeps them, and agrees with
// the holders at their ends. Across a team link, anyone who has all the holder's colleagues counts
// as agreeing, which is what lets the search pass over a team. The links *refute* the choices so
// far if no plan survives them.

part of search

// What a search is asked: whether the puzzle can be filled after `person` takes `step`.
spec data Question { roster: Roster, puzzle: Puzzle, step: Size, person: Size }

spec fn Search.question(self) -> Question {
  Question { roster: @roster, puzzle: @puzzle, step: @step, person: @person }
}

spec fn Question.may_take(self, group: Size, person: Int) -> Bool {
  group < @puzzle.groups.size
    and @puzzle.groups[group].options.has(person)
    and (person == @person or not is_in(@puzzle.group_of, @step, group))
}

spec fn Question.clash(self, by_team: Bool, one: Int, other: Int) -> Bool {
  if by_team { @roster.are_colleagues(one, other) } else { one == other }
}

// Whether `other` rules out everyone that `holder` does.
spec fn Question.stands_in(self, by_team: Bool, other: Int, holder: Int) -> Bool {
  if by_team { @roster.has_colleagues_of(other, holder) } else { other == holder }
}

spec fn holder_of(seats: [Seat], group: Size) -> Size? {
  if group < seats.size { seats[group].holder } else { none }
}

spec fn Question.suits(self, plan: Plan, group: Size, by_team: Bool, seats: [Seat]) -> Bool {
  @may_take(group, plan.at(group))
    and if holder_of(seats, group) is some(holder) { @stands_in(by_team, plan.at(group), holder) }
}

spec fn Question.survives(self, plan: Plan, links: BitSet, seats: [Seat]) -> Bool {
  every number, link in @puzzle.links {
    if links.has(number) {
      not @clash(link.by_team, plan.at(link.first), plan.at(link.second))
        and @suits(plan, link.first, link.by_team, seats)
        and @suits(plan, link.second, link.by_team, seats)
    }
  }
}

spec fn Question.refutes(self, links: BitSet, seats: [Seat]) -> Bool {
  every plan: Plan { not @survives(plan, links, seats) }
}

// Whether the links would refute the choices so far, if `person` had `group` too.
spec fn Question.dooms(self, links: BitSet, seats: [Seat], group: Size, person: Size) -> Bool {
  every plan: Plan {
    if @survives(plan, links, seats) {
      any number, link in @puzzle.links {
        links.has(number)
          and link.touches(group)
          and not @stands_in(link.by_team, plan.at(group), person)
      }
    }
  }
}

// Whether the links refute the choices so far, or there are none because `group` never had anyone.
spec fn Question.is_dead_end(self, links: BitSet, seats: [Seat], group: Size) -> Bool {
  @refutes(links, seats)
    or (links.is_empty() and every person: Int { not @may_take(group, person) })
}

spec fn Question.link_between(self, group: Size, neighbor: Size) -> Size? {
  if group < @puzzle.groups.size { @puzzle.groups[group].links.get(neighbor) } else { none }
}

spec fn Question.touches(self, links: BitSet, group: Size) -> Bool {
  any number, link in @puzzle.links { links.has(number) and link.touches(group) }
}

// Whether a choice's links are to blame for everyone who has failed in it.
spec fn Question.is_blamed_rightly(self, choice: Choice, seats: [Seat]) -> Bool {
  (@touches(choice.blamed, choice.group) or (choice.failed.is_empty() and choice.blamed.is_empty()))
    and every plan: Plan {
      if @survives(plan, choice.blamed, seats) { not choice.failed.has(plan.at(choice.group)) }
    }
}

// Whether the holder at a link's other end rules a person out of a group.
spec fn Question.rules_out(self, link: Link, seats: [Seat], group: Size, person: Int) -> Bool {
  link.touches(group)
    and holder_of(seats, link.other_end(group)) is some(holder)
    and @clash(link.by_team, holder, person)
}

// Whether an open group has lost only the people whom a neighbor's holder rules out.
spec fn Question.explains(self, seats: [Seat]) -> Bool {
  every group in 0..seats.size, person: Int {
    if seats[group].holder is none and @has_lost(seats, Size(group), person) {
      any link in @puzzle.links { @rules_out(link, seats, Size(group), person) }
    }
  }
}

spec fn Question.has_lost(self, seats: [Seat], group: Size, person: Int) -> Bool {
  group < seats.size and @may_take(group, person) and not seats[group].free.has(person)
}

// Whether one of these links rules a person out of a group.
spec fn Question.keeps_out(self, links: BitSet, seats: [Seat], group: Size, person: Int) -> Bool {
  any number, link in @puzzle.links { links.has(number) and @rules_out(link, seats, group, person) }
}

// Whether these links account for everyone that a group has lost, apart from `except`.
spec fn Question.narrows(self, links: BitSet, seats: [Seat], group: Size, except: BitSet) -> Bool {
  every person: Int {
    if @has_lost(seats, group, person) and not except.has(person) {
      @keeps_out(links, seats, group, person)
    }
  }
}

proof fn nobody_kept_out_survives(
  question: Question,
  plan: Plan,
  links: BitSet,
  seats: [Seat],
  group: Size,
) {
  require question.survives(plan, links, seats)
  claim not question.keeps_out(links, seats, group, plan.at(group))
  claim if question.touches(links, group) { question.may_take(group, plan.at(group)) }
}

// Whether `listed` has just those of the links that touch a group.
spec fn Question.lists_touching(self, listed: [Size], links: BitSet, group: Size) -> Bool {
  (every number in listed {
    number < @puzzle.links.size and @puzzle.links[number].touches(group) and links.has(number)
  })
    and every number, link in @puzzle.links {
      if links.has(number) and link.touches(group) { listed.has(Size(number)) }
    }
}

// The links that doom a person doom anyone who stands in for them across all of those links.
proof fn learned_choice(
  question: Question,
  seats: [Seat],
  before: Choice,
  after: Choice,
  person: Size,
  blamed: BitSet,
  touching: [Size],
) {
  spec group = before.group

  require question.is_blamed_rightly(before, seats), question.dooms(blamed, seats, group, person)
  require question.lists_touching(touching, blamed, group), touching.size > 0, after.group == group
  require every number: Int {
    after.blamed.has(number) == (before.blamed.has(number) or blamed.has(number))
  }

  require every number in touching, other: Size {
    if after.failed.has(other) and not before.failed.has(other) {
      question.stands_in(question.puzzle.links[number].by_team, other, person)
    }
  }

  claim question.is_blamed_rightly(after, seats)

  prove after.blamed.has(touching[0]) and question.touches(after.blamed, group)
  prove every plan: Plan {
    if question.survives(plan, after.blamed, seats) { not after.failed.has(plan.at(group)) }
  } by {
    prove any number in touching {
      not question.stands_in(question.puzzle.links[number].by_team, plan.at(group), person)
    }
  }
}

// A choice that has nobody left to try is a dead end.
proof fn spent_choice(
  question: Question,
  seats: [Seat],
  spent: Choice,
  narrowing: BitSet,
  blamed: BitSet,
) {
  require spent.group < seats.size, question.is_blamed_rightly(spent, seats)
  require every person: Size {
    if seats[spent.group].free.has(person) { spent.failed.has(person) }
  }

  require question.narrows(narrowing, seats, spent.group, spent.failed)
  require narrowing.is_empty() or question.touches(narrowing, spent.group)
  require every number: Int {
    blamed.has(number) == (narrowing.has(number) or spent.blamed.has(number))
  }

  claim question.is_dead_end(blamed, seats, spent.group)

  if question.touches(blamed, spent.group) {
    prove every plan: Plan { not question.survives(plan, blamed, seats) } by {
      // The plan's person can't be one who failed, so they're one whom the group had lost.
      prove not spent.failed.has(plan.at(spent.group))
      nobody_kept_out_survives(question, plan, blamed, seats, spent.group)
    }
  }
}

// Links that refute some choices doom the holder of the last, once it's undone.
proof fn undone_choice(
  question: Question,
  links: BitSet,
  filled: [Seat],
  seats: [Seat],
  group: Size,
  person: Size,
) {
  require holder_of(filled, group) == person
  require every other: Size {
    other == group or holder_of(filled, other) == holder_of(seats, other)
  }

  claim if question.refutes(links, filled) { question.dooms(links, seats, group, person) }
}

// A dead end that no choice had a part in strands the case.
proof fn last_dead_end(
  question: Question,
  blamed: BitSet,
  seats: [Seat],
  group: Size,
  cause: Cause,
) {
  spec puzzle = question.puzzle
  spec roster = question.roster

  require puzzle.follows_from(roster), question.is_dead_end(blamed, seats, group)
  require every link in puzzle.links {
    holder_of(seats, link.first) is none and holder_of(seats, link.second) is none
  }

  require puzzle.shows_links(cause, blamed),
    not blamed.is_empty() or puzzle.shows_group(cause, group)
  require cause.is_within(roster)

  claim cause.strands(roster, question.step, question.person)

  prove every plan: Plan {
    not (plan.at(question.step) == question.person and cause.is_filled_by(plan, roster))
  } by {
    spec by_group = puzzle.by_group(plan)
    prove every at in 0..puzzle.groups.size {
      if puzzle.shows_group(cause, Size(at)) { question.may_take(Size(at), by_group.at(at)) }
    } by {
      filled_group(puzzle, roster, cause, plan, Size(at))
    }

    prove every number, link in puzzle.links {
      if blamed.has(number) {
        not question.clash(link.by_team, by_group.at(link.first), by_group.at(link.second))
      }
    } by {
      kept_link(puzzle, roster, cause, plan, link)
    }
  }
}
