// What's true of the search's list of choices.

part of search

// Whether every choice has a holder.
spec fn Search.is_between_choices(self) -> Bool { @goal().reaches(@seats, @choices) }

// Whether the latest choice has no holder, and the others do.
spec fn Search.is_choosing(self) -> Bool {
  @choices.last() is some(choice)
    and choice.saved.is_empty()
    and @goal().is_open(choice, @seats)
    and @goal().reaches(@seats, @choices[..@choices.size - 1])
}

// Whether the seats are in order, and would stay so as the choices were undone one by one.
spec fn Goal.reaches(self, seats: [Seat], choices: [Choice]) -> Bool {
  opaque

  claim if result {
    @allows(seats) and @explains(seats) and @lists_holders(seats, choices)
  }

  @allows(seats)
    and @explains(seats)
    and @lists_holders(seats, choices)
    and if choices.last() is some(choice) {
      @can_undo(choice, seats, undone(seats, choice))
        and @reaches(undone(seats, choice), choices[..choices.size - 1])
    }
}

// Whether each group's holder, or else each of its free people, may take it beside the other
// holders.
spec fn Goal.allows(self, seats: [Seat]) -> Bool {
  every group: Size, person: Size {
    if could_have(seats, group, person) {
      @may_take(group, person)
        and every link in @puzzle.links { not @rules_out(link, seats, group, person) }
    }
  }
}

spec fn could_have(seats: [Seat], group: Size, person: Size) -> Bool {
  group < seats.size
    and if seats[group].holder is some(holder) {
      holder == person
    } else {
      seats[group].free.has(person)
    }
}

// Whether a seat has lost just those whom `holder` rules out across a link.
spec fn Goal.is_narrowed(self, seat: Seat, before: Seat, link: Link, holder: Size) -> Bool {
  every person: Size {
    seat.free.has(person) == (before.free.has(person) and not @clash(link.by_team, holder, person))
  }
}

// Giving a group to someone who's free for it, and narrowing its neighbors, keeps the seats in
// order.
proof fn filled_seat(goal: Goal, before: [Seat], seats: [Seat], group: Size, person: Size) {
  spec puzzle = goal.puzzle

  require before.size == puzzle.groups.size, seats.size == before.size, group < seats.size
  require goal.allows(before), goal.explains(before)
  require before[group].holder is none,
    before[group].free.has(person),
    seats[group].holder == person
  require every other in 0..seats.size {
    if other != group {
      seats[other].holder == before[other].holder
        and if puzzle.groups[group].links.get(other) is some(number)
            and seats[other].holder is none {
              goal.is_narrowed(seats[other], before[other], puzzle.links[number], person)
            } else {
              identical(seats[other], before[other])
            }
    }
  }

  claim goal.allows(seats), goal.explains(seats)

  prove every other in 0..seats.size, lost: Int {
    if seats[other].holder is none and goal.has_lost(seats, Size(other), lost) {
      any link in puzzle.links { goal.rules_out(link, seats, Size(other), lost) }
    }
  } by {
    if before[other].free.has(lost) {
      prove puzzle.groups[group].links.get(other) is some(number)
        and goal.rules_out(puzzle.links[number], seats, Size(other), lost)
    } else {
      prove any link in puzzle.links { goal.rules_out(link, before, Size(other), lost) }
    }
  }

  prove every other: Size, kept: Size {
    if could_have(seats, other, kept) { could_have(before, other, kept) }
  }

  prove every link in puzzle.links, other: Size, kept: Size {
    if could_have(seats, other, kept) { not goal.rules_out(link, seats, other, kept) }
  } by {
    prove could_have(before, other, kept) and could_have(before, group, person)
    prove not goal.rules_out(link, before, other, kept)
    prove not goal.rules_out(link, before, group, person)
  }
}

// Once every group has a holder, they finish the case.
proof fn full_seats(goal: Goal, seats: [Seat], people: [Size]) {
  spec puzzle = goal.puzzle
  spec roster = goal.roster

  require puzzle.follows_from(roster), goal.allows(seats), people.size == puzzle.group_of.size
  require every step, group in puzzle.group_of { holder_of(seats, group) == people[step] }

  claim if puzzle.enforces_all(roster) { roster.is_filled_by(people) }
  claim if goal.step < people.size { people[goal.step] == goal.person }

  prove every step, group in puzzle.group_of {
    could_have(seats, group, people[step]) and goal.may_take(group, people[step])
  }

  prove every step, person in people { roster.options[step].has(person) }
  prove every a, first in puzzle.group_of, b, second in puzzle.group_of, by_team: Bool {
    if puzzle.keeps_apart(first, second, by_team) { not goal.clash(by_team, people[a], people[b]) }
  } by {
    prove first != second
    spec link = puzzle.links[puzzle.groups[first].links[second]]
    prove not goal.rules_out(link, seats, second, people[b])
  }
}

// Whether each group that has both a holder and a neighbor got its holder from one of the choices.
spec fn Goal.lists_holders(self, seats: [Seat], choices: [Choice]) -> Bool {
  every link in @puzzle.links {
    is_listed(link.first, seats, choices) and is_listed(link.second, seats, choices)
  }
}

spec fn is_listed(group: Size, seats: [Seat], choices: [Choice]) -> Bool {
  holder_of(seats, group) is none or any choice in choices { choice.group == group }
}

spec fn Goal.can_undo(self, choice: Choice, seats: [Seat], before: [Seat]) -> Bool {
  (every (at, seat) in choice.saved {
    at < seats.size and at != choice.group and identical(before.get(at), some(seat))
  })
    and @is_open(choice, before)
    and holder_of(seats, choice.group) is some(person)
    and before[choice.group].free.has(person)
    and every other: Size {
      other == choice.group or holder_of(seats, other) == holder_of(before, other)
    }
}

spec fn Goal.is_open(self, choice: Choice, seats: [Seat]) -> Bool {
  choice.group < seats.size
    and seats[choice.group].holder is none
    and is_below(choice.blamed.links, @puzzle.links.size)
    and @is_blamed_rightly(choice, seats)
}

// The seats as they were before a choice had its holder.
spec fn undone(seats: [Seat], choice: Choice) -> [Seat] {
  seat = seats.get(choice.group) else return seats
  restored(seats.with_item_at(choice.group, Seat { ..seat, holder: none }), choice.saved)
}

spec fn restored(seats: [Seat], saved: [(Size, Seat)]) -> [Seat] {
  claim result.size == seats.size
  claim every at, seat in result {
    identical(seat, seats[at]) or any (group, _) in saved { group == at }
  }

  (at, seat) = saved.last() else return seats
  restored(
    if at < seats.size { seats.with_item_at(at, seat) } else { seats },
    saved[..saved.size - 1],
  )
}

spec fn open_count(seats: [Seat]) -> Int { seats.count(seat => seat.holder is none) }

spec fn Search.latest_group(self) -> Size { @choices.last()?.group else 0 }

spec fn Search.has_several_free(self) -> Bool {
  @choices.last() is some(choice) and has_two(@seats[choice.group].free)
}

// Whether a person is free for the latest choice, and isn't known to lead nowhere.
spec fn Search.is_untried(self, person: Int) -> Bool {
  @choices.last() is some(choice)
    and @seats[choice.group].free.has(person)
    and not choice.failed.has(person)
}

spec fn Search.has_tried_someone(self) -> Bool {
  @choices.last() is some(choice) and any person: Size {
    @seats[choice.group].free.has(person) and choice.failed.has(person)
  }
}
