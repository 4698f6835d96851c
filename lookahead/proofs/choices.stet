// What's true of the search's list of choices.

part of search

// Whether every choice has a holder.
spec fn Search.is_between_choices(self) -> Bool { is_reached(@seats, @choices) }

// Whether the latest choice has no holder, and the others do.
spec fn Search.is_choosing(self) -> Bool {
  @choices.last() is some(choice)
    and choice.saved.is_empty()
    and is_open(@seats, choice)
    and is_reached(@seats, @choices[..@choices.size - 1])
}

// Whether the choices could be undone one by one, from the last.
spec fn is_reached(seats: [Seat], choices: [Choice]) -> Bool {
  opaque
  choice = choices.last() else return true
  before = undone(seats, choice)
  choice.group < seats.size
    and (every (at, _) in choice.saved { at < seats.size })
    and is_open(before, choice)
    and seats[choice.group].holder is some(person)
    and before[choice.group].free.has(person)
    and is_reached(before, choices[..choices.size - 1])
}

spec fn is_open(seats: [Seat], choice: Choice) -> Bool {
  choice.group < seats.size and seats[choice.group].holder is none
}

// The seats as they were before a choice had its holder.
spec fn undone(seats: [Seat], choice: Choice) -> [Seat] {
  seat = seats.get(choice.group) else return seats
  restored(seats.with_item_at(choice.group, Seat { ..seat, holder: none }), choice.saved)
}

spec fn restored(seats: [Seat], saved: [(Size, Seat)]) -> [Seat] {
  claim result.size == seats.size

  (at, seat) = saved.last() else return seats
  restored(
    if at < seats.size { seats.with_item_at(at, seat) } else { seats },
    saved[..saved.size - 1],
  )
}

spec fn open_count(seats: [Seat]) -> Int { seats.count(seat => seat.holder is none) }

spec fn has_two(people: BitSet) -> Bool {
  any one: Size {
    any other: Size { one != other and people.has(one) and people.has(other) }
  }
}

spec fn Search.has_several_free(self) -> Bool {
  @choices.last() is some(choice) and has_two(@seats[choice.group].free)
}

// Whether a person is free for the latest choice, and isn't known to lead nowhere.
spec fn Search.is_untried(self, person: Int) -> Bool {
  @choices.last() is some(choice)
    and @seats[choice.group].free.has(person)
    and not choice.failed.has(person)
}

spec fn Search.has_tried_someone(self) -> Bool {
  @choices.last() is some(choice) and any person: Size {
    @seats[choice.group].free.has(person) and choice.failed.has(person)
  }
}
