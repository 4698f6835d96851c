// Looks for a way to finish a case. It fills the group with the fewest people left, takes that
// choice away from the group's neighbors, and backs up when a group has nobody.
//
// The choices are kept in a list, and not on the stack, so that a case may have any number of
// steps.

import bitset { BitSet }
import ./puzzle { Puzzle }
import ./roster { Roster }

// `finished` holds each step's person.
pub type Outcome = finished(List<Size>) | stuck | out_of_budget

type Search {
  roster: read Roster,
  puzzle: read Puzzle,
  seats: List<Seat>,
  choices: List<Choice> = [],
}

// The state of one group. `free` is those of its options that no filled neighbor rules out.
type Seat { free: BitSet, free_count: Size, holder: Size? = none }

type Choice {
  group: Size,
  // The people who are known to lead nowhere, given the earlier choices.
  failed: BitSet = BitSet.new(),
  // The free people of each neighbor, from before the present holder narrowed them.
  saved: List<(Size, BitSet)> = [],
}

// Looks ahead from `person` taking `step`. Each guess among several people costs 1 of the budget.
pub fn look_ahead(
  roster: Roster,
  puzzle: Puzzle,
  step: Size,
  person: Size,
  edit budget: Size,
) -> Outcome {
  var seats = puzzle.groups.map(group => Seat.new(group.options))
  edit asked = seats[puzzle.group_of[step]]
  asked.narrow_to(BitSet.of([person]))

  // Anyone will do for a group that has no neighbors.
  for group, edit seat in seats {
    if puzzle.groups[group].links.is_empty() { seat.holder = seat.free.first_from(0) }
  }

  var search = Search { roster, puzzle, seats }
  search.run(edit budget)
}

fn Seat.new(take free: BitSet) -> Seat { Seat { free_count: free.count(), free } }

fn Seat.narrow_to(edit self, people: BitSet) {
  @free.retain_all(people)
  @free_count = @free.count()
}

fn Search.run(edit self, edit budget: Size) -> Outcome {
  while @tightest_open_group() is some(group) {
    @choices.push(Choice { group })
    person = @next_person() else return :stuck
    if @seats[@latest().group].free_count > 1 {
      if budget == 0 { return :out_of_budget }
      budget -= 1
    }

    @fill(person)
  }

  :finished(@puzzle.group_of.map(group => @holder(group)))
}

fn Search.latest(self) -> edit Choice { @choices[@choices.size - 1] }

fn Search.holder(self, group: Size) -> Size {
  @seats[group].holder else panic("the group was filled")
}

// Ties go to the group with the most neighbors.
fn Search.tightest_open_group(self) -> Size? {
  var best: Size? = none, best_rank = (0, 0)
  for group, seat in @seats {
    if seat.holder is not none { continue }
    rank = (Int(seat.free_count), -@puzzle.groups[group].links.size)
    if best is none or rank < best_rank { (best, best_rank) = (some(group), rank) }
  }

  best
}

// Backs up until the latest choice has someone left to try. Returns none if no choice has.
fn Search.next_person(edit self) -> Size? {
  loop {
    decreases @choices.size

    untried = @seats[@latest().group].free.iter().first_where(one => not @latest().failed.has(one))
    if untried is not none { return untried }
    _ = @choices.pop()
    if @choices.is_empty() { return none }
    person = @vacate()
    @latest().failed.add(person)
  }
}

// Gives the latest choice's group to a person.
fn Search.fill(edit self, person: Size) {
  group = @latest().group
  @seats[group].holder = person
  alone = BitSet.of([person])
  colleagues = @roster.colleagues(person)
  for neighbor, link in @puzzle.groups[group].links {
    ruled_out = if @puzzle.links[link].by_team { colleagues } else { alone }
    if @seats[neighbor].holder is none and @seats[neighbor].free.has_any(ruled_out) {
      var free = copy @seats[neighbor].free
      free.remove_all(ruled_out)
      before = replace(edit @seats[neighbor], Seat.new(free))
      @latest().saved.push((neighbor, take before.free))
    }
  }
}

// Undoes `fill`, and returns the person who had the group.
fn Search.vacate(edit self) -> Size {
  while @latest().saved.pop() is some((neighbor, free)) { @seats[neighbor] = Seat.new(free) }
  group = @latest().group
  person = @holder(group)
  @seats[group].holder = none
  person
}
