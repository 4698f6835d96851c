// Looks for a way to finish a case. It fills the group with the fewest people left, takes that
// choice away from the group's neighbors, and backs up when a group has nobody.
//
// Each dead end comes with a set of links to blame: with those links alone, the choices so far lead
// nowhere. The search backs up past any choice that none of them touches, and the last such set is
// what explains a fatal verdict.
//
// The choices are kept in a list, and not on the stack, so that a case may have any number of
// steps.

import bitset { BitSet }
import graph
import ./puzzle { Cause, Puzzle }
import ./roster { Roster }

part counting

// `finished` holds each step's person.
pub type Outcome = finished(List<Size>) | stuck(Cause) | out_of_budget

type Search {
  roster: read Roster,
  puzzle: read Puzzle,
  seats: List<Seat>,
  choices: List<Choice> = [],
}

// The state of one group. `free` is those of its options that no filled neighbor rules out.
type Seat { free: BitSet, free_count: Size, holder: Size? = none }

type Choice {
  group: Size,
  // The people who are known to lead nowhere, given the earlier choices.
  failed: BitSet = BitSet.new(),
  // The links that are to blame for that.
  blamed: BitSet = BitSet.new(),
  // The free people of each neighbor, from before the present holder narrowed them.
  saved: List<(Size, BitSet)> = [],
}

// Looks ahead from `person` taking `step`. Each guess among several people costs 1 of the budget.
pub fn look_ahead(
  roster: Roster,
  puzzle: Puzzle,
  step: Size,
  person: Size,
  edit budget: Size,
) -> Outcome {
  proved require puzzle.follows_from(roster)
  claim if result is :stuck(cause) { cause.is_within(roster) }

  var seats = puzzle.groups.map(group => Seat.new(group.options))
  edit asked = seats[puzzle.group_of[step]]
  asked.narrow_to(BitSet.of([person]))

  // Anyone will do for a group that has no neighbors.
  for group, edit seat in seats {
    if puzzle.groups[group].links.is_empty() { seat.holder = seat.free.first_from(0) }
  }

  var search = Search { roster, puzzle, seats }
  search.run(edit budget)
}

fn Seat.new(take free: BitSet) -> Seat { Seat { free_count: free.count(), free } }

fn Seat.narrow_to(edit self, people: BitSet) {
  @free.retain_all(people)
  @free_count = @free.count()
}

fn Search.run(edit self, edit budget: Size) -> Outcome {
  while @tightest_open_group() is some(group) {
    @choices.push(Choice { group })
    while @next_person() is none {
      if @back_up() is some(cause) { return :stuck(cause) }
    }

    if @seats[@latest().group].free_count > 1 {
      if budget == 0 { return :out_of_budget }
      budget -= 1
    }

    @fill(@next_person() else panic("the loop above found someone"))
  }

  :finished(@puzzle.group_of.map(group => @holder(group)))
}

fn Search.latest(self) -> edit Choice { @choices[@choices.size - 1] }

fn Search.holder(self, group: Size) -> Size {
  @seats[group].holder else panic("the group was filled")
}

// Ties go to the group with the most neighbors.
fn Search.tightest_open_group(self) -> Size? {
  var best: Size? = none, best_rank = (0, 0)
  for group, seat in @seats {
    if seat.holder is not none { continue }
    rank = (Int(seat.free_count), -@puzzle.groups[group].links.size)
    if best is none or rank < best_rank { (best, best_rank) = (some(group), rank) }
  }

  best
}

fn Search.next_person(self) -> Size? {
  choice = @latest()
  @seats[choice.group].free.iter().first_where(person => not choice.failed.has(person))
}

// Gives up the latest choice, which has nobody left to try, and reopens the last one that had a
// part in that. If none had, the case can't be finished, and this returns why.
fn Search.back_up(edit self) -> Cause? {
  spent = @choices.pop() else panic("there's a choice to give up")
  var blamed = @links_that_rule_out(spent.group, spent.failed)
  blamed.add_all(spent.blamed)

  while not @choices.is_empty() {
    person = @vacate()
    if @learn_from(person, blamed) { blamed = @shortage() else return none }
    _ = @choices.pop()
  }

  @puzzle.cause(spent.group, blamed)
}

// Records that a person led nowhere in the latest choice. Returns false if that choice had no part
// in it.
fn Search.learn_from(edit self, person: Size, blamed: BitSet) -> Bool {
  links = @puzzle.groups[@latest().group].links.values().filter(link => blamed.has(link))
  if links.is_empty() { return false }
  if links.all(link => @puzzle.links[link].by_team) {
    // Only the person's teams mattered, so anyone who's on all of those would do no better.
    @latest().failed.add_all(@roster.on_all_teams_of(person))
  } else {
    @latest().failed.add(person)
  }

  @latest().blamed.add_all(blamed)
  true
}

// Returns links to filled groups that are enough to rule out all of a group's options but `except`.
// It prefers team links, so that whole teams can be passed over, and then earlier choices, so that
// the search can back up further.
fn Search.links_that_rule_out(self, group: Size, except: BitSet) -> BitSet {
  var links = BitSet.new(), people = copy @puzzle.groups[group].options
  people.remove_all(except)
  for by_team in [true, false] {
    for choice in @choices {
      link = @puzzle.groups[group].links.get(choice.group) else continue
      holder = @seats[choice.group].holder else continue
      if @puzzle.links[link].by_team != by_team { continue }
      ruled_out = if by_team { @roster.colleagues(holder) } else { BitSet.of([holder]) }
      if people.has_any(ruled_out) {
        people.remove_all(ruled_out)
        links.add(link)
      }
    }
  }

  links
}

// Gives the latest choice's group to a person.
fn Search.fill(edit self, person: Size) {
  group = @latest().group
  @seats[group].holder = person
  alone = BitSet.of([person])
  colleagues = @roster.colleagues(person)
  for neighbor, link in @puzzle.groups[group].links {
    ruled_out = if @puzzle.links[link].by_team { colleagues } else { alone }
    if @seats[neighbor].holder is none and @seats[neighbor].free.has_any(ruled_out) {
      var free = copy @seats[neighbor].free
      free.remove_all(ruled_out)
      before = replace(edit @seats[neighbor], Seat.new(free))
      @latest().saved.push((neighbor, take before.free))
    }
  }
}

// Undoes `fill`, and returns the person who had the group.
fn Search.vacate(edit self) -> Size {
  while @latest().saved.pop() is some((neighbor, free)) { @seats[neighbor] = Seat.new(free) }
  group = @latest().group
  person = @holder(group)
  @seats[group].holder = none
  person
}
