// Looks for a way to finish a case. It fills the group with the fewest people left, takes that
// choice away from the group's neighbors, and backs up when a group has nobody.
//
// Each dead end comes with a set of links to blame: with those links alone, the choices so far lead
// nowhere. The search backs up past any choice that none of them touches, and the last such set is
// what explains a fatal verdict.
//
// The choices are kept in a list, and not on the stack, so that a case may have any number of
// steps.

import bitset { BitSet }
import graph
import ./puzzle { Cause, Puzzle }
import ./roster { Plan, Roster }

part counting, proofs/choices

// `finished` holds each step's person.
pub type Outcome = finished(List<Size>) | stuck(Cause) | out_of_budget

type Search {
  roster: read Roster,
  puzzle: read Puzzle,
  seats: List<Seat>,
  choices: List<Choice> = [],
}
  claim @seats.size == @puzzle.groups.size
  claim every choice in @choices { choice.group < @seats.size }

// The state of one group. `free` is those of its options that no filled neighbor rules out.
type Seat { free: BitSet, free_count: Size, holder: Size? = none }

type Choice {
  group: Size,
  // The people who are known to lead nowhere, given the earlier choices.
  failed: BitSet = BitSet.new(),
  // The links that are to blame for that.
  blamed: BitSet = BitSet.new(),
  // The seat of each neighbor, from before the present holder narrowed it.
  saved: List<(Size, Seat)> = [],
}

// Looks ahead from `person` taking `step`. Each guess among several people costs 1 of the budget.
pub fn look_ahead(
  roster: Roster,
  puzzle: Puzzle,
  step: Size,
  person: Size,
  edit budget: Size,
) -> Outcome {
  proved require puzzle.follows_from(roster)
  claim if result is :stuck(cause) { cause.is_within(roster) }
  claim guesses() == old budget - budget
  claim if result is :out_of_budget { budget == 0 }
  claim terminates

  var seats = puzzle.groups.map(group => Seat.new(group.options))
  edit asked = seats[puzzle.group_of[step]]
  asked.narrow_to(BitSet.of([person]))

  // Anyone will do for a group that has no neighbors.
  for group, edit seat in seats {
    if puzzle.groups[group].links.is_empty() { seat.holder = seat.free.first_from(0) }
  }

  var search = Search { roster, puzzle, seats }
  search.run(edit budget)
}

fn Seat.new(take free: BitSet) -> Seat { Seat { free_count: free.count(), free } }

fn Seat.narrow_to(edit self, people: BitSet) {
  @free.retain_all(people)
  @free_count = @free.count()
}

fn Seat.has_several(self) -> Bool {
  claim result == has_two(@free)

  first = @free.first_from(0) else return false
  @free.first_from(first + 1) is not none
}

fn Search.run(edit self, edit budget: Size) -> Outcome {
  proved require @is_between_choices() and @puzzle.follows_from(@roster)
  claim if result is :stuck(cause) { cause.is_within(@roster) }
  claim guesses() == old budget - budget
  claim if result is :out_of_budget { budget == 0 }

  while @tightest_open_group() is some(group) {
    invariant @is_between_choices()
    invariant guesses() == old budget - budget

    // Backing up always leads to a guess, and any other pass fills one more group.
    decreases (budget, open_count(@seats))

    spec seats = @seats
    @choices.push(Choice { group })
    while @next_person() is none {
      invariant @is_choosing()
      invariant identical(@seats, seats) or @has_tried_someone()
      decreases @choices.size

      if @back_up() is some(cause) { return :stuck(cause) }
    }

    is_guess = @seats[@latest().group].has_several()
    if is_guess {
      if budget == 0 { return :out_of_budget }
      budget -= 1
    }

    @fill(@next_person() else panic("the loop above found someone"), is_guess)
  }

  :finished(@puzzle.group_of.map(group => @holder(group)))
}

fn Search.latest(self) -> edit Choice { @choices[@choices.size - 1] }

fn Search.holder(self, group: Size) -> Size {
  @seats[group].holder else panic("the group was filled")
}

// Ties go to the group with the most neighbors.
fn Search.tightest_open_group(self) -> Size? {
  claim if result is some(group) { group < @seats.size and @seats[group].holder is none }

  var best: Size? = none, best_rank = (0, 0)
  for group, seat in @seats {
    if seat.holder is not none { continue }
    rank = (Int(seat.free_count), -@puzzle.groups[group].links.size)
    if best is none or rank < best_rank { (best, best_rank) = (some(group), rank) }
  }

  best
}

fn Search.next_person(self) -> Size? {
  proved require not @choices.is_empty()
  claim if result is some(person) { @is_untried(person) }
  claim if result is none {
    every person: Size { not @is_untried(person) }
  }

  choice = @latest()
  var from = 0
  while @seats[choice.group].free.first_from(from) is some(person) {
    invariant every other in 0..from { not @is_untried(other) }
    decreases Int.max_value() - from

    if not choice.failed.has(person) { return person }
    from = person + 1
  }

  none
}

// Gives up the latest choice, which has nobody left to try, and reopens the last one that had a
// part in that. If none had, the case can't be finished, and this returns why.
fn Search.back_up(edit self) -> Cause? {
  proved require @is_choosing() and @puzzle.follows_from(@roster)
  claim if result is some(cause) { cause.is_within(@roster) }
  claim if result is none {
    @is_choosing() and @has_tried_someone() and @choices.size < old @choices.size
  }

  spent = @choices.pop() else panic("there's a choice to give up")
  var blamed = @links_that_rule_out(spent.group, spent.failed)
  blamed.add_all(spent.blamed)

  while not @choices.is_empty() {
    invariant @is_between_choices() and @choices.size < old @choices.size
    decreases @choices.size

    person = @vacate()
    if @learn_from(person, blamed) { blamed = @shortage() else return none }
    _ = @choices.pop()
  }

  @puzzle.cause(spent.group, blamed)
}

// Records that a person led nowhere in the latest choice. Returns false if that choice had no part
// in it.
fn Search.learn_from(edit self, person: Size, blamed: BitSet) -> Bool {
  proved require @is_choosing() and @seats[@latest().group].free.has(person)
  claim @is_choosing() and @choices.size == old @choices.size
  claim if result { @has_tried_someone() }

  links = @puzzle.groups[@latest().group].links.values().filter(link => blamed.has(link))
  if links.is_empty() { return false }
  if links.all(link => @puzzle.links[link].by_team) {
    // Only the person's teams mattered, so anyone who's on all of those would do no better.
    @latest().failed.add_all(@roster.on_all_teams_of(person))
  } else {
    @latest().failed.add(person)
  }

  @latest().blamed.add_all(blamed)
  true
}

// Returns links to filled groups that are enough to rule out all of a group's options but `except`.
// It prefers team links, so that whole teams can be passed over, and then earlier choices, so that
// the search can back up further.
fn Search.links_that_rule_out(self, group: Size, except: BitSet) -> BitSet {
  var links = BitSet.new(), people = copy @puzzle.groups[group].options
  people.remove_all(except)
  for by_team in [true, false] {
    for choice in @choices {
      link = @puzzle.groups[group].links.get(choice.group) else continue
      holder = @seats[choice.group].holder else continue
      if @puzzle.links[link].by_team != by_team { continue }
      ruled_out = if by_team { @roster.colleagues(holder) } else { BitSet.of([holder]) }
      if people.has_any(ruled_out) {
        people.remove_all(ruled_out)
        links.add(link)
      }
    }
  }

  links
}

// Gives the latest choice's group to a person. `_is_guess` lets claims count the guesses.
fn Search.fill(edit self, person: Size, _is_guess: Bool) {
  proved require _is_guess == @has_several_free()
  proved require @is_choosing() and @is_untried(person)
  claim @is_between_choices()
  claim open_count(@seats) < open_count(old @seats)

  group = @latest().group
  alone = BitSet.of([person])
  colleagues = @roster.colleagues(person)
  var saved = List<(Size, Seat)>()
  for neighbor, link in @puzzle.groups[group].links {
    invariant identical(restored(@seats, saved), old @seats)
    invariant every (at, _) in saved { at < @seats.size and at != group }
    invariant @seats.size == old @seats.size and open_count(@seats) == open_count(old @seats)
    invariant @seats[group].holder is none

    ruled_out = if @puzzle.links[link].by_team { colleagues } else { alone }
    if @seats[neighbor].holder is none and @seats[neighbor].free.has_any(ruled_out) {
      var free = copy @seats[neighbor].free
      free.remove_all(ruled_out)
      saved.push((neighbor, replace(edit @seats[neighbor], Seat.new(free))))
    }
  }

  @latest().saved = saved
  @seats[group].holder = person
}

// Undoes `fill`, and returns the person who had the group.
fn Search.vacate(edit self) -> Size {
  proved require @is_between_choices() and not @choices.is_empty()
  claim @is_choosing() and @choices.size == old @choices.size
  claim @seats[@latest().group].free.has(result)

  group = @latest().group
  person = @holder(group)
  @seats[group].holder = none
  var saved = replace(edit @latest().saved, [])
  while saved.pop() is some((neighbor, seat)) {
    invariant identical(restored(@seats, saved), undone(old @seats, (old self).latest()))
    invariant @seats.size == old @seats.size
    decreases saved.size

    @seats[neighbor] = seat
  }

  person
}

// How many guesses have been made. A guess gives a group to one of several people who are free for
// it.
pub spec fn guesses() -> Int { Search.fill(_, _, true).calls.size }
