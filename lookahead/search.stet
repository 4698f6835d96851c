// Looks for a way to finish a case. It fills the group with the fewest people left, takes that
// choice away from the group's neighbors, and backs up when a group has nobody.
//
// Each dead end comes with a set of links to blame: with those links alone, the choices so far lead
// nowhere. The search backs up past any choice that none of them touches, and the last such set is
// what explains a fatal verdict.
//
// The choices are kept in a list, and not on the stack, so that a case may have any number of
// steps.

import bitset { BitSet }
import graph
import ./puzzle { Cause, Link, Puzzle, filled_group, is_in, kept_link }
import ./roster { Plan, Roster }

part counting, proofs/blame, proofs/choices, proofs/panels

// `finished` holds each step's person.
pub type Outcome = finished(List<Size>) | stuck(Cause) | out_of_budget

type Search {
  roster: read Roster,
  puzzle: read Puzzle,
  step: ProofOnly<Size>,
  person: ProofOnly<Size>,
  seats: List<Seat>,
  choices: List<Choice> = [],
}
  claim @seats.size == @puzzle.groups.size
  claim every choice in @choices { choice.group < @seats.size }

// The state of one group. `free` is those of its options that no filled neighbor rules out.
type Seat { free: BitSet, free_count: Size, holder: Size? = none }

type Choice {
  group: Size,
  // The people who are known to lead nowhere, given the earlier choices.
  failed: BitSet = BitSet.new(),
  // The links that are to blame for that.
  blamed: BitSet = BitSet.new(),
  // The seat of each neighbor, from before the present holder narrowed it.
  saved: List<(Size, Seat)> = [],
}

// Looks ahead from `person` taking `step`. Each guess among several people costs 1 of the budget.
pub fn look_ahead(
  roster: Roster,
  puzzle: Puzzle,
  step: Size,
  person: Size,
  edit budget: Size,
) -> Outcome {
  proved require puzzle.follows_from(roster) and step < roster.steps.size
  claim if result is :stuck(cause) { cause.strands(roster, step, person) }
  claim if result is :finished(people) and puzzle.enforces_all(roster) {
    roster.is_filled_by(people) and people.get(step) == person
  }

  claim guesses() == old budget - budget
  claim if result is :out_of_budget { budget == 0 }
  claim terminates

  var seats = puzzle.groups.map(group => Seat.new(group.options))
  edit asked = seats[puzzle.group_of[step]]
  asked.narrow_to(BitSet.of([person]))

  // Anyone will do for a group that has no neighbors.
  for group, edit seat in seats {
    if puzzle.groups[group].links.is_empty() { seat.holder = seat.free.first_from(0) }
  }

  var search = Search { roster, puzzle, step: proof_only(step), person: proof_only(person), seats }
  search.run(edit budget)
}

fn Seat.new(take free: BitSet) -> Seat { Seat { free_count: free.count(), free } }

fn Seat.narrow_to(edit self, people: BitSet) {
  @free.retain_all(people)
  @free_count = @free.count()
}

fn Seat.has_several(self) -> Bool {
  claim result == has_two(@free)

  first = @free.first_from(0) else return false
  @free.first_from(first + 1) is not none
}

fn Search.run(edit self, edit budget: Size) -> Outcome {
  proved require @is_between_choices() and @puzzle.follows_from(@roster)
  claim if result is :stuck(cause) { cause.strands(@roster, @step, @person) }
  claim if result is :finished(people) and @puzzle.enforces_all(@roster) {
    @roster.is_filled_by(people) and if @step < people.size { people[@step] == @person }
  }

  claim guesses() == old budget - budget
  claim if result is :out_of_budget { budget == 0 }

  while @tightest_open_group() is some(group) {
    invariant @is_between_choices()
    invariant guesses() == old budget - budget

    // Backing up always leads to a guess, and any other pass fills one more group.
    decreases (budget, open_count(@seats))

    spec seats = @seats
    @choices.push(Choice { group })
    while @next_person() is none {
      invariant @is_choosing()
      invariant identical(@seats, seats) or @has_tried_someone()
      decreases @choices.size

      if @back_up() is some(cause) { return :stuck(cause) }
    }

    is_guess = @seats[@latest().group].has_several()
    if is_guess {
      if budget == 0 { return :out_of_budget }
      budget -= 1
    }

    @fill(@next_person() else panic("the loop above found someone"), is_guess)
  }

  people = @puzzle.group_of.map(group => @holder(group))
  proof full_seats(@question(), @seats, people)
  :finished(people)
}

fn Search.latest(self) -> edit Choice { @choices[@choices.size - 1] }

fn Search.holder(self, group: Size) -> Size {
  @seats[group].holder else panic("the group was filled")
}

// Ties go to the group with the most neighbors.
fn Search.tightest_open_group(self) -> Size? {
  claim if result is some(group) { group < @seats.size and @seats[group].holder is none }

  var best: Size? = none, best_rank = (0, 0)
  for group, seat in @seats {
    if seat.holder is not none { continue }
    rank = (Int(seat.free_count), -@puzzle.groups[group].links.size)
    if best is none or rank < best_rank { (best, best_rank) = (some(group), rank) }
  }

  best
}

fn Search.next_person(self) -> Size? {
  proved require not @choices.is_empty()
  claim if result is some(person) { @is_untried(person) }
  claim if result is none {
    every person: Size { not @is_untried(person) }
  }

  choice = @latest()
  var from = 0
  while @seats[choice.group].free.first_from(from) is some(person) {
    invariant every other in 0..from { not @is_untried(other) }
    decreases Int.max_value() - from

    if not choice.failed.has(person) { return person }
    from = person + 1
  }

  none
}

// Gives up the latest choice, which has nobody left to try, and reopens the last one that had a
// part in that. If none had, the case can't be finished, and this returns why.
fn Search.back_up(edit self) -> Cause? {
  proved require @is_choosing() and @puzzle.follows_from(@roster)
  proved require every person: Size { not @is_untried(person) }
  claim if result is some(cause) { cause.strands(@roster, @step, @person) }
  claim if result is none {
    @is_choosing() and @has_tried_someone() and @choices.size < old @choices.size
  }

  spent = @choices.pop() else panic("there's a choice to give up")
  var blamed = @links_that_rule_out(spent.group, spent.failed)
  spec narrowing = blamed
  blamed.add_all(spent.blamed)
  proof spent_choice(@question(), @seats, spent, narrowing, blamed)

  while not @choices.is_empty() {
    invariant @is_between_choices() and @choices.size < old @choices.size
    invariant @question().is_dead_end(blamed, @seats, spent.group)
    decreases @choices.size

    spec filled = @seats
    person = @vacate()
    proof undone_choice(@question(), blamed, filled, @seats, @latest().group, person)
    if @learn_from(person, blamed) { blamed = @shortage() else return none }
    _ = @choices.pop()
  }

  cause = @puzzle.cause(spent.group, blamed)
  proof last_dead_end(@question(), blamed, @seats, spent.group, cause)
  cause
}

// Records that a person led nowhere in the latest choice. Returns false if that choice had no part
// in it.
fn Search.learn_from(edit self, person: Size, blamed: BitSet) -> Bool {
  proved require @is_choosing() and @seats[@latest().group].free.has(person)
  claim @is_choosing() and @choices.size == old @choices.size
  proved require blamed.is_empty() or @question().dooms(blamed, @seats, @latest().group, person)
  claim if result { @has_tried_someone() }
  claim result == @question().touches(blamed, @latest().group)

  links = @puzzle.groups[@latest().group].links.values().filter(link => blamed.has(link))
  prove every number in links {
    @puzzle.links[number].touches(@latest().group) and blamed.has(number)
  }

  prove every number, link in @puzzle.links {
    if blamed.has(number) and link.touches(@latest().group) { links.has(Size(number)) }
  }

  if links.is_empty() { return false }
  spec before = @latest()
  prove @question().touches(blamed, before.group)
  if links.all(link => @puzzle.links[link].by_team) {
    // Only the person's teams mattered, so anyone who's on all of those would do no better.
    @latest().failed.add_all(@roster.on_all_teams_of(person))
  } else {
    @latest().failed.add(person)
  }

  @latest().blamed.add_all(blamed)
  prove @question().touches(@latest().blamed, before.group)
  prove every plan: Plan {
    if @question().survives(plan, @latest().blamed, @seats) {
      not @latest().failed.has(plan.at(before.group))
    }
  } by {
    prove @question().survives(plan, before.blamed, @seats)
    prove not before.failed.has(plan.at(before.group))
    prove @question().survives(plan, blamed, @seats)
    prove @question().dooms(blamed, @seats, before.group, person)
    prove any number in links {
      not @question().stands_in(@puzzle.links[number].by_team, plan.at(before.group), person)
    }
  }

  true
}

// Returns links to filled groups that are enough to rule out all of a group's options but `except`.
// It prefers team links, so that whole teams can be passed over, and then earlier choices, so that
// the search can back up further.
fn Search.links_that_rule_out(self, group: Size, except: BitSet) -> BitSet {
  proved require group < @seats.size and @seats[group].holder is none
  proved require @question().explains(@seats) and @question().lists_holders(@seats, @choices)
  claim @question().narrows(result, @seats, group, except)
  claim result.is_empty() or @question().touches(result, group)

  spec question = @question()
  var links = BitSet.new(), people = copy @puzzle.groups[group].options
  people.remove_all(except)
  for pass, by_team in [true, false] {
    invariant links.is_empty() or question.touches(links, group)
    invariant every person: Int {
      if question.may_take(group, person) and not except.has(person) and not people.has(person) {
        question.keeps_out(links, @seats, group, person)
      }
    }

    invariant every choice in @choices, person: Int {
      if people.has(person)
          and question.link_between(group, choice.group) is some(link)
          and question.rules_out(@puzzle.links[link], @seats, group, person) {
        pass <= Int(not @puzzle.links[link].by_team)
      }
    }

    for at, choice in @choices {
      invariant links.is_empty() or question.touches(links, group)
      invariant every person: Int {
        if question.may_take(group, person) and not except.has(person) and not people.has(person) {
          question.keeps_out(links, @seats, group, person)
        }
      }

      invariant every i, other in @choices, person: Int {
        if people.has(person)
            and question.link_between(group, other.group) is some(link)
            and question.rules_out(@puzzle.links[link], @seats, group, person) {
          pass + Int(i < at) <= Int(not @puzzle.links[link].by_team)
        }
      }

      link = @puzzle.groups[group].links.get(choice.group) else continue
      holder = @seats[choice.group].holder else continue
      if @puzzle.links[link].by_team != by_team { continue }
      ruled_out = if by_team { @roster.colleagues(holder) } else { BitSet.of([holder]) }
      if people.has_any(ruled_out) {
        people.remove_all(ruled_out)
        links.add(link)
      }
    }
  }

  links
}

// Gives the latest choice's group to a person. `_is_guess` lets claims count the guesses.
fn Search.fill(edit self, person: Size, _is_guess: Bool) {
  proved require _is_guess == @has_several_free()
  proved require @is_choosing() and @is_untried(person)
  claim @is_between_choices()
  claim open_count(@seats) < open_count(old @seats)

  group = @latest().group
  alone = BitSet.of([person])
  colleagues = @roster.colleagues(person)
  var saved = List<(Size, Seat)>()
  links = @puzzle.groups[group].links
  for neighbor, link in links {
    invariant identical(restored(@seats, saved), old @seats)
    invariant every (at, _) in saved { at < @seats.size and at != group }
    invariant @seats.size == old @seats.size and open_count(@seats) == open_count(old @seats)
    invariant every other: Size { holder_of(@seats, other) == holder_of(old @seats, other) }
    invariant every other in 0..@seats.size, kept: Size {
      if @seats[other].free.has(kept) {
        (old @seats)[other].free.has(kept)
          and if @seats[other].holder is none
              and not _rest.has(Size(other))
              and links.get(other) is some(number) {
                not @question().clash(@puzzle.links[number].by_team, person, kept)
              }
      }
    }

    invariant every other in 0..@seats.size, lost: Int {
      if (old @seats)[other].free.has(lost) and not @seats[other].free.has(lost) {
        @puzzle.groups[other].links.get(group) is some(number)
          and @question().clash(@puzzle.links[number].by_team, person, lost)
      }
    }

    ruled_out = if @puzzle.links[link].by_team { colleagues } else { alone }
    if @seats[neighbor].holder is none and @seats[neighbor].free.has_any(ruled_out) {
      var free = copy @seats[neighbor].free
      free.remove_all(ruled_out)
      saved.push((neighbor, replace(edit @seats[neighbor], Seat.new(free))))
    }
  }

  @latest().saved = saved
  spec narrowed = @seats
  @seats[group].holder = person
  prove identical(@seats.with_item_at(group, Seat { ..@seats[group], holder: none }), narrowed)
  prove identical(undone(@seats, @latest()), old @seats)
  prove identical(@choices[..@choices.size - 1], (old @choices)[..@choices.size - 1])
  prove every other in 0..@seats.size, lost: Int {
    if @seats[other].holder is none and @question().has_lost(@seats, Size(other), lost) {
      any link in @puzzle.links { @question().rules_out(link, @seats, Size(other), lost) }
    }
  } by {
    if (old @seats)[other].free.has(lost) {
      prove @puzzle.groups[other].links.get(group) is some(number)
        and @question().rules_out(@puzzle.links[number], @seats, Size(other), lost)
    } else {
      prove @question().explains(old @seats)
      prove any link in @puzzle.links { @question().rules_out(link, old @seats, Size(other), lost) }
    }
  }

  prove every link in @puzzle.links, other: Size, kept: Size {
    if could_have(@seats, other, kept) { not @question().rules_out(link, @seats, other, kept) }
  } by {
    prove could_have(old @seats, other, kept) and could_have(old @seats, group, person)
    prove not @question().rules_out(link, old @seats, other, kept)
    prove not @question().rules_out(link, old @seats, group, person)
  }

  prove every other: Size, kept: Size {
    if could_have(@seats, other, kept) { could_have(old @seats, other, kept) }
  }

  prove @question().allows(@seats)
  prove @question().explains(@seats)
  prove @question().lists_holders(@seats, @choices)
  prove @question().can_undo(@latest(), @seats, old @seats)
  proof unfold @question().reaches(@seats, @choices)
}

// Undoes `fill`, and returns the person who had the group.
fn Search.vacate(edit self) -> Size {
  proved require @is_between_choices() and not @choices.is_empty()
  claim @is_choosing() and @choices.size == old @choices.size
  claim @seats[@latest().group].free.has(result)
  claim holder_of(old @seats, @latest().group) == result
  claim every other: Size {
    other == @latest().group or holder_of(old @seats, other) == holder_of(@seats, other)
  }

  group = @latest().group
  person = @holder(group)
  @seats[group].holder = none
  var saved = replace(edit @latest().saved, [])
  while saved.pop() is some((neighbor, seat)) {
    invariant identical(restored(@seats, saved), undone(old @seats, (old self).latest()))
    invariant @seats.size == old @seats.size
    decreases saved.size

    @seats[neighbor] = seat
  }

  person
}

// How many guesses have been made. A guess gives a group to one of several people who are free for
// it.
pub spec fn guesses() -> Int { Search.fill(_, _, true).calls.size }
