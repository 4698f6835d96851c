// Looks for a way to finish a case. It fills the group with the fewest people left, takes that
// choice away from the group's neighbors, and backs up when a group has nobody.
//
// Each dead end comes with a set of links to blame: with those links alone, the choices so far lead
// nowhere. The search backs up past any choice that none of them touches, and the last such set is
// what explains a fatal verdict.
//
// The choices are kept in a list, and not on the stack, so that a case may have any number of
// steps.
//
// proofs/blame.stet says why the blame is right, and is the place to start reading the proofs.

import bitset { BitSet }
import ./puzzle { Cause, Link, Puzzle, filled_group, is_in, kept_link, options_have_teams }
import ./roster { Plan, Roster, is_below, is_on_a_team }

part counting, proofs/blame, proofs/choices, proofs/panels

// `finished` holds each step's person.
pub type Outcome = finished(List<Size>) | stuck(Cause) | out_of_budget

type Search {
  roster: read Roster,
  puzzle: read Puzzle,
  // The step that's asked about, and who would take it.
  step: ProofOnly<Size>,
  person: ProofOnly<Size>,
  seats: List<Seat>,
  choices: List<Choice> = [],
}
  claim @puzzle.follows_from(@roster) and @seats.size == @puzzle.groups.size
  claim every choice in @choices { choice.group < @seats.size }

// The state of one group. `free` is those of its options that no filled neighbor rules out.
type Seat { free: BitSet, free_count: Size, holder: Size? = none }

type Choice {
  group: Size,
  // The people who are known to lead nowhere, given the earlier choices.
  failed: BitSet = BitSet.new(),
  // The links that are to blame for that.
  blamed: BitSet = BitSet.new(),
  // The seat of each neighbor, from before the present holder narrowed it.
  saved: List<(Size, Seat)> = [],
}

// Looks ahead from `person` taking `step`. Each guess among several people costs 1 of the budget.
pub fn look_ahead(
  roster: Roster,
  puzzle: Puzzle,
  step: Size,
  person: Size,
  edit budget: Size,
) -> Outcome {
  proved require puzzle.follows_from(roster) and step < roster.steps.size
  claim if result is :stuck(cause) { cause.strands(roster, step, person) }
  claim if result is :finished(people) and puzzle.enforces_all(roster) {
    roster.is_filled_by(people) and people.get(step) == person
  }

  claim guesses() == old budget - budget
  claim if result is :out_of_budget { budget == 0 }
  claim terminates

  var seats = puzzle.groups.map(group => Seat.new(group.options))
  edit asked = seats[puzzle.group_of[step]]
  asked.narrow_to(BitSet.of([person]))

  // Anyone will do for a group that has no neighbors.
  for group, edit seat in seats {
    if puzzle.groups[group].links.is_empty() { seat.holder = seat.free.first_from(0) }
  }

  var search = Search { roster, puzzle, step: proof_only(step), person: proof_only(person), seats }
  search.run(edit budget)
}

fn Seat.new(take free: BitSet) -> Seat { Seat { free_count: free.count(), free } }

fn Seat.narrow_to(edit self, people: BitSet) {
  @free.retain_all(people)
  @free_count = @free.count()
}

// Proofs know nothing of a count, so this doesn't use `free_count`.
fn Seat.has_several(self) -> Bool {
  claim result == has_two(@free)

  first = @free.first_from(0) else return false
  @free.first_from(first + 1) is not none
}

fn Search.run(edit self, edit budget: Size) -> Outcome {
  proved require @is_between_choices()
  claim if result is :stuck(cause) { cause.strands(@roster, @step, @person) }
  claim if result is :finished(people) and @puzzle.enforces_all(@roster) {
    @roster.is_filled_by(people) and if @step < people.size { people[@step] == @person }
  }

  claim guesses() == old budget - budget
  claim if result is :out_of_budget { budget == 0 }

  while @tightest_open_group() is some(group) {
    invariant @is_between_choices()

    // Backing up always leads to a guess, and any other pass fills one more group.
    decreases (budget, open_count(@seats))

    spec seats = @seats
    @choices.push(Choice { group })
    while @next_person() is none {
      invariant identical(@seats, seats) or @has_tried_someone()
      decreases @choices.size

      if @back_up() is some(cause) { return :stuck(cause) }
    }

    is_guess = @seats[@latest().group].has_several()
    if is_guess {
      if budget == 0 { return :out_of_budget }
      budget -= 1
    }

    @fill(@next_person() else never, is_guess)
  }

  people = @holders()
  proof full_seats(@question(), @seats, people)
  :finished(people)
}

fn Search.latest(self) -> edit Choice {
  require not @choices.is_empty()

  @choices[@choices.size - 1]
}

// Returns each step's person.
fn Search.holders(self) -> List<Size> {
  proved require every seat in @seats { seat.holder is not none }
  claim result.size == @puzzle.group_of.size
  claim every step, group in @puzzle.group_of { holder_of(@seats, group) == result[step] }

  var people = List<Size>()
  people.reserve(@puzzle.group_of.size)
  for group in @puzzle.group_of { people.push(@seats[group].holder else never) }
  people
}

// Ties go to the group with the most neighbors.
fn Search.tightest_open_group(self) -> Size? {
  claim if result is some(group) { group < @seats.size and @seats[group].holder is none }
  claim if result is none {
    every seat in @seats { seat.holder is not none }
  }

  var best: Size? = none, best_rank = (0, 0)
  for group, seat in @seats {
    if seat.holder is not none { continue }
    rank = (Int(seat.free_count), -@puzzle.groups[group].links.size)
    if best is none or rank < best_rank { (best, best_rank) = (some(group), rank) }
  }

  best
}

fn Search.next_person(self) -> Size? {
  proved require not @choices.is_empty()
  claim if result is some(person) { @is_untried(person) }
  claim if result is none {
    every person: Size { not @is_untried(person) }
  }

  choice = @latest()
  free = @seats[choice.group].free
  for person in free.iter() {
    invariant every other: Size {
      if @is_untried(other) { _rest.has(other) }
    }

    if not choice.failed.has(person) { return person }
  }

  none
}

// Gives up the latest choice, which has nobody left to try, and reopens the last one that had a
// part in that. If none had, the case can't be finished, and this returns why.
fn Search.back_up(edit self) -> Cause? {
  proved require @is_choosing()
  proved require every person: Size { not @is_untried(person) }
  claim if result is some(cause) { cause.strands(@roster, @step, @person) }
  claim if result is none { @is_choosing() and @has_tried_someone() }
  claim @choices.size < old @choices.size

  spent = @choices.pop() else never
  var blamed = @links_that_rule_out(spent.group, spent.failed)
  spec narrowing = blamed
  blamed.add_all(spent.blamed)
  proof spent_choice(@question(), @seats, spent, narrowing, blamed)

  while not @choices.is_empty() {
    invariant @is_between_choices()
    invariant @question().is_dead_end(blamed, @seats, spent.group)
    decreases @choices.size

    spec filled = @seats
    person = @vacate()
    proof undone_choice(@question(), blamed, filled, @seats, @latest().group, person)
    if @learn_from(person, blamed) { blamed = @shortage() else return none }
    _ = @choices.pop()
  }

  cause = @puzzle.cause(spent.group, blamed)
  proof last_dead_end(@question(), blamed, @seats, spent.group, cause)
  cause
}

// Records that a person led nowhere in the latest choice. Returns false if that choice had no part
// in it.
fn Search.learn_from(edit self, person: Size, blamed: BitSet) -> Bool {
  spec group = (old self).latest_group()
  proved require @is_choosing() and @seats[group].free.has(person)
  proved require is_below(blamed, @puzzle.links.size)
  proved require blamed.is_empty() or @question().dooms(blamed, @seats, group, person)
  claim @is_choosing()
  claim @choices.size == old @choices.size
  claim result == @question().touches(blamed, group)
  claim if result { @has_tried_someone() }

  links = @puzzle.groups[@latest().group].links.values().filter(link => blamed.has(link))
  prove @question().lists_touching(links, blamed, group)
  if links.is_empty() { return false }
  prove could_have(@seats, group, person)
  if links.all(link => @puzzle.links[link].by_team) {
    // Only the person's teams mattered, so anyone who's on all of those would do no better.
    @latest().failed.add_all(@roster.on_all_teams_of(person))
  } else {
    @latest().failed.add(person)
  }

  @latest().blamed.add_all(blamed)
  proof learned_choice(
    @question(),
    @seats,
    (old @choices)[@choices.size - 1],
    @choices[@choices.size - 1],
    person,
    blamed,
    links,
  )
  true
}

// Returns links to filled groups that are enough to rule out all of a group's options but `except`.
// It prefers team links, so that whole teams can be passed over, and then earlier choices, so that
// the search can back up further.
fn Search.links_that_rule_out(self, group: Size, except: BitSet) -> BitSet {
  proved require group < @seats.size and @seats[group].holder is none
  proved require @question().allows(@seats)
    and @question().explains(@seats)
    and @question().lists_holders(@seats, @choices)
  claim @question().narrows(result, @seats, group, except)
  claim result.is_empty() or @question().touches(result, group)
  claim is_below(result, @puzzle.links.size)

  spec question = @question()
  var links = BitSet.new(), people = copy @puzzle.groups[group].options
  people.remove_all(except)
  for pass, by_team in [true, false] {
    invariant is_below(links, @puzzle.links.size)
    invariant links.is_empty() or question.touches(links, group)
    invariant every person: Int {
      if question.may_take(group, person) and not except.has(person) and not people.has(person) {
        question.keeps_out(links, @seats, group, person)
      }
    }

    // Nobody who's left is ruled out by a link of a kind that has had its pass.
    invariant every choice in @choices, person: Int {
      if people.has(person)
          and question.link_between(group, choice.group) is some(link)
          and question.rules_out(@puzzle.links[link], @seats, group, person) {
        pass <= Int(not @puzzle.links[link].by_team)
      }
    }

    for at, choice in @choices {
      invariant is_below(links, @puzzle.links.size)
      invariant links.is_empty() or question.touches(links, group)
      invariant every person: Int {
        if question.may_take(group, person) and not except.has(person) and not people.has(person) {
          question.keeps_out(links, @seats, group, person)
        }
      }

      invariant every i, other in @choices, person: Int {
        if people.has(person)
            and question.link_between(group, other.group) is some(link)
            and question.rules_out(@puzzle.links[link], @seats, group, person) {
          pass + Int(i < at) <= Int(not @puzzle.links[link].by_team)
        }
      }

      link = @puzzle.groups[group].links.get(choice.group) else continue
      holder = @seats[choice.group].holder else continue
      if @puzzle.links[link].by_team != by_team { continue }
      prove could_have(@seats, choice.group, holder)
      ruled_out = if by_team { @roster.colleagues(holder) } else { BitSet.of([holder]) }
      if people.has_any(ruled_out) {
        people.remove_all(ruled_out)
        links.add(link)
      }
    }
  }

  links
}

// Gives the latest choice's group to a person. `_is_guess` lets claims count the guesses.
fn Search.fill(edit self, person: Size, _is_guess: Bool) {
  proved require _is_guess == @has_several_free()
  proved require @is_choosing() and @is_untried(person)
  claim @is_between_choices()
  claim open_count(@seats) < open_count(old @seats)

  group = @latest().group
  alone = BitSet.of([person])
  colleagues = @roster.colleagues(person)
  var saved = replace(edit @latest().saved, [])
  links = @puzzle.groups[group].links
  for neighbor, link in links {
    invariant identical(restored(@seats, saved), old @seats)
    invariant every (at, _) in saved { at < @seats.size and at != group }
    invariant @seats.size == old @seats.size and open_count(@seats) == open_count(old @seats)
    invariant every other: Size { holder_of(@seats, other) == holder_of(old @seats, other) }
    invariant every other in 0..@seats.size {
      if links.get(other) is some(number)
          and not _rest.has(Size(other))
          and @seats[other].holder is none {
        @question().is_narrowed(@seats[other], (old @seats)[other], @puzzle.links[number], person)
      } else {
        identical(@seats[other], (old @seats)[other])
      }
    }

    ruled_out = if @puzzle.links[link].by_team { colleagues } else { alone }
    if @seats[neighbor].holder is none and @seats[neighbor].free.has_any(ruled_out) {
      var free = copy @seats[neighbor].free
      free.remove_all(ruled_out)
      saved.push((neighbor, replace(edit @seats[neighbor], Seat.new(free))))
    }
  }

  @latest().saved = saved
  spec narrowed = @seats
  @seats[group].holder = person
  prove identical(@seats.with_item_at(group, Seat { ..@seats[group], holder: none }), narrowed)
  prove identical(undone(@seats, @latest()), old @seats)
  prove identical(@choices[..@choices.size - 1], (old @choices)[..@choices.size - 1])
  proof filled_seat(@question(), old @seats, @seats, group, person)
  prove @question().lists_holders(@seats, @choices)
  prove @question().can_undo(@latest(), @seats, old @seats)
  proof unfold @question().reaches(@seats, @choices)
}

// Undoes `fill`, and returns the person who had the group.
fn Search.vacate(edit self) -> Size {
  proved require @is_between_choices() and not @choices.is_empty()
  claim @is_choosing()
  claim @choices.size == old @choices.size
  claim @seats[@latest().group].free.has(result)
  claim holder_of(old @seats, @latest().group) == result
  claim every other: Size {
    other == @latest().group or holder_of(old @seats, other) == holder_of(@seats, other)
  }

  group = @latest().group
  person = @seats[group].holder else never
  @seats[group].holder = none
  var saved = replace(edit @latest().saved, [])
  while saved.pop() is some((neighbor, seat)) {
    invariant identical(restored(@seats, saved), undone(old @seats, (old self).latest()))
    decreases saved.size

    @seats[neighbor] = seat
  }

  @latest().saved = saved  // The next holder reuses its memory.
  person
}

// How many guesses have been made. A guess gives a group to one of several people who are free for
// it.
pub spec fn guesses() -> Int { Search.fill(_, _, true).calls.size }
