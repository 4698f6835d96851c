// Looks for a way to finish a case. It fills the group with the fewest people left, takes that
// choice away from the group's neighbors, and backs up when a group has nobody.
//
// Each dead end comes with a set of links to blame: with those links alone, the choices so far lead
// nowhere. The search backs up past any choice that none of them touches, and the last such set is
// what explains a fatal verdict. The teams that ruled people out are blamed too, so that one member
// can be tried for a whole team, whatever other teams they're on.
//
// The choices are kept in a list, and not on the stack, so that a case may have any number of
// steps.
//
// proofs/blame.stet says why the blame is right, and is the place to start reading the proofs.

import bitset { BitSet }
import ./puzzle { Cause, Link, Puzzle, filled_group, is_in, kept_link, options_have_teams }
import ./roster { Plan, Roster, has_several, has_two, is_below, is_on_a_team }

part counting, retreat, proofs/blame, proofs/choices, proofs/panels

// `finished` holds each step's person.
pub type Outcome = finished(List<Size>) | stuck(Cause) | out_of_budget

type Search {
  roster: read Roster,
  puzzle: read Puzzle,
  // The step that's asked about, and who would take it.
  step: ProofOnly<Size>,
  person: ProofOnly<Size>,
  seats: List<Seat>,
  choices: List<Choice> = [],
}
  claim @puzzle.follows_from(@roster) and @seats.size == @puzzle.groups.size
  claim every choice in @choices { choice.group < @seats.size }

// The state of one group. `free` is those of its options that no filled neighbor rules out.
type Seat { free: BitSet, free_count: Size, holder: Size? = none }

type Choice {
  group: Size,
  // The people who are known to lead nowhere, given the earlier choices.
  failed: BitSet = BitSet.new(),
  // What's to blame for that.
  blamed: Blame = Blame {},
  // The seat of each neighbor, from before the present holder narrowed it.
  saved: List<(Size, Seat)> = [],
}

// The links behind a dead end, and the teams by which holders ruled people out across those links.
type Blame { links: BitSet = BitSet.new(), teams: BitSet = BitSet.new() }

fn Blame.add_all(edit self, other: Blame) {
  claim @is_union_of(old self, other)

  @links.add_all(other.links)
  @teams.add_all(other.teams)
}

// Fills the puzzle after `person` takes `step`. Each guess among several people costs 1 of the
// budget.
pub fn solve(
  roster: Roster,
  puzzle: Puzzle,
  step: Size,
  person: Size,
  edit budget: Size,
) -> Outcome {
  proved require puzzle.follows_from(roster) and step < roster.step_count
  claim if result is :stuck(cause) { cause.strands(roster, step, person) }
  claim if result is :stuck(cause) {
    every rule in cause.rules { puzzle.mentions(rule) }
  }

  claim if result is :finished(people) and puzzle.enforces_all(roster) {
    roster.is_filled_by(people) and people.get(step) == person
  }

  claim budget <= old budget
  claim guesses() == old budget - budget
  claim if result is :out_of_budget { budget == 0 }
  claim terminates

  var seats = puzzle.groups.map(group => Seat.new(group.options))
  edit asked = seats[puzzle.group_of[step]]
  asked.narrow_to(BitSet.of([person]))

  // Anyone will do for a group that has no neighbors.
  for group, edit seat in seats {
    if puzzle.groups[group].links.is_empty() { seat.holder = seat.free.first_from(0) }
  }

  var search = Search { roster, puzzle, step: proof_only(step), person: proof_only(person), seats }
  search.run(edit budget)
}

fn Seat.new(take free: BitSet) -> Seat { Seat { free_count: free.count(), free } }

fn Seat.narrow_to(edit self, people: BitSet) {
  @free.retain_all(people)
  @free_count = @free.count()
}

fn Search.run(edit self, edit budget: Size) -> Outcome {
  proved require @is_between_choices()
  claim if result is :stuck(cause) { cause.strands(@roster, @step, @person) }
  claim if result is :stuck(cause) {
    every rule in cause.rules { @puzzle.mentions(rule) }
  }

  claim if result is :finished(people) and @puzzle.enforces_all(@roster) {
    @roster.is_filled_by(people) and if @step < people.size { people[@step] == @person }
  }

  claim budget <= old budget
  claim guesses() == old budget - budget
  claim if result is :out_of_budget { budget == 0 }

  while @tightest_open_group() is some(group) {
    invariant @is_between_choices()

    // Backing up always leads to a guess, and any other pass fills one more group.
    decreases (budget, open_count(@seats))

    spec seats = @seats
    @choices.push(Choice { group })
    while @next_person() is none {
      invariant identical(@seats, seats) or @has_tried_someone()
      decreases @choices.size

      if @back_up() is some(cause) { return :stuck(cause) }
    }

    is_guess = has_several(@seats[@latest().group].free)
    if is_guess {
      if budget == 0 { return :out_of_budget }
      budget -= 1
    }

    @fill(@next_person() else never, is_guess)
  }

  people = @holders()
  proof full_seats(@goal(), @seats, people)
  :finished(people)
}

fn Search.latest(self) -> edit Choice {
  require not @choices.is_empty()

  @choices[@choices.size - 1]
}

// Returns each step's person.
fn Search.holders(self) -> List<Size> {
  proved require every seat in @seats { seat.holder is not none }
  claim result.size == @puzzle.group_of.size
  claim every step, group in @puzzle.group_of { holder_of(@seats, group) == result[step] }

  var people = List<Size>()
  people.reserve(@puzzle.group_of.size)
  for group in @puzzle.group_of { people.push(@seats[group].holder else never) }
  people
}

// Ties go to the group with the most neighbors.
fn Search.tightest_open_group(self) -> Size? {
  claim if result is some(group) { group < @seats.size and @seats[group].holder is none }
  claim if result is none {
    every seat in @seats { seat.holder is not none }
  }

  var best: Size? = none, best_rank = (0, 0)
  for group, seat in @seats {
    if seat.holder is not none { continue }
    rank = (Int(seat.free_count), -@puzzle.groups[group].links.size)
    if best is none or rank < best_rank { (best, best_rank) = (some(group), rank) }
  }

  best
}

fn Search.next_person(self) -> Size? {
  proved require not @choices.is_empty()
  claim if result is some(person) { @is_untried(person) }
  claim if result is none {
    every person: Size { not @is_untried(person) }
  }

  choice = @latest()
  free = @seats[choice.group].free
  for person in free.iter() {
    invariant every other: Size {
      if @is_untried(other) { _rest.has(other) }
    }

    if not choice.failed.has(person) { return person }
  }

  none
}

// Gives up the latest choice, which has nobody left to try, and reopens the last one that had a
// part in that. If none had, the case can't be finished, and this returns why.
fn Search.back_up(edit self) -> Cause? {
  proved require @is_choosing()
  proved require every person: Size { not @is_untried(person) }
  claim if result is some(cause) { cause.strands(@roster, @step, @person) }
  claim if result is some(cause) {
    every rule in cause.rules { @puzzle.mentions(rule) }
  }

  claim if result is none { @is_choosing() and @has_tried_someone() }
  claim @choices.size < old @choices.size

  spent = @choices.pop() else never
  var blamed = @what_rules_out(spent.group, spent.failed)
  spec narrowing = blamed
  blamed.add_all(spent.blamed)
  proof spent_choice(@goal(), @seats, spent, narrowing, blamed)

  while not @choices.is_empty() {
    invariant @is_between_choices()
    invariant @goal().is_dead_end(blamed, @seats, spent.group)
    decreases @choices.size

    spec filled = @seats
    person = @vacate()
    proof undone_choice(@goal(), blamed, filled, @seats, @latest().group, person)
    if not @learn_from(person, blamed) {
      _ = @choices.pop()
      continue
    }

    shortage = @shortage() else return none
    _ = @choices.pop()
    blamed = @retreat(shortage)
  }

  cause = @puzzle.cause(spent.group, blamed.links)
  proof last_dead_end(@goal(), blamed, @seats, spent.group, cause)
  cause
}

// Records that a person led nowhere in the latest choice. Returns false if that choice had no part
// in it.
fn Search.learn_from(edit self, person: Size, blamed: Blame) -> Bool {
  spec group = (old self).latest_group()
  proved require @is_choosing() and @seats[group].free.has(person)
  proved require is_below(blamed.links, @puzzle.links.size)
  proved require blamed.links.is_empty() or @goal().dooms(blamed, @seats, group, person)
  claim @is_choosing()
  claim @choices.size == old @choices.size
  claim result == @goal().touches(blamed.links, group)
  claim if result { @has_tried_someone() }

  links = @puzzle.groups[@latest().group].links.values().filter(link => blamed.links.has(link))
  prove @goal().lists_touching(links, blamed.links, group)
  if links.is_empty() { return false }
  prove could_have(@seats, group, person)
  if links.all(link => @puzzle.links[link].by_team) {
    // Only the person's blamed teams mattered, so anyone who's on those would do no better.
    @latest().failed.add_all(@roster.on_same_teams(person, blamed.teams))
  } else {
    @latest().failed.add(person)
  }

  @latest().blamed.add_all(blamed)
  proof learned_choice(
    @goal(),
    @seats,
    (old @choices)[@choices.size - 1],
    @choices[@choices.size - 1],
    person,
    blamed,
    links,
  )
  true
}

// Whom a holder rules out: those on their main team, those on any of their teams, or themselves.
table Ground | by_team: Bool {
  main_team  | true
  any_team   | true
  person     | false
}

// Returns links to filled groups, and teams of their holders, that are enough to rule out all of a
// group's options but `except`. It prefers the widest grounds, so that whole teams can be passed
// over, and then earlier choices, so that the search can back up further.
fn Search.what_rules_out(self, group: Size, except: BitSet) -> Blame {
  proved require group < @seats.size and @seats[group].holder is none
  proved require @goal().allows(@seats)
    and @goal().explains(@seats)
    and @goal().lists_holders(@seats, @choices)
  claim @goal().narrows(result, @seats, group, except)
  claim result.links.is_empty() or @goal().touches(result.links, group)
  claim is_below(result.links, @puzzle.links.size)

  spec goal = @goal()
  var blame = Blame {}, people = copy @puzzle.groups[group].options
  people.remove_all(except)
  for pass, ground in Ground.all {
    invariant is_below(blame.links, @puzzle.links.size)
    invariant blame.links.is_empty() or goal.touches(blame.links, group)
    invariant every person: Int {
      if goal.may_take(group, person) and not except.has(person) and not people.has(person) {
        goal.keeps_out(blame, @seats, group, person)
      }
    }

    // Nobody who's left is ruled out by a link of a kind that has had its last pass.
    invariant every choice in @choices, person: Int {
      if people.has(person)
          and goal.link_between(group, choice.group) is some(link)
          and goal.rules_out(@puzzle.links[link], @seats, group, person) {
        pass <= 1 + Int(not @puzzle.links[link].by_team)
      }
    }

    if people.is_empty() { return blame }
    for at, choice in @choices {
      invariant is_below(blame.links, @puzzle.links.size)
      invariant blame.links.is_empty() or goal.touches(blame.links, group)
      invariant every person: Int {
        if goal.may_take(group, person) and not except.has(person) and not people.has(person) {
          goal.keeps_out(blame, @seats, group, person)
        }
      }

      invariant every i, other in @choices, person: Int {
        if people.has(person)
            and goal.link_between(group, other.group) is some(link)
            and goal.rules_out(@puzzle.links[link], @seats, group, person) {
          pass + Int(i < at) <= 1 + Int(not @puzzle.links[link].by_team)
        }
      }

      link = @puzzle.groups[group].links.get(choice.group) else continue
      holder = @seats[choice.group].holder else continue
      if @puzzle.links[link].by_team != ground.by_team { continue }
      prove could_have(@seats, choice.group, holder)
      prove if ground.by_team { is_on_a_team(@roster.members, holder) } by {
        options_have_teams(@puzzle, @roster, @puzzle.links[link])
      }

      spec before = blame
      if @rule_out(holder, ground, edit people, edit blame.teams) { blame.links.add(link) }
      proof more_kept_out(goal, before, blame, @seats, group, link, holder)
    }
  }

  blame
}

// Takes those whom a holder rules out from `people`, and adds the teams that did it to `teams`.
// Returns whether there were any.
fn Search.rule_out(
  self,
  holder: Size,
  ground: Ground,
  edit people: BitSet,
  edit teams: BitSet,
) -> Bool {
  proved require holder < @roster.person_count
  proved require if ground.by_team { is_on_a_team(@roster.members, holder) }
  claim is_within(old teams, teams) and is_within(people, old people)
  claim every person: Int {
    if (old people).has(person) and not people.has(person) {
      result and @goal().clash_over(teams, ground.by_team, holder, person)
    }
  }

  claim every person: Int {
    if people.has(person) and ground != :main_team {
      not @goal().clash(ground.by_team, holder, person)
    }
  }

  if not ground.by_team { return people.remove(holder) }
  var has_removed = false
  for at, team in @roster.teams_of[holder] {
    invariant is_within(old teams, teams) and is_within(people, old people)
    invariant every person: Int {
      if (old people).has(person) and not people.has(person) {
        has_removed and @roster.share_one_of(holder, person, teams)
      }
    }

    invariant every i in 0..at, person: Int {
      if people.has(person) { not @roster.members[@roster.teams_of[holder][i]].has(person) }
    }

    if people.has_any(@roster.members[team]) {
      people.remove_all(@roster.members[team])
      teams.add(team)
      has_removed = true
    }

    if ground is :main_team { break }
  }

  has_removed
}

// Gives the latest choice's group to a person. `_is_guess` lets claims count the guesses.
fn Search.fill(edit self, person: Size, _is_guess: Bool) {
  proved require _is_guess == @has_several_free()
  proved require @is_choosing() and @is_untried(person)
  claim @is_between_choices()
  claim open_count(@seats) < open_count(old @seats)

  group = @latest().group
  alone = BitSet.of([person])
  colleagues = @roster.colleagues(person)
  var saved = replace(edit @latest().saved, [])
  links = @puzzle.groups[group].links
  for neighbor, link in links {
    invariant identical(restored(@seats, saved), old @seats)
    invariant every (at, seat) in saved {
      at < @seats.size and at != group and identical(seat, (old @seats)[at])
    }

    invariant @seats.size == old @seats.size and open_count(@seats) == open_count(old @seats)
    invariant every other: Size { holder_of(@seats, other) == holder_of(old @seats, other) }
    invariant every other in 0..@seats.size {
      if links.get(other) is some(number)
          and not _rest.has(Size(other))
          and @seats[other].holder is none {
        @goal().is_narrowed(@seats[other], (old @seats)[other], @puzzle.links[number], person)
      } else {
        identical(@seats[other], (old @seats)[other])
      }
    }

    ruled_out = if @puzzle.links[link].by_team { colleagues } else { alone }
    if @seats[neighbor].holder is none and @seats[neighbor].free.has_any(ruled_out) {
      var free = copy @seats[neighbor].free
      free.remove_all(ruled_out)
      saved.push((neighbor, replace(edit @seats[neighbor], Seat.new(free))))
    }
  }

  @latest().saved = saved
  spec narrowed = @seats
  @seats[group].holder = person
  prove identical(@seats.with_item_at(group, Seat { ..@seats[group], holder: none }), narrowed)
  prove identical(undone(@seats, @latest()), old @seats)
  prove identical(@choices[..@choices.size - 1], (old @choices)[..@choices.size - 1])
  proof filled_seat(@goal(), old @seats, @seats, group, person)
  prove @goal().lists_holders(@seats, @choices)
  prove @goal().can_undo(@latest(), @seats, old @seats)
  proof unfold @goal().reaches(@seats, @choices)
}

// Undoes `fill`, and returns the person who had the group.
fn Search.vacate(edit self) -> Size {
  proved require @is_between_choices() and not @choices.is_empty()
  claim @is_choosing()
  claim @choices.size == old @choices.size
  claim identical(@seats, undone(old @seats, (old self).latest()))
  claim @seats[@latest().group].free.has(result)
  claim holder_of(old @seats, @latest().group) == result
  claim every other: Size {
    other == @latest().group or holder_of(old @seats, other) == holder_of(@seats, other)
  }

  group = @latest().group
  person = @seats[group].holder else never
  @seats[group].holder = none
  var saved = replace(edit @latest().saved, [])
  while saved.pop() is some((neighbor, seat)) {
    invariant identical(restored(@seats, saved), undone(old @seats, (old self).latest()))
    decreases saved.size

    @seats[neighbor] = seat
  }

  @latest().saved = saved  // The next holder reuses its memory.
  person
}

// How many guesses have been made. A guess gives a group to one of several people who are free for
// it.
pub spec fn guesses() -> Int { Search.fill(_, _, true).calls.size }
