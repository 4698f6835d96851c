// A case with its names replaced by numbers, which is the form that the search works on.

import bitset { BitSet }
import ../whomay { Absences, Assignment, Facts, Kind, Records, Rule, Step, Team, Workflow, fits }
import ./ranking { rank_teams }

part excuses, past

// Steps and rules are numbered by their positions in the workflow.
pub data NumberedRule { kind: Kind, steps: List<Size> }

// The parts that are frozen are shared with each narrowed copy.
pub type Roster {
  pub readonly steps: Frozen<Set<Text>>,
  pub readonly people: Frozen<Set<Text>>,
  // The records, in the order that their copies and past selves are numbered in.
  pub readonly records: ProofOnly<Records>,
  // The search goes by these counts, which take in a copy and a past self for each record.
  pub readonly step_count: Size,
  pub readonly person_count: Size,
  pub readonly rules: List<NumberedRule>,
  // Who may take each step. For one that's done, that's just whoever did it, away or not.
  pub readonly options: List<BitSet>,
  // Each team's members, with the team that's largest today first.
  pub readonly members: Frozen<List<BitSet>>,
  // Each person's teams, with the best-ranked first.
  pub readonly teams_of: Frozen<List<List<Size>>>,
}
  claim @step_count >= @steps.size and @person_count >= @people.size
  claim @options.size == @step_count and @teams_of.size == @person_count
  claim every rule in @rules, step in rule.steps {
    step < if rule.kind == :different_team { @step_count } else { @steps.size }
  }
  claim every people in @options { is_below(people, @person_count) }
  claim every step in 0..@steps.size { is_below(@options[step], @people.size) }
  claim every step in @steps.size..@step_count, n: Int {
    if @options[step].has(n) { n - @people.size == step - @steps.size }
  }
  claim lists_teams(@teams_of, @members)
  claim every rule in @rules, step in rule.steps, person: Size {
    if rule.kind == :different_team and step < @options.size and @options[step].has(person) {
      is_on_a_team(@members, person)
    }
  }

pub fn Roster.new(workflow: Workflow, facts: Facts, away: Absences) -> Roster {
  proved require workflow.accepts_records(facts) and workflow.has_teams_for(facts)
  proved require identical(away.listed, facts.away)
  claim result.describes(workflow, facts) and result.has_distinct_steps()

  steps = Set.of(workflow.steps.map(step => step.name))
  prove every at, step in workflow.steps { steps.key_at(at) == step.name }
  records = in_step_order(facts.records, steps)
  rules = workflow.rules.map(rule => number_rule(rule, steps, records))
  (people, own_options) = number_people(workflow.steps, facts, away)
  options = own_options + past_options(people, records)
  members =
    number_teams(workflow.teams, people, records) + teams_of_selves(people, facts.done, records)
  prove every at, rule in rules, step in rule.steps, person: Size {
    if rule.kind == :different_team and options[step].has(person) { is_on_a_team(members, person) }
  } by {
    if step < steps.size {
      prove workflow.rules[at].steps.has(workflow.steps[step].name)
      prove not records.has(workflow.steps[step].name)
      prove fits(workflow.steps[step], people.key_at(person), facts)
      prove workflow.is_on_a_team(people.key_at(person))
    }
  }

  (step_count, person_count) = (steps.size + records.size, people.size + records.size)
  teams_of = teams_by_person(members, person_count, rank_teams(members, people.size))
  Roster {
    steps: Frozen.of(steps),
    people: Frozen.of(people),
    records: proof_only(records),
    step_count,
    person_count,
    rules,
    options,
    members: Frozen.of(members),
    teams_of: Frozen.of(teams_of),
  }
}

fn number_rule(rule: Rule, steps: Set<Text>, records: Records) -> NumberedRule {
  proved require every name in rule.steps { steps.has(name) }
  claim result.describes(rule, steps, records)

  numbers = rule.steps.map(name => {
    if rule.kind == :different_team and records.position(name) is some(at) {
      Size(steps.size + at)
    } else {
      number_in(steps, name)
    }
  })

  NumberedRule { kind: rule.kind, steps: numbers }
}

// Returns everyone who has a part in the case, and each step's options.
fn number_people(steps: [Step], facts: Facts, away: Absences) -> (Set<Text>, List<BitSet>) {
  proved require identical(away.listed, facts.away)
  claim result.1.size == steps.size
  claim every at, step in steps { are_options(result.1[at], step, facts, result.0) }

  var people = Set<Text>(), options = List<BitSet>()
  for at, step in steps {
    invariant options.size == at
    invariant every i in 0..at { are_options(options[i], steps[i], facts, people) }

    names = if facts.done.get(step.name) is some(person) {
      [person]
    } else if away.listed.is_empty() {
      step.candidates  // This saves copying every name.
    } else {
      step.candidates.filter(person => not away.has(person))
    }

    people.extend(names)
    options.push(numbers_in(people, names))
  }

  (people, options)
}

// Returns each team's members and past selves, with the team that's largest today first.
fn number_teams(teams: [Team], people: Set<Text>, records: Records) -> List<BitSet> {
  claim every numbers in result { is_below(numbers, people.size + records.size) }
  claim every p: Int, q: Int {
    (any numbers in result { numbers.has(p) and numbers.has(q) }) == any team in teams {
      has_member(team, p, people, records) and has_member(team, q, people, records)
    }
  }

  past = past_members(people, records)
  var members = teams.map(team => {
    var numbers = numbers_in(people, team.members)
    if past.get(team.name) is some(selves) { numbers.add_all(selves) }
    numbers
  })

  members.sort_by_int(team => -team.count_in(0, people.size))
  members
}

fn teams_by_person(members: [BitSet], people: Size, ranks: [Int]) -> List<List<Size>> {
  proved require every team in members { is_below(team, people) }
  proved require ranks.size == members.size and every rank in ranks { rank >= -1 }
  claim result.size == people and lists_teams(result, members)

  var teams_of = List.filled(people, List<Size>())
  for at, team in members {
    invariant teams_of.size == people and lists_teams(teams_of, members[..at])

    listed = team.list()
    for next, person in listed {
      invariant every p, teams in teams_of, t: Size {
        teams.has(t)
          == if t == at { listed[..next].has(Size(p)) } else { t < at and members[t].has(p) }
      }

      teams_of[person].push(at)
    }
  }

  teams_of.map(teams => best_first(teams, ranks))
}

// It sorts pairs, since an index in a sort's key can only be proved by an assumed claim of std's.
fn best_first(teams: [Size], ranks: [Int]) -> List<Size> {
  proved require every team in teams { team < ranks.size and ranks[team] >= -1 }
  claim every team: Size { result.has(team) == teams.has(team) }

  teams.map(team => (-ranks[team], team)).sorted().map(((_, team)) => team)
}

pub fn number_in(names: Set<Text>, name: Str) -> Size {
  proved require names.has(name)
  claim result < names.size and names.key_at(result) == name

  names.position(name) else never
}

// Leaves out the names that have no number, such as a team's members who have no part in the case.
fn numbers_in(people: Set<Text>, names: [Text]) -> BitSet {
  claim every n: Int {
    result.has(n) == (0 <= n < people.size and names.has(people.key_at(n)))
  }

  BitSet.of(names.filter_map(name => people.position(name).map(number => Size(number))))
}

pub fn Roster.rule_numbers(self) -> List<Size> {
  claim every number: Size { result.has(number) == (number < @rules.size) }
  claim every number in result { number < @rules.size }

  List.filled_by(@rules.size, number => Size(number))
}

// Returns the case with each of its other rules left in its place, but naming no steps.
pub fn Roster.with_only(self, kept: BitSet) -> Roster {
  claim result.has_only(kept, self)

  rules = List.filled_by(@rules.size, number => {
    if kept.has(number) { @rules[number] } else { NumberedRule { ..@rules[number], steps: [] } }
  })

  Roster { ..self, rules }
}

// Returns the case with a further different-person rule for each of these lists of steps.
pub fn Roster.with_different_people(self, lists: [List<Size>]) -> Roster {
  proved require every steps in lists, step in steps { step < @steps.size }
  claim result.adds_different_people(lists, self)

  more = lists.map(steps => NumberedRule { kind: :different_person, steps })
  Roster { ..self, rules: @rules + more }
}

// Turns each step's person back into names, and leaves out the copies.
pub fn Roster.named(self, people: [Size]) -> Assignment {
  proved require @offers(people)
  claim every name, _ in result { @steps.has(name) }
  claim every step in 0..@steps.size {
    result.get(@steps.key_at(step)) == @people.key_at(people[step])
  }

  var assignment = Assignment()
  for step, person in people[..@steps.size] {
    assignment[@steps.key_at(step)] = @people.key_at(person)
  }

  assignment
}

// Returns a person, and everyone who shares a team with them.
pub fn Roster.colleagues(self, person: Size) -> BitSet {
  proved require person < @person_count
  claim every other: Int { result.has(other) == @are_colleagues(person, other) }

  var colleagues = BitSet.of([person])
  for team in @teams_of[person] { colleagues.add_all(@members[team]) }
  colleagues
}

// Returns a person's colleagues who are on each of these teams that the person is on.
pub fn Roster.on_same_teams(self, person: Size, teams: BitSet) -> BitSet {
  proved require person < @person_count
  claim result.has(person)
  claim every other: Int {
    if result.has(other) { @is_on_teams_of(other, person, teams) }
  }

  var people = @colleagues(person)
  for at, team in @teams_of[person] {
    invariant every earlier in @teams_of[person][..at], other: Int {
      if teams.has(earlier) and people.has(other) { @members[earlier].has(other) }
    }

    if teams.has(team) { people.retain_all(@members[team]) }
  }

  people
}

pub fn Roster.main_team_of(self, person: Size) -> Size {
  proved require person < @person_count and is_on_a_team(@members, person)
  claim result < @members.size and @members[result].has(person)

  @teams_of[person].first() else never
}

pub fn Roster.largest_team_of(self, person: Size) -> Size {
  proved require person < @person_count and is_on_a_team(@members, person)
  claim result < @members.size and @members[result].has(person)

  @teams_of[person].min() else never
}

// Whether there's a choice among these people. It doesn't count them, since proofs know nothing of
// a count.
pub fn has_several(people: BitSet) -> Bool {
  claim result == has_two(people)

  first = people.first_from(0) else return false
  people.first_from(first + 1) is not none
}

// A person for each step, or for each group. Claims use it to speak of every way to fill a case.
pub spec data Plan { people: List<Size> }

pub spec fn Plan.at(self, number: Int) -> Size { @people.get(number) else 0 }

pub spec fn Plan.gives_to_one(self, steps: [Size]) -> Bool {
  every step in steps { @at(step) == @at(steps[0]) }
}

pub spec fn is_on_a_team(members: [BitSet], person: Size) -> Bool {
  any team in members { team.has(person) }
}

// Whether these are the same person, or two who share a team.
pub spec fn Roster.are_colleagues(self, first: Int, second: Int) -> Bool {
  first == second or any team in @members { team.has(first) and team.has(second) }
}

// Whether this is the whole case, but for the steps of the rules that aren't kept.
pub spec fn Roster.has_only(self, kept: BitSet, whole: Roster) -> Bool {
  @differs_only_in_rules(whole)
    and @rules.size == whole.rules.size
    and every number, rule in @rules {
      if kept.has(number) { identical(rule, whole.rules[number]) } else { rule.steps.is_empty() }
    }
}

pub spec fn Roster.adds_different_people(self, lists: [List<Size>], before: Roster) -> Bool {
  @differs_only_in_rules(before)
    and @rules.size == before.rules.size + lists.size
    and every number, rule in @rules {
      if number < before.rules.size {
        identical(rule, before.rules[number])
      } else {
        rule.kind == :different_person and rule.steps == lists[number - before.rules.size]
      }
    }
}

pub spec fn Roster.differs_only_in_rules(self, other: Roster) -> Bool {
  @step_count == other.step_count
    and @steps.size == other.steps.size
    and identical(@options, other.options)
    and identical(@members, other.members)
}

// Whether each step goes to one of its options.
pub spec fn Roster.offers(self, people: [Size]) -> Bool {
  people.size == @step_count and every step, person in people { @options[step].has(person) }
}

// Whether giving the steps to these people finishes the case.
pub spec fn Roster.is_filled_by(self, people: [Size]) -> Bool {
  @offers(people) and every rule in @rules, j in 0..rule.steps.size, i in 0..j {
    @may_pair(rule.kind, people[rule.steps[i]], people[rule.steps[j]])
  }
}

pub spec fn Roster.may_pair(self, kind: Kind, first: Int, second: Int) -> Bool {
  match kind {
    :same_person => first == second
    :different_person => first != second
    :different_team => not @are_colleagues(first, second)
  }
}

// Whether `other` is on each of these teams that `person` is on.
pub spec fn Roster.is_on_teams_of(self, other: Int, person: Int, teams: BitSet) -> Bool {
  every at, team in @members {
    if teams.has(at) and team.has(person) { team.has(other) }
  }
}

pub spec fn Roster.share_one_of(self, first: Int, second: Int, teams: BitSet) -> Bool {
  any at, team in @members { teams.has(at) and team.has(first) and team.has(second) }
}

// Whether the roster says just what the workflow and the facts do, waivers aside.
pub spec fn Roster.describes(self, workflow: Workflow, facts: Facts) -> Bool {
  @steps.size == workflow.steps.size
    and @rules.size == workflow.rules.size
    and (every at, step in workflow.steps {
      @steps.key_at(at) == step.name and are_options(@options[at], step, facts, @people)
    })
    and are_same_records(@records, facts.records)
    and (every at, rule in workflow.rules { @rules[at].describes(rule, @steps, @records) })
    and @step_count == @steps.size + @records.size
    and @person_count == @people.size + @records.size
    and (every at in 0..@records.size, n: Int {
      @options[@steps.size + at].has(n) == (n == @people.size + at)
    })
    and every p in 0..@person_count, q in 0..@person_count {
      @are_colleagues(p, q) != workflow.may_pair(
        :different_team,
        name_of(p, @people, facts.done, @records),
        name_of(q, @people, facts.done, @records),
        record_of(p, @people, @records),
        record_of(q, @people, @records),
      )
    }
}

pub spec fn NumberedRule.describes(self, rule: Rule, steps: Set<Text>, records: Records) -> Bool {
  @kind == rule.kind and @steps.size == rule.steps.size and every at, step in @steps {
    if @kind == :different_team and records.has(rule.steps[at]) {
      0 <= step - steps.size < records.size and records.key_at(step - steps.size) == rule.steps[at]
    } else {
      step < steps.size and steps.key_at(step) == rule.steps[at]
    }
  }
}

// Whether a number is that of one of a team's members, or of a past self who's on it.
spec fn has_member(team: Team, number: Int, people: Set<Text>, records: Records) -> Bool {
  (0 <= number < people.size and team.members.has(people.key_at(number)))
    or was_on(team.name, number, people, records)
}

// Whether `options` has the numbers of just those who could have the step in a finished case.
pub spec fn are_options(options: BitSet, step: Step, facts: Facts, people: Set<Text>) -> Bool {
  (every name: Text {
    if fits(step, name, facts) { people.has(name) }
  })
    and every n: Int {
      options.has(n) == (0 <= n < people.size and fits(step, people.key_at(n), facts))
    }
}

pub spec fn has_two(people: BitSet) -> Bool {
  any one: Size {
    any other: Size { one != other and people.has(one) and people.has(other) }
  }
}

pub spec fn is_below(numbers: BitSet, limit: Int) -> Bool {
  every n: Int {
    if numbers.has(n) { 0 <= n < limit }
  }
}

pub spec fn lists_teams(teams_of: [List<Size>], members: [BitSet]) -> Bool {
  every person, teams in teams_of, team: Size {
    teams.has(team) == (team < members.size and members[team].has(person))
  }
}
