// Puts records in a form that the search needn't know about.
//
// A step that has a record gets a copy, which takes its place in different-team rules. The copy's
// only option is a *past self*: an extra person who's on the record's teams. The step itself stays
// with its doer, so the other kinds of rule, and the doer's other steps, go by today.
//
// Copies are numbered after the steps, and past selves after the people, in the workflow's order.

part of roster

// The numbers break the search's ties, so they mustn't depend on how the caller loaded the records.
fn in_step_order(records: Records, steps: Set<Text>) -> Records {
  proved require every step, _ in records { steps.has(step) }
  claim are_same_records(result, records)

  var ordered = Records()
  for step in steps {
    if records.get(step) is some(record) { ordered[step] = record }
  }

  ordered
}

// Returns the options of each record's copy.
fn past_options(people: Set<Text>, records: Records) -> List<BitSet> {
  claim result.size == records.size
  claim every at, options in result, n: Int { options.has(n) == (n == people.size + at) }

  List.filled_by(records.size, at => BitSet.of([Size(people.size + at)]))
}

// Returns the past selves who are on each team, by the team's name.
fn past_members(people: Set<Text>, records: Records) -> Map<Text, BitSet> {
  claim every team: Text, n: Int {
    has_under(result, team, n) == was_on(team, n, people, records)
  }

  var members = Map<Text, BitSet>()
  for at in 0..records.size {
    invariant every name: Text, n: Int {
      has_under(members, name, n) == (n < people.size + at and was_on(name, n, people, records))
    }

    record = records.value_at(at)
    for team in record {
      invariant every name: Text, n: Int {
        has_under(members, name, n)
          == (n < people.size + at + Int(not _rest.has(name)) and was_on(name, n, people, records))
      }

      members.get_or_insert(team, BitSet.new()).add(Size(people.size + at))
    }
  }

  members
}

// Makes a team of each doer and their past selves, since a different-team rule asks for two people
// whatever teams they've been on.
fn teams_of_selves(people: Set<Text>, done: Assignment, records: Records) -> List<BitSet> {
  proved require every step, _ in records { done.get(step) is some(doer) and people.has(doer) }
  spec count = people.size + records.size
  claim every team in result { is_below(team, count) }
  claim every p in 0..count, q in 0..count {
    if any team in result { team.has(p) and team.has(q) } {
      name_of(p, people, done, records) == name_of(q, people, done, records)
    }
  }

  claim every p in people.size..count, q in 0..count {
    if name_of(p, people, done, records) == name_of(q, people, done, records) {
      any team in result { team.has(p) and team.has(q) }
    }
  }

  var teams = Map<Text, BitSet>()
  for at in 0..records.size {
    invariant every n in people.size..people.size + at {
      teams.has(name_of(n, people, done, records))
    }

    invariant every name, team in teams, n: Int {
      team.has(n) == (0 <= n < people.size + at and name_of(n, people, done, records) == name)
    }

    doer = done[records.key_at(at)]
    teams.get_or_insert(doer, BitSet.of([number_in(people, doer)])).add(Size(people.size + at))
  }

  teams.values()
}

pub spec fn are_same_records(one: Records, other: Records) -> Bool {
  every step: Text { identical(one.get(step), other.get(step)) }
}

// The name of the person who has this number, or whose past self has.
pub spec fn name_of(number: Int, people: Set<Text>, done: Assignment, records: Records) -> Str {
  if not 0 <= number < people.size + records.size { return "" }
  if number < people.size { return people.key_at(number) }
  done.get(records.key_at(number - people.size)) else ""
}

// The record that a number goes by, which is none unless it's a past self's.
pub spec fn record_of(number: Int, people: Set<Text>, records: Records) -> read Set<Text>? {
  if not 0 <= number - people.size < records.size { return none }
  records.value_at(number - people.size)
}

// Whether a number is that of a past self who's on the team.
spec fn was_on(team: Str, number: Int, people: Set<Text>, records: Records) -> Bool {
  record_of(number, people, records) is some(record) and record.has(team)
}

spec fn has_under(members: Map<Text, BitSet>, team: Str, number: Int) -> Bool {
  members.get(team) is some(numbers) and numbers.has(number)
}
