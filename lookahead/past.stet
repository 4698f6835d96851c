// Puts records in a form that the search needn't know about.
//
// A step that has a record gets a copy, which takes its place in different-team rules. The copy's
// only option is a *past self*: an extra person who's on the record's teams. The step itself stays
// with its doer, so the other kinds of rule, and the doer's other steps, go by today.
//
// Copies are numbered after the steps, and past selves after the people, in the records' order.

part of roster

// Returns the options of each record's copy.
fn past_options(people: Set<Text>, records: Records) -> List<BitSet> {
  claim result.size == records.size
  claim every at, options in result, n: Int { options.has(n) == (n == people.size + at) }

  List.filled_by(records.size, at => BitSet.of([Size(people.size + at)]))
}

// Returns the past selves who are on each team, by the team's name.
fn past_members(people: Set<Text>, records: Records) -> Map<Text, BitSet> {
  var members = Map<Text, BitSet>()
  for at in 0..records.size {
    for team in records.value_at(at) {
      members.get_or_insert(team, BitSet.new()).add(Size(people.size + at))
    }
  }

  members
}

// Makes a team of each doer and their past selves, since a different-team rule asks for two people
// whatever teams they've been on.
fn teams_of_selves(people: Set<Text>, done: Assignment, records: Records) -> List<BitSet> {
  var teams = Map<Size, BitSet>()
  for at in 0..records.size {
    doer = number_in(people, done[records.key_at(at)])
    teams.get_or_insert(doer, BitSet.of([doer])).add(Size(people.size + at))
  }

  teams.values()
}
