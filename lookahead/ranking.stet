// Finds the teams that divide a firm up, such as its departments, among others that cut across
// those or lie within them. The search reasons with a person's best-ranked team first. Any ranking
// would be sound, but a poor one costs guesses.

import bitset { BitSet }

// Gives each team a rank, where higher is better. It picks a few teams that have everyone between
// them, and ranks those by how many people are on no other that it picked. So a large team whose
// members all have a department comes after the departments. Only the first `people` are counted,
// so that past selves don't change the ranks.
pub fn rank_teams(teams: [BitSet], people: Size) -> List<Int> {
  claim result.size == teams.size
  claim every rank in result { rank >= -1 }
  claim never panics
  claim terminates

  picked = pick_cover(teams, people)
  var seen = BitSet.new(), seen_twice = BitSet.new()
  for at, team in teams {
    if not picked.has(at) { continue }
    var again = copy team
    again.retain_all(seen)
    seen_twice.add_all(again)
    seen.add_all(team)
  }

  seen.retain_all(seen_twice.complement(people))
  List.filled_by(teams.size, at => if picked.has(at) { teams[at].count_shared(seen) } else { -1 })
}

// Keeps picking the team that has the most people who are on none that's been picked. A tie goes to
// the earlier team.
fn pick_cover(teams: [BitSet], people: Size) -> BitSet {
  var picked = BitSet.new(), left = BitSet.new().complement(people)

  // Each team waits under its latest count of such people, which can only have fallen since.
  var waiting = Map<Size, List<Size>>()
  for at, team in teams {
    invariant every _, list in waiting, number in list { number < teams.size }

    waiting.get_or_insert(team.count_shared(left), []).push(at)
  }

  for most in reverse 1..=people {
    invariant every _, list in waiting, number in list { number < teams.size }

    due = waiting.swap_remove(most) else continue
    for at in due.sorted() {
      invariant every _, list in waiting, number in list { number < teams.size }

      count = teams[at].count_shared(left)
      if count < most {
        waiting.get_or_insert(count, []).push(at)
      } else {
        picked.add(at)
        left.remove_all(teams[at])
      }
    }
  }

  picked
}
