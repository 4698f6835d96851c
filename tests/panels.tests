// The panels that the tests of waivers share.
import whomay { Step, Workflow }
import ./asking { Asker }
import ./helpers { apart, different, numbered, step, teams_of, waivable }
import ./model { Case }

// Seats for different teams, under the waivable rule "panel". Anyone may take any seat.
pub fn panel(
  seat_count: Size,
  team_count: Size,
  team_size: Size = 5,
  first_seat: Size = 0,
) -> Case {
  people = numbered("person", team_size * team_count)
  seats = List.filled_by(seat_count, n => "seat{first_seat + n}")
  Case {
    steps: seats.map(name => Step { name, candidates: people }),
    teams: teams_of(people, team_count),
    rules: [waivable("panel", apart(seats.join(" ")))],
    done: Map(),
  }
}

pub fn large_panel(seat_count: Size = 12, team_count: Size = 10) -> Workflow {
  Asker.new(panel(seat_count, team_count, team_size: 200, first_seat: 1)).workflow
}

// Adds pairs of steps that need no waiver.
pub fn with_easy_pairs(take case: Case, count: Int) -> Case {
  for n in 0..count {
    case.steps.append([step("a{n}", "X Y Z"), step("b{n}", "X Y Z")])
    case.rules.push(different("a{n} b{n}"))
  }

  case
}
