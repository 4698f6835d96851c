// Times two large panels, with everyone there and with one team away. Someone is waiting at a
// screen for these answers, so it fails if one takes 10 seconds.
import whomay { Kind, Rule, Step, Team, Workflow }

fn numbered(word: Str, count: Size) -> List<Text> { List.filled_by(count, n => "{word} {n + 1}") }

// Has a team for each seat, and everyone as a candidate for every seat.
fn panel(kind: Kind, seat_count: Size, team_size: Size) -> Workflow {
  seats = numbered("seat", seat_count)
  teams =
    numbered("team", seat_count).map(name => Team { name, members: numbered(name, team_size) })
  people = teams.flat_map(team => team.members)
  Workflow.new(
    seats.map(name => Step { name, candidates: people }),
    if kind == :different_team { teams } else { [] },
    [Rule { name: "panel", kind, steps: seats }],
  )
}

// Asks who may take the first seat, and expects so many to be allowed and fatal within 10 seconds.
fn sorts_in_time(workflow: Workflow, away: [Text], allowed: Size, fatal: Size) -> Bool {
  start = Clock.monotonic()
  answer = workflow.who_may_take("seat 1", Map(), away: away)
  took = Clock.monotonic() - start
  Console.print("{answer.allowed.size} allowed and {answer.fatal.size} fatal, in {took.ms()} ms")
  others = workflow.rules[0].steps[1..]
  took < 10s
    and (answer.allowed.size, answer.fatal.size) == (allowed, fatal)
    and answer.fatal.all((_, why) => why.steps == others and why.rules == workflow.rules)
}

fn main() -> u8 {
  papers = panel(:different_person, 300, 1)
  seats = panel(:different_team, 50, 200)
  passes = [
    sorts_in_time(papers, [], 300, 0),
    sorts_in_time(papers, ["team 300 1"], 0, 299),
    sorts_in_time(seats, [], 10_000, 0),
    sorts_in_time(seats, seats.teams[0].members, 0, 9_800),
  ]

  if passes.has(false) { 1 } else { 0 }
}
