// Seeing that a panel is short should take about as long as filling it would, whatever its shape.
// This compares the two times, so it doesn't depend on how fast the machine is.
import random { Rng }
import whomay { Assignment, Kind, Rule, Step, Team, Workflow }

const most_times_as_long = 12

data Panel { steps: List<Step>, teams: List<Team>, kind: Kind, done: Assignment, has_chair: Bool }

fn numbered(word: Str, count: Size) -> List<Text> { List.filled_by(count, n => "{word} {n}") }

// Draws a panel that's up to three teams short. If it has a chair, it's only short once that goes
// to the first of their two candidates.
fn random_panel(edit rng: Rng) -> Panel {
  kind: Kind = if rng.chance(0.5) { :different_team } else { :different_person }
  has_chair = rng.chance(0.3)
  seats = numbered("seat", Size(rng.between(150, 250)))
  lacking = if has_chair { 0 } else { rng.between(1, 3) }
  team_size = Size(if kind == :different_team { rng.between(1, 10) } else { 1 })
  var teams = numbered("team", Size(seats.size - lacking))
    .map(name => Team { name, members: numbered(name, team_size) })
  people = teams.flat_map(team => team.members)
  share = if rng.chance(0.5) { 1.0 } else { 0.5 + 0.5 * rng.float() }
  var steps = seats.map(name => Step { name, candidates: people.filter(_ => rng.chance(share)) })
  steps[0].candidates = teams[0].members

  var done = Assignment()
  if rng.chance(0.3) {
    for n in 2..rng.between(10, 60) { done[seats[n]] = teams[n].members[0] }
  }

  if has_chair {
    steps.insert(1, Step { name: "chair", candidates: [teams[1].members[0], "guest"] })
    teams.push(Team { name: "guests", members: ["guest"] })
  }

  Panel { steps, teams, kind, done, has_chair }
}

// Returns the best of five times for one verdict, when the rule has this many of the steps.
fn Panel.time(self, count: Size, is_allowed: Bool) -> Duration {
  rule = Rule { name: "panel", kind: @kind, steps: @steps[..count].map(step => step.name) }
  workflow = Workflow.new(@steps, @teams, [rule])
  var best = 1h
  for _ in 0..5 {
    start = Clock.monotonic()
    verdict = workflow.verdict("seat 0", @steps[0].candidates[0], @done)
    best = min(best, Clock.monotonic() - start)
    is_right = if is_allowed { verdict is :allowed(_) } else { verdict is :fatal(_) }
    if not is_right { panic("a panel got the wrong verdict") }
  }

  best
}

fn main() -> u8 {
  var rng = random.new(1), slow = 0
  for n in 0..20 {
    panel = random_panel(edit rng)
    short = panel.time(panel.steps.size, is_allowed: panel.has_chair)
    roomy = panel.time(Size(panel.steps.size - 10), is_allowed: true)
    Console.print("panel {n}: {short.ms()} ms, or {roomy.ms()} ms with ten seats fewer")
    if short > roomy * most_times_as_long { slow += 1 }
  }

  Console.print("{slow} of the panels took over {most_times_as_long} times as long")
  if slow > 0 { 1 } else { 0 }
}
