// Cases that the departments alone make fatal. More teams can only keep more people apart, so they
// shouldn't make that any harder to see.
import random { Rng }
import whomay { Rule, Step, Team, Workflow }
import ./helpers { apart, numbered, teams_of }

// The teams that a firm may have beside its departments.
type Extra = squads | committees | projects | sites

// Returns the members of each such team.
fn draw(extra: Extra, departments: [Team], edit rng: Rng) -> List<List<Text>> {
  people = departments.flat_map(team => team.members)
  match extra {
    // Each squad is within one department.
    :squads => departments.flat_map(team => split(team.members, 3))
    // A committee may well be larger than a department.
    :committees => List.filled_by(Size(rng.between(1, 3)), _ => {
      rng.sample(people, Size(rng.between(5, min(45, people.size / 3))))
    })
    :projects => split(rng.sample(people, people.size), 4)
    // A third of the firm works at its head office.
    :sites => {
      shuffled = rng.sample(people, people.size)
      [copy shuffled[..people.size / 3]] + split(shuffled[people.size / 3..], 6)
    }
  }
}

fn split(people: [Text], size: Size) -> List<List<Text>> {
  people.chunks(size).map(members => copy members)
}

// Has everyone in some departments, and on the extra teams, as a candidate for every step. Expects
// a few guesses to show that they're fatal for the first.
fn check(steps: [Text], rules: List<Rule>, department_count: Size, extras: [Extra], edit rng: Rng) {
  people = numbered("person", department_count * 30)
  departments = teams_of(people, department_count)
  var teams = copy departments
  for extra in extras {
    for members in draw(extra, departments, edit rng) {
      teams.push(Team { name: "extra{teams.size}", members })
    }
  }

  rng.shuffle(edit teams)
  workflow = Workflow.new(steps.map(name => Step { name, candidates: people }), teams, rules)
  for person in rng.sample(people, 5) {
    expect workflow.verdict(steps[0], person, Map(), budget: 2 * steps.size) is :fatal(_)
  }
}

// The seeds are fixed, since no quick way of choosing the teams to count can suit every firm.
test "a panel that's a department short is fatal in a few guesses, whatever other teams there are" {
  set_time_limit(120s)
  extras = [each(Extra.all), each(Extra.all)]
  var rng = random.new(5)
  for _ in 0..20 {
    seats = numbered("seat", Size(rng.between(3, 14)))
    check(seats, [apart(seats.join(" "))], seats.size - 1, extras, edit rng)
  }
}

test "so is a dead end that only backing up can find" {
  set_time_limit(120s)
  extras = [each(Extra.all), each(Extra.all)]
  var rng = random.new(6)
  for _ in 0..20 {
    // Two departments can't take turns around an odd ring. Nor can three, if one has the hub.
    rim = numbered("step", Size(2 * rng.between(2, 5) + 1))
    hub = numbered("hub", Size(rng.below(2)))
    rules =
      List.filled_by(rim.size, n => apart((hub + [rim[n], rim[(n + 1) % rim.size]]).join(" ")))
    check(hub + rim, rules, 2 + hub.size, extras, edit rng)
  }
}
