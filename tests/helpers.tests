// Short ways to write a workflow. Lists of names are separated by spaces.
import random { Rng }
import whomay { Answer, Assignment, Records, Rule, Step, Team, Verdict, Waiver }
import ./model { Case }

pub fn names(text: Str) -> List<Text> { text.words().map(word => "{word}") }

pub fn step(name: Str, candidates: Str) -> Step { Step { name, candidates: names(candidates) } }

pub fn team(name: Str, members: Str) -> Team { Team { name, members: names(members) } }

pub fn numbered(word: Str, count: Size) -> List<Text> { List.filled_by(count, n => "{word}{n}") }

// Shares people out among some teams.
pub fn teams_of(people: [Text], count: Size) -> List<Team> {
  var teams = numbered("team", count).map(name => Team { name, members: [] })
  for at, person in people { teams[at % count].members.push(person) }
  teams
}

pub fn same(steps: Str) -> Rule {
  Rule { name: "same: {steps}", kind: :same_person, steps: names(steps) }
}

pub fn different(steps: Str) -> Rule {
  Rule { name: "different: {steps}", kind: :different_person, steps: names(steps) }
}

pub fn apart(steps: Str) -> Rule {
  Rule { name: "apart: {steps}", kind: :different_team, steps: names(steps) }
}

pub fn waivable(name: Str, rule: Rule) -> Rule { Rule { ..rule, name, is_waivable: true } }

// Reads waivers such as "duties:pay=cy", which give a rule, a step and a person.
pub fn waived(text: Str) -> List<Waiver> {
  names(text).map(word => {
    [rule, step, person] =
      names(word.replace(":", " ").replace("=", " ")) else panic("a waiver has three parts")
    Waiver { rule, step, person }
  })
}

// Reads pairs such as "draft=ann review=bo".
pub fn assignment(pairs: Str) -> Assignment {
  Map.of(names(pairs), pair => {
    (name, person) = pair.cut('=')
    ("{name}", "{person else panic("a pair has an =")}")
  })
}

// Reads pairs such as "draft=red,blue review=", where the review's record is empty.
pub fn recorded(pairs: Str) -> Records {
  Map.of_pairs(
    assignment(pairs).map((name, teams) => (name, Set.of(names(teams.replace(",", " ")))))
  )
}

// Gives most of the finished steps a record of one or two teams.
pub fn random_records(done: Assignment, teams: [Team], edit rng: Rng) -> Records {
  var records = Records()
  for name in rng.sample(done.keys(), done.size) {
    size = if rng.chance(0.3) { 2 } else { 1 }
    if rng.chance(0.8) {
      records[name] = Set.of(rng.sample(teams, Size(size)).map(team => team.name))
    }
  }

  records
}

// Draws waivers of the waivable rules. Most are for someone who has the step, or could have.
pub fn random_waivers(case: Case, count: Int, edit rng: Rng) -> List<Waiver> {
  rules = case.rules.filter(rule => rule.is_waivable)
  everyone = case.teams.flat_map(team => team.members)
  var waivers = List<Waiver>()
  for _ in 0..count {
    rule = rng.choice(rules) else break
    name = rule.steps[rng.below(rule.steps.size)]
    likely = if case.done.get(name) is some(doer) {
      [doer]
    } else {
      case.steps.filter(step => step.name == name)[0].candidates
    }

    person = rng.choice(if rng.chance(0.9) { likely } else { everyone }) else continue
    waivers.push(Waiver { rule: rule.name, step: name, person })
  }

  waivers
}

pub fn verdict_in(answer: Answer, person: Str) -> Verdict {
  if answer.allowed.get(person) is some(sample) { return :allowed(sample) }
  if answer.barred.get(person) is some(conflicts) { return :barred(conflicts) }
  if answer.fatal.get(person) is some(dead_end) { :fatal(dead_end) } else { :undecided }
}
