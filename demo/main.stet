// Takes a grant application through its steps. At each, it prints how the candidates were sorted,
// and gives the step to the first who's allowed.
import whomay { Answer, Assignment, Rule, Step, Team, Workflow }

fn grant_review() -> Workflow {
  steps: List<Step> = [
    Step { name: "screen", candidates: ["Ann", "Bo", "Cy"] },
    Step { name: "assess", candidates: ["Ann", "Bo", "Cy", "Di", "Ed"] },
    Step { name: "approve", candidates: ["Cy"] },
    Step { name: "notify", candidates: ["Ann", "Cy"] },
  ]

  teams: List<Team> = [
    Team { name: "Grants", members: ["Ann", "Bo"] },
    Team { name: "Science", members: ["Cy", "Di", "Ed"] },
  ]

  rules: List<Rule> = [
    Rule { name: "blind assessment", kind: :different_team, steps: ["screen", "assess"] },
    Rule { name: "four eyes", kind: :different_person, steps: ["assess", "approve"] },
    Rule { name: "one contact", kind: :same_person, steps: ["screen", "notify"] },
  ]

  Workflow.new(steps, teams, rules)
}

fn print_answer(answer: Answer) {
  for person, sample in answer.allowed {
    Console.print(
      "  {person} is allowed, as in {sample.map((step, who) => "{step}: {who}").join(", ")}"
    )
  }

  for person, conflicts in answer.barred {
    for conflict in conflicts {
      since = "{conflict.done_by} did {conflict.earlier_step}"
      Console.print("  {person} is barred by '{conflict.rule.name}', since {since}")
    }
  }

  for person, dead_end in answer.fatal {
    rules = dead_end.rules.map(rule => "'{rule.name}'").join(" and ")
    Console.print("  {person} would strand {dead_end.steps.join(" and ")}, under {rules}")
  }

  for person in answer.undecided { Console.print("  {person} is undecided") }
}

fn main() {
  workflow = grant_review()
  var done = Assignment()
  for step in workflow.steps {
    Console.print("Who may {step.name}?")
    answer = workflow.who_may_take(step.name, done)
    print_answer(answer)
    [person, ..] = answer.allowed.keys() else break
    Console.print("{person} takes it.")
    done[step.name] = person
  }
}
