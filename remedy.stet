// Which further waivers it would take to let a candidate have a step.

part of whomay

pub type Remedy =
  // No fewer waivers would do. The sample finishes the case under these and the ones given.
  | these_would(waivers: List<Waiver>, sample: Assignment)
  | none_would(Obstacle)
  // The budget ran out, so the truth is either of the others.
  | undecided

// Why no waiver would help. It involves only rules that aren't waivable.
pub type Obstacle = barred(List<Conflict>) | fatal(DeadEnd)

// Says what further waivers, for open steps, would let one of a step's candidates take it and the
// case be finished. It grants nothing. One budget covers the whole question.
pub fn Workflow.waivers_needed(
  self,
  step: Str,
  person: Str,
  done: Assignment,
  budget: Size = default_budget,
  records: Records = Records(),
  waivers: [Waiver] = [],
) -> Remedy fails Problem {
  @check_question(step, person, done, records, waivers)
  conflicts = @conflicts(step, person, done, records, waivers)
    .filter(conflict => not conflict.rule.is_waivable)
  if not conflicts.is_empty() { return :none_would(:barred(conflicts)) }

  roster = Roster.new(self, done, records)
  excuses = roster.excuses(self, done, waivers)
  question = Question {
    roster,
    excuses,
    step: number_in(roster.steps, step),
    person: number_in(roster.people, person),
  }

  lifts = @lifts(roster, done)
  firm = roster.rule_numbers().filter(number => not @rules[number].is_waivable)
  var left = budget
  match lifting.look_ahead(question, lifts, firm, edit left) {
    :freed(chosen, people) => {
      sample = roster.named(people)
      further = chosen.map(at => @waiver_for(lifts[at], sample))
      @check_sample(sample, step, person, done, records, waivers + further)
      :these_would(further, sample)
    }
    :stuck(found) =>
      :none_would(:fatal(@dead_end(trimming.trim(question, found, edit left), step, done)))
    :out_of_budget => :undecided
  }
}

// Returns a lift for each open step and each name of a waivable rule on it, in the order of the
// steps and then of the rules.
fn Workflow.lifts(self, roster: Roster, done: Assignment) -> List<Lift> {
  var by_name = Map<(Text, Text), Lift>()
  for number, rule in @rules {
    for name in rule.steps {
      if not rule.is_waivable or done.has(name) { continue }
      step = number_in(roster.steps, name)
      by_name.get_or_insert((rule.name, name), Lift { step, rules: [] }).rules.push(number)
    }
  }

  by_name.values().sorted_by(lift => lift.step)
}

fn Workflow.waiver_for(self, lift: Lift, sample: Assignment) -> Waiver {
  step = @steps[lift.step].name
  Waiver { rule: @rules[lift.rules[0]].name, step, person: sample[step] }
}
