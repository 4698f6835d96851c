// Puts waivers in a form that the search needn't know about.
//
// A rule simply leaves out a step that might go to someone who's excused from it. That's exact once
// splitting.stet has narrowed the options, until each excuse is for all of its step's or for none.

part of roster

// When one of `people` has `step`, the rule doesn't relate it to any other step.
pub data Excuse { rule: Size, step: Size, people: BitSet }

// Leaves out the waivers whose people can't have their steps.
pub fn Roster.excuses(
  self,
  workflow: Workflow,
  done: Assignment,
  waivers: [Waiver],
) -> List<Excuse> {
  var excuses = List<Excuse>()
  for number, rule in workflow.rules {
    if not rule.is_waivable { continue }
    for at, name in rule.steps {
      step = @rules[number].steps[at]
      var people = copy @options[step]
      if done.get(name) is some(doer) {
        // The one option may be a past self.
        if not rule.lets_off(name, doer, waivers) { continue }
      } else {
        people.retain_all(numbers_in(@people, rule.people_let_off(name, waivers)))
      }

      if not people.is_empty() { excuses.push(Excuse { rule: number, step, people }) }
    }
  }

  excuses
}

// Returns the case with fewer options, and with each step left out of any rule that excuses any of
// those that it still has.
pub fn Roster.narrowed(self, take options: List<BitSet>, excuses: [Excuse]) -> Roster {
  var rules = copy @rules
  for excuse in excuses {
    if excuse.people.has_any(options[excuse.step]) {
      rules[excuse.rule].steps.retain(step => step != excuse.step)
    }
  }

  Roster { ..self, options, rules }
}
