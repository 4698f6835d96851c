// Puts waivers in a form that the search needn't know about.
//
// A rule simply leaves out a step that might go to someone who's excused from it. That's exact once
// splitting.stet has narrowed the options, until each excuse is for all of its step's or for none.

part of roster

// When one of `people` has `step`, the rule doesn't relate it to any other step.
pub data Excuse { rule: Size, step: Size, people: BitSet }

// Leaves out the waivers whose people can't have their steps.
pub fn Roster.excuses(self, workflow: Workflow, facts: Facts) -> List<Excuse> {
  proved require @has_distinct_steps() and @rules.size == workflow.rules.size
  proved require every number, rule in workflow.rules {
    @rules[number].steps.size == rule.steps.size
  }

  claim @admits(result) and @lists_waivers(result, workflow, facts)

  var excuses = List<Excuse>()
  for number, rule in workflow.rules {
    if not rule.is_waivable { continue }
    for at, name in rule.steps {
      invariant @admits(excuses) and every excuse in excuses {
        excuse.rule < number
          or (excuse.rule == number and @rules[number].steps[..at].has(excuse.step))
      }

      invariant every earlier in 0..number, i in 0..@rules[earlier].steps.size {
        @lists_waivers_at(excuses, earlier, i, workflow, facts)
      }

      invariant every i in 0..at { @lists_waivers_at(excuses, number, i, workflow, facts) }

      step = @rules[number].steps[at]
      people = @excused_from(rule, name, step, facts)
      if not people.is_empty() { excuses.push(Excuse { rule: number, step, people }) }
    }
  }

  excuses
}

// Returns those of a step's options for whom the rule is waived.
fn Roster.excused_from(self, rule: Rule, name: Str, step: Size, facts: Facts) -> BitSet {
  proved require step < @step_count
  claim every n: Int {
    result.has(n) == (@options[step].has(n) and @is_let_off(n, rule, name, facts))
  }

  // A finished step's one option may be a past self, who has no name in the roster.
  if facts.done.get(name) is some(doer) {
    return if rule.lets_off(name, doer, facts.waivers) { @options[step] } else { BitSet.new() }
  }

  var people = numbers_in(@people, rule.people_let_off(name, facts.waivers))
  people.retain_all(@options[step])
  people
}

// Returns the case with fewer options, and with each step left out of any rule that excuses any of
// those that it still has.
pub fn Roster.narrowed(self, take options: List<BitSet>, excuses: [Excuse]) -> Roster {
  proved require @admits(excuses) and @has_distinct_steps() and @offers_all(options)
  claim identical(result.options, old options) and result.is_narrowed_from(self, excuses)

  var rules = copy @rules
  for at, excuse in excuses {
    invariant leave_out(rules, @rules, excuses[..at], options)

    if excuse.people.has_any(options[excuse.step]) {
      rules[excuse.rule].steps.retain(step => step != excuse.step)
    }
  }

  Roster { ..self, options, rules }
}

pub spec fn is_excused(excuses: [Excuse], rule: Int, step: Int, person: Int) -> Bool {
  any excuse in excuses {
    excuse.rule == rule and excuse.step == step and excuse.people.has(person)
  }
}

pub spec fn Roster.admits(self, excuses: [Excuse]) -> Bool {
  every excuse in excuses { excuse.rule < @rules.size and excuse.step < @step_count }
}

pub spec fn Roster.has_distinct_steps(self) -> Bool {
  every rule in @rules { rule.steps.all_distinct(step => step) }
}

// Whether the excuses say just what the waivers do.
pub spec fn Roster.lists_waivers(
  self,
  excuses: [Excuse],
  workflow: Workflow,
  facts: Facts,
) -> Bool {
  every number, rule in @rules, at in 0..rule.steps.size {
    @lists_waivers_at(excuses, number, at, workflow, facts)
  }
}

pub spec fn Roster.lists_waivers_at(
  self,
  excuses: [Excuse],
  number: Int,
  at: Int,
  workflow: Workflow,
  facts: Facts,
) -> Bool {
  workflow.rules.get(number) is some(rule)
    and rule.steps.get(at) is some(name)
    and @rules.get(number) is some(numbered)
    and numbered.steps.get(at) is some(step)
    and every n: Int {
      is_excused(excuses, number, step, n)
        == (@options[step].has(n) and @is_let_off(n, rule, name, facts))
    }
}

// Whether a rule is waived for the person who has this number, if they have the step of this name.
pub spec fn Roster.is_let_off(self, n: Int, rule: Rule, name: Str, facts: Facts) -> Bool {
  if facts.done.get(name) is some(doer) {
    rule.is_waived_for(name, doer, facts.waivers)
  } else {
    0 <= n < @people.size and rule.is_waived_for(name, @people.key_at(n), facts.waivers)
  }
}

// Whether each step has no options here that it doesn't have in the roster.
pub spec fn Roster.offers_all(self, options: [BitSet]) -> Bool {
  options.size == @step_count and every step, people in options, n: Int {
    if people.has(n) { @options[step].has(n) }
  }
}

pub spec fn Roster.is_narrowed_from(self, whole: Roster, excuses: [Excuse]) -> Bool {
  @step_count == whole.step_count
    and identical(@members, whole.members)
    and whole.offers_all(@options)
    and leave_out(@rules, whole.rules, excuses, @options)
}

// Whether the rules are the whole ones, less the steps that might go to someone who's excused.
pub spec fn leave_out(
  rules: [NumberedRule],
  whole: [NumberedRule],
  excuses: [Excuse],
  options: [BitSet],
) -> Bool {
  rules.size == whole.size and every number, rule in rules {
    rule.kind == whole[number].kind and rule.steps.all_distinct(step => step) and every step: Size {
      rule.steps.has(step)
        == (whole[number].steps.has(step) and not might_be_excused(excuses, number, step, options))
    }
  }
}

pub spec fn might_be_excused(excuses: [Excuse], rule: Int, step: Size, options: [BitSet]) -> Bool {
  any excuse in excuses {
    excuse.rule == rule
      and excuse.step == step
      and step < options.size
      and have_one_in_common(excuse.people, options[step])
  }
}

pub spec fn have_one_in_common(one: BitSet, other: BitSet) -> Bool {
  any n: Int { one.has(n) and other.has(n) }
}
