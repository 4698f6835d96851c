// The exceptions that an office has signed off for one case.

part of whomay

// When `person` has `step`, no waivable rule named `rule` relates it to any other step.
pub data Waiver { rule: Text, step: Text, person: Text }

// A waiver with a slip in it would do nothing, though the office took it to be in force.
fn Workflow.check_waivers(self, waivers: [Waiver]) fails Problem {
  claim succeeds == @accepts_waivers(waivers)
  claim never fails :unknown_person(_, _)
  claim never fails :already_broken(_, _, _)

  for waiver in waivers {
    if not @rules.any(rule => waiver.covers(rule)) { fail :covers_no_rule(waiver) }
    if not @is_known(waiver.person) { fail :for_unknown_person(waiver) }
  }
}

fn Waiver.covers(self, rule: Rule) -> Bool {
  rule.is_waivable and rule.name == @rule and rule.steps.has(@step)
}

// Whether one of a rule's steps is free of it when `person` has that step.
internal fn Rule.lets_off(self, step: Str, person: Str, waivers: [Waiver]) -> Bool {
  claim result == @is_waived_for(step, person, waivers)

  @is_waivable
    and waivers.any(
      waiver => waiver.step == step and waiver.person == person and waiver.rule == @name
    )
}

// Returns those for whom one of a rule's steps is free of it.
internal fn Rule.people_let_off(self, step: Str, waivers: [Waiver]) -> List<Text> {
  claim every person: Text { result.has(person) == @is_waived_for(step, person, waivers) }

  waivers
    .filter(waiver => @is_waivable and waiver.step == step and waiver.rule == @name)
    .map(waiver => waiver.person)
}

// The claims are written in terms of these definitions.

pub spec fn Rule.is_waived_for(self, step: Str, person: Str, waivers: [Waiver]) -> Bool {
  @is_waivable and any waiver in waivers {
    waiver.rule == @name and waiver.step == step and waiver.person == person
  }
}

// Whether each waiver covers a rule, and is for someone who's known.
pub spec fn Workflow.accepts_waivers(self, waivers: [Waiver]) -> Bool {
  every waiver in waivers {
    @knows(waiver.person) and any rule in @rules {
      rule.is_waivable and rule.name == waiver.rule and rule.steps.has(waiver.step)
    }
  }
}
