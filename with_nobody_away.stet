// The claims' definitions for a case in which nobody's away. Callers' own claims may use them.

part of whomay

pub spec fn fits(step: Step, person: Str, done: Assignment) -> Bool {
  fits_without(step, person, done, [])
}

pub spec fn Workflow.finishes_under(
  self,
  sample: Assignment,
  done: Assignment,
  records: Records,
  waivers: [Waiver],
) -> Bool {
  @finishes_without(sample, done, records, waivers, [])
}

pub spec fn Workflow.is_justified_under(
  self,
  verdict: Verdict,
  step: Str,
  person: Str,
  done: Assignment,
  records: Records,
  waivers: [Waiver],
) -> Bool {
  @is_justified_without(verdict, step, person, done, records, waivers, [])
}

pub spec fn Workflow.strands_under(
  self,
  dead_end: DeadEnd,
  step: Str,
  person: Str,
  done: Assignment,
  records: Records,
  waivers: [Waiver],
) -> Bool {
  @strands_without(dead_end, step, person, done, records, waivers, [])
}

pub spec fn Workflow.gets_past_under(
  self,
  sample: Assignment,
  dead_end: DeadEnd,
  done: Assignment,
  records: Records,
  waivers: [Waiver],
) -> Bool {
  @gets_past_without(sample, dead_end, done, records, waivers, [])
}

pub spec fn Workflow.is_sound_under(
  self,
  answer: Answer,
  step: Str,
  done: Assignment,
  records: Records,
  waivers: [Waiver],
) -> Bool {
  @is_sound_without(answer, step, done, records, waivers, [])
}

pub spec fn Workflow.is_right_remedy(
  self,
  remedy: Remedy,
  step: Str,
  person: Str,
  done: Assignment,
  records: Records,
  waivers: [Waiver],
) -> Bool {
  @is_right_remedy_without(remedy, step, person, done, records, waivers, [])
}

pub spec fn Workflow.frees(
  self,
  further: [Waiver],
  sample: Assignment,
  step: Str,
  person: Str,
  done: Assignment,
  records: Records,
  waivers: [Waiver],
) -> Bool {
  @frees_without(further, sample, step, person, done, records, waivers, [])
}
