part of whomay

// Why a workflow, or a question about one, was refused.
pub type Problem =
  | duplicate_step(Text)
  | duplicate_team(Text)
  | unknown_step(Text)
  | repeated_step(rule: Text, step: Text)
  | no_team(rule: Text, person: Text)
  | not_a_candidate(step: Text, person: Text)
  | already_done(Text)
  | already_broken(rule: Text, first_step: Text, second_step: Text)
  | unknown_person(step: Text, person: Text)
  | too_few_steps(rule: Text)
  | not_finished(step: Text)
  | unknown_team(step: Text, team: Text)
  | covers_no_rule(Waiver)
  | for_unknown_person(Waiver)
  | unknown_away(person: Text)
  | is_away(person: Text)

Problem is Shown {
  fn text(self) -> Text {
    match self {
      :duplicate_step(step) => "two steps are named '{step}'"
      :duplicate_team(team) => "two teams are named '{team}'"
      :unknown_step(step) => "no step is named '{step}'"
      :repeated_step(rule, step) => "the rule '{rule}' names the step '{step}' twice"
      :no_team(rule, person) => "the rule '{rule}' compares teams, but '{person}' isn't on any"
      :not_a_candidate(step, person) => "'{person}' isn't a candidate for '{step}'"
      :already_done(step) => "the step '{step}' is already done"
      :already_broken(rule, first, second) => {
        "the rule '{rule}' was already broken by who did '{first}' and '{second}'"
      }
      :unknown_person(step, person) => {
        "the step '{step}' was done by '{person}', who isn't a candidate for any step or on any team"
      }
      :too_few_steps(rule) => "the rule '{rule}' names fewer than two steps"
      :not_finished(step) => "the step '{step}' has a record, but isn't finished"
      :unknown_team(step, team) => "the record for '{step}' has '{team}', but no team has that name"
      :covers_no_rule(waiver) => {
        "the waiver for '{waiver.person}' covers nothing, since no waivable rule '{waiver.rule}' names the step '{waiver.step}'"
      }
      :for_unknown_person(waiver) => {
        "the waiver of '{waiver.rule}' on '{waiver.step}' is for '{waiver.person}', who isn't a candidate for any step or on any team"
      }
      :unknown_away(person) => {
        "'{person}' is listed as away, but isn't a candidate for any step or on any team"
      }
      :is_away(person) => "'{person}' is away"
    }
  }
}
