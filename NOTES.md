# Notes

## Open questions about the spec
- **Is someone who's on no team on a "different team"?** The spec doesn't say. A misspelled or
  missing membership would let teammates check each other, so the package doesn't guess. It refuses
  a person with no team wherever a different-team rule applies to them. Give a freelancer a team of
  their own.
- **What if the steps already done break a rule?** No assignment can obey every rule then, so the
  question is refused, with the rule and the two steps. There's no way to waive one past breach,
  other than leaving that rule out.

## What must always hold
1. Everyone called allowed comes with a complete assignment that obeys every rule, gives them this
   step, keeps what's been done, and gives each remaining step to someone who's qualified.
2. A candidate is barred exactly when taking the step would break a rule against an earlier step,
   and is shown that rule and that step.
3. Nobody is called fatal if the case could be finished after they took the step. The rules that
   they're shown are enough to strand it.
4. If the lookahead budget runs out, the candidate is undecided, and never guessed at.
5. Every candidate for the step gets exactly one verdict, and nobody else gets any.
6. Nobody checks their own work or a teammate's because of a slip in the input: a name that matches
   nothing is refused, and not ignored.

## Other rules
- Steps have no order. The caller says which is next, and every step has to be done once.
- Names are compared exactly, so "Ann" and "ann" are two people.
- A person may be listed twice as a candidate or as a team's member, and counts once.
- Two rules may have the same name. Two steps, or two teams, may not.
- Whoever did an earlier step needn't still be among its candidates. They do still need a team, if a
  different-team rule names that step.
- Only a rule that names both this step and an earlier one bars a candidate. A clash that runs
  through a step that's still open, such as a chain of same-person rules, is fatal.
- If the case can't be finished whoever takes the step, everyone who isn't barred is fatal. That
  includes rules that contradict each other, and a remaining step with no candidates.
- A rule with one step, or none, is accepted and relates nothing.
