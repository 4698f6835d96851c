# Notes

## Open questions about the spec
None.

## What must always hold
These hold with or without records, waivers and people who are away. A rule isn't broken by a step
whose person has a waiver from it for that step. Someone who's away isn't a candidate for any open
step, so they're never offered one, or counted on to take one.

1. Every candidate for the step gets exactly one verdict, and nobody else gets any.
2. Everyone called allowed comes with a complete assignment that obeys every rule, gives them this
   step, keeps what's been done, and gives each remaining step to one of its candidates.
3. A candidate is barred exactly when taking the step would break a rule against an earlier step,
   and is shown that rule and that step.
4. Nobody is called fatal if the case could be finished after they took the step. The rules that
   they're shown are enough to strand it.
5. If the lookahead budget runs out, the candidate is undecided, and never guessed at.
6. Under a different-team rule, nobody is allowed an open step, or given it in a sample, if they did
   another of the rule's steps or are on a team in its record, unless one of the two is waived.
7. A waiver excuses only its own person, on its own step, from waivable rules of that name. In every
   sample and every accepted history, all else obeys every rule.
8. Waivers that are offered are enough, would be accepted, and are the fewest. They and their sample
   don't have anyone double up, where the budget can show that as few would avoid it. Nobody is told
   that no waiver would help if some would.
9. A name that matches nothing is refused, and never ignored. That goes for a step's name, for the
   doer of a step that a rule names, and for anyone who's listed as away.
10. Someone on no team is refused wherever a different-team rule applies to them. For a step that
    has a record, that means an empty record.
11. No workflow has a rule that names fewer than two steps.
12. A known person's past work is never refused merely because they're no longer a candidate for
    that step. If every finished step has a record, the history is never refused as broken because
    of who's on which team today.
13. The same question gets the same answer, whatever the order of its finished steps, its records
    and the teams within one. Only which of several problems a refusal names may go by that order.

## Other rules
- A repeat counts once, among a step's candidates, a team's members, a record's teams, the waivers
  or those who are away.
- Two rules may have the same name.
- Only a rule that names both this step and an earlier one bars a candidate. A clash that runs
  through a step that's still open, such as a chain of same-person rules, is fatal.
- If the case can't be finished whoever takes the step, everyone who isn't barred is fatal. That
  includes rules that contradict each other, and a remaining step with no candidates.
- A conflict that's waived isn't shown. Conflicts and dead ends show the workflow's rules whole.
- A rule with fewer than two steps is refused only if the workflow has no other problem, and the
  first such rule is given.
- A question that has several problems is refused for the first of these: its step is unknown or
  done, `done` has an unknown step, a record is faulty, a waiver is faulty, the history has someone
  on no team or breaks a rule, the person isn't a candidate, a doer is unknown, someone in `away` is
  unknown, or the person is away. The first faulty record or waiver is given, and a waiver that
  covers no rule is refused for that, whoever it's for.
- A faulty record is refused whether or not a rule names its step.
- A workflow is made without records, so each candidate for a step under a different-team rule needs
  a team today, even one whose work on that step has a record.
- Someone who's away is still known and on their teams, and their waiver still covers a step that
  they did.
- Waivers that are offered are in the order of the steps, and then of the first rule that each
  covers. One may be for the step that's asked about.
- The number of waivers is settled before doubling up is, so the latter never makes an answer
  undecided. Each separate trouble that needs waivers avoids doubling up if it can, even if another
  can't.
- A sample may use a waiver that the case could have done without.
