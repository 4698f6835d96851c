# Notes

## Open questions about the spec
None.

## What must always hold
In all of these, a rule isn't broken by a step whose person has a waiver from it for that step.
Someone who's away isn't a candidate, or qualified, for any open step.

1. Everyone called allowed comes with a complete assignment that obeys every rule, gives them this
   step, keeps what's been done, and gives each remaining step to someone who's qualified.
2. A candidate is barred exactly when taking the step would break a rule against an earlier step,
   and is shown that rule and that step.
3. Nobody is called fatal if the case could be finished after they took the step. The rules that
   they're shown are enough to strand it.
4. If the lookahead budget runs out, the candidate is undecided, and never guessed at.
5. Every candidate for the step gets exactly one verdict, and nobody else gets any.
6. No question is answered if a step that a rule names was done by someone the workflow doesn't
   know. A slip that spells another known name, or one within the lists of candidates or members,
   can't always be caught.
7. A known person's past work is never refused merely because they're no longer a candidate for that
   step.
8. A step's name that matches no step is refused, and not ignored. So is someone on no team,
   wherever a different-team rule applies to them. For a step that has a record, that means an empty
   record.
9. Under a different-team rule, nobody is allowed an open step, or given it in a sample, if they did
   another of the rule's steps or are on a team in its record, unless one of the two is waived.
10. A history whose steps all have records is never refused as broken because of who's on which team
    today.
11. Rules 1 to 5 hold as surely with records, waivers or people away as without.
12. No workflow has a rule that names fewer than two steps.
13. A waiver excuses only its own person, on its own step, from waivable rules of that name. In
    every sample and every accepted history, all else obeys every rule.
14. Waivers that are said to be enough are enough, and would be accepted. Nobody is told that none
    would help if some would.
15. Nobody who's away is offered a step, or counted on to take one.
16. Nobody is called fatal if the people who are left could finish the case.
17. A name in the list of who's away that matches nobody is refused, and never ignored.
18. The same question gets the same answer, whatever the order of its finished steps, its records
    and the teams within one. Only which of several problems a refusal names may go by that order.
19. Waivers that are offered are the fewest. They and their sample don't have anyone double up,
    where the budget can show that as few would avoid it.

## Other rules
- Steps have no order. The caller says which is next, and every step has to be done once.
- A person may be listed twice as a candidate or as a team's member, and counts once.
- Two rules may have the same name. Two steps, or two teams, may not.
- A history that already breaks a rule is refused with the rule and the two steps, unless one of
  those is waived for whoever did it. Asking which waivers it would take is refused too.
- Only a rule that names both this step and an earlier one bars a candidate. A clash that runs
  through a step that's still open, such as a chain of same-person rules, is fatal.
- If the case can't be finished whoever takes the step, everyone who isn't barred is fatal. That
  includes rules that contradict each other, and a remaining step with no candidates.
- A rule with fewer than two steps is refused only if the workflow has no other problem, and the
  first such rule is given.
- A record gives the teams that a finished step's doer was on at the time. A different-team rule
  judges that step by them, and every other step by today's teams, even if the same person takes it.
- A record makes no difference to the other kinds of rule, and doesn't make anyone known. A team
  that's listed twice in one counts once.
- A record is refused if it's for no step, for a step that isn't finished, or has a team that the
  workflow doesn't list, whether or not a rule names its step. The first faulty record is given,
  after any unknown step in `done` and ahead of any rule that the history breaks.
- A workflow is made without records, so each candidate for a step under a different-team rule needs
  a team today, even one whose work on that step has a record.
- A waiver covers each waivable rule of its name that names its step. It doesn't reserve the step,
  make anyone a candidate or known, or excuse being on no team. A repeated one counts once.
- A conflict that's waived isn't shown. Conflicts and dead ends show the workflow's rules whole.
- A waiver is refused if it covers no rule, or else if its person isn't known. The first faulty
  waiver is given, after any faulty record and ahead of any rule that the history breaks.
- The waivers that would free a case are the fewest that will do, and are only for open steps, the
  one asked about included. They're in the order of the steps, and then of the first rule that each
  covers. If the budget can't show that fewer won't do, the answer is undecided.
- The number of waivers is settled before doubling up is, so the latter never makes an answer
  undecided. Each separate trouble that needs waivers avoids doubling up if it can, even if another
  can't.
- Troubles that have nothing to do with each other, and easy steps beside them, add to what it costs
  to find the waivers. They don't multiply it.
- If no waiver would help, the answer has all of the candidate's conflicts with rules that aren't
  waivable, or else a dead end that involves no waivable rule.
- A sample may use a waiver that the case could have done without. Only the sample of
  `waivers_needed` avoids doubling up.
- The list of who's away is for one question alone, and a repeated name counts once. If all of the
  step's candidates are away, the answer's four parts are empty.
- Someone who's away is still known and on their teams, and the steps that they did still count and
  keep their name, in a sample and in a conflict.
- A waiver for someone who's away is accepted, and still covers a step that they did, but doesn't
  bring them back. None is offered for them.
- A dead end holds for the people who are left, and doesn't say who's away.
- The first name in the list that isn't known is refused, only if the question has no other problem.
  Asking about a candidate who's away is refused last of all.
