# Notes

## Open questions about the spec
1. **Should two spellings of a name be refused?** With "Ann" a candidate to draft and "ann" to
   review, Ann is allowed to review her own draft. If Audit lists "ann" beside Bo, and Sales lists
   "Ann", Bo is allowed to review it under a different-team rule. Refusing names that differ only in
   case or spacing would catch these, but would also refuse real ids that differ that way.
2. **Should past work go by the teams that people were on at the time?** It goes by today's. If Ann
   drafts in Sales and then moves to another team, her old teammates are allowed to review the
   draft, with no warning. If a drafter and reviewer later join one team, every question about that
   case is refused as already broken, until the rule is left out. The alternative is for `done` to
   record teams.
3. **Should a rule with fewer than two steps be refused?** It's accepted, so a "four eyes" rule that
   lost a step by mistake lets someone review their own work. Refusing it would make callers who
   build rules from optional steps filter those out.
4. **Should a whole question have a limit too?** The budget is for each candidate, and counts only
   guesses. Sorting 299 people for a panel of 300 seats takes over 2 minutes, though one `verdict`
   takes about 0.5 s, and a panel of 100 takes 2 s. A shared limit would make one verdict depend on
   the others.
5. **Should a conflict hold a copy of its whole rule?** It does, so barring 10,000 candidates under
   one same-person rule takes 0.5 GB if the rule has 30 finished steps, and 4 GB if it has 100.
   Giving the rule's position instead would cure that, but would break callers of `conflict.rule`.

## What must always hold
1. Everyone called allowed comes with a complete assignment that obeys every rule, gives them this
   step, keeps what's been done, and gives each remaining step to someone who's qualified.
2. A candidate is barred exactly when taking the step would break a rule against an earlier step,
   and is shown that rule and that step.
3. Nobody is called fatal if the case could be finished after they took the step. The rules that
   they're shown are enough to strand it.
4. If the lookahead budget runs out, the candidate is undecided, and never guessed at.
5. Every candidate for the step gets exactly one verdict, and nobody else gets any.
6. No question is answered if a step that a rule names was done by someone the workflow doesn't
   know. A slip that spells another known name, or one within the lists of candidates or members,
   can't always be caught.
7. A known person's past work is never refused merely because they're no longer a candidate for that
   step.
8. A step's name that matches no step is refused, and not ignored. So is someone on no team,
   wherever a different-team rule applies to them.

## Other rules
- Steps have no order. The caller says which is next, and every step has to be done once.
- A person may be listed twice as a candidate or as a team's member, and counts once.
- Two rules may have the same name. Two steps, or two teams, may not.
- A history that already breaks a rule is refused with the rule and the two steps. There's no way to
  waive one past breach, other than leaving that rule out.
- Only a rule that names both this step and an earlier one bars a candidate. A clash that runs
  through a step that's still open, such as a chain of same-person rules, is fatal.
- If the case can't be finished whoever takes the step, everyone who isn't barred is fatal. That
  includes rules that contradict each other, and a remaining step with no candidates.
- A rule with one step, or none, is accepted and relates nothing. It still names that one step, so
  whoever did it has to be known.
