# A map of the lookahead
The files at the package's top work with names. They check a caller's `Facts`, find who's barred,
and state the claims that users rely on. setup.stet turns the case into numbers, and puts a
`Question` to this folder: can the case be finished after this person takes this step?

## The layers
Each layer calls only those below it. Every guess in any of them comes out of one budget.

| Layer | It's called through | What it does | Its other files |
|-|-|-|-|
| lifting.stet | `find_relief`, for `waivers_needed` | Finds the fewest lifts that free the case, by looking ahead with one set after another. | troubles.stet frees each separate trouble by itself. doubling.stet then tries to avoid doubling up. |
| trimming.stet | `trim`, for every dead end | Drops the rules that a dead end doesn't need, by looking ahead without each. | |
| splitting.stet | `Question.look_ahead`, for the two above and for a verdict. A verdict with no excuses goes straight to `search_whole`. | Splits a case that has excuses into cases that have none, and searches those. | |
| search.stet | `solve` | Fills a puzzle's groups one by one, or returns the `Cause` of its dead end. | counting.stet sees that a panel is short. retreat.stet backs out of a large one. |
| puzzle.stet | `Puzzle.new` | Merges the steps that need one person into groups, and turns the other rules into links between them. | |
| roster.stet | `Roster.new` | Numbers the steps, people, teams and rules, and leaves out those who are away. | past.stet adds the records, and excuses.stet the waivers. ranking.stet orders each person's teams. |

## How a waiver gets here
A `Waiver` names a rule, a step and a person. This folder has three related things.

- An **excuse** is a waiver that's been granted, in numbers. It has one rule, one step, and everyone
  for whom that's waived. So one waiver gives an excuse for each rule that it covers.
- A **lift** is a waiver that could be offered, and has no person yet. It has an open step, and all
  of that step's waivable rules of one name. It's tried as excuses for all of the step's people. If
  it's chosen, it becomes a waiver for whoever has the step in the `Solution`.
- A **twin** is what a waiver shouldn't give away. It's a different-person rule on the steps of a
  different-team rule, which no excuse or lift covers. Twins are only added once the fewest lifts
  are known, to look for as few with which nobody doubles up.

## The proofs
proofs/ here says why each layer is right about numbers, and proofs/blame.stet is the place to
start. The package's own proofs/ carries those results over to names.
