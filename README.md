# whomay
Reviews, double checks and blind assessments need certain steps to be done by different people, or
by the same one. This package says who may take a step under such rules. It looks ahead, so that one
choice doesn't leave a later step with nobody to do it.

A *workflow* describes one kind of work. It has steps, each with its candidates, and it has teams
and rules. A *case* is one piece of that work, such as one purchase, along with who has done which
of its steps so far. Every step has to be done once, in whatever order you choose. The package keeps
no state and uses no ports, so you store each case yourself, and pass it with every question.

## Asking who may take a step
Add the package to a Stet project with `stet add DIR you/whomay`, where DIR is this folder.

```stet
import you/whomay { Assignment, Rule, Step, Team, Workflow }

fn main() {
  // Make the workflow once, and use it for every case.
  workflow = Workflow.new(
    [
      Step { name: "draft", candidates: ["Ann", "Bo"] },
      Step { name: "review", candidates: ["Bo", "Cy", "Di"] },
      Step { name: "approve", candidates: ["Cy"] },
    ],
    [Team { name: "Sales", members: ["Ann", "Bo"] }, Team { name: "Audit", members: ["Cy", "Di"] }],
    [
      Rule { name: "outside review", kind: :different_team, steps: ["draft", "review"] },
      Rule { name: "four eyes", kind: :different_person, steps: ["review", "approve"] },
    ],
  )

  // In this case, Ann has done the draft.
  var done = Assignment()
  done["draft"] = "Ann"

  answer = workflow.who_may_take("review", done)
  for person, sample in answer.allowed {
    Console.print("{person} may, and then {sample["approve"]} can approve")
  }

  for person, conflicts in answer.barred {
    Console.print("{person} may not: {conflicts[0].rule.name}, after {conflicts[0].earlier_step}")
  }

  for person, dead_end in answer.fatal {
    Console.print("{person} would leave nobody to {dead_end.steps.join(" and ")}")
  }

  for person in answer.undecided { Console.print("{person} needs a larger budget") }
}
```
```text
Di may, and then Cy can approve
Bo may not: outside review, after draft
Cy would leave nobody to approve
```

Each candidate gets one of four verdicts.

| Verdict | What it means | What comes with it |
|-|-|-|
| `allowed` | The case can still be finished. | A *sample* gives every step to someone. |
| `barred` | Taking the step would break a rule now. | A *conflict* gives each such rule, the earlier step and who did that. |
| `fatal` | It would break no rule now, but the case could never be finished. | A *dead end* gives remaining steps that couldn't all be filled, and the rules involved. |
| `undecided` | The lookahead's budget ran out. They aren't barred, but may be fatal. | Nothing does. |

To judge just one candidate, as when they press the button, call
`workflow.verdict(step, person, done)`. demo/main.stet takes a longer case from start to finish.

**An answer is only good for the case as you gave it.** If two steps can be claimed at the same
time, ask for the verdict and save the step under one lock or transaction.

### Rules and names
A rule's kind is `:same_person`, `:different_person` or `:different_team`. It holds between every
two of its steps, so one rule can keep a whole panel apart. A person may be on several teams, and
`:different_team` asks for two people who have none in common. Give a freelancer a team of their
own.

A person is *known* if they're a candidate for any step, or a member of any team. Names are compared
exactly, so "Ann" and "ann" are two people. A slip that spells another known name, or one within the
lists of candidates or members, can't always be caught. Whoever did a step needn't be a candidate
for it, and a step that no rule names may have been done by anyone.

### What's refused
`Workflow.new` fails with a `Problem` if two steps or two teams share a name, or if a rule names an
unknown step, a step twice or fewer than two steps. It also fails if a candidate under a
different-team rule is on no team.

A question fails with a `Problem` for any of the reasons below. The sections that follow explain
records, waivers and who's away.
- It or `done` names an unknown step, its step is already done, or its person isn't a candidate.
- What's done already breaks a rule, and that isn't waived.
- Someone unknown did a step that a rule names, or someone on no team did a step under a
  different-team rule. An empty record counts as no team.
- A record is for a step that's unknown or isn't finished, or has a team that isn't in the workflow.
- A waiver covers no rule, or is for someone unknown.
- Someone unknown is listed as away, or the person who's asked about is away.

## When people change teams
Each question takes optional `records`, which give the teams that a finished step's doer was on at
the time. Suppose that Ann drafted in Sales, and has since moved to Audit.

```stet
var records = Records()
records["draft"] = Set.of(["Sales"])
answer = workflow.who_may_take("review", done, records: records)
```

A different-team rule now keeps Sales from the review, as well as Ann herself. Every step without a
record goes by today's teams, even if the same person takes it. The other kinds of rule ignore
records.

- **Only the doer's teams are recorded,** and not who else was on them. So the doer's new teammates
  may check the work, and so may someone who has since left the recorded team.
- **A team that has closed** has to stay in the workflow, with no members, while a record names it.
- **A team that's renamed has to be renamed in its records too.** If its old name is kept with no
  members, as for a closed team, the doer's teammates may check the work.
- **Someone who has left** stays known by being kept on a team, such as "Former staff". A record
  doesn't make them known, but give one for each step of theirs that a different-team rule names.
  Without it, the rule takes "Former staff" for their team, and their old teammates may check the
  work.

## When people are away
Each question takes an optional list, as in `workflow.who_may_take("review", done, away: ["Di"])`.
It answers as if those people had been struck from every step's candidates, so an answer is empty if
all of the step's candidates are away. The list is for that question alone, so pass it with each.

**What they've already done still counts,** and still has their name in a sample or a conflict. A
dead end holds for the people who are left, and doesn't say who's away. A waiver for someone who's
away is accepted, but doesn't bring them back.

## When a case is stuck
If a rule is marked `is_waivable: true`, an office can sign off an exception to it for one person on
one step. Keep such waivers with the case, and pass them as `waivers` with every question.
`waivers_needed` takes the same arguments as `verdict`, and says which further ones it would take.

```stet
import you/whomay { Assignment, Rule, Step, Workflow }

fn main() {
  // There's only Cy to approve and to pay.
  steps: List<Text> = ["request", "approve", "pay"]
  workflow = Workflow.new(
    [
      Step { name: "request", candidates: ["Ann", "Cy"] },
      Step { name: "approve", candidates: ["Cy"] },
      Step { name: "pay", candidates: ["Cy"] },
    ],
    [],
    [Rule { name: "duties", kind: :different_person, steps, is_waivable: true }],
  )

  var done = Assignment()
  done["request"] = "Ann"
  match workflow.waivers_needed("approve", "Cy", done) {
    :these_would(waivers, _) => {
      for waiver in waivers {
        Console.print("Waive {waiver.rule} for {waiver.person} on {waiver.step}")
      }

      answer = workflow.who_may_take("approve", done, waivers: waivers)
      Console.print("Once that's signed off, {answer.allowed.keys().join(", ")} may approve")
    }
    :none_would(_) => Console.print("No waiver would help")
    :undecided => Console.print("That needs a larger budget")
  }
}
```
```text
Waive duties for Cy on pay
Once that's signed off, Cy may approve
```

`these_would` has the fewest further waivers for open steps, which may be none, and a sample.
`none_would` has the candidate's conflicts with rules that aren't waivable, or else a dead end that
involves only such rules. A history that already breaks a rule is refused here too, until one of the
two steps is waived for whoever did it.

A `Waiver { rule, step, person }` covers each waivable rule of that name that names the step. When
that person has that step, finished or not, such a rule doesn't relate it to any other step. The
rule still holds between its other steps, and for anyone else who takes the step. A waiver doesn't
reserve its step, make anyone a candidate or known, or excuse being on no team.

- **Who may grant a waiver is for you to check.** The package takes any that it's given to be signed
  off, and asking grants nothing.
- **A waiver frees its step from all of the rule's other steps.** With the one above, Cy could pay
  even if Cy had made the request. To allow less, split the rule into several with different names.
- **A waiver may let someone check their own work, so read it before you sign it.** Someone *doubles
  up* if they have an open step, and another step of the same different-team rule. `waivers_needed`
  avoids that if it can do so with as few waivers. So if Ann drafted, and only she or her teammate
  Bo can review, the waiver is for Bo. It's for Ann if Bo is away or would take two. It may also be
  for her if the budget runs out before that's settled, and the answer doesn't say when it has.
- **The samples of the other two questions may double up** wherever a waiver lets them. To rule out
  doubling up altogether, add a different-person rule that isn't waivable.

## The budget, time and memory
Each question takes an optional `budget`, which is 10,000 unless you say otherwise. It's how many
guesses the lookahead may make for each candidate. A guess is giving a remaining step to one of
several people who could still take it, so an easy case needs at most one for each step.

What's left over goes to trimming a dead end's rules, until each is needed. Trying to leave out a
rule costs 1 for each of the others, so a dead end of more than about 100 rules may keep some that
it doesn't need.

A waiver for one of a later step's several candidates is only tried once the case is stuck without
it, or has used about half of the budget. The lookahead then starts again, so an easy case may need
its guesses more than once, and a hard one has less to spend. Going back on a choice of which
waivers to use is a guess too, and so is each waiver that `waivers_needed` tries.

`waivers_needed` frees each *trouble* by itself, so the costs of separate ones only add up. Rules
are in the same trouble if they share a later step that several people could take, or if one waiver
covers both.

| One trouble | Waivers | Guesses | How many fit in the usual budget |
|-|-:|-:|-:|
| Three steps for one person or team | 2 | 20 | 500 |
| Five steps for three | 2 | 50 | 200 |
| Six steps for three | 3 | 140 | 70 |
| Eight steps for four | 4 | 600 | 16 |
| A panel of 12 that's five teams short | 5 | 8,200 | 1 |
| A panel of 20 that's four short | 4 | over 10,000 | 0 |

An easy step outside such troubles costs about three guesses more, so that panel of 12 still gets
its waivers beside 500 of them. One inside may cost a guess for every set of waivers that's tried.
Avoiding doubling up takes about two guesses for each of a trouble's steps if the same steps can be
waived for other people, and can take far more if they can't.

**Nothing limits a question's time or memory.** If thousands of candidates are undecided, each has
used a whole budget, which can take minutes. `verdict` pays for just one. Each conflict holds a copy
of its whole rule, so barring 10,000 candidates under one same-person rule takes 0.5 GB if the rule
has 30 finished steps, and over 4 GB if it has 100.

These times are from the programs in bench/, for sorting all of one step's candidates on one core.

| Case | Steps | People | Time |
|-|-:|-:|-:|
| An office, with 33 rules | 20 | 200 | 1 ms |
| A firm, with 220 rules | 100 | 10,000 | 0.4 s |
| The same firm, with half of its people away | 100 | 10,000 | 0.2 s |
| A long case, with 5,500 rules | 5,000 | 20 | 0.5 s |
| A panel that's one team short | 12 | 2,000 | 0.02 s |
| A panel of 300 that's one person short | 300 | 299 | 1.2 s |
| A panel of 50 that's one team short | 50 | 9,800 | 3.0 s |
| A tangle of 270 team rules, where everyone is fatal | 60 | 200 | 3.3 s |
| A tangle of 2,400, where everyone is undecided | 150 | 48 | 1.6 s |

A long case takes about five times as long if nearly every step has a record. A case that needs
waivers takes two or three times as long, or more if it needs them in many separate places.

## What's proved, and what's only tested
These are proved for every workflow and every question. Here, someone who's away doesn't count as a
candidate, and a rule doesn't apply where it's waived.
- Each of the four calls ends, and none panics. It's refused exactly when "What's refused" says so.
  If every finished step has a record, today's teams never get the history refused as broken.
- `unknown_person` gives the workflow's first such step and its doer, `unknown_away` gives the first
  such name, and `is_away` gives the person. The last two are only given, in that order, if the
  question has no other problem.
- Each candidate is in exactly one part of the answer, and nobody else is in any.
- An allowed person's sample gives them the step, keeps what's been done, gives every other step to
  one of its candidates, and obeys every rule. Each sample is also checked on every call.
- A candidate is barred exactly when they'd break a rule against an earlier step, whatever the
  budget. Every conflict that they're shown is real, and none is left out.
- Nobody is barred or fatal if the case could be finished after they took the step. A dead end's
  steps can't all be filled under its rules, even with every other remaining step and rule dropped.
- Nobody is allowed a step that has to be kept apart from one that they did. Under a different-team
  rule, nor is anyone who's now on a team that it was done from.
- In a sample or an accepted history, a rule is set aside between two steps only if it's waivable,
  and one of the two has a waiver from it for the very person who has that step.
- Waivers that are offered are enough, and no fewer for open steps would do. Each is for whoever has
  its step in the sample, and so never for someone who's away. Once they're granted, `verdict` says
  allowed or undecided. Unless the whole budget was spent, their sample has someone double up only
  if every way to finish the case with that few waivers does.
- Nobody is told that no waiver would help if some would. They're shown all of their conflicts with
  rules that aren't waivable, or if there are none, a real dead end that has no waivable rule.
- `verdict` and `waivers_needed` make no more guesses than their budget, and say undecided only once
  they've made them all. In total, `who_may_take` makes at most a budget's worth for each candidate
  who isn't barred, and at least that for each who's undecided.

The proofs take each name to be a different person, each record to be true and each waiver to be
signed off. They suppose that time and memory don't run out, and rely on the claims of Stet's `std`,
`bitset` and `graph`. They don't say that the budget is ever enough. Nor do they say that a dead end
is short: it may list steps that aren't at fault, such as all the open steps of a same-person rule.

`stet add` doesn't run the proofs, so it reports 1 call of `panic`, 1 unproved guard and 8 loops
that may not end. Those are the check of each sample, a counter and the lookahead's main loops.
`stet prove deps` rules them all out.

These are only tested, in part by comparing cases of up to 20 steps with a slow model.
- A dead end shows at least one step, and each of its rules is needed if the budget lasts.
- The budget goes as far as the section on it says, and hard cases such as a panel that's one team
  short need few guesses. Such a panel can still be undecided if teams overlap in other ways than as
  squads, committees, projects and sites, or if other rules tie its seats to other steps.
- Waivers that aren't needed cost an easy case nothing, and granting those that were offered gets
  the candidate allowed. A tight case with a dozen waivers can still be undecided, even after that.
- Drawn cases of up to 7 steps always have their doubling up settled. A budget that's too small for
  that, but shows the fewest waivers, still offers them.
- A large panel that's short takes at most 12 times as long as one that has room, and the two
  largest in the table take under 10 seconds.
- `who_may_take` gives each candidate just what `verdict` would with the same budget. Candidates,
  conflicts, dead ends and waivers come in the workflow's order.
- The order in which `done`, `records` and a record's teams were filled in makes no difference to an
  answer, though it may decide which of several problems a refusal names.
- Records change nothing if no team rule names a finished step. A list of who's away gives the very
  answer that striking them from the candidates would.
- Each problem gets its own kind of refusal and message, and several are refused in a fixed order.

## Changing the package
NOTES.md has the rules that must always hold, and lookahead/README.md is a map of the search.
