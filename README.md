# whomay
Picks the people who may take a step of a case, under same-person, different-person and
different-team rules. It looks ahead, so that one choice doesn't strand the remaining steps.

Add it to a Stet project with `stet add DIR you/whomay`, where DIR is this folder. It uses no ports
and keeps no state.

```stet
import you/whomay { Rule, Step, Team, Workflow }

fn main() {
  workflow = Workflow.new(
    [
      Step { name: "draft", candidates: ["Ann", "Bo"] },
      Step { name: "review", candidates: ["Bo", "Cy", "Di"] },
      Step { name: "approve", candidates: ["Cy"] },
    ],
    [Team { name: "Sales", members: ["Ann", "Bo"] }, Team { name: "Audit", members: ["Cy", "Di"] }],
    [
      Rule { name: "outside review", kind: :different_team, steps: ["draft", "review"] },
      Rule { name: "four eyes", kind: :different_person, steps: ["review", "approve"] },
    ],
  )

  done = Map<Text, Text>.of_pairs([("draft", "Ann")])
  answer = workflow.who_may_take("review", done)
  for person, sample in answer.allowed {
    Console.print("{person} may, and then {sample["approve"]} can approve")
  }

  for person, conflicts in answer.barred {
    Console.print("{person} may not: {conflicts[0].rule.name}, after {conflicts[0].earlier_step}")
  }

  for person, dead_end in answer.fatal {
    Console.print("{person} would leave nobody to {dead_end.steps.join(" and ")}")
  }

  for person in answer.undecided { Console.print("{person} needs a larger budget") }
}
```
```text
Di may, and then Cy can approve
Bo may not: outside review, after draft
Cy would leave nobody to approve
```
demo/main.stet takes a longer case from start to finish.

## The calls
| Call | What it does |
|-|-|
| `Workflow.new(steps, teams, rules)` | Describes one kind of case. Make it once, and use it for every case. |
| `workflow.who_may_take(step, done)` | Sorts the step's candidates into the four parts below. `done` maps each finished step to who did it. |
| `workflow.verdict(step, person, done)` | Judges one candidate in the same way, as when they press the button. |
| `workflow.waivers_needed(step, person, done)` | Says which waivers would let one candidate take the step, and the case be finished. |

| Verdict | It means | It comes with |
|-|-|-|
| `allowed` | The case can still be finished. | A sample assignment of every step. |
| `barred` | Taking the step breaks a rule now. | Each rule that it breaks, with the earlier step and who did that. |
| `fatal` | It breaks no rule now, but the case could never be finished. | Remaining steps that couldn't all be filled, and the rules involved. |
| `undecided` | The budget ran out. They aren't barred, but may be fatal. | Nothing. |

An answer is only good for the `done`, and any `records`, `waivers` and `away`, that it was given.
If two steps can be claimed at the same time, ask for the verdict and save the step under one lock
or transaction.

A rule holds between every two of its steps, so one rule can keep a whole panel apart. A person may
be on several teams, and `:different_team` asks for two people with none in common.

The calls fail with a `Problem` if a step is unknown, two steps or two teams share a name, a rule
names a step twice or names fewer than two, or someone under a different-team rule has no team. A
question is also refused if its step is done, if the person isn't a candidate for it, if what's done
already breaks a rule, if someone unknown did a step that a rule names, if a record or a waiver is
faulty, if someone unknown is listed as away, or if the person is away. Give a freelancer a team of
their own.

## Teams at the time
People move while a case is open. So each question takes optional `records`, which give, for any
finished step, the names of the teams that its doer was on when they did it. A different-team rule
judges that step by those teams, in place of the doer's teams today.

```stet
import you/whomay { Assignment, Records, Rule, Step, Team, Workflow }

fn main() {
  everyone: List<Text> = ["Ann", "Bo", "Cy"]
  workflow = Workflow.new(
    [Step { name: "draft", candidates: everyone }, Step { name: "review", candidates: everyone }],
    [Team { name: "Sales", members: ["Bo"] }, Team { name: "Audit", members: ["Ann", "Cy"] }],
    [Rule { name: "outside review", kind: :different_team, steps: ["draft", "review"] }],
  )

  // Ann drafted in Sales, and has since moved to Audit.
  var done = Assignment(), records = Records()
  done["draft"] = "Ann"
  records["draft"] = Set.of(["Sales"])

  answer = workflow.who_may_take("review", done, records: records)
  Console.print("Allowed: {answer.allowed.keys().join(", ")}")
  Console.print("Barred: {answer.barred.keys().join(", ")}")
}
```
```text
Allowed: Cy
Barred: Ann, Bo
```

Every step without a record goes by today's teams, even if the same person takes it. The rule still
asks for two different people, and the other two kinds of rule ignore records.

**Only the doer's teams are recorded,** and not who else was on them. So the doer's new teammates
may check the work, as Cy may here, and so may someone who has since left the recorded team.

A record is refused if it's for a name that's no step (`unknown_step`), is for a step that isn't
finished (`not_finished`), or has a team that the workflow doesn't list (`unknown_team`). Keep a
team that has closed in the list, with no members. An empty record means that the doer was on no
team, which is refused (`no_team`) if a different-team rule names the step.

## People who are away
People go on leave, or step back from one case. Each question takes an optional list, `away`, and
answers as if those people had been struck from every step's candidates. The list is for that
question alone, so pass it with each.

```stet
import you/whomay { Assignment, Rule, Step, Workflow }

fn main() {
  workflow = Workflow.new(
    [
      Step { name: "approve", candidates: ["Bo", "Cy", "Di"] },
      Step { name: "pay", candidates: ["Cy", "Di"] },
    ],
    [],
    [Rule { name: "four eyes", kind: :different_person, steps: ["approve", "pay"] }],
  )

  answer = workflow.who_may_take("approve", Assignment(), away: ["Di"])
  for person, sample in answer.allowed {
    Console.print("{person} may, and then {sample["pay"]} can pay")
  }

  for person, dead_end in answer.fatal {
    Console.print("{person} would leave nobody to {dead_end.steps.join(" and ")}")
  }
}
```
```text
Bo may, and then Cy can pay
Cy would leave nobody to pay
```

Someone who's away is in no part of the answer, so all four are empty if all of the step's
candidates are. No sample gives them an open step, and no waiver is offered for them. One that they
already have is accepted, but doesn't bring them back. A dead end holds for the people who are left,
and doesn't say who's away.

**What they've already done still counts,** and still has their name, in a sample and in a conflict.

The first name in the list that isn't known is refused (`unknown_away`). Otherwise, so is asking
about a candidate who's away (`is_away`). Each is given only if the question has no other problem. A
repeated name counts once.

## Waivers
When someone's away, a case can be stranded whoever takes the next step. If a rule is marked
`is_waivable`, an office can sign off an exception to it for one person on one step. Each question
takes the case's `waivers`, and `waivers_needed` says which further ones it would take.

```stet
import you/whomay { Assignment, Rule, Step, Workflow }

fn main() {
  // There's only Cy to approve and to pay.
  steps: List<Text> = ["request", "approve", "pay"]
  workflow = Workflow.new(
    [
      Step { name: "request", candidates: ["Ann", "Cy"] },
      Step { name: "approve", candidates: ["Cy"] },
      Step { name: "pay", candidates: ["Cy"] },
    ],
    [],
    [Rule { name: "duties", kind: :different_person, steps, is_waivable: true }],
  )

  var done = Assignment()
  done["request"] = "Ann"
  Console.print("Fatal: {workflow.who_may_take("approve", done).fatal.keys().join(", ")}")

  match workflow.waivers_needed("approve", "Cy", done) {
    :these_would(waivers, _) => {
      for waiver in waivers {
        Console.print("Waive {waiver.rule} for {waiver.person} on {waiver.step}")
      }

      // Once they're signed off, keep them with the case, and pass them with every question.
      answer = workflow.who_may_take("approve", done, waivers: waivers)
      Console.print("Allowed: {answer.allowed.keys().join(", ")}")
    }
    :none_would(_) => Console.print("No waiver would help")
    :undecided => Console.print("That needs a larger budget")
  }
}
```
```text
Fatal: Cy
Waive duties for Cy on pay
Allowed: Cy
```

A `Waiver { rule, step, person }` covers each waivable rule of that name that names the step. When
that person has that step, finished or not, such a rule doesn't relate it to any other step. The
rule still holds between its other steps, and for anyone else who takes the step. So a history that
has broken a waivable rule is accepted once either step is waived for whoever did it.

**A waiver frees its step from all of the rule's other steps,** and not just from the one that was
in the way. With the waiver above, Cy could pay even if Cy had made the request. To allow less,
split the rule into several with different names.

**Who may grant a waiver is for you to check.** The package takes any that it's given to be signed
off, and asking grants nothing.

A waiver doesn't reserve its step, make anyone a candidate or known, or excuse being on no team.
It's refused if it covers no rule (`covers_no_rule`), or else if its person isn't known
(`for_unknown_person`). `waivers_needed` refuses just what `verdict` does, including a history with
a breach that isn't waived yet.

| Answer | It comes with |
|-|-|
| `these_would` | The fewest further waivers for open steps that will do, which may be none, and a sample. Each is for whoever has its step in the sample. |
| `none_would` | All of the candidate's conflicts with rules that aren't waivable (`barred`), or else a dead end that involves no waivable rule (`fatal`). |
| `undecided` | Nothing. The budget ran out, perhaps while showing that fewer waivers won't do. |

### Which of the fewest
Someone *doubles up* if they have an open step, the one asked about included, and another step of
the same different-team rule. If the fewest waivers can finish the case with no doubling up, those
are the ones offered, with such a sample. So if Ann drafted, and only she or her teammate Bo can
review, the waiver is for Bo. A panel of 12 that's five teams short seats 12 different people.

**Fewer waivers still come first.** If Bo is away, or would take two waivers, the one offered is for
Ann to review her own draft. It may also be for her if the budget shows which number is the fewest,
but runs out before it settles doubling up. The answer doesn't say when that's happened, so read a
waiver before you sign it. The samples of the other two questions may still double up wherever a
waiver lets them. To rule it out altogether, add a different-person rule that isn't waivable.

## Names in the history
A person is known if they're a candidate for any step, or a member of any team. Names are compared
exactly, so "Ann" and "ann" are two people. If a rule names a finished step, and whoever did it
isn't known, each question fails with `unknown_person(step, person)`. That gives the first such step
in the workflow's order, and only if the question has no other problem. A step that no rule names
may have been done by anyone.

Someone who has left stays known by being kept on a team, such as "Former staff". A record doesn't
make them known, but give one for each step of theirs that a different-team rule names. Without it,
the rule takes "Former staff" for their team, and their old teammates may check the work.

A slip that happens to spell another known name, or one within the lists of candidates or members,
can't always be caught.

## The budget
Each question takes an optional `budget`, which is 10,000 unless you say otherwise. It's how many
guesses the lookahead may make for each candidate. A guess is giving a remaining step to one of
several people who could still take it, so an easy case needs at most one for each step. What's left
over goes to trimming a fatal verdict's rules, until each of them is needed. Trying to leave out a
rule costs 1 for each of the others, so a dead end that involves more than about 100 rules may keep
some that it doesn't need.

The same question always gets the same answer, whatever order `done`, `records` and each record's
teams were filled in. If it has several problems, that order may decide which one the refusal names.

A waiver for one of a later step's several candidates is only tried once the case is stuck without
it, or has used about half of the budget. The lookahead then starts again, so an easy case may need
its guesses more than once, and a hard one has less to spend. Once that leaves fewer than two
guesses for each step, it tries all of the waivers together. Going back on a choice of which waivers
to use is a guess too.

`waivers_needed` has one budget for the whole question, and each waiver that it tries costs a guess.
It frees each trouble by itself, so the costs of separate ones only add up. Rules are in the same
trouble if they share a later step that several people could take, or if one waiver covers both.

| One trouble | Waivers | Guesses | How many fit in the usual budget |
|-|-:|-:|-:|
| Three steps for one person or team | 2 | 20 | 500 |
| Five steps for three | 2 | 50 | 200 |
| Six steps for three | 3 | 140 | 70 |
| Eight steps for four | 4 | 600 | 16 |
| A panel of 12 that's five teams short | 5 | 8,200 | 1 |
| A panel of 20 that's four short | 4 | over 10,000 | 0 |

An easy step that's in no trouble costs about three guesses more, so that panel of 12 still gets its
waivers beside 500 of them. One that's in a trouble may cost a guess for every set of waivers that's
tried. Doubling up is settled with what's left. That takes about two guesses for each of a trouble's
steps if the same steps can be waived for other people, and can take far more if they can't.

Nothing limits the time that a question takes. If every candidate is undecided, each has used a
whole budget, which can take minutes when there are thousands. `verdict` pays for just one.

Nothing limits its memory either. Each conflict holds a copy of its whole rule, so barring 10,000
candidates under one same-person rule takes 0.5 GB if the rule has 30 finished steps, and over 4 GB
if it has 100.

These times are from the programs in bench/, for sorting all of one step's candidates on one core:

| Case | Steps | People | Time |
|-|-:|-:|-:|
| An office, with 33 rules | 20 | 200 | 1 ms |
| A firm, with 220 rules | 100 | 10,000 | 0.4 s |
| The same firm, with half of its people away | 100 | 10,000 | 0.2 s |
| A long case, with 5,500 rules | 5,000 | 20 | 0.5 s |
| A panel that's one team short | 12 | 2,000 | 0.02 s |
| A panel of 300 that's one person short | 300 | 299 | 1.2 s |
| A panel of 50 that's one team short | 50 | 9,800 | 3.0 s |
| A tangle of 270 team rules, where everyone is fatal | 60 | 200 | 3.3 s |
| A tangle of 2,400, where everyone is undecided | 150 | 48 | 1.6 s |

They're without records. Each record gives the lookahead one more step to fill, though never by a
guess, so a long case takes about five times as long if nearly every step has one. They're also
without waivers. A case that needs some takes two or three times as long, or more if it needs them
in many separate places.

## What's proved, and what isn't
All that's proved holds for every workflow and every question, with or without records, waivers and
people who are away.

**Proved of the calls:**
- `Workflow.new` refuses a workflow exactly when it has one of the problems listed under "The
  calls". So every rule has two steps or more, and every candidate for a step under a different-team
  rule has a team.
- A question is refused exactly when it has one of the problems listed there. So it's never answered
  if someone unknown did a step that a rule names, if a name in `away` matches nobody, or if it's
  about someone who's away. It's never refused merely because a known person is no longer a
  candidate for a step that they did.
- If every finished step has a record, the history is never refused as broken because of who's on
  which team today.
- `unknown_person` gives the first step that a rule names and someone unknown did, and who that was.
- `unknown_away` gives the first unknown name in `away`, and `is_away` gives the person. Neither is
  given if there's another problem, and `unknown_away` comes first.
- Each of the four calls ends, and none panics.

**Proved of the answers.** Here, someone who's away doesn't count as a candidate, and a rule doesn't
apply where it's waived.
- Each candidate is in exactly one part of the answer, and nobody else is in any.
- An allowed person's sample gives them the step, keeps what's been done, gives every other step to
  one of its candidates, and obeys every rule.
- A candidate is barred exactly when they'd break a rule against an earlier step, whatever the
  budget. Every conflict that they're shown is real, and none is left out.
- Nobody is barred or fatal if the case could be finished after they took the step, whatever the
  budget.
- A dead end shows only remaining steps and the workflow's own rules. Those steps can't all be
  filled under those rules, even if every other remaining step and every other rule is dropped.
- Nobody is allowed a step that has to be kept apart from one that they did.
- Under a different-team rule, nobody is allowed an open step, or given it in a sample, if they did
  another of the rule's steps, or are now on a team that it was done from. That goes by the finished
  step's record, or by its doer's teams today if it has none.
- Nobody who's away is in any part of an answer, has an open step in a sample, or is offered a
  waiver.
- In a sample or an accepted history, a rule is set aside between two steps only if it's waivable,
  and one of the two has a waiver from it for the very person who has that step.
- Waivers that are said to be enough are enough: with them and the ones given, the sample gives the
  candidate the step and finishes the case. Each is for an open step, and for whoever has it in the
  sample. No fewer waivers for open steps would do.
- Unless the whole budget was spent, their sample has someone double up only if every way to finish
  the case with that few waivers does.
- Once those waivers are granted, `verdict` accepts them, and says allowed or undecided.
- Nobody is told that no waiver would help if some would. They're shown all of their conflicts with
  rules that aren't waivable, or if there are none, a real dead end that has no waivable rule.
- `verdict` and `waivers_needed` make no more guesses than their budget, and say undecided only once
  they've made them all. In total, `who_may_take` makes at most a budget's worth for each candidate
  who isn't barred, and at least that for each who's undecided.

**Where the proofs stop:**
- They take each name to be a different person, each record to be true, and each waiver to be signed
  off.
- They don't say that the budget is ever enough. Anyone who isn't barred may be left undecided,
  and doubling up may be left unsettled.
- They don't say that a dead end is short. It may list steps that aren't at fault, such as all the
  open steps of a same-person rule when just one of them is in the way.
- The budget limits guesses, and not time or memory. The proofs suppose that neither runs out.
- They take Stet's own `std`, `bitset` and `graph` at their claims, which are proved separately.
- `stet add` reports 1 call of `panic`, 1 unproved guard and 8 loops that may not end, since it
  doesn't run the proofs. Those are the check below, a counter and the lookahead's main loops.
  `stet prove deps` rules them all out.

**Also checked on every call:** each sample. If one ever failed the check, the call would panic and
not return it.

**Only tested:**
- That a dead end shows at least one step, in the workflow's order, and that each of its rules is
  needed if the budget lasts. Cases of up to 20 steps are compared with a model.
- That the budget goes far enough: that hard cases, such as a panel that's one team short, need few
  guesses, and that a case which needs no guess is decided with a budget of 0. The tests include
  firms with squads, committees, projects and sites beside their departments. A short panel can
  still be undecided if teams overlap in other ways, or if other rules tie its seats to other steps.
- That it goes far enough with waivers too: that ones which aren't needed cost an easy case nothing,
  that many on one panel don't hide that it's short, and that granting the waivers that were offered
  gets the candidate allowed. A tight case with a dozen waivers can still be undecided, even after
  that.
- That a large panel which is short takes at most 12 times as long as one that has room, and that
  the two largest in the table take under 10 seconds.
- That a budget which shows the fewest waivers, but can't settle doubling up, still offers them.
- That separate troubles only add to what `waivers_needed` costs, and that it goes as far as "The
  budget" says. Drawn cases of up to 7 steps always have their doubling up settled.
- That `who_may_take` gives each candidate just what `verdict` would with the same budget, and that
  an answer's parts, conflicts and waivers are in order.
- That the order of the finished steps, the records and their teams makes no difference to an
  answer.
- That records leave an answer exactly as it was, if no team rule names a finished step.
- That a list of who's away gives the very answer that striking them from the candidates would, down
  to the samples, the dead ends and who's undecided.
- That each problem gets its own kind of refusal, which one is given when there are several, and
  what the refusals not named above say.
