# Reviews

## 2027-01-09, at 202e7bc
I found no wrong verdict, no wrong sample and no panic. I found one small bug, in how far the usual
budget goes.

### What I tried
All of it went through a caller that isn't committed.
- 40,000 random cases of up to 6 steps, against a new model that tries every assignment. They mixed
  records, waivers and people away, with repeated and odd names. All three questions agreed with it,
  down to the conflicts, the rules that a dead end needs, the fewest waivers and the order. A list
  of who's away always gave the answer that striking them out did.
- About 170,000 tight cases of 6 to 40 steps, with panels that share seats and teams that overlap. I
  looked for undecided answers, and in most I granted the waivers that were offered and asked again.
- Times for up to 5,000 steps, 48,000 people or 100 waivers, changing one argument at a time. The
  ticket's case 7 takes 0.2 s, or 12 s with 20 times the people.
- Faulty histories, records and waivers, unknown names, and README.md's four examples.

### Bugs
**1. `waivers_needed` is undecided on as few as six separate troubles, if each takes two waivers.**
README.md says that the usual budget "is enough for dozens of troubles that have nothing to do with
each other".
- Input: a step `start`, for Ann. For each n from 1 to 12, the steps `request n`, `approve n` and
  `pay n`, whose only candidate is `clerk n`, and a waivable different-person rule `duties n` on
  those three. No teams, and nothing done. Ask `waivers_needed("start", "Ann", Assignment())`.
- Right answer: `these_would`, with 24 waivers. The purchases share no step, person or rule, and one
  alone takes two. Given those 24, `verdict` allows Ann with a budget of 0.
- It said: `undecided`. It answers for 11 purchases. With 24, it's undecided even with a budget of
  1,000,000. It's also undecided on 7 groups of four steps for two people, and on 6 groups of five
  steps for three people. Troubles that take one waiver each were fine, up to the 48 that I tried.

### Gaps, for the owner to decide
I saw each of these. The spec or README.md allows them, but they could hurt a user.

Someone checks work that they shouldn't:
1. **One person under two spellings.** With "Ann" a candidate to draft and "ann" to review, "ann" is
   allowed to review Ann's draft under a different-person rule. Likewise, with "Di" away, a sample
   still counts on "di".
2. **Old teammates.** Ann drafts in Sales, beside Bo, and Bo then moves to Audit. Bo is allowed to
   review the draft under a different-team rule, even with a record. If it's Ann who moves, or
   leaves, and the caller gives no record, all of Sales is allowed. Nothing warns of either.
3. **A waiver frees more than was asked about.** It lifts the rule between its step and all of the
   rule's others. With "duties" waived for Cy on approve and on pay, Cy may also make the request,
   and so take all three steps.

An answer is missing, or could mislead:

4. **Other rules on a panel's seats can hide that it's a team short,** even if no teams overlap.
   Take 7 teams of 5, with everyone a candidate for `open`, `a`, `b`, `c` and seats 1 to 8, in that
   order. One different-team rule has the 8 seats, a second has `b` and seats 1 and 6, and a third
   has `a`, `b`, `c` and seats 3, 5, 7 and 8. Everyone is fatal for `open`, but all 35 are undecided
   (a budget of 20,000 is enough). With teams of 1,500 I stopped the question after 2 minutes. With
   the first rule alone it takes 0.5 s. About 1 in 250 random cases of this shape did the same.
5. **Granting the waivers that were offered can leave the candidate undecided.** That happened in 2
   of 5,859 tight cases. Both already had 12 waivers. It never happened in a case that had none.
6. **A dead end can list steps that aren't at fault.** Draft, revise and close need the same person.
   Bo may draft and revise, but not close. His dead end lists revise and close, so README.md's first
   example would print that he "would leave nobody to revise and close".
7. **A broken history gets no advice.** If two finished steps break a waivable rule,
   `waivers_needed` is refused, though one waiver would free the case. The refusal names just the
   first breach.
8. **Someone who's away is still named for what they did,** in samples and conflicts, though the
   ticket says that their name shouldn't turn up. This is the open question in NOTES.md. I'd keep
   it, since a sample without that step wouldn't be complete.
9. **Nothing limits time or memory.** See 4. Barring 10,000 people under a same-person rule with 30
   finished steps took 0.5 GB, as README.md says.

## 2027-01-09, at 5942849
This one looked where the review above didn't. I found no wrong verdict, no wrong sample and no
panic. I found three bugs: one in speed, and two small ones where README.md promises too much. The
code hasn't changed since that review, so its bug and its gaps still stand.

### What I tried
All of it went through a separate project that added the package with `stet add`, and isn't
committed.
- 30,000 random cases with records, asked again with `done`, `records` or `waivers` in reverse
  order, and at 13 budgets from 0 to 2^56. Only the order of `records` mattered (bug 3). A larger
  budget never turned a verdict into undecided.
- Panels of up to 300 seats, panels of up to 14 written as one rule for each pair, and some 4,000
  panels of 12 to 100 seats that were built from a known seating.
- `waivers_needed` on short panels inside longer cases, after up to 5,000 finished steps, and on
  steps whose owner is away. I also looked at whom its waivers name.
- 12,000 waivers on one panel, which took 10 s for 11,000 people, and 200 tasks that shared one
  workflow, which all got the same answer.
- The benchmark from before the list of who's away, against today's. With no list, the times are
  within about 5%.
- `stet prove deps`, which passes in the project that added the package.

### Bugs
**1. A large panel that's one short takes minutes, though nobody is undecided.**
- Input: 300 steps, `paper 1` to `paper 300`, and 300 assessors who are each a candidate for all of
  them. One different-person rule has all 300 steps. No teams, and nothing done. Ask
  `who_may_take("paper 1", Assignment(), away: ["assessor 300"])`.
- Right answer: all 299 are fatal, within seconds, since 299 people can't fill 300 seats. With
  nobody away, the same question takes 0.8 s.
- It gave that answer after 198 s. With 200 papers it took 39 s, and with 100, 2.4 s. A smaller
  budget didn't help: one `verdict` takes 0.7 s with a budget of 300 or of 10,000. The ticket's case
  7 with 50 seats and 50 teams takes 68 s with a team away, and 3.5 s with nobody away. README.md
  sets no limit on time, but warns of minutes only when thousands of candidates are undecided.

**2. `waivers_needed` is undecided on a panel of 12 that's five teams short, if the case has six
other easy steps.** README.md says that the usual budget is enough "for a panel of 12 that's up to
five teams short". This is the other half of the sentence in bug 1 of the review above.
- Input: 7 teams of 5, with everyone a candidate for seats 1 to 12, under one waivable
  different-team rule. Then, for each n from 1 to 3, the steps `a n` and `b n`, for X, Y or Z, under
  a different-person rule of their own that isn't waivable. Nothing done. Ask which waivers the
  first team's first member needs for seat 1.
- Right answer: `these_would`, with 5 waivers, as for the panel alone. The six steps share no person
  or rule with the panel, and need no waiver.
- It said: `undecided`. A budget of 20,000 is enough. A panel that's four teams short is undecided
  beside 14 such pairs. With 500 pairs, so are 12 separate troubles that take one waiver each, where
  each is two steps under a different-team rule whose five candidates are all on one team.

**3. Equal records can get different answers.** README.md says that "the same question always gets
the same answer".
- Input: `draft` is for Ann, `price` for Bo, `file` for Di and `review` for Cy. Ann, Bo and Cy are
  in Sales. The different-team rule `outside draft` has draft and review, and `outside price` has
  price and review. Draft and price are done, and each has the record Sales. Ask who may file, once
  with draft's record put in the map first, and once with price's.
- Right answer: the same both times, since the two maps are `==`. A caller who loads records from a
  database may get them in either order.
- It said that Di is fatal by `outside draft`, and then by `outside price`. Each is true. Reversing
  the records changed the answer of `who_may_take` in 166 of the 30,000 cases, though never a
  sample. In 5 it changed which waivers were offered, so asking twice could get two different sets
  signed off.

### Gaps, for the owner to decide
I saw each of these. The spec, README.md or NOTES.md allows them, but they could hurt a user. The
numbers go on from the review above.

Someone checks work that they shouldn't:

10. **The waivers offered are the fewest, but may be the worst of those.** Ann drafted, and only Bo
    or Ann, both in Sales, can review under a waivable different-team rule. Asked about a third
    step, it offers a waiver for Ann to review her own draft, though one for Bo would do. For bug
    2's panel alone, all five waivers are for the person asked about, who then has 6 of the 12
    seats. Five other waivers would seat 12 different people.
11. **A sample may use a waiver that it doesn't need.** Cy or Di may approve and pay, under
    "duties". With that waived for Cy on approve, Cy's sample has Cy pay as well, though Di could.
    That matters to a caller who hands out work by the sample.
12. **Renaming a team can undo its records.** Ann drafts in Sales, which is then renamed Commercial.
    If Sales is kept with no members, as README.md says to do for a team that has closed, her
    teammate Bo is allowed to review. With no record at all, he's barred.
13. **A step may have been done by someone who was never qualified for it.** If only Cy may approve
    and the history says that Bo did, the case goes on with no warning. That's the price of rule 7
    in NOTES.md.

An answer is missing, or could mislead:

14. **A case can be allowed into a step that nobody is then allowed.** I built 40 cases of 100 steps
    under one different-person rule, with about 4 candidates each, from a known seating. In 5,
    nobody was allowed the first step. In 2 more, someone was, and once they took it nobody was
    allowed the second: those who could finish were undecided, and the earlier sample can't be
    passed back in. I saw no undecided answer on such a panel of 70 steps or fewer.
15. **A dead end doesn't say that it's down to leave.** If the only payer is away, it's the same as
    if nobody were qualified to pay, and `waivers_needed` says that no waiver would help. A caller
    may give up on a case that only has to wait. The ticket allows this.
