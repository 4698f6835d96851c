# Reviews

## 2027-01-09, at 202e7bc
I found no wrong verdict, no wrong sample and no panic. I found one small bug, in how far the usual
budget goes.

### What I tried
All of it went through a caller that isn't committed.
- 40,000 random cases of up to 6 steps, against a new model that tries every assignment. They mixed
  records, waivers and people away, with repeated and odd names. All three questions agreed with it,
  down to the conflicts, the rules that a dead end needs, the fewest waivers and the order. A list
  of who's away always gave the answer that striking them out did.
- About 170,000 tight cases of 6 to 40 steps, with panels that share seats and teams that overlap. I
  looked for undecided answers, and in most I granted the waivers that were offered and asked again.
- Times for up to 5,000 steps, 48,000 people or 100 waivers, changing one argument at a time. The
  ticket's case 7 takes 0.2 s, or 12 s with 20 times the people.
- Faulty histories, records and waivers, unknown names, and README.md's four examples.

### Bugs
**1. `waivers_needed` is undecided on as few as six separate troubles, if each takes two waivers.**
README.md says that the usual budget "is enough for dozens of troubles that have nothing to do with
each other".
- Input: a step `start`, for Ann. For each n from 1 to 12, the steps `request n`, `approve n` and
  `pay n`, whose only candidate is `clerk n`, and a waivable different-person rule `duties n` on
  those three. No teams, and nothing done. Ask `waivers_needed("start", "Ann", Assignment())`.
- Right answer: `these_would`, with 24 waivers. The purchases share no step, person or rule, and one
  alone takes two. Given those 24, `verdict` allows Ann with a budget of 0.
- It said: `undecided`. It answers for 11 purchases. With 24, it's undecided even with a budget of
  1,000,000. It's also undecided on 7 groups of four steps for two people, and on 6 groups of five
  steps for three people. Troubles that take one waiver each were fine, up to the 48 that I tried.

### Gaps, for the owner to decide
I saw each of these. The spec or README.md allows them, but they could hurt a user.

Someone checks work that they shouldn't:
1. **One person under two spellings.** With "Ann" a candidate to draft and "ann" to review, "ann" is
   allowed to review Ann's draft under a different-person rule. Likewise, with "Di" away, a sample
   still counts on "di".
2. **Old teammates.** Ann drafts in Sales, beside Bo, and Bo then moves to Audit. Bo is allowed to
   review the draft under a different-team rule, even with a record. If it's Ann who moves, or
   leaves, and the caller gives no record, all of Sales is allowed. Nothing warns of either.
3. **A waiver frees more than was asked about.** It lifts the rule between its step and all of the
   rule's others. With "duties" waived for Cy on approve and on pay, Cy may also make the request,
   and so take all three steps.

An answer is missing, or could mislead:

4. **Other rules on a panel's seats can hide that it's a team short,** even if no teams overlap.
   Take 7 teams of 5, with everyone a candidate for `open`, `a`, `b`, `c` and seats 1 to 8, in that
   order. One different-team rule has the 8 seats, a second has `b` and seats 1 and 6, and a third
   has `a`, `b`, `c` and seats 3, 5, 7 and 8. Everyone is fatal for `open`, but all 35 are undecided
   (a budget of 20,000 is enough). With teams of 1,500 I stopped the question after 2 minutes. With
   the first rule alone it takes 0.5 s. About 1 in 250 random cases of this shape did the same.
5. **Granting the waivers that were offered can leave the candidate undecided.** That happened in 2
   of 5,859 tight cases. Both already had 12 waivers. It never happened in a case that had none.
6. **A dead end can list steps that aren't at fault.** Draft, revise and close need the same person.
   Bo may draft and revise, but not close. His dead end lists revise and close, so README.md's first
   example would print that he "would leave nobody to revise and close".
7. **A broken history gets no advice.** If two finished steps break a waivable rule,
   `waivers_needed` is refused, though one waiver would free the case. The refusal names just the
   first breach.
8. **Someone who's away is still named for what they did,** in samples and conflicts, though the
   ticket says that their name shouldn't turn up. This is the open question in NOTES.md. I'd keep
   it, since a sample without that step wouldn't be complete.
9. **Nothing limits time or memory.** See 4. Barring 10,000 people under a same-person rule with 30
   finished steps took 0.5 GB, as README.md says.
