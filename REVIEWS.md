# Reviews

## 2027-01-06, of 0745482
**No bug was found.** Six cases follow the written rules but could hurt a user, and are listed below.

### What was tried
All of it was run against the built server.
- 14,400 random steps, compared with a new model in exact fractions: drafts, approvals, send-backs,
  swaps, replacements, previews, paged alternatives and cancellations, among edits to recipes and
  bands, and 41 kills. The verdicts, violations, dishes and `changed_since_approval` all agreed.
- Odd numbers, dates, ids and text; misspelled and repeated fields; and other lists' page cursors.
- No token, a revoked one, the administrator's and another school's. A retry's key with another
  body, route, week or caller, after a refusal, and after a restart.
- 60 rounds of six cancellations, swaps and replacements at once. A kill under load lost none of
  3,145 acknowledged writes. Data opens through a link. A second server on the same data, or one whose
  journal is cut in half, refuses to start.
- The largest week, with 14 bands and 2,140 of the largest recipes. Alternatives took up to 6.3 s, and
  the other requests that were timed took under 0.1 s.

Data from older builds wasn't tried.

### For the owner to decide
The worst comes first. Unless a case says otherwise, band `k-5` allows 400 to 700 calories and 800 mg
of sodium. Each dish has 400 calories, with 500 mg in tacos, 700 in pizza, 800 in a burger and 900 in
a hot dog. The week is approved with tacos on Monday and pizza on Tuesday.

1. **Should an edited band be judged by old figures times new portions?** Say that `k-5` has no
   minimums at all, and is tightened to 700 mg. Swapping the tacos for a hot dog gets 422, at 800 mg.
   The pizza is then saved as a double serving, with 800 calories, 1400 mg and a portion of 0.5, so a
   child's plate is the same. Now that swap gets 200, with no violations, since the pizza counts as
   half of 700 mg. Yet the week averages 800 mg by the approved figures and by today's, as sending it
   back shows. An edit the other way got a good swap refused, for shortfalls that neither version has.
   This follows from two rules that you settled separately: dishes keep their approved figures, and an
   edited band gets current portions. Only `changed_since_approval` hints at it.
2. **Should a snow day be refused?** This is NOTES.md's first open question. With tacos on Monday and a
   hot dog on Tuesday, cancelling Monday gets 422, so the week goes on showing a lunch that wasn't
   served. The ticket lists no such refusal. **A closure of two days can be refused even when the rest
   of the week is fine,** since days go one at a time. Take a Monday of 400 calories and 1200 mg, a
   Tuesday of 1100 and 400, and a Wednesday of 400 and 800. Wednesday alone meets the band, but
   cancelling Monday gets 422 for calories, and cancelling Tuesday gets 422 for sodium.
3. **Should one missed rule excuse a cancellation from a band's other rules?** This bears on the second
   open question. With tacos on Monday and a burger on Tuesday, `k-5` is tightened to 700 mg, and
   cancelling Monday gets 422. If the same edit also asks for fruit, which the week lacks, it gets
   200, and sodium goes from 650 to 800 mg with no violation shown. That's so even if only Monday
   lacked the fruit.
4. **Should a swap warn that a corrected figure breaks a limit?** The pizza is corrected to 2000 mg.
   Swapping the tacos for a hot dog gets 200 and shows 800 mg, where children get 1450. Raising the
   pizza's portion to 1.5 is overlooked in the same way. You've settled this, and the pizza is named in
   `changed_since_approval`.
5. **Should a removed band still get its own portion of a dish that's swapped in?** The hot dog gives
   `k-5` 1.5 servings, so swapping the tacos for it gets 422, at 1025 mg. Once that portion and the band
   are removed, the swap gets 200 and shows 800 mg for `k-5`. NOTES.md has this rule.
6. **Should there be a record of the figures that a dietitian read and approved?** Tacos edited from
   500 to 790 mg after a submission are approved at 790, with no sign of the edit. A send-back then
   discards the approved figures for good. You've settled both.
