# Reviews

## 2027-01-06, of 76977e2
**No bug was found.** This looked where the review below didn't, and adds six cases for the owner.

### What was tried
All of it was run against the built server.
- Data from builds of 96c1b9e, 2c96c8b and 69a585f, opened directly and through each in turn, after a
  kill or a clean stop, among 13,200 random requests. Every menu, history and list read as before, and
  each retry got its first reply. Those builds refuse the newer data, and leave it unharmed.
- Pages of 1,300 weeks at schools with similar ids, of submissions while they were being approved, and
  of a history with 700 of the longest reasons. Nothing was missed or repeated.
- A token revoked halfway through a request, `HEAD` requests, and null, repeated or reordered portions.
- A journal that can't grow, and full memory. Writes get 507, and none that was acknowledged is lost.
  A journal that's missing, emptied or has a flipped bit is refused. See also case 6.
- 100 schools with 120 weeks each, and 2,000 recipes. 100 cooks who asked for alternatives at once all
  had them within 1.8 s, and a restart took 1 s. With 30,000 recipes, removing a band took 0.02 s. A
  retry's key still worked after 20,000 others.

### For the owner to decide
The worst comes first. The band and the dishes are those of the review below.

1. **Should saving a recipe without `portions` erase them?** Pasta has 800 mg and gives `k-5` 1.5
   servings, so a week of it is refused approval, at 1200 mg. A dietitian saves it with a new name and
   the same figures, and leaves out `portions`. The same revision is then approved, at 800 mg. A `PUT`
   replaces the whole recipe, but this is the harm that you had mended for a band's removal.
2. **Should an approved week show that it misses a newer band?** The week averages 600 mg, and a band
   is added for grades 6 to 8 that allows 550. `GET WEEK` still has `"violations":[]`. The band is named
   in `changed_since_approval`, just as it would be if the week met it.
3. **Should a submission ignore its body?** Ann drafts revision 1, and another cook redrafts the week.
   Ann submits with `{"revision":1}` and gets 200, so the other cook's dishes are submitted in her
   name. Any `days` that she sends are ignored too. No body is documented for this route, but README.md
   says that a cook who names a revision has to name the latest, and a draft or a swap gives 400 for one.
4. **Should an edited band be able to block every swap?** `k-5` is moved from 400–700 calories to
   750–850. A week that's already approved has to meet both, so no swap or replacement can pass. The
   only way to cover a missed delivery is a send-back, which loses the approved figures.
5. **Should adding a dish and removing it again change the approved figures?** Monday is approved with
   tacos and an apple, at 500 mg, and the apple is then corrected from 0 to 200 mg. A cook adds an apple
   by mistake, and removes one. The first serving goes, which is the approved one, so the same dishes
   now show 700 mg. The apple is named in `changed_since_approval`.
6. **Should README.md say how to back up and move the data?** It says nothing, and only the log warns
   that there's no backup. The store's library behaves like this if the files are meddled with:
   - The folder was swapped for a copy while the server ran. For about 7 ms, up to four writes got 201
     but went only to the old folder. Later writes got 503, while `/healthz` still gave 200.
   - After a kill, the journal's last 3,000 bytes of data were cut off. The server started with 33 of
     its 50 menus. After a clean stop, the same cut is refused.

## 2027-01-06, of 0745482
**No bug was found.** Six cases follow the written rules but could hurt a user, and are listed below.

### What was tried
All of it was run against the built server.
- 14,400 random steps, compared with a new model in exact fractions: drafts, approvals, send-backs,
  swaps, replacements, previews, paged alternatives and cancellations, among edits to recipes and
  bands, and 41 kills. The verdicts, violations, dishes and `changed_since_approval` all agreed.
- Odd numbers, dates, ids and text; misspelled and repeated fields; and other lists' page cursors.
- No token, a revoked one, the administrator's and another school's. A retry's key with another
  body, route, week or caller, after a refusal, and after a restart.
- 60 rounds of six cancellations, swaps and replacements at once. A kill under load lost none of
  3,145 acknowledged writes. Data opens through a link. A second server on the same data, or one whose
  journal is cut in half, refuses to start.
- The largest week, with 14 bands and 2,140 of the largest recipes. Alternatives took up to 6.3 s, and
  the other requests that were timed took under 0.1 s.

Data from older builds wasn't tried.

### For the owner to decide
The worst comes first. Unless a case says otherwise, band `k-5` allows 400 to 700 calories and 800 mg
of sodium. Each dish has 400 calories, with 500 mg in tacos, 700 in pizza, 800 in a burger and 900 in
a hot dog. The week is approved with tacos on Monday and pizza on Tuesday.

1. **Should an edited band be judged by old figures times new portions?** Say that `k-5` has no
   minimums at all, and is tightened to 700 mg. Swapping the tacos for a hot dog gets 422, at 800 mg.
   The pizza is then saved as a double serving, with 800 calories, 1400 mg and a portion of 0.5, so a
   child's plate is the same. Now that swap gets 200, with no violations, since the pizza counts as
   half of 700 mg. Yet the week averages 800 mg by the approved figures and by today's, as sending it
   back shows. An edit the other way got a good swap refused, for shortfalls that neither version has.
   This follows from two rules that you settled separately: dishes keep their approved figures, and an
   edited band gets current portions. Only `changed_since_approval` hints at it.
2. **Should a snow day be refused?** This is NOTES.md's first open question. With tacos on Monday and a
   hot dog on Tuesday, cancelling Monday gets 422, so the week goes on showing a lunch that wasn't
   served. The ticket lists no such refusal. **A closure of two days can be refused even when the rest
   of the week is fine,** since days go one at a time. Take a Monday of 400 calories and 1200 mg, a
   Tuesday of 1100 and 400, and a Wednesday of 400 and 800. Wednesday alone meets the band, but
   cancelling Monday gets 422 for calories, and cancelling Tuesday gets 422 for sodium.
3. **Should one missed rule excuse a cancellation from a band's other rules?** This bears on the second
   open question. With tacos on Monday and a burger on Tuesday, `k-5` is tightened to 700 mg, and
   cancelling Monday gets 422. If the same edit also asks for fruit, which the week lacks, it gets
   200, and sodium goes from 650 to 800 mg with no violation shown. That's so even if only Monday
   lacked the fruit.
4. **Should a swap warn that a corrected figure breaks a limit?** The pizza is corrected to 2000 mg.
   Swapping the tacos for a hot dog gets 200 and shows 800 mg, where children get 1450. Raising the
   pizza's portion to 1.5 is overlooked in the same way. You've settled this, and the pizza is named in
   `changed_since_approval`.
5. **Should a removed band still get its own portion of a dish that's swapped in?** The hot dog gives
   `k-5` 1.5 servings, so swapping the tacos for it gets 422, at 1025 mg. Once that portion and the band
   are removed, the swap gets 200 and shows 800 mg for `k-5`. NOTES.md has this rule.
6. **Should there be a record of the figures that a dietitian read and approved?** Tacos edited from
   500 to 790 mg after a submission are approved at 790, with no sign of the edit. A send-back then
   discards the approved figures for good. You've settled both.
