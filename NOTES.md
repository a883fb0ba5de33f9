# Notes

## Open questions
- **Which rules judge a swap, if a band was edited after the week was approved?** The spec only
  freezes recipes. We take the safer reading: a swap has to meet the bands as they were approved,
  and the bands as they are now. If that leaves no swap possible, a dietitian sends the week back.
- **Does every school serve every band?** The spec says "every band", so every menu is checked
  against all of them, and a cook can't leave one out.
- **May a dietitian approve a menu that breaks a rule?** We say no, since a swap has to leave the
  rules "still" met. A cook may submit such a menu, to get advice.
- **May a cook swap a dish on a day that has passed?** We say yes, so that a swap can be recorded
  afterward. The service can't know what was really served, but the history shows when it was told.

## What must always hold
1. An approved week meets every band's daily minimums and weekly limits, however many swaps it has
   had.
2. A refused swap leaves the menu untouched, and says which band and rule failed, and by how much.
3. An accepted swap changes the one dish that the cook named, and nothing else.
4. Only a dietitian approves a menu, and only the revision that they looked at.
5. Editing a recipe or a band never changes an approved week. Every change to a menu is in its
   history.
6. Only dietitians change the figures and the rules, and a cook only reaches their own school's
   menus.
7. A change that was acknowledged is never lost, and a retry under the same key isn't done twice.
