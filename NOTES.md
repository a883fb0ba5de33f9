# Notes

## Open questions
- **Which rules judge a swap, if a band was edited after the week was approved?** The spec only
  freezes recipes. We take the safer reading: a swap has to meet the bands as they were approved,
  and the bands as they are now. If that leaves no swap possible, a dietitian sends the week back.
- **Does every school serve every band?** The spec says "every band", so every menu is checked
  against all of them, and a cook can't leave one out.
- **May a dietitian approve a menu that breaks a rule?** We say no, since a swap has to leave the
  rules "still" met. A cook may submit such a menu, to get advice.
- **May a cook swap a dish on a day that has passed?** We say yes, so that a swap can be recorded
  afterward. The service can't know what was really served, but the history shows when it was told.
- **Should a corrected figure count against a swap?** We say no: the dishes that stay keep their
  approved figures. So if pasta was approved at 800 mg of sodium and is corrected to 2000, swaps
  still count it as 800, and only `changed_since_approval` warns of it. The alternative is to check
  today's figures too, which could block every swap until the week is sent back.
- **Should an approval be refused if a recipe or a band was edited after the dietitian read the
  menu?** We say no. The week still has to meet every rule, but with figures that they may not have
  seen. The alternative is to have them name the figures as well as the revision.
- **Should the figures that were approved outlast a send-back?** We say no, even for a week that has
  been served, so the history has its dishes but not its figures. An audit may want both.

## What must always hold
1. An approved week meets every band's daily minimums and weekly limits, however many swaps it has
   had.
2. A refused swap leaves the menu untouched, and says which band and rule failed, and by how much.
3. An accepted swap changes the one dish that the cook named, and nothing else.
4. Only a dietitian approves a menu, and only the revision that they looked at.
5. Editing a recipe, or editing or removing a band, never changes an approved week. Every change to
   a menu is in its history.
6. Only dietitians change the figures and the rules, and a cook only reaches their own school's
   menus.
7. A change that was acknowledged is never lost, and a retry under the same key within a day isn't
   done twice.
8. A recipe only has portions for bands that exist, apart from any that were left in old data.
9. A refused removal of a band changes nothing, and names every recipe that's in the way, and no
   other.

## Other rules
- A cook may redraft a submitted menu, which takes it out of the dietitians' list until it's
  submitted again. A menu that was sent back may be submitted again unchanged.
- Editing a recipe or a band doesn't make a new revision of the menus that use it.
- A recipe's portions are frozen with it, for the bands as they were approved. A band that's been
  added or edited since judges a swap by the portions that the week's recipes give it now.
- Nothing can be approved while there are no bands.
- A dish that's listed twice on a day is served twice, and a swap replaces the first of them. A dish
  can't be swapped for itself.
- Each swap has to pass by itself, so two that only fit together need a dietitian to send the week
  back.
- A week that's sent back keeps its swapped dishes.
- Recipes, menus and history are never removed. When two people save the same draft, recipe or band,
  the later one wins.
- A band's removal gets 403 first, then 404, and only then `band_in_use`.
- Old data may hold a portion for a removed band. It's still shown, and applies to any new band with
  that id. Otherwise it has to be left out when its recipe is next saved. It blocks no other change.
- A dish that's swapped in brings its recipe's current portions. So if the week was approved under a
  band that has since been removed, that band gets its usual portion of the dish.
- Schools aren't registered: a school is whatever id the administrator gives its cooks.
- There are no quotas, since only staff have tokens.
