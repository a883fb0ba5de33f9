# Notes

## Open questions
None.

## What must always hold
A *newer band* is one that's been added or edited since a week's approval.

1. An approved week meets the daily minimums and weekly limits of every band that it was approved
   under, by its own figures, however many swaps, replacements and cancellations it has had.
2. An accepted swap or replacement also meets every newer band. A cancellation never makes a week
   miss a limit that it met.
3. A newer band counts a week just as it would count a draft of the same dishes today.
4. A swap, a replacement or a cancellation happens whole or not at all, and changes only the servings
   or the one day that it names. Every other day and dish keeps its order and its figures.
5. A refusal changes nothing. One on nutrition says which band and rule failed, and by how much. One
   of a band's removal names every recipe that's in the way, and no other.
6. Only a dietitian approves a menu, and only the revision that they looked at.
7. Editing a recipe, or editing or removing a band, never changes an approved week. Every change to
   a menu is in its history.
8. Only dietitians change the figures and the rules, and a cook only reaches their own school's
   menus.
9. A preview changes nothing, and never disagrees with the real request at that moment. The
   alternatives are just the recipes that would be accepted: none is missing, and none would be refused.
10. A recipe only has portions for bands that exist, apart from any that were left in old data.
11. Leaving a field out of a recipe or a band never erases that field.
12. A change that was acknowledged is never lost, and a retry under the same key within a day isn't
    done twice.

## Other rules
- Every band applies to every school.
- A menu that breaks a rule may be submitted, but not approved.
- An approval names only the menu's revision, and is judged by the figures and rules of that moment.
- Approved figures don't outlast a send-back.
- A swap may be recorded for a day that has passed.
- A band that's been edited back to just what a week was approved under isn't newer for that week.
- A cook may redraft a submitted menu, which takes it out of the dietitians' list until it's
  submitted again. A menu that was sent back may be submitted again unchanged.
- Editing a recipe or a band doesn't make a new revision of the menus that use it.
- A recipe's portions are frozen with it, for the bands as they were approved.
- Nothing can be approved while there are no bands.
- A dish that's listed twice on a day is served twice, and a swap replaces the first of them. A dish
  can't be swapped for itself.
- Each swap has to pass by itself, so two that only fit together have to be sent as one replacement.
- What these rules say of a swap's days, bands, figures and portions goes for a replacement too.
- One replacement may remove a dish from one day and add it to another, where it has current figures.
- The event for a replacement or a cancellation leaves out any `revision` that was sent with it.
- If a recipe was only approved on a day that's been cancelled, and is served on another with other
  figures, `changed_since_approval` still names it.
- Whoever may not read a school's menus gets `other_school` from a preview or the alternatives.
- An empty `day=` in a request for alternatives is a bad day, and doesn't mean the whole week.
- Each page of alternatives is judged when it's asked for, and reserves nothing.
- A week that's sent back keeps its swapped and replaced dishes, and stays without its cancelled days.
- Recipes, menus and history are never removed. When two people save the same draft, recipe or band,
  the later one wins.
- A band's removal gets 403 first, then 404, and only then `band_in_use`.
- Old data may hold a portion for a removed band. It's still shown, and applies to any new band with
  that id. Otherwise its recipe's next save has to send `portions` without it. It blocks no other change.
- A dish that's swapped in brings its recipe's current portions. So if the week was approved under a
  band that has since been removed, that band gets its usual portion of the dish.
- Schools aren't registered: a school is whatever id the administrator gives its cooks.
- There are no quotas, since only staff have tokens.
