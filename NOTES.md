# Notes

## Open questions
None.

## What must always hold
A *newer band* is one that's been added or edited since a week's approval.

1. An approved week meets the daily minimums and weekly limits of every band that it was approved
   under, by its own figures, however many swaps, replacements and cancellations it has had.
2. An accepted swap or replacement also meets every newer band. A cancellation never makes a week
   miss a limit that it met.
3. A newer band counts a week just as it would count a draft of the same dishes today.
4. A swap, a replacement or a cancellation happens whole or not at all, and changes only the servings
   or the one day that it names. Every other day and dish keeps its order and its figures.
5. A refusal changes nothing. One on nutrition says which band and rule failed, and by how much. One
   of a band's removal names every recipe that's in the way, and no other.
6. Only a dietitian approves a menu, and only the revision that they looked at.
7. Editing a recipe, or editing or removing a band, never changes an approved week. Every change to
   a menu is in its history.
8. Only dietitians change the figures and the rules, and a cook only reaches their own school's
   menus.
9. A preview changes nothing, and never disagrees with the real request at that moment. The
   alternatives are just the recipes that would be accepted: none is missing, and none would be refused.
10. A recipe only has portions for bands that exist, apart from any that were left in old data.
11. Leaving a field out of a recipe or a band never erases that field.
12. A change that was acknowledged is never lost, and a retry under the same key within a day isn't
    done twice.

## Other rules
- A menu that breaks a rule may be submitted.
- A cook may redraft a submitted menu, which takes it out of the dietitians' list until it's
  submitted again. A menu that was sent back may be submitted again unchanged.
- A swap or a replacement may be recorded for a day that has passed.
- A dish that's listed twice on a day is served twice, and a swap replaces the first of them. A dish
  can't be swapped for itself.
- Each swap has to pass by itself, so two that only fit together have to be sent as one replacement.
- One replacement may remove a dish from one day and add it to another, where it has current figures.
- The event for a replacement or a cancellation leaves out any `revision` that was sent with it.
- If a recipe was only approved on a day that's been cancelled, and is served on another with other
  figures, `changed_since_approval` still names it.
- Whoever may not read a school's menus gets `other_school` from a preview or the alternatives.
- An empty `day=` in a request for alternatives is a bad day, and doesn't mean the whole week.
- Each page of alternatives is judged when it's asked for, and reserves nothing.
- Menus are never removed. When two people save the same draft, recipe or band, the later one wins.
- A portion for a removed band that was left in old data is still shown, and applies to any new band
  with that id. Otherwise its recipe's next save has to send `portions` without it. It blocks no other
  change.
- Schools aren't registered: a school is whatever id the administrator gives its cooks.
- There are no quotas, since only staff have tokens.
