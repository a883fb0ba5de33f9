// One school's menu for one week, and the stages that it goes through.
import json { Json }
import ./compliance { Weekday }
import ./names { Slug }

pub type RecipeIds = List<Slug> where 1 <= it.size <= 20, "must have 1 to 20 dishes"

pub data PlannedDay { day: Weekday, dishes: RecipeIds }
pub PlannedDay is Json

// A plan only names its recipes, so its figures follow the dietitians' edits.
pub type Plan = List<PlannedDay>
  where 1 <= it.size <= 7, "must have 1 to 7 days",
    has_no_repeats(it), "can't have the same day twice"

fn has_no_repeats(days: [PlannedDay]) -> Bool {
  days.all(one => days.count(other => other.day == one.day) == 1)
}

pub type Stage = draft(Plan)

// Each change adds 1 to `revision`.
pub data Menu { revision: Int, stage: Stage }

pub type Action = drafted(Plan)

// What made one revision. It has the person's name too, since they may leave.
pub data Event { at: Moment, by_id: Text, by_name: Text, action: Action }
