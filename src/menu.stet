// One school's menu for one week, and the stages that it goes through.
import error
import json { Json }
import ./approved { Week }
import ./compliance { Weekday }
import ./names { Comment, Slug }
import ./replacement { Replacement }

pub type RecipeIds = List<Slug> where 1 <= it.size <= 20, "must have 1 to 20 dishes"

pub data PlannedDay { day: Weekday, dishes: RecipeIds }
pub PlannedDay is Json

// A plan only names its recipes, so its figures follow the dietitians' edits.
pub type Plan = List<PlannedDay>
  where 1 <= it.size <= 7, "must have 1 to 7 days",
    has_no_repeats(it), "can't have the same day twice"

fn has_no_repeats(days: [PlannedDay]) -> Bool {
  days.all(one => days.count(other => other.day == one.day) == 1)
}

pub type Stage = draft(Plan) | submitted(Plan) | sent_back(Plan, Comment) | approved(Week)

// A stage, without what it holds.
pub type Status = draft | submitted | sent_back | approved

pub fn Stage.status(self) -> Status {
  match self {
    :draft(_) => :draft
    :submitted(_) => :submitted
    :sent_back(_, _) => :sent_back
    :approved(_) => :approved
  }
}

// Each change adds 1 to `revision`.
pub data Menu { revision: Int, stage: Stage }

pub fn Menu.check_open_to_drafts(self) {
  if @stage is :approved(_) { fail @wrong_status() }
}

pub fn Menu.plan_to_submit(self, seen_revision: Int?) -> Plan {
  @check_revision(seen_revision)
  match @stage {
    :draft(plan) | :sent_back(plan, _) => plan
    :submitted(_) | :approved(_) => fail @wrong_status()
  }
}

pub fn Menu.plan_to_approve(self, seen_revision: Int) -> Plan {
  claim succeeds == (seen_revision == @revision and @stage is :submitted(_))
  claim if succeeds { @stage is :submitted(plan) and result == plan }

  @check_revision(seen_revision)
  :submitted(plan) = @stage else fail @wrong_status()
  plan
}

// Sending an approved week back is the one way to replan it, or to give it newer figures.
pub fn Menu.plan_to_send_back(self, seen_revision: Int) -> Plan {
  @check_revision(seen_revision)
  match @stage {
    :submitted(plan) => plan
    :approved(week) => week.days.map(day => {
      PlannedDay { day: day.weekday, dishes: day.dishes.map(dish => dish.id) }
    })
    :draft(_) | :sent_back(_, _) => fail @wrong_status()
  }
}

pub fn Menu.week_to_change(self, seen_revision: Int?) -> Week {
  @check_revision(seen_revision)
  @approved_week()
}

// Until a menu is approved, its cooks change it by drafting it again.
pub fn Menu.approved_week(self) -> Week {
  :approved(week) = @stage else fail @wrong_status()
  week
}

// A caller may say which revision they read, since someone else may have changed the menu
// meanwhile.
fn Menu.check_revision(self, seen_revision: Int?) {
  if seen_revision is some(seen) and seen != @revision {
    fail error.conflict("the menu is now at revision {@revision}", code: "stale_revision")
  }
}

fn Menu.wrong_status(self) -> error.Error {
  error.conflict("that can't be done while the status is {@stage.status()}", code: "wrong_status")
}

pub data Substitution { day: Weekday, remove: Slug, add: Slug, reason: Comment? = none }
pub Substitution is Json

pub data Cancellation { day: Weekday, reason: Comment? = none }
pub Cancellation is Json

pub type Action =
  | drafted(Plan)
  | submitted
  | sent_back(Comment)
  | approved
  | substituted(Substitution)
  | replaced(Replacement)
  | cancelled(Cancellation)

// What made one revision. It has the person's name too, since they may leave.
pub data Event { at: Moment, by_id: Text, by_name: Text, action: Action }
