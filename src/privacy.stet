// Proves that asking for another school's menus reveals nothing about them, not even whether there
// are any. Nothing calls this code.
import error
import time { Date }
import ./approved { BrokenRules }
import ./catalog_views { RecipeView }
import ./menu_reads
import ./menu_views { EventView, MenuView, Summary }
import ./paging { Page, Wanted }
import ./replacement { BadChange, DayChanges, Shortage }
import ./state { State }

// Every route that only reads menus or their history. Add a case for each new one.
pub type Get =
  | list(Wanted)
  | submissions(Wanted)
  | show(Date)
  | history(Date, Wanted)
  | preview(Date, Int?, DayChanges)
  | alternatives(Date, Shortage, Wanted)

type Outcome =
  | summaries(Page<Summary>)
  | shown(MenuView)
  | events(Page<EventView>)
  | recipes(Page<RecipeView>)
  | bad_change(BadChange)
  | broken_rules(BrokenRules)
  | refused(error.Error)

fn outcome_of(state: State, user_id: Str, school: Str, get: Get) -> Outcome {
  reply_to(state, user_id, school, get) catch failure {
    match failure {
      BadChange(bad) => :bad_change(bad)
      BrokenRules(broken) => :broken_rules(broken)
      error.Error(refusal) => :refused(refusal)
    }
  }
}

fn reply_to(state: State, user_id: Str, school: Str, get: Get) -> Outcome {
  match get {
    :list(wanted) => :summaries(menu_reads.list(state, user_id, school, wanted))
    :submissions(wanted) => :summaries(menu_reads.list_submitted(state, user_id, wanted))
    :show(week) => :shown(menu_reads.show(state, user_id, (school, week)))
    :history(week, wanted) => :events(menu_reads.history(state, user_id, (school, week), wanted))
    :preview(week, revision, changes) =>
      :shown(menu_reads.preview(state, user_id, (school, week), revision, changes))
    :alternatives(week, short, wanted) =>
      :recipes(menu_reads.alternatives(state, user_id, (school, week), short, wanted))
  }
}

// An outsider is refused, and in just the same way if all the menus and history are swapped for
// any others.
pub fn outsider_learns_nothing(
  edit state: State,
  take other: State,
  user_id: Str,
  school: Str,
  get: Get,
) -> ProofOnly<Bool> fails nothing {
  claim result

  // This doesn't call access.stet, or a mistake there would change the rule along with the code.
  match state.people.get(user_id)?.job {
    some(:dietitian) => return proof_only(true)
    some(:cook(own)) if own == school and get is not :submissions(_) => return proof_only(true)
    else => {}
  }

  before = outcome_of(state, user_id, school, get)
  state.menus = other.menus
  state.history = other.history
  after = outcome_of(state, user_id, school, get)
  proof_only(before is :refused(_) and identical(before, after))
}
