// Proves that a newer band counts an approved week as it would a draft. Nothing calls this code.
import ./approved { Week }
import ./menu { Plan }
import ./state { State, serves }

// The days that a newer band judges are just those that a draft of the same dishes has today.
pub fn newer_bands_count_a_draft(state: State, week: Week, plan: Plan) -> ProofOnly<Bool> {
  require serves(week, plan)
  claim result

  counted = approved.with_current_recipes(week.days, state.recipes)
  drafted = state.days_for(plan)
  proof_only(identical(counted, drafted))
}
