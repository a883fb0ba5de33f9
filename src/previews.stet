// Proves that a preview agrees with the real request. Nothing calls this code.
import error
import server/saved_state { Tx }
import ./approved { BrokenRules }
import ./menu { Menu }
import ./menu_reads
import ./menu_views { MenuView }
import ./replacement { BadChange, Replacement }
import ./state { MenuKey, State }
import ./workflow

type Outcome =
  | shown(MenuView)
  | bad_change(BadChange)
  | broken_rules(BrokenRules)
  | refused(error.Error)

fn outcome_of(attempt: fn() -> MenuView fails BadChange | BrokenRules | error.Error) -> Outcome {
  :shown(attempt() catch failure {
    return match failure {
      BadChange(bad) => :bad_change(bad)
      BrokenRules(broken) => :broken_rules(broken)
      error.Error(refusal) => :refused(refusal)
    }
  })
}

// A dietitian or one of the school's cooks previews a replacement, and one of its cooks then sends
// it. They get the same refusal, or the same menu apart from its revision.
pub fn preview_agrees(
  edit state: State,
  tx: Tx,
  reader_id: Str,
  key: MenuKey,
  revision: Int?,
  asked: Replacement,
) -> ProofOnly<Bool> fails nothing {
  claim result

  (sender, reader) = (state.people.get(tx.user_id)?.job, state.people.get(reader_id)?.job)
  if not (sender is some(:cook(school)) and school == key.0) { return proof_only(true) }
  if reader != sender and reader is not some(:dietitian) { return proof_only(true) }

  previewed = outcome_of(() => menu_reads.preview(state, reader_id, key, revision, asked.changes))
  real = outcome_of(() => {
    saved = workflow.replace(edit state, tx, key, revision, asked)
    menu_views.view(state, key, Menu { ..saved, revision: saved.revision - 1 })
  })

  proof_only(identical(previewed, real))
}
