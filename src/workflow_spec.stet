// The terms that workflow.stet's claims use. None of this is built, and it calls none of the code
// that it judges.
part of workflow

spec fn is_own_cook(state: State, tx: Tx, key: MenuKey) -> Bool {
  state.people.row(tx.user_id)?.job is some(:cook(school)) and school == key.0
}

// The caller is a dietitian, and has named the menu's latest revision.
spec fn may_judge(state: State, tx: Tx, key: MenuKey, revision: Int) -> Bool {
  state.people.row(tx.user_id)?.job is some(:dietitian)
    and state.menus.row(key)?.revision == revision
}

spec fn stage_of(state: State, key: MenuKey) -> Stage? { state.menus.row(key)?.stage }

spec fn stored_bands(state: State) -> [NamedBand] {
  state.bands.entries().map(((id, rules)) => NamedBand { id, rules })
}

// The menu is the stored one, its history has this action, and every other menu is as it was.
// `State.rules` does the rest, by proving that a menu changes just as its history says.
spec fn is_saved(before: State, state: State, key: MenuKey, saved: Menu, action: Action) -> Bool {
  identical(state.menus.row(key), some(saved))
    and state.history.row((key.0, key.1, saved.revision))?.action == action
    and every other: MenuKey {
      if other != key { identical(state.menus.row(other), before.menus.row(other)) }
    }
}
