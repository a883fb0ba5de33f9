// Who is calling, and what they may do.
import codec
import error
import server/auth
import server/config
import server/http
import ./state { admin_id, database, MenuKey, State }

// Cooks and dietitians all sign in with role 0. Roles are ranks, and no job includes another.
pub const admin_role = 1

pub fn sign_in(request: http.SignInRequest, admin: config.Tokens) -> auth.SignIn<Text> {
  if auth.verify_token(request.bearer(), admin) is some(proof) {
    return auth.by_proof(proof, admin_role)
  }

  auth.by_hash(request.bearer(), hash => {
    (id, _) =
      database.state().people.find(it => it.token_hash, codec.hex(hash)) else return :unknown
    :found(id, 0)
  })
}

// A `Staff` caller always passes, but the proof of `State.rules` only sees tests inside a change.
pub fn permit_admin(user_id: Str) {
  if user_id != admin_id { fail error.forbidden() }
}

pub fn permit_dietitian(state: State, user_id: Str) {
  if not is_dietitian(state, user_id) {
    fail error.forbidden("only a dietitian may do this", code: "dietitians_only")
  }
}

pub fn permit_cook(state: State, user_id: Str, menu: MenuKey) {
  (school, _) = menu
  if not cooks_at(state, user_id, school) {
    fail error.forbidden("only this school's cooks may do this", code: "own_cooks_only")
  }
}

// A school's menus are for its own cooks, and for dietitians.
pub fn permit_reader(state: State, user_id: Str, school: Str) {
  if not is_dietitian(state, user_id) and not cooks_at(state, user_id, school) {
    fail error.forbidden("you may not see this school's menus", code: "other_school")
  }
}

fn is_dietitian(state: State, user_id: Str) -> Bool {
  state.people.get(user_id)?.job is some(:dietitian)
}

fn cooks_at(state: State, user_id: Str, school: Str) -> Bool {
  state.people.get(user_id)?.job is some(:cook(own)) and own == school
}
