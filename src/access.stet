// Who is calling, and what they may do.
import codec
import error
import server/auth
import server/config
import server/http
import ./state { database, State }

// Cooks and dietitians all sign in with role 0. Roles are ranks, and no job includes another.
pub const admin_role = 1

pub fn sign_in(request: http.SignInRequest, admin: config.Tokens) -> auth.SignIn<Text> {
  if auth.verify_token(request.bearer(), admin) is some(proof) {
    return auth.by_proof(proof, admin_role)
  }

  auth.by_hash(request.bearer(), hash => {
    (id, _) =
      database.state().people.find(it => it.token_hash, codec.hex(hash)) else return :unknown
    :found(id, 0)
  })
}

pub fn permit_dietitian(state: State, user_id: Str) {
  if state.people.get(user_id)?.job is not some(:dietitian) {
    fail error.forbidden("only a dietitian may do this", code: "dietitians_only")
  }
}
