// Who is calling. The receiver and the members have separate tokens, and neither kind works on the
// other's routes.
import server/auth
import server/config
import server/http

pub const receiver: auth.Kind = "receiver"

pub type Callers { receivers: config.Tokens, members: config.Tokens }

pub fn from_settings() -> Callers {
  Callers {
    receivers: config.tokens_from_env("RECEIVER_TOKENS"),
    members: config.tokens_from_env("MEMBER_TOKENS"),
  }
}

pub fn Callers.sign_in(self, request: http.SignInRequest) -> auth.SignIn<Text> {
  if auth.verify_token(request.bearer(), @receivers) is some(proof) {
    // Anyone may read a stack, but its route would refuse a known caller who isn't a member.
    if request.without_body().path.starts_with("/stacks/") { return :unknown }
    return auth.restrict_to_routes_of_kind(receiver, auth.by_proof(proof, 0))
  }

  auth.by_token(request.bearer(), @members)
}
