// Who is calling, and what each kind of caller may do.
import server/auth
import server/config
import server/http

pub const supervisor_role = 2

pub type Supervisor = http.Staff<Text>

pub fn sign_in(supervisors: config.Tokens, request: http.SignInRequest) -> auth.SignIn<Text> {
  auth.by_proof(auth.verify_token(request.bearer(), supervisors), supervisor_role)
}
