// Who is calling, and what each kind of caller may do.
import codec
import error
import server/auth
import server/config
import server/http
import server/verbs
import ./robot { RobotId }
import ./state { database, Bearer, State }

const robot_role = 0
const cleaner_role = 1
pub const supervisor_role = 2

pub type Supervisor = http.Staff<Text>

// A cleaner or a supervisor.
pub type Person = verbs.HasRole<Text, cleaner_role>

table role_of(bearer: Bearer) -> Int {
  :cleaner(_)  => cleaner_role
  :robot(_, _) => robot_role
}

// Supervisors' tokens come from a setting, and everyone else has a key that a supervisor issued.
pub fn sign_in(supervisors: config.Tokens, request: http.SignInRequest) -> auth.SignIn<Text> {
  if auth.verify_token(request.bearer(), supervisors) is some(proof) {
    return auth.by_proof(proof, supervisor_role)
  }

  auth.by_hash(request.bearer(), hash => {
    (id, key) = database.state().keys.find(it => it.hash, codec.hex(hash)) else return :unknown
    :found(id, role_of(key.bearer))
  })
}

// Returns the floor and the id of the robot that's signed in, and refuses anyone else.
pub fn calling_robot(state: State, caller_id: Str, role: Int) -> (Text, RobotId) {
  if role == robot_role and state.keys.get(caller_id)?.bearer is some(:robot(floor, id)) {
    if Bearer.robot(floor, id).caller_id() != caller_id {
      panic("a key is kept under its bearer's id")
    }

    return (floor, id)
  }

  fail error.forbidden("only a robot can check in", code: "not_a_robot")
}
