// The routes by which a supervisor gives cleaners their keys.
import codec
import error
import json { Json }
import server/auth
import server/http { Request, Response }
import server/verbs { Verbs }
import ./access { Supervisor }
import ./state { database, Bearer, Key, Slug }

pub fn add_routes(edit router: http.Router<Text>) {
  router.write("POST /cleaners", add)
  router.read("GET /cleaners", list)
  router.write("DELETE /cleaners/:name", remove)
}

data Cleaner is Json { name: Slug }

fn add(caller: Supervisor, request: Request, new: Cleaner) -> Response {
  bearer = Bearer.cleaner(new.name)
  token = auth.new_token()
  response = database.write(request, caller, (state, tx) => {
    if state.keys.has(bearer.caller_id()) { fail error.conflict(code: "name_taken") }

    // Otherwise this cleaner could be sent the stored responses of an earlier one with this name.
    while tx.remove_idempotency_keys(bearer.caller_id()) {}
    state.keys.insert(bearer.caller_id(), Key { bearer, hash: codec.hex(token.hash) })
    http.json_of(201, new)
  })

  response.with_token("token", token)
}

data CleanerNames is Json { cleaners: List<Text> }

fn list(_: Supervisor, request: Request) -> CleanerNames {
  database.read(request, state => {
    var cleaners = List<Text>()
    for key in state.keys.all().values() {
      if key.bearer is :cleaner(name) { cleaners.push(name) }
    }

    CleanerNames { cleaners }
  })
}

fn remove(caller: Supervisor, request: Request, name: Str) -> Response {
  id = Bearer.cleaner(name).caller_id()
  database.write(request, caller, (state, _) => {
    if not state.keys.has(id) { fail error.not_found() }
    state.keys.remove(id)
    http.empty(204)
  })
}
