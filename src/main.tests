// These tests run the real server on a simulated network, disk and clock.
import json
import server/scenarios { Reply, TestClient, anonymous, as_user, kill, start }

with scenarios

const supervisor_token = "a-long-token-for-sam"

fn with_server(scenario: fn()) {
  scenarios.run(main, settings: ["SUPERVISORS=sam:{supervisor_token}"], scenario)
}

fn with_token(name: Str, token: Str) -> TestClient {
  as_user(name).with_header("authorization", "Bearer {token}")
}

fn supervisor() -> TestClient { with_token("sam", supervisor_token) }

fn add_floor(name: Str, map: [Text]) -> Reply {
  supervisor().post("/floors", json.object().put("name", name).put("map", map).finish())
}

test "a floor survives a crash, and its name can't be used again" {
  with_server(() => {
    expect add_floor("ground", ["D.."]).text_at("map.0") == "D.."
    kill()
    start([])
    expect add_floor("ground", ["D."]).status() == 409
  })
}

test "a floor needs a supervisor, a plain name and a valid map" {
  with_server(() => {
    expect anonymous().post("/floors", `{"name":"ground","map":["D."]}`).status() == 401
    expect add_floor("Ground floor", ["D."]).text_at("field") == "name"
    expect add_floor("ground", [".."]).text_at("message") == "map: must have a dock"
  })
}
