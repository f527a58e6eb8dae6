// What a robot is told when the planner goes wrong.
import sim
import server/scenarios { Reply, TestClient }
import ../main { Bug, with_buggy_server }
import ../samples { along_top, at }
import ./steps {
  add_robot, check_in, given, is_conflict, is_waiting_for, restart, start_night, with_key,
}

with scenarios

fn send_news(robot: TestClient, bug: Bug) -> Reply {
  (cleaned, obstacles) = (along_top([0, 1]), along_top([3]))
  (keyed, path) = (with_key(robot, "first"), "/bugs/{bug.name}")
  check_in(keyed, 1, at(1, 0), cleaned: cleaned, obstacles: obstacles, path: path)
}

test "a bug in the planner is logged, and the robot's news is still saved" {
  bug = each(Bug.all)
  sim.allow_panics(bug.panics)
  with_buggy_server(() => {
    start_night(["D..."])
    rosie = add_robot("Rosie")

    since = scenarios.checkpoint()
    answer = send_news(rosie, bug)
    expect is_waiting_for(answer, "planning_failed")
    expect answer.json_at("ignored") == `{"cleaned":1,"obstacles":0}`
    expect since.log_lines().count(line => line.contains("planning failed")) == 1

    restart()

    // Where the first write was undone, so was its key, and the retry is known by its sequence.
    retry = send_news(rosie, bug)
    expect if bug == :unsafe_order {
      retry.body == answer.body
    } else {
      is_conflict(retry, "out_of_order")
    }

    expect given(check_in(rosie, 2, at(1, 0))) == [at(2, 0)]
  })
}
