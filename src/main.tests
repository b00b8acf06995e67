// Scenes that try every route at once. Those about one feature are in scenes/.
import server/access_test { Customer }
import server/request_search
import server/scenarios
import ./scenes/helpers { add_tester, problem_without_format, sign_up, with_server }

// One club's unpublished problem, with a setter, a tester, and a tester who will be dismissed.
fn set_up_club(name: Str) -> Customer {
  setter = sign_up(name)
  problem = problem_without_format(setter, "{name}'s problem")
  (tester, spare) =
    (add_tester(setter, problem, "{name}-tester"), add_tester(setter, problem, "{name}-spare"))
  _ = setter.put("{problem}/format", "line N  # by {name}", :text)
  _ = tester.put("{problem}/tests/{name}.in", "{name}\n", :text)
  Customer {
    people: [setter, tester],
    leavers: [(spare, setter.new_request("DELETE", "{problem}/staff/{name}-spare", ""))],
  }
}

test "each route keeps an unpublished problem to its staff" with scenarios {
  set_time_limit(10m)

  // A setter may appoint any member to their own problem, by name.
  access_test.run(with_server, set_up_club, [
    :shared_input("PUT /problems/:id/staff/:name", "name"),
  ])
}

test "no sequence of requests breaks a rule" (seed: request_search.Seed) with scenarios {
  set_time_limit(5m)
  request_search.run(with_server, seed, set_up_club)
}
