// What the scenes share. A scene runs the real server on a simulated network, disk and clock.
import json
import server/scenarios { TestClient, anonymous, as_user, wait_for }
import ../main

pub fn with_server(scenario: fn()) { scenarios.run(main.main, scenario) }

pub fn sign_up(name: Str) -> TestClient {
  as_user(name).with_login(anonymous().post("/join", "name={name}&password={name}+password", :form))
}

pub fn add_tester(setter: TestClient, problem: Str, name: Str) -> TestClient {
  tester = sign_up(name)
  expect setter.put("{problem}/staff/{name}", `{"role":"tester"}`).status() == 200
  tester
}

pub const list_format = """
  line N  # 수열의 길이
  line A[N]
  1 <= N <= 3
  1 <= A <= 9
  subtask small
    N <= 2
  end
  """

// This and the other helpers that start a problem return its path.
pub fn problem_without_format(setter: TestClient, title: Str = "Roads") -> Text {
  "/problems/{setter.post("/problems", json.object().put("title", title).finish()).text_at("id")}"
}

pub fn problem_with_format(setter: TestClient, format: Str = list_format) -> Text {
  problem = problem_without_format(setter)
  expect setter.put("{problem}/format", format, :text).status() == 200
  problem
}

// The problem has `list_format`, and the test is called "sample".
pub fn published_problem_with_sample(setter: TestClient) -> Text {
  problem = problem_with_format(setter)
  _ = setter.put("{problem}/tests/sample", "1\n1\n", :text)
  expect setter.patch("{problem}/tests/sample", `{"is_hidden":false}`).status() == 200
  expect setter.patch(problem, `{"is_published":true}`).status() == 200
  problem
}

fn status_of(client: TestClient, path: Str) -> Text { client.get(path).text_at("verdict.status") }

// Waits for a verdict, and returns the first that's shown.
pub fn settled_status(client: TestClient, path: Str) -> Text {
  wait_for(30m, () => status_of(client, path) != "pending")
  status_of(client, path)
}

pub fn await_rechecks(staff: TestClient, problem: Str, time_limit: Duration = 1m) {
  wait_for(time_limit, () => staff.get("{problem}/coverage").int_at("tests.pending") == 0)
}

// The entry in `only_here` for `N <= 100`.
pub const most_n = `{"limit":"N <= 100","kind":"maximum","of":"N","tests":1}`

// The JSON of an `only_here` that has these entries.
pub fn only(extremes: [Str] = [], subtasks: Str = "", options: Str = "") -> Text {
  "\{\"extremes\":[{extremes.join(",")}],\"subtasks\":[{subtasks}],\"options\":[{options}]}"
}

// Each test's `only_here`, or else its status. It has to be the same in the list and by name.
pub fn only_here_of_each(client: TestClient, problem: Str) -> List<Text> {
  listed = client.get("{problem}/tests")
  List.filled_by(Size(listed.int_at("tests.size")), at => {
    shown = client.get("{problem}/tests/{listed.text_at("tests.{at}.name")}")
    expect shown.body == listed.json_at("tests.{at}")
    if shown.contains("only_here") {
      shown.json_at("only_here")
    } else {
      shown.text_at("verdict.status")
    }
  })
}
