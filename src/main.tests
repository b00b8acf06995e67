// These tests run the real server on a simulated network, disk and clock.
import json
import server/scenarios { TestClient, anonymous, as_user }

fn with_server(scenario: fn()) { scenarios.run(main, scenario) }

fn sign_up(name: Str) -> TestClient {
  as_user(name).with_login(anonymous().post("/join", "name={name}&password={name}+password", :form))
}

test "a member starts a problem" with scenarios {
  with_server(() => {
    ann = sign_up("ann")
    expect ann.post("/problems", `{"title":"도로 정비"}`).text_at("title") == "도로 정비"
    expect ann.post("/problems", `{"title":""}`).status() == 400
    expect anonymous().post("/problems", `{"title":"Roads"}`).status() == 401
  })
}

// Returns the new problem's path.
fn start_problem(setter: TestClient, title: Str = "Roads") -> Text {
  "/problems/{setter.post("/problems", json.object().put("title", title).finish()).text_at("id")}"
}

test "a setter lists, renames and deletes problems that nobody else can see" with scenarios {
  with_server(() => {
    (ann, bo) = (sign_up("ann"), sign_up("bo"))
    (first, _) = (start_problem(ann), start_problem(ann, "Rails"))
    expect ann.patch(first, `{"title":"Paths"}`).status() == 200

    page = ann.get("/problems?limit=1")
    expect page.text_at("problems.0.title") == "Rails"
    expect ann.get("/problems?from={page.text_at("next")}").text_at("problems.0.title") == "Paths"

    expect bo.get("/problems").int_at("problems.size") == 0
    expect bo.get(first).status() == 404 and bo.delete(first).status() == 404
    expect ann.delete(first).status() == 204 and ann.get(first).status() == 404
  })
}

fn add_tester(setter: TestClient, problem: Str, name: Str) -> TestClient {
  tester = sign_up(name)
  expect setter.put("{problem}/staff/{name}", `{"role":"tester"}`).status() == 200
  tester
}

test "setters choose the staff, and the last setter can't leave" with scenarios {
  with_server(() => {
    ann = sign_up("ann")
    problem = start_problem(ann)
    bo = add_tester(ann, problem, "bo")
    expect bo.get(problem).text_at("role") == "tester"
    expect bo.get("{problem}/staff").int_at("staff.size") == 2
    expect bo.put("{problem}/staff/bo", `{"role":"setter"}`).status() == 403
    expect bo.delete(problem).status() == 403

    expect ann.put("{problem}/staff/nobody", `{"role":"tester"}`).status() == 404
    expect ann.delete("{problem}/staff/ann").status() == 409
    expect ann.put("{problem}/staff/bo", `{"role":"setter"}`).status() == 200
    expect ann.delete("{problem}/staff/ann").status() == 204
    expect ann.get(problem).status() == 404
  })
}

const list_format = """
  line N  # 수열의 길이
  line A[N]
  1 <= N <= 3
  1 <= A <= 9
  subtask small
    N <= 2
  end
  """

test "a setter saves a format, and a mistaken one is located and not saved" with scenarios {
  with_server(() => {
    ann = sign_up("ann")
    problem = start_problem(ann)
    expect ann.get("{problem}/format").status() == 404
    expect ann.put("{problem}/format", list_format, :text).int_at("revision") == 1

    refused = ann.put("{problem}/format", "line 길이\n1 <= 길이 <= M", :text)
    expect (refused.status(), refused.int_at("line"), refused.int_at("column")) == (422, 2, 12)
    expect ann.call_with_bytes("PUT", "{problem}/format", ['#', 0xb1, 0xe6]).status() == 400

    bo = add_tester(ann, problem, "bo")
    expect bo.put("{problem}/format", "line N", :text).status() == 403
    expect bo.get("{problem}/format").body == list_format
    expect bo.get(problem).int_at("revision") == 1
  })
}
