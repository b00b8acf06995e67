// Members, their problems, and each problem's staff.
import server/scenarios { anonymous, as_user }
import ./helpers { add_tester, problem_with_format, problem_without_format, sign_up, with_server }

test "logging out ends that session, and no other" with scenarios {
  with_server(() => {
    first = sign_up("ann")
    second = as_user("ann again")
      .with_login(anonymous().post("/login", "name=ann&password=ann+password", :form))
    expect second.get("/problems").status() == 200
    expect second.post("/logout", "").status() == 204
    expect second.get("/problems").status() == 401
    expect first.get("/problems").status() == 200
  })
}

test "a member starts a problem" with scenarios {
  with_server(() => {
    ann = sign_up("ann")
    expect ann.post("/problems", `{"title":"도로 정비"}`).text_at("title") == "도로 정비"
    expect ann.post("/problems", `{"title":""}`).status() == 400
    expect anonymous().post("/problems", `{"title":"Roads"}`).status() == 401
  })
}

test "a setter lists, renames and deletes problems that nobody else can see" with scenarios {
  with_server(() => {
    (ann, bo) = (sign_up("ann"), sign_up("bo"))
    (first, _) = (problem_without_format(ann), problem_without_format(ann, "Rails"))
    expect ann.patch(first, `{"title":"Paths"}`).status() == 200

    page = ann.get("/problems?limit=1")
    expect page.text_at("problems.0.title") == "Rails"
    expect ann.get("/problems?from={page.text_at("next")}").text_at("problems.0.title") == "Paths"

    expect bo.get("/problems").int_at("problems.size") == 0
    expect bo.get(first).status() == 404 and bo.delete(first).status() == 404
    expect ann.delete(first).status() == 204 and ann.get(first).status() == 404
  })
}

test "a problem can be deleted only after its tests" with scenarios {
  with_server(() => {
    ann = sign_up("ann")
    problem = problem_with_format(ann)
    (bo, path) = (add_tester(ann, problem, "bo"), "{problem}/tests/01.in")
    expect ann.put(path, "1\n1\n", :text).status() == 201
    expect ann.delete(problem).status() == 409 and bo.delete(path).status() == 403
    expect ann.delete(path).status() == 204 and ann.get("{path}/input").status() == 404
    expect ann.delete(problem).status() == 204
  })
}

test "setters choose the staff, and the last setter can't leave" with scenarios {
  with_server(() => {
    ann = sign_up("ann")
    problem = problem_without_format(ann)
    bo = add_tester(ann, problem, "bo")
    expect bo.get(problem).text_at("role") == "tester"
    expect bo.get("{problem}/staff").int_at("staff.size") == 2
    expect bo.put("{problem}/staff/bo", `{"role":"setter"}`).status() == 403
    expect bo.delete(problem).status() == 403

    expect ann.put("{problem}/staff/nobody", `{"role":"tester"}`).status() == 404
    expect ann.delete("{problem}/staff/ann").status() == 409
    expect ann.put("{problem}/staff/bo", `{"role":"setter"}`).status() == 200
    expect ann.delete("{problem}/staff/ann").status() == 204
    expect ann.get(problem).status() == 404
  })
}
