// The report of what a problem's tests cover, and what each test alone does.
import server/scenarios { TestClient, power_loss, start }
import ./helpers {
  add_tester, await_rechecks, most_n, only, only_here_of_each, problem_with_format,
  problem_without_format, sign_up, with_server,
}

test "the untested extremes follow the tests and the format" with scenarios {
  with_server(() => {
    ann = sign_up("ann")
    expect ann.get("{problem_without_format(ann)}/coverage").status() == 409

    problem = problem_with_format(ann)
    path = "{problem}/coverage"
    _ = ann.put("{problem}/tests/a", "3\n1 1 9\n", :text)
    _ = ann.put("{problem}/tests/b", "1\n5\n", :text)
    _ = ann.put("{problem}/tests/c", "2\n5 5 \n", :text)
    report = ann.get(path)
    expect report.json_at("tests") == `{"accepted":2,"rejected":1,"undecided":0,"pending":0}`
    expect report.json_at("subtasks") == `[{"name":"small","tests":1}]`
    expect report.json_at("untested")
      == `[{"limit":"N <= 2","kind":"maximum","of":"N","subtask":"small","tests":0}]`

    _ = ann.delete("{problem}/tests/b")
    expect ann.get(path).text_at("untested.0.limit") == "1 <= N"

    _ = ann.put("{problem}/format", "line N\nline A[N]\nA <= 9\nN <= 4", :text)
    await_rechecks(ann, problem)
    expect ann.get(path).json_at("untested")
      == `[{"limit":"N <= 4","kind":"maximum","of":"N","tests":0}]`
  })
}

test "a maximum that two limits imply is untested until an accepted test reaches it"
    with scenarios {
  with_server(() => {
    ann = sign_up("ann")
    problem = problem_without_format(ann)
    _ = ann.put("{problem}/format", "line N K\n1 <= N <= 10^5\n1 <= K <= N", :text)
    _ = ann.put("{problem}/tests/a", "1 1\n", :text)
    _ = ann.put("{problem}/tests/b", "100000 1\n", :text)
    missed = `[{"limit":"K <= 100000","kind":"maximum","of":"K","tests":0,"implied":true}]`
    expect ann.get("{problem}/coverage").json_at("untested") == missed

    expect ann.put("{problem}/tests/c", "5 100000\n", :text).text_at("verdict.status") == "rejected"
    expect ann.get("{problem}/coverage").json_at("untested") == missed

    _ = ann.put("{problem}/tests/d", "100000 100000\n", :text)
    report = ann.get("{problem}/coverage")
    expect report.json_at("untested") == "[]"
    expect report.json_at("reached.3") == `{"limit":"K <= N","kind":"maximum","of":"K","tests":2}`
    expect report.json_at("reached.4")
      == `{"limit":"K <= 100000","kind":"maximum","of":"K","tests":1,"implied":true}`
  })
}

test "a limit with arithmetic implies no extreme, so a needed test may cover nothing alone"
    with scenarios {
  with_server(() => {
    ann = sign_up("ann")
    problem = problem_without_format(ann)
    _ = ann.put("{problem}/format", "line N K\n2 <= N <= 100\n1 <= K <= N - 1", :text)
    for (name, file) in [("a", "2 1\n"), ("b", "100 1\n"), ("c", "100 99\n")] {
      expect ann.put("{problem}/tests/{name}", file, :text).status() == 201
    }

    report = ann.get("{problem}/coverage")
    expect report.json_at("untested") == "[]" and report.int_at("reached.size") == 4
    expect not report.contains("implied")
    expect ann.get("{problem}/tests/c").json_at("only_here") == only()
  })
}

test "coverage shows a kind of query that no accepted test uses" with scenarios {
  with_server(() => {
    ann = sign_up("ann")
    problem = problem_with_format(ann)
    expect ann.get("{problem}/coverage").json_at("options") == "[]"

    // The first test is stored before the format, so it's a recheck that finds its options.
    _ = ann.put("{problem}/tests/a", "5 2\n2 1 5\n2 3 3\n", :text)
    format = "line N Q\nrepeat Q\nchoose\nline 1 I X as update\nline 2 L R as ask\nend\nend\n"
      + "1 <= I <= N\n1 <= X <= 9\n1 <= L <= R <= N\nsum(ask) >= 1\n"
      + "subtask static\nupdate == 0\nend\nsubtask once\ndistinct(I)\nsum(X) <= 9\nend\n"
    expect ann.put("{problem}/format", format + "X <= R", :text).status() == 422
    expect ann.put("{problem}/format", format, :text).status() == 200
    _ = ann.put("{problem}/tests/b", "5 1\n1 2 9\n", :text)
    expect ann.put("{problem}/tests/c", "5 1\n3\n", :text).text_at("verdict.fault")
      == "unknown_option"
    await_rechecks(ann, problem)

    power_loss()
    start([])
    report = ann.get("{problem}/coverage")
    expect report.json_at("options")
      == `[{"line":4,"tag":"1","tests":0},{"line":5,"tag":"2","tests":1}]`
    expect report.json_at("untested").contains(`"X <= 9"`)
  })
}

const pair_format = "line N K\n1 <= K <= N <= 100\nsubtask small\nN <= 10\nend"

fn problem_with_three_tests(setter: TestClient) -> Text {
  problem = problem_with_format(setter, pair_format)
  for (name, file) in [("a", "1 1\n"), ("b", "100 1\n"), ("c", "50 7\n")] {
    expect setter.put("{problem}/tests/{name}", file, :text).status() == 201
  }

  problem
}

const least_k = `{"limit":"1 <= K","kind":"minimum","of":"K","tests":1}`
const k_at_n = `{"limit":"K <= N","kind":"maximum","of":"K","tests":1}`
const least_n = `{"limit":"1 <= N","kind":"minimum","of":"N","tests":1,"implied":true}`
const small = `{"name":"small","tests":1}`

fn only_in_pairs() -> List<Text> { [only([k_at_n, least_n], small), only([most_n]), only()] }

test "a setter and a tester see what each test alone covers, also after a restart" with scenarios {
  with_server(() => {
    ann = sign_up("ann")
    problem = problem_with_three_tests(ann)
    expect only() == `{"extremes":[],"subtasks":[],"options":[]}`
    expect only_here_of_each(ann, problem) == only_in_pairs()

    power_loss()
    start([])
    expect only_here_of_each(add_tester(ann, problem, "bo"), problem) == only_in_pairs()
  })
}

test "what a test alone covers follows an upload and a deletion" with scenarios {
  with_server(() => {
    ann = sign_up("ann")
    problem = problem_with_three_tests(ann)
    most_k = only([`{"limit":"K <= 100","kind":"maximum","of":"K","tests":1,"implied":true}`])
    expect ann.put("{problem}/tests/d", "100 100\n", :text).json_at("only_here") == most_k
    expect only_here_of_each(ann, problem) == [only([least_n], small), only(), only(), most_k]

    expect ann.delete("{problem}/tests/d").status() == 204
    expect only_here_of_each(ann, problem) == only_in_pairs()
  })
}

test "what a test alone covers follows a new format" with scenarios {
  with_server(() => {
    ann = sign_up("ann")
    problem = problem_with_three_tests(ann)
    _ = ann.put("{problem}/format", pair_format.replace("100", "50"), :text)
    await_rechecks(ann, problem)
    expect only_here_of_each(ann, problem)
      == [only([least_k, k_at_n, least_n], small), "rejected", only([most_n.replace("100", "50")])]
  })
}

test "a file that's replaced doesn't count against its replacement" with scenarios {
  with_server(() => {
    ann = sign_up("ann")
    path = "{problem_with_three_tests(ann)}/tests/b"
    expect ann.put(path, "100 1\n", :text).json_at("only_here") == only([most_n])
    expect ann.patch(path, `{"is_hidden":true}`).json_at("only_here") == only([most_n])
    expect ann.put(path, "99 1\n", :text).json_at("only_here") == only()
  })
}

test "a rejected test covers nothing, and takes nothing from another" with scenarios {
  with_server(() => {
    ann = sign_up("ann")
    problem = problem_with_three_tests(ann)
    expect not ann.put("{problem}/tests/d", "100 101\n", :text).contains("only_here")
    expect only_here_of_each(ann, problem) == only_in_pairs() + ["rejected"]
  })
}

test "a test that has no format yet covers nothing" with scenarios {
  with_server(() => {
    ann = sign_up("ann")
    problem = problem_without_format(ann)
    expect not ann.put("{problem}/tests/a", "1 1\n", :text).contains("only_here")
    expect only_here_of_each(ann, problem) == ["pending"]
  })
}

test "a test may be alone at a subtask's extreme, and not alone in the subtask" with scenarios {
  with_server(() => {
    ann = sign_up("ann")
    problem = problem_with_three_tests(ann)
    most_small = only([`{"limit":"N <= 10","kind":"maximum","of":"N","subtask":"small","tests":1}`])
    expect ann.put("{problem}/tests/d", "10 10\n", :text).json_at("only_here") == most_small
    expect only_here_of_each(ann, problem) == [only([least_n]), only([most_n]), only(), most_small]
  })
}

test "a test may be alone in taking an option" with scenarios {
  with_server(() => {
    ann = sign_up("ann")
    problem = problem_without_format(ann)
    format = "line Q\nrepeat Q\nchoose\nline 1 X\nline \"pop\"\nend\nend\nX <= 9"
    _ = ann.put("{problem}/format", format, :text)
    _ = ann.put("{problem}/tests/a", "2\n1 9\npop\n", :text)
    _ = ann.put("{problem}/tests/b", "1\n1 9\n", :text)
    expect only_here_of_each(ann, problem)
      == [only(options: `{"line":5,"tag":"pop","tests":1}`), only()]
  })
}

test "a contestant isn't told what a sample alone covers" with scenarios {
  with_server(() => {
    (ann, cy) = (sign_up("ann"), sign_up("cy"))
    problem = problem_with_three_tests(ann)
    _ = ann.patch(problem, `{"is_published":true}`)
    expect ann.patch("{problem}/tests/b", `{"is_hidden":false}`).json_at("only_here")
      == only([most_n])
    expect only_here_of_each(ann, problem) == only_in_pairs()
    expect only_here_of_each(cy, problem) == ["accepted"]
  })
}
