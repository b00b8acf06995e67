// Storing a test, and what its sender is told.
import server/scenarios { power_loss, start }
import ./helpers { add_tester, problem_with_format, problem_without_format, sign_up, with_server }

test "a tester's file is sorted into subtasks, or rejected at its first fault" with scenarios {
  with_server(() => {
    ann = sign_up("ann")
    problem = problem_with_format(ann)
    bo = add_tester(ann, problem, "bo")

    good = bo.put("{problem}/tests/01.in", "2\n1 9\n", :text)
    expect good.status() == 201
    expect good.json_at("verdict") == `{"status":"accepted","subtasks":["small"]}`

    bad = bo.put("{problem}/tests/02.in", "3\n1 10 3 \n", :text)
    expect bad.text_at("verdict.status") == "rejected"
    expect (bad.int_at("verdict.line"), bad.int_at("verdict.column")) == (2, 3)
    expect bad.text_at("verdict.message") == "expected A <= 9, but A is 10"
    expect ann.get("{problem}/tests").json_at("tests") == "[{good.body},{bad.body}]"
  })
}

test "a test's exact bytes outlast a power failure, and a shorter file replaces them all"
    with scenarios {
  with_server(() => {
    ann = sign_up("ann")
    path = "{problem_with_format(ann)}/tests/{"큰-입력.in".percent_encode()}"
    input = List.filled_by(150_000, at => u8(at % 251))
    expect ann.call_with_bytes("PUT", path, input).status() == 201

    power_loss()
    start([])
    expect ann.get("{path}/input").bytes() == input
    expect ann.put(path, "1\n1\n", :text).status() == 200
    expect ann.get("{path}/input").body == "1\n1\n"
    expect ann.get(path).text_at("verdict.status") == "accepted"
  })
}

test "a test's name has up to 100 characters, and is compared byte for byte" with scenarios {
  with_server(() => {
    ann = sign_up("ann")
    tests = "{problem_with_format(ann)}/tests"
    for name in ["a".repeat(101), ".a", "a b"] {
      expect ann.put("{tests}/{name.percent_encode()}", "1\n1\n", :text).status() == 404
    }

    expect ann.get(tests).int_at("tests.size") == 0

    decomposed = "\u{110b}\u{1168}\u{110c}\u{1166}.in"
    for name in ["a".repeat(100), "가".repeat(100), "예제.in", decomposed] {
      expect ann.put("{tests}/{name.percent_encode()}", "1\n1\n", :text).status() == 201
    }

    expect ann.get(tests).int_at("tests.size") == 4
  })
}

test "a tester replaces only their own tests" with scenarios {
  with_server(() => {
    ann = sign_up("ann")
    problem = problem_with_format(ann)
    (bo, path) = (add_tester(ann, problem, "bo"), "{problem}/tests/01.in")
    statuses = [bo, bo, ann, bo].map(client => client.put(path, "1\n1\n", :text).status())
    expect statuses == [201, 200, 200, 403]
  })
}

test "a repeated upload gets its first reply, however much the test alone covered" with scenarios {
  with_server(() => {
    ann = sign_up("ann")
    problem = problem_without_format(ann)

    // Each of 1,000 limits has the set twice, and JSON doubles its backslashes.
    limits = "count(S, \"{`\\`.repeat(220)}\") <= {List.filled(10, "N").join(", ")}\n"
    expect ann.put("{problem}/format", "line N S:word\n" + limits.repeat(100), :text).status()
      == 200

    repeater = ann.with_header("idempotency-key", "first")
    first = repeater.put("{problem}/tests/a", "0 a\n", :text)
    expect first.int_at("only_here.extremes.size") == 1_000 and first.body.size > 1 << 20
    _ = ann.put("{problem}/tests/b", "0 a\n", :text)
    again = repeater.put("{problem}/tests/a", "0 a\n", :text)
    expect again.status() == 201
    expect again.body == first.body
  })
}
