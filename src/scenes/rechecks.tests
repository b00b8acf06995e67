// Checking the stored tests again when the format changes.
import server/scenarios { set_disk_fault, wait }
import ./helpers {
  only_here_of_each, problem_with_format, problem_without_format, published_problem_with_sample,
  settled_status, sign_up, with_server,
}

test "changing a format rechecks every stored test" with scenarios {
  with_server(() => {
    ann = sign_up("ann")
    problem = problem_without_format(ann)
    paths = List.filled_by(4, n => "{problem}/tests/{n}")
    for n, path in paths {
      expect ann.put(path, "{n}\n", :text).text_at("verdict.status") == "pending"
    }

    _ = ann.put("{problem}/format", "line N\nN <= 1", :text)
    expect paths.map(it => settled_status(ann, it))
      == ["accepted", "accepted", "rejected", "rejected"]

    _ = ann.put("{problem}/format", "line N\nN >= 1\nsubtask big\nN == 3\nend", :text)
    expect paths.map(it => settled_status(ann, it))
      == ["rejected", "accepted", "accepted", "accepted"]
    expect ann.get(paths[3]).json_at("verdict.subtasks") == `["big"]`
  })
}

test "while a recheck waits, nobody is shown the old verdict" with scenarios {
  with_server(() => {
    (ann, cy) = (sign_up("ann"), sign_up("cy"))
    problem = published_problem_with_sample(ann)
    set_disk_fault(:slow(1s))
    _ = ann.put("{problem}/format", "line N\nline A\n1 <= N\nA <= 1 / (N - 1)", :text)
    expect cy.get("{problem}/tests").text_at("tests.0.verdict.status") == "pending"
    report = ann.get("{problem}/coverage")
    expect report.json_at("tests") == `{"accepted":0,"rejected":0,"undecided":0,"pending":1}`
    expect report.int_at("reached.size") == 0
    expect only_here_of_each(ann, problem) == ["pending"]

    expect settled_status(cy, "{problem}/tests/sample") == "undecided"
    expect ann.get("{problem}/coverage").int_at("tests.undecided") == 1
    expect only_here_of_each(ann, problem) == ["undecided"]
  })
}

test "a test that's unhidden while it's pending stops waiting behind hidden ones" with scenarios {
  with_server(() => {
    ann = sign_up("ann")
    problem = problem_with_format(ann)
    for name in 10..=39 { _ = ann.put("{problem}/tests/{name}", "1\n", :text) }

    set_disk_fault(:slow(1s))
    _ = ann.put("{problem}/format", "line N", :text)
    shown = ann.patch("{problem}/tests/39", `{"is_hidden":false}`)
    expect shown.text_at("verdict.status") == "pending"
    expect settled_status(ann, "{problem}/tests/39") == "accepted"
    expect ann.get("{problem}/coverage").int_at("tests.pending") >= 15
  })
}

test "whatever fails, a test ends up judged by the format that was saved" with scenarios {
  set_time_limit(5m)
  with_server(() => {
    ann = sign_up("ann")
    problem = problem_with_format(ann)
    _ = ann.put("{problem}/tests/a", "1\n1\n", :text)
    reply = simulate(() => {
      sent = ann.put("{problem}/format", "line N", :text)
      wait(1s)
      sent
    })

    is_changed = ann.get("{problem}/format").body == "line N"
    if reply.end is :status(200) { expect is_changed }
    expect settled_status(ann, "{problem}/tests/a")
      == if is_changed { "rejected" } else { "accepted" }
  })
}
