// What a contestant sees, and can't learn.
import server/scenarios { anonymous, set_disk_fault, wait }
import server/two_worlds
import ./helpers {
  add_tester, problem_with_format, published_problem_with_sample, settled_status, sign_up,
  with_server,
}

test "a contestant sees a published problem's samples, and no other test" with scenarios {
  with_server(() => {
    (ann, cy) = (sign_up("ann"), sign_up("cy"))
    problem = problem_with_format(ann)
    bo = add_tester(ann, problem, "bo")
    (sample, secret) = ("{problem}/tests/sample", "{problem}/tests/secret")
    for path in [sample, secret] { _ = bo.put(path, "1\n1\n", :text) }
    expect bo.patch(sample, `{"is_hidden":false}`).status() == 403
    expect ann.patch(sample, `{"is_hidden":false}`).status() == 200
    expect cy.get(sample).status() == 404 and cy.get("/published").int_at("problems.size") == 0

    expect ann.patch(problem, `{"is_published":true}`).status() == 200
    expect cy.get("/published").text_at("problems.0.title") == "Roads"
    only_here = ",\"only_here\":{ann.get(sample).json_at("only_here")}"
    expect cy.get("{problem}/tests").json_at("tests")
      == "[{ann.get(sample).body.replace(only_here, "")}]"
    expect cy.get("{sample}/input").body == "1\n1\n"
    expect cy.get(secret).status() == 404 and cy.get("{secret}/input").status() == 404
    expect cy.get("{problem}/coverage").status() == 403 and cy.delete(sample).status() == 403

    // A sample is rechecked like any other test.
    _ = ann.put("{problem}/format", "line N", :text)
    expect settled_status(cy, sample) == "rejected"

    // Nobody has said that the file which replaces a sample may be shown.
    expect bo.put(sample, "2\n", :text).status() == 403
    expect ann.put(sample, "2\n", :text).status() == 200
    expect cy.get("{sample}/input").status() == 404
  })
}

test "a contestant can't tell that there's a hidden test" with scenarios {
  set_time_limit(5m)
  two_worlds.run(with_server, worlds => {
    (ann, cy) = (sign_up("ann"), sign_up("cy"))
    problem = published_problem_with_sample(ann)
    _ = worlds.secretly(
      owner: ann,
      outsiders: [cy, anonymous()],
      () => ann.put("{problem}/tests/secret", "3\n9 9 9\n", :text),
    )
    _ = cy.delete("{problem}/staff/ann")
    _ = anonymous().delete("{problem}/staff/ann")
    worlds.also_get(["{problem}/tests/secret", "{problem}/tests/secret/input"])
  })
}

test "a contestant can't tell a sample that's hidden again or replaced from one that's deleted"
    with scenarios {
  set_time_limit(5m)
  is_replaced = each(false, true)
  two_worlds.run(with_server, worlds => {
    (ann, cy) = (sign_up("ann"), sign_up("cy"))
    problem = published_problem_with_sample(ann)
    sample = "{problem}/tests/sample"
    expect cy.get(sample).status() == 200 and cy.get("{sample}/input").status() == 200
    _ = worlds.secretly_either(
      owner: ann,
      outsiders: [cy],
      () => if is_replaced {
        ann.put(sample, "1\n9\n", :text)
      } else {
        ann.patch(sample, `{"is_hidden":true}`)
      },
      () => ann.delete(sample),
    )
    _ = cy.delete("{problem}/staff/ann")
    worlds.also_get([sample, "{sample}/input"])
  })
}

test "a contestant who watches a sample's recheck can't tell that hidden tests have them too"
    with scenarios {
  set_time_limit(5m)
  two_worlds.run(with_server, worlds => {
    (ann, cy) = (sign_up("ann"), sign_up("cy"))
    problem = published_problem_with_sample(ann)
    _ = worlds.secretly(owner: ann, outsiders: [cy], () => {
      for name in 1..=4 { _ = ann.put("{problem}/tests/{name}", "1\n9\n", :text) }
      ann.put("{problem}/tests/sample2", "1\n9\n", :text)
    })

    // Each recheck now takes a while, as a large file's does. The format rejects only hidden tests.
    set_disk_fault(:slow(1s))
    _ = ann.put("{problem}/format", "line N\nline A\nA < 9", :text)
    for _ in 0..12 {
      _ = cy.get("{problem}/tests")
      wait(700ms)
    }

    set_disk_fault(:ok)
    expect settled_status(cy, "{problem}/tests/sample") == "accepted"
    wait(1m)
    _ = cy.delete("{problem}/staff/ann")
  })
}
