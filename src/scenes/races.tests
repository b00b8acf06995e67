// Requests that overlap. test/order.stet has those that need a check to take time.
import tasks
import server/scenarios { set_disk_fault, wait }
import ./helpers {
  add_tester, most_n, only, only_here_of_each, problem_with_format, problem_without_format,
  published_problem_with_sample, settled_status, sign_up, with_server,
}

test "when formats and files race, the last file is judged by the last format" with scenarios {
  set_time_limit(5m)
  with_server(() => {
    ann = sign_up("ann")
    problem = problem_with_format(ann)
    (bo, path) = (add_tester(ann, problem, "bo"), "{problem}/tests/a")
    _ = bo.put(path, "7\n", :text)
    statuses = simulate(only: [], () => tasks.map_index(4, n => {
      if n % 2 == 0 {
        ann.put("{problem}/format", "line N\nN == {n}", :text).status()
      } else {
        bo.put(path, "{n}\n", :text).status()
      }
    }))

    expect statuses is [200, 200 | 409, 200, 200 | 409] and settled_status(ann, path) == "rejected"
    (format, input) = (ann.get("{problem}/format").body, ann.get("{path}/input").body)
    expect [1, 3].any(n => input == "{n}\n" and statuses[n] == 200)
    expect ann.get(path).text_at("verdict.message")
      == "expected {format.lines()[1]}, but N is {input.trim()}"
  })
}

test "a file that's being checked as the format changes is checked again" with scenarios {
  set_time_limit(5m)
  with_server(() => {
    ann = sign_up("ann")
    problem = problem_with_format(ann)

    // The file arrives while the new format is still being saved, so it's checked by the old one.
    set_disk_fault(:slow(1s))
    (_, submitted) = tasks.all(
      () => ann.put("{problem}/format", "line N", :text),
      () => {
        wait(300ms)
        ann.put("{problem}/tests/a", "5\n", :text)
      },
    )

    set_disk_fault(:ok)
    expect submitted.text_at("verdict.status") == "pending"
    expect settled_status(ann, "{problem}/tests/a") == "accepted"
  })
}

test "of racing writes to a test, one that's refused has lost to another, and stores nothing"
    with scenarios {
  set_time_limit(5m)
  with_server(() => {
    (ann, cy) = (sign_up("ann"), sign_up("cy"))
    problem = published_problem_with_sample(ann)
    path = "{problem}/tests/sample"
    statuses = simulate(only: [], () => tasks.map_index(5, n => match n {
      0 | 1 => ann.put(path, "{n}\n", :text).status()
      2 => ann.delete(path).status()
      3 => cy.delete(path).status()
      else => ann.put("{problem}/tests/other", "1\n", :text).status()
    }))

    expect statuses is [200 | 201 | 409, 200 | 201 | 409, 204 | 409, 403, 201]
    input = ann.get("{path}/input")
    if statuses[2] == 204 and not statuses[..2].has(201) {
      expect input.status() == 404
    } else {
      expect [0, 1].any(n => input.body == "{n}\n" and statuses[n] != 409)
    }
  })
}

test "an upload that the disk doesn't take overtakes nothing" with scenarios {
  set_time_limit(5m)
  with_server(() => {
    ann = sign_up("ann")
    path = "{problem_with_format(ann)}/tests/a"
    replies = simulate(only: [:error], () => tasks.map_index(2, n => ann.put(path, "{n}\n", :text)))
    for n, reply in replies {
      if reply.end is :status(409) { expect ann.get("{path}/input").body == "{1 - n}\n" }
    }
  })
}

test "of several uploads that race to an extreme, just one is told that it's alone" with scenarios {
  set_time_limit(5m)
  with_server(() => {
    ann = sign_up("ann")
    problem = problem_without_format(ann)
    _ = ann.put("{problem}/format", "line N\nN <= 100", :text)
    clients = [ann, add_tester(ann, problem, "bo")]
    told = simulate(only: [], () => tasks.map_index(3, n => {
      clients[n % 2].put("{problem}/tests/{n}", "100\n", :text).json_at("only_here")
    }))

    expect told.count(it => it == only([most_n])) == 1 and told.count(it => it == only()) == 2
    expect only_here_of_each(ann, problem) == [only(), only(), only()]
  })
}
