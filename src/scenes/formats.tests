// Saving a format, and refusing a mistaken one.
import server/scenarios
import ./helpers { add_tester, list_format, problem_without_format, sign_up, with_server }

test "a setter saves a format, and a mistaken one is located and not saved" with scenarios {
  with_server(() => {
    ann = sign_up("ann")
    problem = problem_without_format(ann)
    expect ann.get("{problem}/format").status() == 404
    expect ann.put("{problem}/format", list_format, :text).int_at("revision") == 1

    refused = ann.put("{problem}/format", "line 길이\n1 <= 길이 <= M", :text)
    expect (refused.status(), refused.int_at("line"), refused.int_at("column")) == (422, 2, 12)
    expect ann.call_with_bytes("PUT", "{problem}/format", ['#', 0xb1, 0xe6]).status() == 400

    bo = add_tester(ann, problem, "bo")
    expect bo.put("{problem}/format", "line N", :text).status() == 403
    expect bo.get("{problem}/format").body == list_format
    expect bo.get(problem).int_at("revision") == 1
  })
}

test "of a format's mistakes, one in how it's written comes first, and one in its meaning last"
    with scenarios {
  with_server(() => {
    ann = sign_up("ann")
    path = "{problem_without_format(ann)}/format"
    for (source, line, column) in [
      ("line N M\nK <= 5\nN <= 100, M <= 200\nN != 1,2\nN = 5", 4, 6),
      ("line N M\nK <= 5\nN <= 100, M <= 200\nN = 5\nN != 1,2", 4, 3),
      ("line N M\nK <= 5\nN <= 100, M <= 200", 3, 11),
      ("line N M\nK <= 5", 2, 1),
    ] {
      refused = ann.put(path, source, :text)
      expect (refused.status(), refused.int_at("line"), refused.int_at("column"))
        == (422, line, column)
    }
  })
}

test "two limits with a comma between them aren't saved as four others" with scenarios {
  with_server(() => {
    ann = sign_up("ann")
    source = "line N M\nsubtask small\n  N <= 100, M <= 200\nend"
    refused = ann.put("{problem_without_format(ann)}/format", source, :text)
    expect refused.status() == 422
    expect (refused.int_at("line"), refused.int_at("column")) == (3, 13)
  })
}

test "a format whose comma splits a number isn't saved" with scenarios {
  with_server(() => {
    ann = sign_up("ann")
    path = "{problem_without_format(ann)}/format"
    for line in [
      "M >= 1,0000 * N", "N <= 10,0000 - M", "M >= 1,2345 * N", "N != 1,0000", "N != 1,2",
    ] {
      refused = ann.put(path, "line N M\n{line}", :text)
      expect refused.status() == 422
      expect (refused.int_at("line"), refused.int_at("column")) == (2, 6)
    }

    for source in [
      "line N M\nN != 1, 2",
      "line N M\nN <= 5 # 100,0000",
      "line X1 Y1\n1 <= X1,Y1 <= 9\nY1 <= max(X1,2)",
      "line S:word\nchars(S, \"0,1\")",
    ] {
      expect ann.put(path, source, :text).status() == 200
    }
  })
}
