// The key that's needed to start a problem.
import json
import server/scenarios { anonymous, start, wait }
import ../main
import ./helpers { list_format, sign_up, with_server }

const club_key = "open-sesame-2027"

fn with_club(scenario: fn()) {
  scenarios.run(main.main, settings: ["CLUB_KEY={club_key}"], scenario)
}

fn problem_with_key(key: Str) -> Text {
  json.object().put("title", "Roads").put("club_key", key).finish()
}

test "the club's key is needed to start a problem, and for nothing else" with scenarios {
  with_club(() => {
    (ann, bo, cy) = (sign_up("ann"), sign_up("bo"), sign_up("cy"))
    expect ann.post("/problems", `{"title":"Roads"}`).status() == 403
    expect ann.post("/problems", problem_with_key("open-sesame")).status() == 403
    expect ann.get("/problems").int_at("problems.size") == 0

    started = ann.post("/problems", problem_with_key(club_key))
    expect started.status() == 201
    problem = "/problems/{started.text_at("id")}"
    expect ann.put("{problem}/staff/bo", `{"role":"setter"}`).status() == 200
    expect bo.put("{problem}/format", list_format, :text).status() == 200
    expect bo.put("{problem}/tests/a", "1\n1\n", :text).status() == 201
    expect bo.patch(problem, `{"is_published":true}`).status() == 200
    expect cy.get("{problem}/format").body == list_format
  })
}

test "a club with no key ignores any that's sent" with scenarios {
  with_server(() => {
    ann = sign_up("ann")
    expect ann.post("/problems", `{"title":"Roads"}`).status() == 201
    expect ann.post("/problems", problem_with_key("open-sesame")).status() == 201
    expect ann.post("/problems", problem_with_key(club_key)).status() == 201
    expect ann.post("/problems", `{"title":"Roads","club_key":7}`).status() == 201
  })
}

// JSON values that are nearly the key, or that a careless comparison would take for it.
fn wrong_keys() -> List<Text> {
  var texts: List<Text> = [club_key.upper_ascii(), " {club_key}", "{club_key}\n", "{club_key}\u{0}"]
  for at in 0..club_key.size {
    texts.extend([club_key[..at], "{club_key[..at]}?{club_key[at + 1..]}"])
  }

  texts.map(text => json.quote(text)) + ["null", "true", "0", "\{}", "[{json.quote(club_key)}]"]
}

test "no route starts a problem without the club's key" with scenarios {
  set_time_limit(5m)
  with_server(() => {
    ann = sign_up("ann")
    id = ann.post("/problems", `{"title":"Roads"}`).text_at("id")
    start(["CLUB_KEY={club_key}"])
    bodies = wrong_keys().map(key => "\{\"title\":\"Rails\",\"club_key\":{key}}")
      + [`{"title":"Rails"}`, "\{\"title\":{json.quote(club_key)}}"]
    for (method, pattern) in scenarios.served_routes() {
      // These would take away the session or the problem that the other routes are tried with.
      if pattern == "/logout" or method == "DELETE" { continue }
      for path in scenarios.fill_in_path(pattern, [id]) {
        statuses = bodies.map(body => ann.call(method, path, body).status())
        if (method, path) == ("POST", "/problems") { expect statuses.all(it => it == 403) }
      }
    }

    expect ann.get("/problems").int_at("problems.size") == 1
  })
}

test "the club's key is in no reply, log or file" with scenarios {
  with_club(() => {
    ann = sign_up("ann")
    (right, repeater) = (problem_with_key(club_key), ann.with_header("idempotency-key", "first"))
    replies = [
      repeater.post("/problems", right),
      repeater.post("/problems", right),
      repeater.post("/problems", `{"title":"Roads"}`),
      anonymous().post("/problems", right),
      ann.post("/problems", problem_with_key("{club_key}!")),
      ann.post("/problems", right.replace("Roads", "")),
      ann.post("/problems", right.replace("club_key", "clubkey")),
      ann.post("/problems", right.replace("}", "")),
      ann.get("/problems"),
    ]

    expect replies.map(it => it.status()) == [201, 201, 403, 401, 403, 400, 400, 400, 200]
    expect not replies.any(it => it.contains(club_key))
    wait(1m)
    from_start = scenarios.Checkpoint {}
    expect from_start.was_logged("POST /problems") and from_start.places_reached(club_key) == []
    expect scenarios.count_writes_containing(club_key) == 0
  })
}

test "the service doesn't start if the club's key is empty" with scenarios {
  scenarios.run(main.main, autostart: false, () => {
    server = scenarios.start_command("CLUB_KEY=")
    expect server.wait_for_exit(10s) == 2 and server.stderr().contains("CLUB_KEY")
  })
}
