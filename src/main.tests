// These tests run the real server on a simulated network, disk and clock.
import server/scenarios { TestClient, anonymous, as_user }

fn with_server(scenario: fn()) { scenarios.run(main, scenario) }

fn sign_up(name: Str) -> TestClient {
  as_user(name).with_login(anonymous().post("/join", "name={name}&password={name}+password", :form))
}

test "a member starts a problem" with scenarios {
  with_server(() => {
    ann = sign_up("ann")
    expect ann.post("/problems", `{"title":"도로 정비"}`).text_at("title") == "도로 정비"
    expect ann.post("/problems", `{"title":""}`).status() == 400
    expect anonymous().post("/problems", `{"title":"Roads"}`).status() == 401
  })
}
