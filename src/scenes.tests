// Steps for the tests that run the real server on a simulated network, disk and clock.
import json
import server/scenarios { Reply, TestClient, anonymous, as_user }
import ./main

pub fn with_server(scene: fn()) { scenarios.run(main.main, scene) }

fn enter(path: Str, name: Str) -> TestClient {
  as_user(name).with_login(anonymous().post(path, "name={name}&password={name}+password", :form))
}

pub fn sign_up(name: Str) -> TestClient { enter("/join", name) }
pub fn log_in(name: Str) -> TestClient { enter("/login", name) }

// The status and the error's code, as in "409 name_taken".
pub fn refusal(reply: Reply) -> Text { "{reply.status()} {reply.text_at("error")}" }

pub fn register(client: TestClient, name: Str) -> Reply {
  client.post("/publishers", json.object().put("name", name).finish())
}
