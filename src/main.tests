// Helpers for the scenes that run the real server on a simulated network, disk and clock, and the
// tests that cover every route.
import json
import server/scenarios { Reply, TestClient, anonymous, as_user }

pub fn with_server(scene: fn()) {
  scenarios.run(main, settings: ["LEAD_NAME=lea", "LEAD_PASSWORD=lea password"], scene)
}

pub fn try_login(name: Str, password: Str) -> Reply {
  anonymous().post("/login", json.object().put("name", name).put("password", password).finish())
}

pub fn log_in(name: Str) -> TestClient {
  as_user(name).with_login(try_login(name, "{name} password"))
}

pub fn first_lead() -> TestClient { log_in("lea") }

pub fn add_member(by: TestClient, name: Str, role: Str) -> Reply {
  body = json.object().put("name", name).put("password", "{name} password").put("role", role)
  by.post("/members", body.finish())
}

pub fn member(name: Str, role: Str = "artist") -> TestClient {
  expect add_member(first_lead(), name, role).status() == 201
  log_in(name)
}

pub fn add_pack(owner: TestClient, pack: Str) {
  expect owner.post("/packs", json.object().put("name", pack).finish()).status() == 201
}

pub fn upload(by: TestClient, pack: Str, path: Str, contents: [u8]) -> Reply {
  by.call_with_bytes("PUT", "/packs/{pack}/files/{path}", contents)
}
