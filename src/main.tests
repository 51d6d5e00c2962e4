// Helpers for the scenes that run the real server on a simulated network, disk and clock, and the
// tests that cover every route.
import json
import server/scenarios { Reply, TestClient, anonymous, as_user }

pub fn with_server(scene: fn()) {
  scenarios.run(main, settings: ["LEAD_NAME=lea", "LEAD_PASSWORD=lea password"], scene)
}

pub fn try_login(name: Str, password: Str) -> Reply {
  anonymous().post("/login", json.object().put("name", name).put("password", password).finish())
}

pub fn log_in(name: Str) -> TestClient {
  as_user(name).with_login(try_login(name, "{name} password"))
}

pub fn first_lead() -> TestClient { log_in("lea") }

pub fn add_member(by: TestClient, name: Str, role: Str) -> Reply {
  body = json.object().put("name", name).put("password", "{name} password").put("role", role)
  by.post("/members", body.finish())
}

pub fn member(name: Str, role: Str = "artist") -> TestClient {
  expect add_member(first_lead(), name, role).status() == 201
  log_in(name)
}

pub fn add_pack(owner: TestClient, pack: Str, lines: [Str] = []) {
  expect owner.post("/packs", json.object().put("name", pack).finish()).status() == 201
  for line in lines { expect put_entry(owner, pack, line).status() == 201 }
}

pub fn upload(by: TestClient, pack: Str, path: Str, contents: [u8]) -> Reply {
  by.call_with_bytes("PUT", "/packs/{pack}/files/{path}", contents)
}

// Puts one entry in a pack. It's written as "sky = blue" for a file, "old -> new" for an alias,
// "remove sky" or "replace town".
pub fn put_entry(by: TestClient, pack: Str, line: Str) -> Reply {
  (path, marker) = match line.words().list() {
    [at, "=", contents] => return upload(by, pack, at, contents)
    [at, "->", target] => (at, json.object().put("kind", "alias").put("target", target).finish())
    [kind, at] => (at, json.object().put("kind", kind).finish())
    else => panic("that isn't an entry")
  }

  by.put("/packs/{pack}/markers/{path}", marker)
}

pub fn set_stack(by: TestClient, realm: Str, packs: List<Text>) -> Reply {
  by.put("/realms/{realm}/stack", json.object().put("packs", packs).finish())
}

pub fn add_realm(lead: TestClient, realm: Str, packs: List<Text>) {
  expect lead.post("/realms", json.object().put("name", realm).finish()).status() == 201
  expect set_stack(lead, realm, packs).status() == 200
}
