// What the scenes share. They run the real server on a simulated network, disk and clock. A helper
// that isn't given a realm works on "north".
import json
import server/attachments
import server/saved_state
import server/scenarios { Reply, TestClient, anonymous, as_user }
import ./main { serve, store_options }

const lead_settings: [Str] = ["LEAD_NAME=lea", "LEAD_PASSWORD=lea password"]

pub fn with_server(scene: fn()) { scenarios.run(main.main, settings: lead_settings, scene) }

// As `with_server`, but each member may keep only `quota` bytes.
pub fn with_small_quota(quota: Size, scene: fn()) {
  files = attachments.Options { ..store_options.files, max_bytes_per_owner: quota }
  options = saved_state.Options { ..store_options, files }
  scenarios.run(() => {
    serve(options)
    0
  }, settings: lead_settings, scene)
}

pub fn is_error(reply: Reply, status: Int, code: Str) -> Bool {
  reply.status() == status and reply.text_at("error") == code
}

pub fn try_login(name: Str, password: Str) -> Reply {
  anonymous().post("/login", json.object().put("name", name).put("password", password).finish())
}

pub fn log_in(name: Str) -> TestClient {
  as_user(name).with_login(try_login(name, "{name} password"))
}

pub fn first_lead() -> TestClient { log_in("lea") }

pub fn add_member(by: TestClient, name: Str, role: Str) -> Reply {
  body = json.object().put("name", name).put("password", "{name} password").put("role", role)
  by.post("/members", body.finish())
}

pub fn member(name: Str, role: Str = "artist") -> TestClient {
  expect add_member(first_lead(), name, role).status() == 201
  log_in(name)
}

pub fn game_server(lead: TestClient, realm: Str) -> TestClient {
  key = lead.post("/realms/{realm}/keys", `{"label":"shard 1"}`).text_at("key")
  as_user("{realm}-server").with_header("authorization", "Bearer {key}")
}

pub fn add_pack(owner: TestClient, pack: Str, lines: [Str] = []) {
  expect owner.post("/packs", json.object().put("name", pack).finish()).status() == 201
  for line in lines { expect put_entry(owner, pack, line).status() == 201 }
}

pub fn upload(by: TestClient, pack: Str, path: Str, contents: [u8]) -> Reply {
  by.call_with_bytes("PUT", "/packs/{pack}/files/{path}", contents)
}

// Puts one entry in a pack. It's written as "sky = blue" for a file, "old -> new" for an alias,
// "remove sky" or "replace town".
pub fn put_entry(by: TestClient, pack: Str, line: Str) -> Reply {
  (path, marker) = match line.words().list() {
    [at, "=", contents] => return upload(by, pack, at, contents)
    [at, "->", target] => (at, json.object().put("kind", "alias").put("target", target).finish())
    [kind, at] => (at, json.object().put("kind", kind).finish())
    else => panic("that isn't an entry")
  }

  by.put("/packs/{pack}/markers/{path}", marker)
}

// Unlike the server's own type, this can hold too long a stack.
pub type Choice = stack(List<Text>) | release(Text)

fn body_of(choice: Choice) -> json.Writer {
  match choice {
    :stack(packs) => json.object().put("packs", packs)
    :release(version) => json.object().put("release", version)
  }
}

// Asks for a page of a preview.
pub fn ask(
  by: TestClient,
  choice: Choice,
  from: Str? = none,
  limit: Int? = none,
  realm: Str = "north",
) -> Reply {
  var body = body_of(choice)
  if from is some(cursor) { body = body.put("from", cursor) }
  if limit is some(size) { body = body.put("limit", size) }
  by.post("/realms/{realm}/preview", body.finish())
}

// Makes a choice active.
pub fn choose(
  by: TestClient,
  choice: Choice,
  fingerprint: Str? = none,
  realm: Str = "north",
) -> Reply {
  var body = body_of(choice)
  if fingerprint is some(seen) { body = body.put("preview", seen) }
  by.put("/realms/{realm}/stack", body.finish())
}

// The same, with the fingerprint of a preview that was `seen`.
pub fn accept(by: TestClient, choice: Choice, seen: Reply, realm: Str = "north") -> Reply {
  choose(by, choice, seen.text_at("preview"), realm)
}

pub fn set_stack(by: TestClient, realm: Str, packs: List<Text>) -> Reply {
  choose(by, :stack(packs), realm: realm)
}

pub fn restore(by: TestClient, realm: Str, version: Str) -> Reply {
  choose(by, :release(version), realm: realm)
}

pub fn add_realm(lead: TestClient, realm: Str, packs: List<Text>) {
  expect lead.post("/realms", json.object().put("name", realm).finish()).status() == 201
  expect set_stack(lead, realm, packs).status() == 200
}

// The paths and kinds in a preview or a page of changes, as in "a added, b removed".
pub fn summary(seen: Reply) -> Text {
  List
    .filled_by(seen.int_at("changes.size"), i => {
      "{seen.text_at("changes.{i}.path")} {seen.text_at("changes.{i}.change")}"
    })
    .join(", ")
}

// North's kept releases, newest first.
pub fn versions(by: TestClient) -> List<Text> {
  listed = by.get("/realms/north/releases")
  List.filled_by(listed.int_at("releases.size"), i => listed.text_at("releases.{i}.version"))
}

// This needs the packs of `set_up_fair`. Each activation differs from the one before, since it
// would make no release otherwise.
pub fn add_releases(lead: TestClient, count: Int) {
  for n in 0..count {
    packs: List<Text> = if n % 2 == 0 { ["base"] } else { ["base", "fair"] }
    expect makes_release(lead, packs)
  }
}

// Activates `packs`, and checks the history whether or not that makes a release.
pub fn makes_release(lead: TestClient, packs: List<Text>) -> Bool {
  kept = versions(lead)
  version = set_stack(lead, "north", packs).text_at("version")
  expect versions(lead) == if version == kept[0] { kept } else { [version] + kept.first_items(9) }
  version != kept[0]
}

pub fn waiting_in(reply: Reply) -> Text? {
  if reply.header_text.contains("x-waiting-in") { reply.header("x-waiting-in") } else { none }
}

// Lea is the first lead, ann an artist, and `shard` a game server of north. That realm's releases
// are `v0`, which is empty, and `v1`, of ann's pack "base".
pub data Studio { lea: TestClient, ann: TestClient, shard: TestClient, v0: Text, v1: Text }

const letters: [Str] = ["a = one", "b = two", "c = three"]

pub const town_entries: [Str] = [
  "town/inn = oak", "town/well = dry", "sky = blue", "roof -> sky", "attic -> roof",
]

// `base` is what that pack holds.
pub fn set_up_studio(base: [Str] = letters) -> Studio {
  (lea, ann) = (first_lead(), member("ann"))
  add_pack(ann, "base", base)
  v0 = lea.post("/realms", `{"name":"north"}`).text_at("version")
  shard = game_server(lea, "north")
  v1 = set_stack(lea, "north", ["base"]).text_at("version")
  Studio { lea, ann, shard, v0, v1 }
}

// A studio, and the version of a third release, in which ann's pack "fair" is on top of base.
pub fn set_up_fair() -> (Studio, Text) {
  studio = set_up_studio(["town/inn = oak", "town/well = dry", "sky = blue"])
  add_pack(studio.ann, "fair", ["town/inn = flags", "remove town/well", "camp -> town"])
  v2 = set_stack(studio.lea, "north", ["base", "fair"]).text_at("version")
  (studio, v2)
}
