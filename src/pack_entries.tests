import codec
import sha256
import tasks
import server/scenarios { Reply, TestClient, anonymous, power_loss, start }
import ./helpers {
  Studio, accept, add_pack, add_realm, ask, first_lead, is_error, member, put_entry, set_stack,
  set_up_studio, town_entries, with_server, with_small_quota,
}

with scenarios

test "a file comes back byte for byte, even after a power loss" {
  with_server(() => {
    ann = member("ann")
    add_pack(ann, "base")
    contents: List<u8> = each([], [0, 255, 10, 13])
    expect helpers.upload(ann, "base", "caf%C3%A9/old%20sign.png", "draft").status() == 201
    saved = helpers.upload(ann, "base", "caf%C3%A9/old%20sign.png", contents)
    expect saved.status() == 200 and saved.text_at("path") == "café/old sign.png"
    expect saved.text_at("sha256") == codec.hex(sha256.sha256(contents))

    power_loss()
    start([])
    expect ann.get("/packs/base/files/caf%C3%A9/old%20sign.png").bytes() == contents
    expect ann.delete("/packs/base/entries/caf%C3%A9/old%20sign.png").status() == 204
    expect ann.get("/packs/base/files/caf%C3%A9/old%20sign.png").status() == 404
  })
}

test "members may read a pack, but not even a lead may edit another's" {
  with_server(() => {
    ann = member("ann")
    add_pack(ann, "base")
    expect helpers.upload(ann, "base", "sky", "blue").status() == 201
    for other in [member("bo"), first_lead()] {
      expect helpers.upload(other, "base", "sky", "red").status() == 403
      expect put_entry(other, "base", "remove sky").status() == 403
      expect other.delete("/packs/base/entries/sky").status() == 403
      expect other.get("/packs/base/files/sky").body == "blue"
    }

    expect anonymous().get("/packs/base/files/sky").status() == 401
    expect helpers.upload(ann, "nowhere", "sky", "blue").status() == 404
    expect helpers.upload(ann, "base", "c:/sky", "blue").text_at("error") == "bad_path"
  })
}

test "of a file and a folder that race for one path, only one is saved" {
  with_server(() => {
    ann = member("ann")
    add_pack(ann, "base")
    statuses = simulate(
      only: [],
      () => tasks.map_index(2, i => helpers.upload(ann, "base", ["a", "a/b/c"][i], "x").status()),
    )
    expect statuses.sorted() == [201, 409]
    expect helpers.upload(ann, "base", "ab", "x").status() == 201
  })
}

test "a pack's entries come in pages" {
  with_server(() => {
    ann = member("ann")
    add_pack(ann, "base")
    for path in ["c", "a/x", "b"] { _ = helpers.upload(ann, "base", path, "x") }
    first = ann.get("/packs/base/entries?limit=2")
    expect first.text_at("entries.0.path") == "a/x" and first.int_at("entries.size") == 2
    expect ann.get("/packs/base/entries?from={first.text_at("next")}").text_at("entries.0.path")
      == "c"
  })
}

test "markers are listed, and take the place of a file at their path" {
  with_server(() => {
    ann = member("ann")
    add_pack(ann, "fair", ["a -> b/c", "replace b", "c = file"])
    expect put_entry(ann, "fair", "remove c").status() == 200
    expect ann.get("/packs/fair/files/c").status() == 404
    listed = ann.get("/packs/fair/entries")
    expect listed.json_at("entries.0") == `{"path":"a","kind":"alias","target":"b/c"}`
    expect listed.json_at("entries.1") == `{"path":"b","kind":"replace"}`
    expect listed.json_at("entries.2") == `{"path":"c","kind":"remove"}`
  })
}

test "only a replace marker may have its own pack's entries inside it, in either order" {
  with_server(() => {
    ann = member("ann")
    (outer, status) = each(("replace a", 201), ("remove a", 409), ("a -> b", 409), ("a = x", 409))
    add_pack(ann, "outer-first", [outer])
    expect put_entry(ann, "outer-first", "a/b/c = x").status() == status
    add_pack(ann, "inner-first", ["a/b/c = x"])
    expect put_entry(ann, "inner-first", outer).status() == status
  })
}

test "a malformed marker is refused" {
  with_server(() => {
    ann = member("ann")
    add_pack(ann, "fair")
    for body in [
      `{"kind":"alias"}`,
      `{"kind":"alias","target":"../a"}`,
      `{"kind":"remove","target":"a"}`,
      `{"kind":"file"}`,
    ] {
      expect ann.put("/packs/fair/markers/b", body).status() == 400
    }
  })
}

test "a file counts against its uploader's quota until no pack has it and no kept release serves it" {
  with_small_quota(10, () => {
    (lea, ann) = (first_lead(), member("ann"))
    add_pack(ann, "base", ["sky = 123456", "roof -> sky"])
    for realm in ["north", "south"] { add_realm(lea, realm, ["base"]) }
    expect ann.delete("/packs/base/entries/sky").status() == 204

    // It counts once, however many paths and realms serve it, and against nobody else.
    expect put_entry(ann, "base", "sea = 12345").text_at("error") == "over_quota"
    expect put_entry(ann, "base", "sun = 1234").status() == 201
    add_pack(lea, "own", ["sea = 1234567890"])

    versions = ["north", "south"].map(realm => lea.get("/realms/{realm}").text_at("version"))
    for realm in ["north", "south"] { expect set_stack(lea, realm, []).status() == 200 }
    expect lea.delete("/realms/north/releases/{versions[0]}").status() == 204
    expect put_entry(ann, "base", "sea = 1").text_at("error") == "over_quota"
    released = if each(true, false) {
      lea.delete("/realms/south")
    } else {
      lea.delete("/realms/south/releases/{versions[1]}")
    }

    expect released.status() < 300
    expect put_entry(ann, "base", "sea = 123456").status() == 201
  })
}

test "a file or an alias is refused at a path that Windows can't save, and is told why" {
  with_server(() => {
    ann = set_up_studio(town_entries).ann
    for (path, why) in [
      ("nul.png", "device"),
      ("props/Com1/a", "device"),
      ("aux.tar.gz", "device"),
      ("CON", "device"),
      ("x.", "ends in a dot or a space"),
      ("a/..%20/y", "ends in a dot or a space"),
      ("a*b", "? *"),
    ] {
      for line in ["{path} = x", "{path} -> sky"] {
        refusal = put_entry(ann, "base", line)
        expect is_error(refusal, 400, "bad_path")
        expect refusal.text_at("message").contains(why)
      }
    }

    expect ann.get("/packs/base").int_at("entries") == 5
    add_pack(ann, "near", ["console.png = x", "com10 = x", "a.nul = x", ".hidden = x"])
    add_pack(ann, "markers", ["remove CON", "replace x.", "old -> nul.png"])
  })
}

fn is_failed_condition(reply: Reply) -> Bool { is_error(reply, 412, "precondition_failed") }

test "an edit with If-None-Match: * overwrites nothing" {
  with_server(() => {
    Studio { lea, ann, .. } = set_up_studio()
    seen = ask(lea, :stack(["base"]))
    careful = ann.with_header("if-none-match", "*")
    for line in ["b = four", "remove b"] {
      expect is_failed_condition(put_entry(careful, "base", line))
    }

    expect ann.get("/packs/base/files/b").body == "two"
    expect accept(lea, :stack(["base"]), seen).status() == 200
  })
}

test "an edit with If-Match needs an entry, and is refused if it names an ETag" {
  with_server(() => {
    ann = set_up_studio().ann
    expect is_failed_condition(put_entry(ann.with_header("if-match", "*"), "base", "e = five"))
    tagged = ann.with_header("if-match", ann.get("/packs/base/files/b").header("etag"))
    expect put_entry(tagged, "base", "b = four").status() == 400
    expect tagged.delete("/packs/base/entries/b").status() == 400
    expect ann.get("/packs/base/files/b").body == "two"
  })
}

test "of two uploads that race with If-None-Match: *, only one is saved" {
  with_server(() => {
    ann = set_up_studio().ann
    careful = ann.with_header("if-none-match", "*")
    statuses = simulate(
      only: [],
      () => tasks.map_index(2, i => helpers.upload(careful, "base", "d", "{i}").status()),
    )
    expect statuses.sorted() == [201, 412]
    expect ann.get("/packs/base/files/d").body == if statuses[0] == 201 { "0" } else { "1" }
  })
}

test "an edit's other refusals come before its condition" {
  with_server(() => {
    Studio { lea, ann, .. } = set_up_studio()
    condition = each("*", `"other"`)
    expect put_entry(lea.with_header("if-none-match", condition), "base", "b = four").status()
      == 403
    careful = ann.with_header("if-match", condition)
    expect careful.delete("/packs/base/entries/e").status() == 404
    expect put_entry(careful, "nowhere", "e = five").status() == 404
    for line in ["b/c = x", "remove b/c"] {
      expect put_entry(careful, "base", line).status() == 409
    }

    expect put_entry(careful, "base", "nul.png = x").text_at("error") == "bad_path"
  })
}

test "a repeated upload gets its first reply, though its condition no longer holds" {
  with_server(() => {
    ann = set_up_studio().ann
    careful = ann.with_header("if-none-match", "*").with_header("idempotency-key", "once")
    for _ in 0..2 {
      expect put_entry(careful, "base", "d = four").status() == 201
    }
  })
}

// TAG stands for the file's ETag, and "none" for leaving the header out.
const conditions: [Str] = ["none", "*", "TAG", "W/TAG", `"a,*,b"`, "*, TAG", "unquoted", " "]

fn with_condition(client: TestClient, header: Str, condition: Str, etag: Str) -> TestClient {
  if condition == "none" { return client }
  client.with_header(header, condition.replace("TAG", etag))
}

test "no edit of any kind of entry goes ahead unless all of its conditions are known to hold" {
  set_time_limit(120s)
  held = each("", "a = one", "remove a", "replace a", "a -> b")
  line = each("a = two", "remove a", "replace a", "a -> c", "delete")
  with_server(() => {
    ann = member("ann")
    add_pack(ann, "other", ["a = one"])
    add_pack(ann, "base", ["a = one", "ab = one"])
    var etag = ann.get("/packs/base/files/a").header("etag")
    (exists, deletes) = (held != "", line == "delete")
    for if_match in conditions {
      for if_none_match in conditions {
        _ = if exists { put_entry(ann, "base", held) } else { ann.delete("/packs/base/entries/a") }
        if held == "a = one" { etag = ann.get("/packs/base/files/a").header("etag") }
        before = scenarios.stored_rows()

        careful = with_condition(ann, "if-match", if_match, etag)
        sender = with_condition(careful, "if-none-match", if_none_match, etag)
        reply = if deletes {
          sender.delete("/packs/base/entries/a")
        } else {
          put_entry(sender, "base", line)
        }

        expect reply.status() == match (if_match, if_none_match, exists) {
          (_, _, false) if deletes => 404
          ("none" | "*", "none", true) => if deletes { 204 } else { 200 }
          ("none", "none" | "*", false) => 201
          ("none" | "*", "none" | "*", _) => 412
          else => 400
        }

        if reply.status() >= 400 { expect scenarios.stored_rows() == before }
      }
    }
  })
}
