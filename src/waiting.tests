import tasks
import server/scenarios { Reply, TestClient, kill, start }
import ./helpers {
  Studio, add_pack, put_entry, restore, set_stack, set_up_fair, waiting_in, with_server,
}

with scenarios

// A download's body, or its status if it has no file, and then any pack that's waiting.
fn fetch(by: TestClient, path: Str) -> Text {
  reply = by.get("/realms/north/files/{path}")
  got = if reply.status() == 200 { reply.body } else { "{reply.status()}" }
  if waiting_in(reply) is some(pack) { "{got}, waiting in {pack}" } else { got }
}

fn put(owner: TestClient, pack: Str, line: Str) {
  expect put_entry(owner, pack, line).status() is 200 | 201
}

test "nothing is waiting just after an activation" {
  with_server(() => {
    (Studio { ann, .. }, _) = set_up_fair()
    expect fetch(ann, "sky") == "blue"
    expect fetch(ann, "town/inn") == "flags" and fetch(ann, "camp/inn") == "flags"
    expect fetch(ann, "town/well") == "404" and fetch(ann, "moon") == "404"
  })
}

test "an upload is waiting while its bytes differ from those that are served" {
  with_server(() => {
    (Studio { ann, .. }, _) = set_up_fair()
    put(ann, "base", "sky = grey")
    expect fetch(ann, "sky") == "blue, waiting in base"
    expect ann.get("/realms/north/files/sky").header("x-pack") == "base"
    kill()
    start([])
    expect fetch(ann, "sky") == "blue, waiting in base"

    put(ann, "base", "sky = blue")
    expect fetch(ann, "sky") == "blue"
    expect ann.delete("/packs/base/entries/sky").status() == 204
    expect fetch(ann, "sky") == "blue"
  })
}

test "a 404 names the highest pack that's waiting" {
  with_server(() => {
    (Studio { lea, ann, .. }, _) = set_up_fair()
    put(ann, "base", "moon = full")
    expect fetch(ann, "moon") == "404, waiting in base"
    expect ann.get("/realms/north/files/moon").text_at("error") == "not_found"
    put(ann, "fair", "moon = new")
    expect fetch(ann, "moon") == "404, waiting in fair"
    expect ann.delete("/packs/fair/entries/moon").status() == 204
    expect fetch(ann, "moon") == "404, waiting in base"

    expect set_stack(lea, "north", ["base", "fair"]).status() == 200
    expect fetch(ann, "moon") == "full"
  })
}

test "a pack isn't waiting where it's hidden, or behind an alias" {
  with_server(() => {
    (Studio { ann, .. }, _) = set_up_fair()
    for line in ["town/inn = pine", "town/well = wet"] { put(ann, "base", line) }
    expect fetch(ann, "town/inn") == "flags" and fetch(ann, "town/well") == "404"
    put(ann, "fair", "town/inn = bunting")
    expect fetch(ann, "town/inn") == "flags, waiting in fair" and fetch(ann, "camp/inn") == "flags"

    // This origin shows base's file as hidden too, but at town/inn.
    put(ann, "base", "camp/inn = tent")
    expect fetch(ann, "camp/inn") == "flags, waiting in base"
  })
}

test "a pack outside the stack, a marker and another pack's bytes aren't waiting" {
  with_server(() => {
    (Studio { ann, .. }, _) = set_up_fair()
    add_pack(ann, "draft", ["moon = full"])
    put(ann, "fair", each("remove sky", "replace sky", "sky -> town/inn"))
    expect fetch(ann, "moon") == "404" and fetch(ann, "sky") == "blue"
    put(ann, "fair", "sky = blue")
    expect fetch(ann, "sky") == "blue"

    // A higher pack that isn't waiting leaves a lower one to be named.
    put(ann, "base", "sky = grey")
    expect fetch(ann, "sky") == "blue, waiting in base"
  })
}

test "a restore leaves an upload waiting again, and a download by version never says so" {
  with_server(() => {
    (Studio { lea, ann, .. }, v2) = set_up_fair()
    put(ann, "base", "sky = grey")
    expect set_stack(lea, "north", ["base", "fair"]).status() == 200
    v4 = restore(lea, "north", v2).text_at("version")
    expect fetch(ann, "sky") == "blue, waiting in base"
    for version in [v2, v4] { expect fetch(ann, "sky?version={version}") == "blue" }
    expect fetch(ann, "sky?version=") == "blue, waiting in base"
  })
}

test "a deleted pack in a restored stack isn't waiting" {
  with_server(() => {
    (Studio { lea, ann, v1, .. }, v2) = set_up_fair()
    expect restore(lea, "north", v1).status() == 200
    expect ann.delete("/packs/fair").status() == 204
    expect restore(lea, "north", v2).status() == 200
    expect fetch(ann, "town/inn") == "flags"
  })
}

test "a download that races with an activation gets its file and its header from one moment" {
  with_server(() => {
    (Studio { lea, ann, .. }, _) = set_up_fair()
    put(ann, "base", "sky = grey")
    _ = simulate(only: [], () => tasks.map_index(3, i => {
      if i == 0 {
        expect set_stack(lea, "north", ["base", "fair"]).status() == 200
      } else {
        expect fetch(ann, "sky") is "blue, waiting in base" | "grey"
      }
    }))

    expect fetch(ann, "sky") == "grey"
  })
}

test "a part of a file has the header too, and other routes don't" {
  with_server(() => {
    (Studio { ann, .. }, _) = set_up_fair()
    put(ann, "base", "sky = grey")
    etag = ann.get("/realms/north/files/sky").header("etag")
    ranged = ann.with_header("range", "bytes=2-").with_header("if-range", etag)
    rest = ranged.get("/realms/north/files/sky")
    expect rest.status() == 206 and rest.body == "ue" and waiting_in(rest) == "base"
    for address in ["/packs/base/files/sky", "/realms/north/origin/sky", "/realms/north/tree"] {
      expect waiting_in(ann.get(address)) is none
    }
  })
}

test "every member is told, in that one header, and a game server isn't" {
  with_server(() => {
    (Studio { lea, ann, shard, .. }, _) = set_up_fair()
    path = each("sky", "moon")
    address = "/realms/north/files/{path}"
    before = shard.get(address)
    put(ann, "base", "{path} = grey")
    expect said(shard.get(address)) == said(before)
    for member in [ann, lea] {
      expect said(member.get(address)).replace("x-waiting-in: base\n", "") == said(before)
      expect waiting_in(member.get(address)) == "base"
    }
  })
}

// All of a reply but the headers that differ between any two.
fn said(reply: Reply) -> Text {
  headers =
    reply.header_text.lines().filter(line => line.cut(':').0 is not ("date" | "x-request-id"))
  "{reply.status()}\n{headers.join("\n")}\n{reply.body}"
}
