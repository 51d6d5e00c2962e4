import json
import tasks
import server/scenarios { Reply, TestClient, power_loss, start }
import ./helpers {
  Studio, accept, add_pack, add_realm, add_releases, ask, is_error, member, put_entry, set_stack,
  set_up_fair, summary, versions, with_server,
}

with scenarios

test "only a lead restores a release, and only one that the realm keeps" {
  with_server(() => {
    (Studio { lea, ann, v0, v1, .. }, v2) = set_up_fair()
    expect ask(ann, :release(v1)).status() == 403
      and helpers.restore(ann, "north", v1).status() == 403
    both = json.object().put("packs", List<Text>()).put("release", v1).finish()
    for body in [both[..], `{}`, `{"packs":null}`] {
      expect lea.post("/realms/north/preview", body).status() == 400
      expect lea.put("/realms/north/stack", body).status() == 400
    }

    expect helpers.restore(lea, "south", v1).status() == 404
    add_realm(lea, "south", ["base"])
    expect lea.delete("/realms/north/releases/{v1}").status() == 204
    for version in [v1, lea.get("/realms/south").text_at("version"), "made-up", ""] {
      refusal = helpers.restore(lea, "north", version)
      expect is_error(refusal, 422, "unknown_release")
      expect ask(lea, :release(version)).body == refusal.body
    }

    expect versions(lea) == [v2, v0]
  })
}

test "a restore serves what the release did, however its packs have been edited" {
  with_server(() => {
    (Studio { lea, ann, shard, v0, v1 }, v2) = set_up_fair()
    expect put_entry(ann, "base", "town/inn = pine").status() == 200
    expect ann.delete("/packs/base/entries/town/well").status() == 204
    seen = ask(lea, :release(v1))
    expect summary(seen) == "camp/inn removed, town/inn contents_changed, town/well added"

    expect put_entry(ann, "base", "sky = grey").status() == 200
    v3 = accept(member("lou", "lead"), :release(v1), seen).text_at("version")
    expect versions(lea) == [v3, v2, v1, v0]
    listed = lea.get("/realms/north/releases")
    expect listed.text_at("releases.0.restored_from") == v1
    expect listed.text_at("releases.0.made_by") == "lou"
    expect lea.get("/realms/north").json_at("packs") == `["base"]`
    if each(false, true) {
      power_loss()
      start([])
    }

    for (path, contents) in [("town/inn", "oak"), ("town/well", "dry"), ("sky", "blue")] {
      expect shard.get("/realms/north/files/{path}").body == contents
    }

    expect ann.get("/packs/base/files/town/inn").body == "pine"
    expect accept(lea, :release(v1), seen).text_at("error") == "stale_preview"
  })
}

test "a restore's preview outlasts a drop, and isn't accepted for anything else" {
  with_server(() => {
    (Studio { lea, v0, v1, .. }, v2) = set_up_fair()
    seen = ask(lea, :release(v2))
    expect summary(seen) == ""
    expect accept(lea, :release(v1), seen).text_at("error") == "stale_preview"
    expect accept(lea, :release(v1), ask(lea, :stack(["base"]))).text_at("error") == "stale_preview"
    expect lea.delete("/realms/north/releases/{v0}").status() == 204
    v3 = accept(lea, :release(v2), seen).text_at("version")
    expect versions(lea) == [v3, v2, v1]
  })
}

test "a release can be restored after its pack is deleted" {
  with_server(() => {
    (Studio { lea, ann, shard, v1, .. }, v2) = set_up_fair()
    expect helpers.restore(lea, "north", v1).status() == 200
    expect ann.delete("/packs/fair").status() == 204
    expect ann.post("/packs", `{"name":"fair"}`).text_at("error") == "taken"

    expect helpers.restore(lea, "north", v2).status() == 200
    sent = shard.get("/realms/north/files/camp/inn")
    expect sent.body == "flags" and sent.header("x-pack") == "fair"
    told = shard.get("/realms/north/origin/town/well")
    expect told.text_at("hidden.0.pack") == "base"
    expect told.json_at("hidden.0.by") == `{"pack":"fair","path":"town/well","kind":"remove"}`
    expect set_stack(lea, "north", ["base", "fair"]).text_at("error") == "unknown_pack"

    expect lea.delete("/realms/north").status() == 204
    add_pack(ann, "fair")
    first = lea.post("/realms", `{"name":"north"}`).text_at("version")
    expect versions(lea) == [first]
  })
}

test "the oldest release can be restored, though that drops it" {
  with_server(() => {
    (Studio { lea, ann, shard, v1, .. }, v2) = set_up_fair()
    expect ann.delete("/packs/base/entries/town/well").status() == 204
    add_releases(lea, 8)
    expect versions(lea)[9] == v1 and helpers.restore(lea, "north", v1).status() == 200
    expect versions(lea)[9..] == [v2]
    expect shard.get("/realms/north/files/town/well").body == "dry"

    scenarios.wait(1h)
    power_loss()
    start([])
    expect shard.get("/realms/north/files/town/well").body == "dry"
  })
}

test "a restore that races with a drop gets the whole release, or is refused" {
  with_server(() => {
    (Studio { lea, ann, shard, v1, .. }, _) = set_up_fair()
    lou = member("lou", "lead")
    expect ann.delete("/packs/base/entries/town/well").status() == 204
    replies = simulate(only: [], () => tasks.map_index(3, i => match i {
      0 => helpers.restore(lea, "north", v1)
      1 => lou.delete("/realms/north/releases/{v1}")
      else => shard.get("/realms/north/files/town/well?version={v1}")
    }))

    expect replies[1].status() == 204
    expect replies[2].body == "dry" or replies[2].text_at("error") == "stale_version"
    sent = shard.get("/realms/north/files/town/well")
    if replies[0].status() == 200 {
      expect sent.body == "dry"
    } else {
      expect replies[0].text_at("error") == "unknown_release" and sent.status() == 404
    }
  })
}
