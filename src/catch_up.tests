import server/scenarios
import ./helpers {
  Studio, add_realm, is_error, put_entry, set_stack, set_up_fair, summary, with_server,
}

with scenarios

const to_the_fair = "camp/inn added, town/inn contents_changed, town/well removed"

test "a game server is told what has changed since its release, with each file as it's listed" {
  with_server(() => {
    (Studio { ann, shard, v0, v1, .. }, v2) = set_up_fair()
    told = shard.get("/realms/north/changes?since={v1}")
    expect summary(told) == to_the_fair and told.text_at("version") == v2
    expect told.json_at("changes.0.file") == shard.get("/realms/north/tree/camp").json_at("files.0")
    expect told.json_at("changes.1.file") == shard.get("/realms/north/tree/town").json_at("files.0")
    expect told.json_at("changes.2") == `{"path":"town/well","change":"removed"}`
    expect ann.get("/realms/north/changes?since={v1}").body == told.body
    expect shard.get("/realms/north/changes?since={v1}&version=").body == told.body

    expect summary(shard.get("/realms/north/changes?since={v0}"))
      == "camp/inn added, sky added, town/inn added"
    expect summary(shard.get("/realms/north/changes?since={v2}")) == ""
  })
}

test "any two releases are compared by their bytes alone, in either order and in pages" {
  with_server(() => {
    (Studio { lea, ann, shard, v1, .. }, v2) = set_up_fair()
    expect put_entry(ann, "base", "sky = blue").status() == 200
    expect set_stack(lea, "north", ["base"]).status() == 200
    expect summary(shard.get("/realms/north/changes?since={v1}")) == ""

    var from = Text("")
    for i, expected in to_the_fair.split(',').list() {
      told = shard.get("/realms/north/changes?since={v1}&version={v2}&limit=1&from={from}")
      expect summary(told) == expected.trim() and told.text_at("version") == v2
      if i < 2 { from = told.text_at("next") } else { expect not told.contains("next") }
    }

    expect summary(shard.get("/realms/north/changes?since={v2}&version={v1}"))
      == "camp/inn removed, town/inn contents_changed, town/well added"
  })
}

test "changes need two kept releases of the caller's own realm" {
  with_server(() => {
    (Studio { lea, shard, v1, .. }, v2) = set_up_fair()
    for query in ["version={v2}", "since=", "since={v1}&from=zz", "since={v1}&limit=10001"] {
      expect shard.get("/realms/north/changes?{query}").status() == 400
    }

    add_realm(lea, "south", ["base"])
    foreign = lea.get("/realms/south").text_at("version")
    expect shard.get("/realms/south/changes?since={foreign}").status() == 404
    expect lea.delete("/realms/north/releases/{v1}").status() == 204
    for gone in [v1, foreign] {
      for query in ["since={gone}", "since={v2}&version={gone}", "since={gone}&version={gone}"] {
        refusal = shard.get("/realms/north/changes?{query}")
        expect is_error(refusal, 409, "stale_version")
      }
    }
  })
}
