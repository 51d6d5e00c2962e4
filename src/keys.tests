import server/scenarios { TestClient, as_user }
import ./helpers {
  Studio, add_pack, add_realm, first_lead, game_server, is_error, member, set_stack, set_up_studio,
  town_entries, with_server,
}

with scenarios

test "a game server reads its own realm's tree, and nothing else" {
  with_server(() => {
    lea = first_lead()
    add_pack(lea, "base", ["sky = blue"])
    for realm in ["north", "south"] { add_realm(lea, realm, ["base"]) }
    shard = game_server(lea, "north")
    for route in ["tree", "tree/", "files/sky", "origin/sky"] {
      expect shard.get("/realms/north/{route}").status() == 200
      expect shard.get("/realms/south/{route}").status() == 404
    }

    for route in ["/packs", "/packs/base/files/sky", "/realms", "/realms/north/keys"] {
      expect shard.get(route).status() == 401
    }

    expect shard.post("/packs", `{"name":"mine"}`).status() == 401
    expect set_stack(shard, "north", []).status() == 401
  })
}

test "only a lead makes or revokes a key" {
  with_server(() => {
    (lea, ann) = (first_lead(), member("ann"))
    expect lea.post("/realms/north/keys", `{"label":"early"}`).status() == 404
    add_realm(lea, "north", [])
    expect ann.post("/realms/north/keys", `{"label":"mine"}`).status() == 403

    shard = game_server(lea, "north")
    id = lea.get("/realms/north/keys").text_at("keys.0.id")
    expect ann.delete("/realms/north/keys/{id}").status() == 403
    expect lea.delete("/realms/north/keys/{id}").status() == 204
    expect shard.get("/realms/north/tree").status() == 401
  })
}

test "a dismissed lead's keys go on working, until another lead revokes them" {
  with_server(() => {
    (lea, lou) = (first_lead(), member("lou", "lead"))
    add_pack(lou, "base", ["sky = blue"])
    add_realm(lou, "north", ["base"])
    shard = game_server(lou, "north")
    expect lea.delete("/members/lou").status() == 204
    expect lou.get("/realms/north/files/sky").status() == 401

    scenarios.kill()
    scenarios.start([])
    expect shard.get("/realms/north/files/sky").body == "blue"
    id = lea.get("/realms/north/keys").text_at("keys.0.id")
    expect lea.delete("/realms/north/keys/{id}").status() == 204
    expect shard.get("/realms/north/files/sky").status() == 401
  })
}

test "the list of keys says who made each, and whether they've been dismissed" {
  with_server(() => {
    Studio { lea, shard, .. } = set_up_studio(town_entries)
    shards = [shard, game_server(member("max", "lead"), "north")]
    expect lea.delete("/members/max").status() == 204
    if each(false, true) {
      scenarios.kill()
      scenarios.start([])
    }

    listed = lea.get("/realms/north/keys")
    for i, (name, is_dismissed) in [("lea", "false"), ("max", "true")] {
      expect shards[i].get("/realms/north/files/sky").body == "blue"
      expect listed.text_at("keys.{i}.creator_name") == name
      expect listed.json_at("keys.{i}.creator_dismissed") == is_dismissed
    }
  })
}

test "a realm may have 100 keys" {
  with_server(() => {
    lea = set_up_studio().lea
    label = `{"label":"another"}`
    for _ in 0..99 { expect lea.post("/realms/north/keys", label).status() == 201 }
    expect is_error(lea.post("/realms/north/keys", label), 409, "too_many_keys")
    add_realm(lea, "south", [])
    expect lea.post("/realms/south/keys", label).status() == 201

    id = lea.get("/realms/north/keys").text_at("keys.0.id")
    expect lea.delete("/realms/north/keys/{id}").status() == 204
    expect lea.post("/realms/north/keys", label).status() == 201
  })
}
