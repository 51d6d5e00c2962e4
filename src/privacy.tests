import server/scenarios { TestClient }
import server/two_worlds
import ./helpers {
  add_pack, add_realm, first_lead, game_server, put_entry, restore, set_stack, with_server,
}

with scenarios

// The two worlds' replies to these are compared, as are all of an outsider's.
fn look_around(shard: TestClient) {
  for realm in ["north", "north2", "west"] {
    for route in ["tree", "tree?recursive=true", "tree?limit=1", "tree/a", "tree/c"] {
      _ = shard.get("/realms/{realm}/{route}")
    }

    for path in ["a", "a/a", "b", "b/a", "c", "c/a"] {
      for route in ["files", "origin"] { _ = shard.get("/realms/{realm}/{route}/{path}") }
    }
  }
}

// Every route is tried with every word in the scene, so it uses few.
test "a game server can't tell what's being worked on, or what other realms serve" {
  set_time_limit(10m)
  two_worlds.run(with_server, worlds => {
    lea = first_lead()
    add_pack(lea, "a", ["a/a = a", "b -> a"])
    add_pack(lea, "b", ["a/a = b"])
    add_realm(lea, "north", ["a", "b"])
    add_realm(lea, "north2", [])
    shard = game_server(lea, "north")
    _ = worlds.secretly(owner: lea, outsiders: [shard], () => {
      for line in ["a/a = c", "c/a = c", "remove b"] {
        expect put_entry(lea, "b", line).status() < 300
      }

      add_pack(lea, "c", ["c = c"])
      add_realm(lea, "west", ["c"])
      set_stack(lea, "north2", ["a", "b"])
    })

    look_around(shard)

    // Nor does the realm's next version count the changes that were made meanwhile.
    expect set_stack(lea, "north", ["a"]).status() == 200
    look_around(shard)
  })
}

test "no version shows a game server a withdrawn release, or another realm's" {
  with_server(() => {
    lea = first_lead()

    // With ten files, the leak is stored as a patch of a sheet that stays.
    add_pack(lea, "base")
    for n in 0..each(1, 10) { expect put_entry(lea, "base", "{n} = old").status() == 201 }
    add_realm(lea, "north", ["base"])
    safe = lea.get("/realms/north").text_at("version")
    shard = game_server(lea, "north")

    expect put_entry(lea, "base", "dragon = dragon").status() == 201
    add_realm(lea, "north2", ["base"])
    leaked = set_stack(lea, "north", ["base"]).text_at("version")
    restored = restore(lea, "north", safe).text_at("version")
    expect shard.get("/realms/north/changes?since={leaked}").contains("dragon")
    expect lea.delete("/realms/north/releases/{leaked}").status() == 204

    versions = [safe, leaked, restored, lea.get("/realms/north2").text_at("version")]
    for since in versions {
      for version in versions {
        for route in ["tree?", "files/dragon?", "origin/dragon?", "changes?since={since}&"] {
          reply = shard.get("/realms/north/{route}version={version}")
          expect reply.status() != 400 and not reply.contains("dragon")
        }
      }
    }
  })
}
