// The tests that cover the whole server, or every route.
import json
import tasks
import server/access_test { Customer }
import server/request_search
import server/scenarios
import ./helpers {
  accept, add_member, add_pack, add_realm, ask, first_lead, game_server, member, put_entry, restore,
  set_stack, with_server,
}

test "whatever fails, a realm serves the whole of one stack, and what was acknowledged is kept"
    with scenarios {
  set_time_limit(5m)
  with_server(() => {
    lea = first_lead()
    add_pack(lea, "base", ["sky = blue", "well = dry"])
    add_pack(lea, "fair", ["sky = gold", "remove well"])
    add_pack(lea, "draft")
    add_realm(lea, "north", ["base"])
    replies = simulate(() => tasks.map_index(2, i => {
      if i == 0 {
        set_stack(lea, "north", ["base", "fair"])
      } else {
        put_entry(lea, "draft", "sea = green")
      }
    }))

    is_switched = lea.get("/realms/north").int_at("packs.size") == 2
    if replies[0].end is :status(200) { expect is_switched }
    expect lea.get("/realms/north/files/sky").body == if is_switched { "gold" } else { "blue" }
    expect lea.get("/realms/north/files/well").status() == if is_switched { 404 } else { 200 }

    is_uploaded = lea.get("/packs/draft").int_at("entries") == 1
    if replies[1].end is :status(201) { expect is_uploaded }
    if is_uploaded { expect lea.get("/packs/draft/files/sea").body == "green" }
  })
}

// A lead, an artist and a game server, with a realm and its packs. The next three tests find each
// route by themselves. If one of them can't make a request work, send that route one here.
fn set_up_team(name: Str) -> Customer {
  (lead, artist, leaver) =
    (member("{name}-lead", "lead"), member("{name}-artist"), member("{name}-leaver"))

  // Without a dismissal to copy, the tests would try one on the others whom they find in the list.
  expect add_member(lead, "{name}-temp", "artist").status() == 201
  expect lead.delete("/members/{name}-temp").status() == 204

  // These two are in no stack. One is to hand over, which would spoil it for the other routes, and
  // the other is for the tests to delete.
  for pack in ["spare", "draft"] { add_pack(lead, "{name}-{pack}") }
  _ = lead.get("/packs/{name}-draft")

  packs: List<Text> = ["{name}-base", "{name}-fair"]
  add_pack(lead, packs[0], ["town/inn = {name}-oak", "sky = {name}-blue", "camp -> town"])
  add_pack(artist, packs[1], ["replace town", "town/inn = {name}-flags", "remove sky"])
  _ = lead.delete("/packs/{packs[0]}/entries/sky")
  _ = put_entry(lead, packs[0], "sky = {name}-blue")
  add_realm(lead, name, packs[..1])
  seen = ask(lead, :stack(packs), realm: name)
  version = accept(lead, :stack(packs), seen, name).text_at("version")
  _ = lead.put("/packs/{name}-spare/owner", json.object().put("owner", "{name}-artist").finish())
  _ = lead.get("/packs/{packs[0]}/files/sky")
  for route in ["tree", "tree/town", "files/town/inn", "origin/town/inn"] {
    _ = lead.get("/realms/{name}/{route}?version={version}")
  }

  oldest = lead.get("/realms/{name}/releases").text_at("releases.2.version")
  _ = lead.get("/realms/{name}/changes?since={version}&version={version}&limit=1&from=61")
  _ = lead.delete("/realms/{name}/releases/{oldest}")
  _ = ask(lead, :release(version), realm: name)
  _ = restore(lead, name, version)
  shard = game_server(lead, name)
  Customer {
    people: [lead, artist, shard],
    leavers: [(leaver, lead.new_request("DELETE", "/members/{name}-leaver", ""))],
    refused: [
      (artist, "POST PUT DELETE /realms/*"),
      (artist, "/realms/:realm/keys/*"),
      (artist, "/members/*"),
      (artist, "/packs/:pack/owner"),
      (shard, "/packs/*"),
      (shard, "/members/*"),
      (
        shard,
        "/realms/* except /realms/:realm/tree/* /realms/:realm/files/* /realms/:realm/origin/* /realms/:realm/changes",
      ),
    ],
  }
}

// The access test lets `leavers` use what's shared, which here is everything. So this adds a lead
// who has already been dismissed.
fn set_up_with_dismissed(name: Str) -> Customer {
  (team, dismissed) = (set_up_team(name), member("{name}-gone", "lead"))
  expect first_lead().delete("/members/{name}-gone").status() == 204
  Customer { ..team, refused: team.refused + [(dismissed, "/* except /login /healthz")] }
}

// Everyone works for one studio, so only their roles keep them apart.
test "each route refuses the roles that it should" with scenarios {
  set_time_limit(5m)
  access_test.run(with_server, set_up_with_dismissed, [:shared("/*")])
}

// Given several people in one customer, request_search stops with an index out of range in its own
// code. So each of its customers is one person. They share the studio's packs and realms anyway.
fn only_lead(name: Str) -> Customer { Customer { people: [set_up_team(name).people[0]] } }

fn lead_or_artist(name: Str) -> Customer {
  if name == access_test.names[0] {
    only_lead(name)
  } else {
    Customer { people: [set_up_team(name).people[1]] }
  }
}

test "no sequence of leads' requests breaks a rule" (seed: request_search.Seed) with scenarios {
  set_time_limit(120s)
  request_search.run(with_server, seed, only_lead, requests: 250)
}

test "no sequence of a lead's and an artist's requests breaks a rule" (seed: request_search.Seed)
    with scenarios {
  set_time_limit(120s)
  request_search.run(with_server, seed, lead_or_artist, requests: 250)
}
