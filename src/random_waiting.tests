// Checks the header `x-waiting-in` against what the other routes say.
import json
import server/scenarios { TestClient }
import ./helpers { first_lead, game_server, put_entry, restore, set_stack, waiting_in, with_server }
import ./overlay
import ./random_helpers { Loser, Origin, Tally, covers, pack_names, set_up_workshop, some_paths }

with scenarios

// The highest waiting pack, worked out from what the other routes say.
fn expected_waiting(member: TestClient, stack: [Text], path: Str, edit tally: Tally) -> Text? {
  served = member.get("/realms/north/files/{path}")
  origin = member.get("/realms/north/origin/{path}")
  hidden: List<Loser> = if origin.status() == 404 {
    []
  } else {
    json.decode<Origin>(origin.body).hidden
  }

  for pack in reverse stack {
    held = member.get("/packs/{pack}/files/{path}")
    if held.status() == 404 { continue }
    if served.status() == 200 and served.body == held.body {
      tally.increment(
        if served.header("x-pack") == pack { "live" } else { "live from another pack" }
      )
    } else if hidden.first_where(loser => loser.pack == pack and loser.path == path) is some(lost) {
      tally.increment("hidden {lost.kind.name}")
    } else {
      tally.increment("waiting at a {served.status()}")
      return pack
    }
  }

  none
}

test "through edits, activations and restores, a member is told of just the waiting uploads" {
  set_time_limit(120s)
  with_server(() => {
    lea = first_lead()
    var shop = set_up_workshop(lea)
    shard = game_server(lea, "north")

    var tally = Tally()
    for round in 0..300 {
      shop.edit_a_pack("{round}")

      // Unlike that edit's, these bytes may be in several packs.
      (pack, at) = (pack_names[shop.rng.below(3)], some_paths[shop.rng.below(some_paths.size)])
      uploaded = put_entry(lea, pack, "{at} = {shop.rng.below(2)}")
      if uploaded.status() < 300 {
        shop.packs[pack][at] = overlay.file_of("{round}.shared")
      } else {
        expect uploaded.text_at("error") == "path_conflict"
      }

      var is_fresh = false
      action = shop.rng.below(6)
      if action == 0 {
        expect restore(lea, "north", shop.random_version()).status() == 200
      } else if action <= 2 {
        stack = shop.random_stack(2, 4)
        is_fresh = set_stack(lea, "north", stack).status() == 200
      }

      realm = lea.get("/realms/north")
      active = json.decode<List<Text>>(realm.json_at("packs"))
      for path in some_paths {
        address = "/realms/north/files/{path}"
        sent = lea.get(address)
        expect waiting_in(sent) == expected_waiting(lea, active, path, edit tally)
        if is_fresh { expect waiting_in(sent) is none }
        for plain in [shard.get(address), lea.get("{address}?version={realm.text_at("version")}")] {
          expect waiting_in(plain) is none and plain.body == sent.body
        }
      }
    }

    // A pack's file may be live, hidden or waiting, each in two ways.
    expect covers(tally, cases: 6)
  })
}
