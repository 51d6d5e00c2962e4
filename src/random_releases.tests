// Checks that each kept release answers as it did, and that a game server can catch up to it.
import json { Json }
import server/scenarios { TestClient }
import ./helpers {
  add_pack, ask, choose, first_lead, game_server, put_entry, set_stack, versions, with_server,
}
import ./random_helpers {
  File, Folder, Preview, Tally, apply, check_kinds, covers, served_sides, set_up_workshop,
  some_paths,
}

with scenarios

// What a release answered while it was active, with its version left out, and its files' bytes.
data Snapshot { version: Text, answers: List<Text>, contents: Map<Text, Text> }

data Update { path: Text, change: Text, file: File? }
data Updates is Json { version: Text, changes: List<Update>, next: Text? }

fn answers_of(client: TestClient, version: Str, query: Str) -> List<Text> {
  var routes: List<Text> = ["tree?", "tree?recursive=true&"]
  for path in some_paths {
    for route in ["tree", "files", "origin"] { routes.push("{route}/{path}?") }
  }

  routes.map(route => client.get("/realms/north/{route}{query}").body.replace(version, ""))
}

fn snapshot(client: TestClient) -> Snapshot {
  listed = client.get("/realms/north/tree?recursive=true")
  (version, files) = (listed.text_at("version"), json.decode<Folder>(listed.body).files)
  contents = Map.of(files, file => (file.path, client.get("/realms/north/files/{file.path}").body))
  Snapshot { version, answers: answers_of(client, version, ""), contents }
}

// What a game server has once it has applied the changes to its copy of `first`.
fn caught_up(shard: TestClient, first: Snapshot, version: Str, limit: Int) -> Map<Text, Text> {
  var contents = first.contents, from: Text? = "", last = Text("")
  while from is some(cursor) {
    query = "since={first.version}&version={version}&limit={limit}&from={cursor}"
    page = json.decode<Updates>(shard.get("/realms/north/changes?{query}").body)
    expect page.version == version and (page.next is none or page.changes.size == limit)
    for Update { path, change, file } in page.changes {
      had = contents.swap_remove(path)
      expect last < path and (had is none) == (change == "added")
      expect (file is none) == (change == "removed")
      if file is not none {
        contents[path] = shard.get("/realms/north/files/{path}?version={version}").body
      }

      expect contents.get(path) != had
      last = path
    }

    from = page.next
  }

  contents
}

fn check_restore(lead: TestClient, wanted: Snapshot, edit tally: Tally) {
  preview = json.decode<Preview>(ask(lead, :release(wanted.version)).body)
  check_kinds(preview, edit tally)
  var expected = served_sides(lead)
  apply(preview, edit expected)

  restored = choose(lead, :release(wanted.version), preview.fingerprint)
  expect served_sides(lead) == expected and restored.int_at("files") == expected.size
  expect answers_of(lead, restored.text_at("version"), "") == wanted.answers
}

test "through edits, restores and drops, releases answer as they did, and changes lead between them" {
  set_time_limit(5m)

  // With many files that never change, most releases are stored as patches.
  still = each(0, 30)
  with_server(() => {
    lea = first_lead()
    var shop = set_up_workshop(lea)
    add_pack(lea, "still")
    for n in 0..still {
      expect put_entry(lea, "still", "{n} = still:{n}:").status() == 201
    }

    shard = game_server(lea, "north")

    var kept: List<Snapshot> = [snapshot(shard)], tally = Tally()
    for round in 0..100 {
      for i in 0..3 { shop.edit_a_pack("{round}.{i}") }
      (action, chosen) = (shop.rng.below(6), shop.rng.below(kept.size))
      if action == 0 and chosen > 0 {
        expect lea.delete("/realms/north/releases/{kept.remove(chosen).version}").status() == 204
        tally.increment("withdrawn")
      } else if action <= 2 {
        check_restore(lea, kept[chosen], edit tally)
        kept.insert(0, snapshot(shard))
      } else {
        stack = shop.random_stack(1, 4)
        expect put_entry(lea, "still", "c = still:c:{shop.rng.below(2)}").status() < 300
        status = set_stack(lea, "north", stack + ["still"]).status()
        if status != 422 { kept.insert(0, snapshot(shard)) }
      }

      if kept.size > 10 { tally.increment("outlived") }
      kept.truncate(10)
      expect versions(lea) == kept.map(release => release.version)
      for release in kept {
        expect answers_of(shard, release.version, "version={release.version}") == release.answers
        first = kept[shop.rng.below(kept.size)]
        expect caught_up(shard, first, release.version, limit: 1 + round % 3) == release.contents
      }
    }

    // There are four kinds of change, and two ways for a release to go.
    expect covers(tally, cases: 6)
  })
}
