// Edits packs and activates stacks at random, and checks the rules as a client would see them.
import codec
import format { Flat }
import json { Json }
import random
import sha256
import server/scenarios { Reply, TestClient }
import ./entry { Entry, Kind }
import ./model
import ./overlay { Layer }
import ./tree { Hidden, Hop }
import ./helpers {
  Choice, add_pack, add_realm, ask, choose, first_lead, game_server, put_entry, restore, set_stack,
  versions, waiting_in, with_server,
}

const pack_names: List<Text> = ["base", "snow", "fair"]
const some_paths: List<Text> = ["a", "b", "a/a", "a/b", "b/a", "b/b", "a/b/a"]

data File { path: Text, pack: Text, source: Text, sha256: Text }
data Folder is Json { folders: List<Text>, files: List<File> }
data Side { file: Flat<File>, uploaded_at: Moment, aliases: List<Step> }
data Change { path: Text, change: Text, before: Side?, after: Side? }
data Preview is Json { preview: Text, totals: Map<Text, Int>, changes: List<Change>, next: Text? }
data Step { pack: Text, alias: Text, from: Text, to: Text }
data Winner { pack: Text, path: Text, kind: Kind }
data Loser { pack: Text, path: Text, kind: Kind, by: Winner }
data Origin is Json { file: File?, uploaded_at: Moment?, aliases: List<Step>, hidden: List<Loser> }

// What each pack should hold. A file there stands for one upload, whatever its bytes.
type Packs = Map<Text, Map<Text, Entry>>

// How often each thing worth testing has come up.
type Tally = Map<Text, Int>

// Browses a folder and those inside it, and checks each file against its download and its origin.
fn browse(client: TestClient, folder: Str) -> List<File> {
  listed = json.decode<Folder>(client.get("/realms/north/tree/{folder}").body)
  for file in listed.files {
    sent = client.get("/realms/north/files/{file.path}")
    expect sent.header("x-pack") == file.pack
      and sent.body.starts_with("{file.pack}:{file.source}:")
    expect codec.hex(sha256.sha256(sent.body)) == file.sha256
    expect client.get("/realms/north/origin/{file.path}").text_at("file.pack") == file.pack
  }

  var files = listed.files
  for inner in listed.folders { files += browse(client, inner) }
  files
}

// What a preview should show of each served file, according to its listing and its origin.
fn served_sides(client: TestClient) -> Map<Text, Side> {
  Map.of(browse(client, ""), file => {
    origin = json.decode<Origin>(client.get("/realms/north/origin/{file.path}").body)
    uploaded_at = origin.uploaded_at else panic("a served file was uploaded")
    (file.path, Side { file: Flat(file), uploaded_at, aliases: origin.aliases })
  })
}

fn edit_a_pack(client: TestClient, edit rng: random.Rng, edit packs: Packs, upload_id: Str) {
  pack = pack_names[rng.below(pack_names.size)]
  path = some_paths[rng.below(some_paths.size)]
  target = some_paths[rng.below(some_paths.size)]
  (reply, entry): (Reply, Entry?) = match rng.below(8) {
    0 => (put_entry(client, pack, "remove {path}"), :remove)
    1 => (put_entry(client, pack, "replace {path}"), :replace)
    2 => (put_entry(client, pack, "{path} -> {target}"), :alias(target))
    3 | 4 => (client.delete("/packs/{pack}/entries/{path}"), none)
    else =>
      (put_entry(client, pack, "{path} = {pack}:{path}:{rng.below(2)}"), overlay.file_of(upload_id))
  }

  if reply.status() >= 300 {
    expect reply.text_at("error") is "path_conflict" | "not_found"
  } else if entry is some(saved) {
    packs[pack][path] = saved
  } else {
    expect packs[pack].swap_remove(path) is not none
  }
}

// Reads a preview again in pages of `limit`, which have to add up to the `whole` one.
fn check_pages(lead: TestClient, stack: List<Text>, whole: Preview, limit: Int) {
  var changes = List<Change>(), from: Text? = ""
  while from is some(cursor) {
    page = json.decode<Preview>(ask(lead, :stack(stack), cursor, limit).body)
    expect page.totals == whole.totals and page.preview == whole.preview
    expect page.changes.size == min(limit, whole.changes.size - changes.size)
    changes += page.changes
    expect (page.next is none) == (changes.size == whole.changes.size)
    from = page.next
  }

  expect changes == whole.changes and changes.map(change => change.path).is_sorted()
}

fn check_kinds(preview: Preview, edit tally: Tally) {
  var totals =
    Map.of(["added", "removed", "contents_changed", "origin_changed"], kind => (Text(kind), 0))
  for change in preview.changes {
    expect change.change == match (change.before, change.after) {
      (none, _) => "added"
      (_, none) => "removed"
      (some(was), some(now)) => if was.file.value.sha256 == now.file.value.sha256 {
        "origin_changed"
      } else {
        "contents_changed"
      }
    }

    totals.increment(change.change)
    tally.increment(change.change)
  }

  expect preview.totals == totals
}

// The aliases that the model follows from `path` to a file.
fn steps_from(layers: [Layer], path: Str) -> List<Step> {
  hop = model.first_hop(layers, path) else return []
  [Step { pack: hop.pack, alias: hop.alias, from: path, to: hop.to }] + steps_from(layers, hop.to)
}

// The upload that the model finds at `path`, and the aliases that it's reached through.
fn upload_at(layers: [Layer], path: Str) -> (Entry, List<Step>)? {
  :file(pack, source) = model.look_up(layers, path) else return none
  layer = try layers.first_where(layer => layer.pack == pack)
  (layer.entries[source], steps_from(layers, path))
}

// Checks the origin of `path` against the model's account of the active `layers`.
fn check_origin(client: TestClient, layers: [Layer], path: Str, edit tally: Tally) {
  found = model.look_up(layers, path)
  steps: List<Step> = if found is :nothing { [] } else { steps_from(layers, path) }
  var losers = List<(Text, Text, List<Hidden>)>()
  for at in [Text(path)] + steps.map(step => step.to) {
    for level, layer in reverse layers {
      allowed = model.explanations(layers, level, at)
      if not allowed.is_empty() { losers.push((layer.pack, at, allowed)) }
    }
  }

  reply = client.get("/realms/north/origin/{path}")
  if found is :nothing and losers.is_empty() {
    expect reply.status() == 404
    return
  }

  origin = json.decode<Origin>(reply.body)
  expect (origin.file.map(file => model.Finding.file(file.pack, file.source)) else :nothing)
    == found
  expect origin.aliases == steps and origin.hidden.size == losers.size
  for i, (pack, at, allowed) in losers {
    Loser { kind, by, .. } = origin.hidden[i]
    expect origin.hidden[i].pack == pack and origin.hidden[i].path == at
    expect allowed.has(Hidden { kind, by_pack: by.pack, by_path: by.path, by_kind: by.kind })
    tally.increment("hidden {kind.name}")
    tally.increment("hidden by {by.kind.name}")
    if at != path { tally.increment("hidden behind an alias") }
  }
}

test "each activation changes just what its preview said, and nothing else changes the tree"
    with scenarios {
  set_time_limit(120s)
  with_server(() => {
    lea = first_lead()
    for pack in pack_names { add_pack(lea, pack) }
    add_realm(lea, "north", [])

    var rng = random.new(1), expected = Map<Text, Side>(), refusals = 0, tally = Tally()
    var packs: Packs = Map.of(pack_names, pack => (pack, Map())), active = List<Layer>()
    for round in 0..300 {
      for i in 0..2 { edit_a_pack(lea, edit rng, edit packs, "{round}.{i}") }
      var stack = copy pack_names
      rng.shuffle(edit stack)
      stack.truncate(rng.below(5))

      seen = ask(lea, :stack(stack))
      if seen.status() == 422 {
        refusals += 1
      } else {
        preview = json.decode<Preview>(seen.body)
        check_pages(lea, stack, preview, limit: 1 + round % 3)
        check_kinds(preview, edit tally)
        apply(preview, edit expected)

        next = stack.map(pack => Layer { pack, entries: packs[pack] })
        for path in expected.keys() + preview.changes.map(change => change.path) {
          expect preview.changes.any(change => change.path == path)
            == (upload_at(active, path) != upload_at(next, path))
        }

        active = next
      }

      expect set_stack(lea, "north", stack).status() == seen.status()
      expect served_sides(lea) == expected
      for path in some_paths {
        if not expected.has(path) { expect lea.get("/realms/north/files/{path}").status() == 404 }
      }

      for path in Set.of(some_paths + expected.keys()) {
        check_origin(lea, active, path, edit tally)
      }
    }

    // The test would say little if a case were rare. There are four kinds of change, two of hidden
    // entry and four of hider, and what's hidden behind an alias.
    expect 30 <= refusals <= 200
    expect tally.size == 11 and tally.all((_, count) => count >= 3)
  })
}

fn apply(preview: Preview, edit files: Map<Text, Side>) {
  for change in preview.changes {
    expect change.before != change.after
    expect files.swap_remove(change.path) == change.before
    if change.after is some(file) { files[change.path] = file }
  }
}

// Some of the packs, or a kept release.
fn random_choice(lead: TestClient, edit rng: random.Rng) -> Choice {
  if rng.below(3) == 0 {
    kept = versions(lead)
    return :release(kept[rng.below(kept.size)])
  }

  var stack = copy pack_names
  rng.shuffle(edit stack)
  stack.truncate(1 + rng.below(3))
  :stack(stack)
}

// Does one of the things that others may do while a lead reads a preview, or nothing.
fn interfere(lead: TestClient, edit rng: random.Rng, edit packs: Packs, upload_id: Str) {
  match rng.below(8) {
    0 | 1 => edit_a_pack(lead, edit rng, edit packs, upload_id)
    2 => _ = choose(lead, random_choice(lead, edit rng))
    3 => {
      kept = versions(lead)
      _ = lead.delete("/realms/north/releases/{kept[rng.below(kept.size)]}")
    }
    else => {}
  }
}

test "whatever happens between a preview's pages, accepting any makes just their changes, or none"
    with scenarios {
  set_time_limit(120s)
  with_server(() => {
    lea = first_lead()
    for pack in pack_names { add_pack(lea, pack) }
    add_realm(lea, "north", [])

    var rng = random.new(1), tally = Tally()
    var packs: Packs = Map.of(pack_names, pack => (pack, Map()))
    for round in 0..400 {
      for i in 0..2 { edit_a_pack(lea, edit rng, edit packs, "{round}.{i}") }
      choice = random_choice(lea, edit rng)
      var pages = List<Preview>(), from: Text? = ""
      while from is some(cursor) {
        reply = ask(lea, choice, cursor, limit: 1 + rng.below(2))
        if reply.status() != 200 {
          first = pages.first() else break
          refusal = choose(lea, choice, first.preview)
          expect refusal.status() == reply.status() and refusal.body == reply.body
          tally.increment("a later page got {reply.status()}")
          break
        }

        pages.push(json.decode<Preview>(reply.body))
        from = pages[pages.size - 1].next
        interfere(lea, edit rng, edit packs, "{round}.page{pages.size}")
      }

      if from is not none { continue }
      var expected = served_sides(lea)
      seen = pages[rng.below(pages.size)].preview
      status = choose(lea, choice, seen).status()
      if status == 200 {
        for page in pages { apply(page, edit expected) }
      }

      expect served_sides(lea) == expected
      if pages.size > 1 and status != 422 { tally.increment("an activation got {status}") }
    }

    // A later page may be stale or of a dropped release, and an activation may be stale or not.
    expect tally.size == 4 and tally.all((_, count) => count >= 3)
  })
}

// The sessions above seldom make a chain. Here each folder is an alias of one with a lower number.
test "a preview lists just the files that will come from elsewhere, or by other aliases"
    with scenarios {
  set_time_limit(120s)
  with_server(() => {
    lea = first_lead()
    for pack in pack_names { add_pack(lea, pack, ["0/{pack} = {pack}:0/{pack}:"]) }
    add_realm(lea, "north", [])

    var rng = random.new(1), before = served_sides(lea)
    for _ in 0..100 {
      folder = 1 + rng.below(6)
      alias = "{folder} -> {max(0, folder - 1 - rng.below(2))}"
      expect put_entry(lea, pack_names[rng.below(3)], alias).status() < 300
      var stack = copy pack_names
      rng.shuffle(edit stack)
      stack.truncate(2 + rng.below(4))

      seen = ask(lea, :stack(stack))
      expect set_stack(lea, "north", stack).status() == seen.status()
      if seen.status() == 422 { continue }

      after = served_sides(lea)
      changed = Set.of(before.keys() + after.keys())
        .keys()
        .filter(path => before.get(path) != after.get(path))
      preview = json.decode<Preview>(seen.body)
      expect preview.changes.map(change => change.path) == changed.sorted()
      apply(preview, edit before)
      expect before == after
    }

    // The test would say little if its chains were short.
    expect before.any((_, side) => side.aliases.size >= 3)
  })
}

// What a release answered while it was active, with its version left out, and its files' bytes.
data Snapshot { version: Text, answers: List<Text>, contents: Map<Text, Text> }

data Update { path: Text, change: Text, file: File? }
data Updates is Json { version: Text, changes: List<Update>, next: Text? }

fn answers_of(client: TestClient, version: Str, query: Str) -> List<Text> {
  var routes: List<Text> = ["tree?", "tree?recursive=true&"]
  for path in some_paths {
    for route in ["tree", "files", "origin"] { routes.push("{route}/{path}?") }
  }

  routes.map(route => client.get("/realms/north/{route}{query}").body.replace(version, ""))
}

fn snapshot(client: TestClient) -> Snapshot {
  listed = client.get("/realms/north/tree?recursive=true")
  (version, files) = (listed.text_at("version"), json.decode<Folder>(listed.body).files)
  contents = Map.of(files, file => (file.path, client.get("/realms/north/files/{file.path}").body))
  Snapshot { version, answers: answers_of(client, version, ""), contents }
}

// What a game server has once it has applied the changes to its copy of `first`.
fn caught_up(shard: TestClient, first: Snapshot, version: Str, limit: Int) -> Map<Text, Text> {
  var contents = first.contents, from: Text? = "", last = Text("")
  while from is some(cursor) {
    query = "since={first.version}&version={version}&limit={limit}&from={cursor}"
    page = json.decode<Updates>(shard.get("/realms/north/changes?{query}").body)
    expect page.version == version and (page.next is none or page.changes.size == limit)
    for Update { path, change, file } in page.changes {
      had = contents.swap_remove(path)
      expect last < path and (had is none) == (change == "added")
      expect (file is none) == (change == "removed")
      if file is not none {
        contents[path] = shard.get("/realms/north/files/{path}?version={version}").body
      }

      expect contents.get(path) != had
      last = path
    }

    from = page.next
  }

  contents
}

fn check_restore(lead: TestClient, wanted: Snapshot, edit tally: Tally) {
  preview = json.decode<Preview>(ask(lead, :release(wanted.version)).body)
  check_kinds(preview, edit tally)
  var expected = served_sides(lead)
  apply(preview, edit expected)

  restored = choose(lead, :release(wanted.version), preview.preview)
  expect served_sides(lead) == expected and restored.int_at("files") == expected.size
  expect answers_of(lead, restored.text_at("version"), "") == wanted.answers
}

test "through edits, restores and drops, releases answer as they did, and changes lead between them"
    with scenarios {
  set_time_limit(5m)

  // With many files that never change, most releases are stored as patches.
  still = each(0, 30)
  with_server(() => {
    lea = first_lead()
    for pack in pack_names + ["still"] { add_pack(lea, pack) }
    for n in 0..still {
      expect put_entry(lea, "still", "{n} = still:{n}:").status() == 201
    }

    expect lea.post("/realms", `{"name":"north"}`).status() == 201
    shard = game_server(lea, "north")

    var rng = random.new(1), kept: List<Snapshot> = [snapshot(shard)], tally = Tally()
    var packs: Packs = Map.of(pack_names, pack => (pack, Map()))
    for round in 0..100 {
      for i in 0..3 { edit_a_pack(lea, edit rng, edit packs, "{round}.{i}") }
      (action, chosen) = (rng.below(6), rng.below(kept.size))
      if action == 0 and chosen > 0 {
        expect lea.delete("/realms/north/releases/{kept.remove(chosen).version}").status() == 204
        tally.increment("withdrawn")
      } else if action <= 2 {
        check_restore(lea, kept[chosen], edit tally)
        kept.insert(0, snapshot(shard))
      } else {
        var stack = copy pack_names
        rng.shuffle(edit stack)
        stack.truncate(1 + rng.below(4))
        expect put_entry(lea, "still", "c = still:c:{rng.below(2)}").status() < 300
        status = set_stack(lea, "north", stack + ["still"]).status()
        if status != 422 { kept.insert(0, snapshot(shard)) }
      }

      if kept.size > 10 { tally.increment("outlived") }
      kept.truncate(10)
      expect versions(lea) == kept.map(release => release.version)
      for release in kept {
        expect answers_of(shard, release.version, "version={release.version}") == release.answers
        first = kept[rng.below(kept.size)]
        expect caught_up(shard, first, release.version, limit: 1 + round % 3) == release.contents
      }
    }

    // There are four kinds of change, and two ways for a release to go.
    expect tally.size == 6 and tally.all((_, count) => count >= 3)
  })
}

// The highest waiting pack, worked out from what the other routes say.
fn expected_waiting(member: TestClient, stack: [Text], path: Str, edit tally: Tally) -> Text? {
  served = member.get("/realms/north/files/{path}")
  origin = member.get("/realms/north/origin/{path}")
  hidden: List<Loser> = if origin.status() == 404 {
    []
  } else {
    json.decode<Origin>(origin.body).hidden
  }

  for pack in reverse stack {
    held = member.get("/packs/{pack}/files/{path}")
    if held.status() == 404 { continue }
    if served.status() == 200 and served.body == held.body {
      tally.increment(
        if served.header("x-pack") == pack { "live" } else { "live from another pack" }
      )
    } else if hidden.first_where(loser => loser.pack == pack and loser.path == path) is some(lost) {
      tally.increment("hidden {lost.kind.name}")
    } else {
      tally.increment("waiting at a {served.status()}")
      return pack
    }
  }

  none
}

test "through edits, activations and restores, a member is told of just the waiting uploads"
    with scenarios {
  set_time_limit(120s)
  with_server(() => {
    lea = first_lead()
    for pack in pack_names { add_pack(lea, pack) }
    add_realm(lea, "north", [])
    shard = game_server(lea, "north")

    var rng = random.new(1), tally = Tally()
    var packs: Packs = Map.of(pack_names, pack => (pack, Map()))
    for round in 0..300 {
      edit_a_pack(lea, edit rng, edit packs, "{round}")

      // Unlike that edit's, these bytes may be in several packs.
      (pack, at) = (pack_names[rng.below(3)], some_paths[rng.below(some_paths.size)])
      uploaded = put_entry(lea, pack, "{at} = {rng.below(2)}")
      if uploaded.status() < 300 {
        packs[pack][at] = overlay.file_of("{round}.shared")
      } else {
        expect uploaded.text_at("error") == "path_conflict"
      }

      var is_fresh = false
      action = rng.below(6)
      if action == 0 {
        kept = versions(lea)
        expect restore(lea, "north", kept[rng.below(kept.size)]).status() == 200
      } else if action <= 2 {
        var stack = copy pack_names
        rng.shuffle(edit stack)
        stack.truncate(2 + rng.below(3))
        is_fresh = set_stack(lea, "north", stack).status() == 200
      }

      realm = lea.get("/realms/north")
      active = json.decode<List<Text>>(realm.json_at("packs"))
      for path in some_paths {
        address = "/realms/north/files/{path}"
        sent = lea.get(address)
        expect waiting_in(sent) == expected_waiting(lea, active, path, edit tally)
        if is_fresh { expect waiting_in(sent) is none }
        for plain in [shard.get(address), lea.get("{address}?version={realm.text_at("version")}")] {
          expect waiting_in(plain) is none and plain.body == sent.body
        }
      }
    }

    // A pack's file may be live, hidden or waiting, each in two ways.
    expect tally.size == 6 and tally.all((_, count) => count >= 3)
  })
}
