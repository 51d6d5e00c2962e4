// What the random_*.tests share. Those edit packs and change the realm "north" at random, and check
// the rules as a client would see them.
import codec
import format { Flat }
import json { Json }
import random
import sha256
import server/scenarios { Reply, TestClient }
import ./entry { Entry, Kind }
import ./helpers { add_pack, add_realm, put_entry, versions }
import ./overlay

pub const pack_names: List<Text> = ["base", "snow", "fair"]
pub const some_paths: List<Text> = ["a", "b", "a/a", "a/b", "b/a", "b/b", "a/b/a"]

// Replies are read into these, and not into the server's own types, so that a mistake there shows.
pub data File { path: Text, pack: Text, source: Text, sha256: Text }
pub data Folder is Json { folders: List<Text>, files: List<File> }
pub data Side { file: Flat<File>, uploaded_at: Moment, aliases: List<Step> }
pub data Change { path: Text, change: Text, before: Side?, after: Side? }
pub data Preview { fingerprint: Text, totals: Map<Text, Int>, changes: List<Change>, next: Text? }
pub Preview is Json { fingerprint as "preview" }
pub data Step { pack: Text, alias: Text, from: Text, to: Text }
pub data Winner { pack: Text, path: Text, kind: Kind }
pub data Loser { pack: Text, path: Text, kind: Kind, by: Winner }

pub data Origin is Json {
  file: File?,
  uploaded_at: Moment?,
  aliases: List<Step>,
  hidden: List<Loser>,
}

// `packs` is what each pack should hold. A file there stands for one upload, whatever its bytes.
pub data Workshop { lead: TestClient, rng: random.Rng, packs: Map<Text, Map<Text, Entry>> }

// The lead owns each of `pack_names`. They start empty, and so does north.
pub fn set_up_workshop(lead: TestClient) -> Workshop {
  for pack in pack_names { add_pack(lead, pack) }
  add_realm(lead, "north", [])
  Workshop { lead, rng: random.new(1), packs: Map.of(pack_names, pack => (pack, Map())) }
}

// Makes a random edit, which may be refused. Any upload is known by `upload_id` in `packs`.
pub fn Workshop.edit_a_pack(edit self, upload_id: Str) {
  pack = pack_names[@rng.below(pack_names.size)]
  path = some_paths[@rng.below(some_paths.size)]
  target = some_paths[@rng.below(some_paths.size)]
  (reply, entry): (Reply, Entry?) = match @rng.below(8) {
    0 => (put_entry(@lead, pack, "remove {path}"), :remove)
    1 => (put_entry(@lead, pack, "replace {path}"), :replace)
    2 => (put_entry(@lead, pack, "{path} -> {target}"), :alias(target))
    3 | 4 => (@lead.delete("/packs/{pack}/entries/{path}"), none)
    else =>
      (put_entry(@lead, pack, "{path} = {pack}:{path}:{@rng.below(2)}"), overlay.file_of(upload_id))
  }

  if reply.status() >= 300 {
    expect reply.text_at("error") is "path_conflict" | "not_found"
  } else if entry is some(saved) {
    @packs[pack][path] = saved
  } else {
    expect @packs[pack].swap_remove(path) is not none
  }
}

// From `least` to `most` of the packs, in any order. A `most` of over three favors having them all.
pub fn Workshop.random_stack(edit self, least: Size, most: Size) -> List<Text> {
  var stack = copy pack_names
  @rng.shuffle(edit stack)
  stack.truncate(least + @rng.below(most - least + 1))
  stack
}

pub fn Workshop.random_version(edit self) -> Text {
  kept = versions(@lead)
  kept[@rng.below(kept.size)]
}

// How often each thing worth testing has come up.
pub type Tally = Map<Text, Int>

// A test would say little if one of its cases were rare.
pub fn covers(tally: Tally, cases: Int) -> Bool {
  tally.size == cases and tally.all((_, count) => count >= 3)
}

// Browses a folder and those inside it, and checks each file against its download and its origin.
fn browse(client: TestClient, folder: Str) -> List<File> {
  listed = json.decode<Folder>(client.get("/realms/north/tree/{folder}").body)
  for file in listed.files {
    sent = client.get("/realms/north/files/{file.path}")
    expect sent.header("x-pack") == file.pack
      and sent.body.starts_with("{file.pack}:{file.source}:")
    expect codec.hex(sha256.sha256(sent.body)) == file.sha256
    expect client.get("/realms/north/origin/{file.path}").text_at("file.pack") == file.pack
  }

  var files = listed.files
  for inner in listed.folders { files += browse(client, inner) }
  files
}

// What a preview should show of each served file, according to its listing and its origin.
pub fn served_sides(client: TestClient) -> Map<Text, Side> {
  Map.of(browse(client, ""), file => {
    origin = json.decode<Origin>(client.get("/realms/north/origin/{file.path}").body)
    uploaded_at = origin.uploaded_at else panic("a served file was uploaded")
    (file.path, Side { file: Flat(file), uploaded_at, aliases: origin.aliases })
  })
}

pub fn check_kinds(preview: Preview, edit tally: Tally) {
  var totals =
    Map.of(["added", "removed", "contents_changed", "origin_changed"], kind => (Text(kind), 0))
  for change in preview.changes {
    expect change.change == match (change.before, change.after) {
      (none, _) => "added"
      (_, none) => "removed"
      (some(was), some(now)) => if was.file.value.sha256 == now.file.value.sha256 {
        "origin_changed"
      } else {
        "contents_changed"
      }
    }

    totals.increment(change.change)
    tally.increment(change.change)
  }

  expect preview.totals == totals
}

// Makes the preview's changes to `files`, which have to be as it says they are before.
pub fn apply(preview: Preview, edit files: Map<Text, Side>) {
  for change in preview.changes {
    expect change.before != change.after
    expect files.swap_remove(change.path) == change.before
    if change.after is some(file) { files[change.path] = file }
  }
}
