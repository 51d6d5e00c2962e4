// Edits packs and activates stacks at random, and checks the rules as a client would see them.
import codec
import json { Json }
import random
import sha256
import server/scenarios { TestClient }
import ./main { add_pack, add_realm, first_lead, put_entry, set_stack, with_server }

const pack_names: List<Text> = ["base", "snow", "fair"]
const some_paths: List<Text> = ["a", "b", "a/a", "a/b", "b/a", "b/b", "a/b/a"]

data File { path: Text, pack: Text, source: Text, sha256: Text }
data Folder is Json { folders: List<Text>, files: List<File> }
data Change { path: Text, before: File?, after: File? }
data Preview is Json { changes: List<Change> }

// Browses a folder and those inside it, and checks each file against its download and its origin.
fn browse(client: TestClient, folder: Str) -> List<File> {
  listed = json.decode<Folder>(client.get("/realms/north/tree/{folder}").body)
  for file in listed.files {
    sent = client.get("/realms/north/files/{file.path}")
    expect sent.header("x-pack") == file.pack
      and sent.body.starts_with("{file.pack}:{file.source}:")
    expect codec.hex(sha256.sha256(sent.body)) == file.sha256
    expect client.get("/realms/north/origin/{file.path}").text_at("file.pack") == file.pack
  }

  var files = listed.files
  for inner in listed.folders { files += browse(client, inner) }
  files
}

fn edit_a_pack(client: TestClient, edit rng: random.Rng) {
  pack = pack_names[rng.below(pack_names.size)]
  path = some_paths[rng.below(some_paths.size)]
  reply = match rng.below(8) {
    0 => put_entry(client, pack, "remove {path}")
    1 => put_entry(client, pack, "replace {path}")
    2 => put_entry(client, pack, "{path} -> {some_paths[rng.below(some_paths.size)]}")
    3 | 4 => client.delete("/packs/{pack}/entries/{path}")
    else => put_entry(client, pack, "{path} = {pack}:{path}:{rng.below(2)}")
  }

  expect reply.status() < 300 or reply.text_at("error") is "path_conflict" | "not_found"
}

test "each activation changes just what its preview said, and nothing else changes the tree"
    with scenarios {
  set_time_limit(120s)
  with_server(() => {
    lea = first_lead()
    for pack in pack_names { add_pack(lea, pack) }
    add_realm(lea, "north", [])

    var rng = random.new(1), expected = Map<Text, File>(), refusals = 0
    for _ in 0..300 {
      for _ in 0..2 { edit_a_pack(lea, edit rng) }
      var stack = copy pack_names
      rng.shuffle(edit stack)
      stack.truncate(rng.below(5))

      seen = lea.post("/realms/north/preview", json.object().put("packs", stack).finish())
      expect set_stack(lea, "north", stack).status() == seen.status()
      if seen.status() == 422 {
        refusals += 1
      } else {
        apply(json.decode<Preview>(seen.body), edit expected)
      }

      expect Map.of(browse(lea, ""), file => (file.path, file)) == expected
      for path in some_paths {
        if not expected.has(path) { expect lea.get("/realms/north/files/{path}").status() == 404 }
      }
    }

    expect 30 <= refusals <= 200
  })
}

fn apply(preview: Preview, edit files: Map<Text, File>) {
  for change in preview.changes {
    expect files.swap_remove(change.path) == change.before
    if change.after is some(file) { files[change.path] = file }
  }
}
