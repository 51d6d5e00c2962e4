import server/scenarios { TestClient }
import ./helpers {
  Choice, Studio, add_pack, add_realm, ask, choose, first_lead, game_server, is_error, member,
  put_entry, set_stack, set_up_studio, town_entries, upload, versions, with_server,
}

with scenarios

test "only a lead makes a realm or orders its packs" {
  with_server(() => {
    (lea, ann) = (first_lead(), member("ann"))
    add_pack(ann, "base", ["sky = blue", "sea = green"])
    add_pack(ann, "dry", ["remove sea"])
    expect ann.post("/realms", `{"name":"north"}`).status() == 403
    add_realm(lea, "north", ["dry", "base"])
    expect lea.post("/realms", `{"name":"north"}`).status() == 409
    expect set_stack(ann, "north", []).status() == 403
    expect ann.get("/realms/north").int_at("files") == 2

    expect set_stack(lea, "north", ["base", "dry"]).int_at("files") == 1
    expect ann.get("/realms").json_at("realms.0.packs") == `["base","dry"]`
    expect set_stack(lea, "south", []).status() == 404
  })
}

test "a bad stack is refused with its reason, and the realm stays as it was" {
  with_server(() => {
    lea = first_lead()
    add_pack(lea, "base", ["sky = blue", "roof -> sky"])
    add_pack(lea, "cut", ["remove sky"])
    add_pack(lea, "knot", ["sky -> roof"])
    add_realm(lea, "north", ["base"])
    before = lea.get("/realms/north").body

    dangling = set_stack(lea, "north", ["base", "cut"])
    expect is_error(dangling, 422, "dangling_alias")
    expect dangling.json_at("aliases") == `[{"pack":"base","path":"roof","target":"sky"}]`
    looping = set_stack(lea, "north", ["base", "knot"])
    expect is_error(looping, 422, "looping_alias")
    expect looping.int_at("aliases.size") == 2
    expect set_stack(lea, "north", ["base", "base"]).text_at("error") == "repeated_pack"
    expect set_stack(lea, "north", ["base", "typo"]).text_at("error") == "unknown_pack"
    expect lea.get("/realms/north").body == before
  })
}

test "a deleted realm leaves no files or keys for the next one of its name" {
  with_server(() => {
    lea = first_lead()
    for pack in ["base", "fair"] { add_pack(lea, pack, ["sky = blue"]) }
    add_realm(lea, "north", ["base", "fair"])
    shard = game_server(lea, "north")
    expect member("ann").delete("/realms/north").status() == 403
    expect lea.delete("/realms/north").status() == 204
    expect lea.get("/realms/north/files/sky").status() == 404

    expect lea.post("/realms", `{"name":"north"}`).int_at("files") == 0
    expect shard.get("/realms/north/tree").status() == 401
  })
}

test "a stack may have 256 packs with the longest names, and no more" {
  with_server(() => {
    lea = first_lead()
    packs = List.filled_by(257, i => i.zero_pad(64))
    for pack in packs { add_pack(lea, pack, ["sky = blue"]) }
    add_realm(lea, "north", packs[..256])
    expect lea.get("/realms/north/files/sky").header("x-pack") == packs[255]
    expect lea.get("/realms/north/origin/sky").int_at("hidden.size") == 255
    for pack in [packs[0], packs[256]] {
      expect put_entry(lea, pack, "moon = full").status() == 201
    }

    expect lea.get("/realms/north/files/moon").header("x-waiting-in") == packs[0]

    for (count, status) in [(256, 200), (257, 400)] {
      expect ask(lea, :stack(packs[..count])).status() == status
      expect set_stack(lea, "north", packs[..count]).status() == status
      expect lea.get("/realms/north").int_at("packs.size") == 256
    }
  })
}

test "edits and activations go on after the clock is set back, even across a restart" {
  with_server(() => {
    lea = first_lead()
    add_pack(lea, "base", ["sky = blue"])
    add_realm(lea, "north", ["base"])
    restarts = each(false, true)
    if restarts { scenarios.power_loss() }
    scenarios.move_clock(-24h)
    if restarts { scenarios.start([]) }
    expect put_entry(lea, "base", "sky = red").status() == 200
    expect set_stack(lea, "north", ["base"]).status() == 200
    expect lea.get("/realms/north/files/sky").body == "red"
  })
}

test "a repeated activation gets its first reply, even if its stack has been broken since" {
  with_server(() => {
    lea = first_lead()
    add_pack(lea, "base", ["sky = blue"])
    add_realm(lea, "north", [])
    careful = lea.with_header("idempotency-key", "once")
    first = set_stack(careful, "north", ["base"])
    expect first.status() == 200 and put_entry(lea, "base", "roof -> nowhere").status() == 201
    expect set_stack(careful, "north", ["base"]).body == first.body
  })
}

// The 422 that both a preview and an activation of `packs` get. It leaves "north" as it was.
fn refusal_of(lead: TestClient, packs: List<Text>) -> scenarios.Reply {
  before = lead.get("/realms/north").body
  (seen, refusal) = (ask(lead, :stack(packs)), set_stack(lead, "north", packs))
  expect seen.status() == 422 and refusal.status() == 422 and seen.body == refusal.body
  expect lead.get("/realms/north").body == before
  refusal
}

test "a stack is refused if two names in a folder differ only in case, unless one is hidden" {
  with_server(() => {
    lea = set_up_studio(town_entries).lea
    add_pack(lea, "fair", ["Town/inn = flags"])
    refusal = refusal_of(lea, ["base", "fair"])
    expect refusal.text_at("error") == "case_clash"
      and refusal.json_at("paths") == `["Town","town"]`

    add_pack(lea, "broken", ["door -> nowhere"])
    expect refusal_of(lea, ["base", "fair", "broken"]).text_at("error") == "dangling_alias"
    add_pack(lea, "cut", ["remove Town"])
    expect set_stack(lea, "north", ["base", "fair", "cut"]).status() == 200
    expect lea.get("/realms/north/files/Town/inn").status() == 404
  })
}

test "names that an alias shows can clash, and letters other than A to Z can't" {
  with_server(() => {
    lea = set_up_studio(town_entries).lea
    add_pack(lea, "link", ["camp -> town"])
    add_pack(lea, "tent", ["camp/Inn = canvas"])
    refusal = refusal_of(lea, ["base", "link", "tent"])
    expect refusal.text_at("error") == "case_clash"
    expect refusal.json_at("paths") == `["camp/Inn","camp/inn"]`

    add_pack(lea, "accents", ["%C3%A9 = small", "%C3%89 = capital"])
    expect set_stack(lea, "north", ["base", "accents"]).int_at("files") == 7
  })
}

test "a refusal has the first 100 clashing paths, in byte order" {
  with_server(() => {
    lea = set_up_studio(town_entries).lea
    paths = List.filled_by(60, n => n).flat_map(n => List.filled_by(2, i => "{n}/{["a", "A"][i]}"))
    add_pack(lea, "twins")
    for path in paths { expect upload(lea, "twins", path, "x").status() == 201 }
    expect refusal_of(lea, ["twins"]).json_at("paths") == json.encode(copy paths.sorted()[..100])
  })
}

test "a missing realm is refused first, then a stale preview, and then the choice itself" {
  with_server(() => {
    Studio { lea, ann, v0, v1, .. } = set_up_studio()
    expect lea.delete("/realms/north/releases/{v0}").status() == 204
    add_pack(ann, "bad", ["x -> nowhere"])
    refused: List<(Choice, Int, Text)> = [
      (:release(v0), 422, "unknown_release"),
      (:stack(["typo"]), 422, "unknown_pack"),
      (:stack(["base", "base"]), 400, "repeated_pack"),
      (:stack(["base", "bad"]), 422, "dangling_alias"),
    ]

    for (choice, status, code) in refused {
      expect is_error(ask(lea, choice), status, code)
      expect is_error(choose(lea, choice), status, code)
      expect is_error(choose(lea, choice, "zz"), 409, "stale_preview")
      expect choose(lea, choice, "zz", "nowhere").status() == 404
    }

    expect versions(lea) == [v1]
  })
}

test "a refusal blames the alias that makes too long a path, or the first 100 that dangle" {
  with_server(() => {
    Studio { lea, ann, .. } = set_up_studio()
    name = "x".repeat(254)
    add_pack(ann, "long", ["t/f = x", "{name} -> t"])
    too_long = refusal_of(lea, ["base", "long"])
    expect too_long.text_at("error") == "path_too_long" and too_long.int_at("aliases.size") == 1
    expect too_long.text_at("aliases.0.path") == name

    add_pack(ann, "many")
    for n in 0..=100 {
      expect put_entry(ann, "many", "n{n.zero_pad(3)} -> nowhere").status() == 201
    }

    dangling = refusal_of(lea, ["base", "many"])
    expect dangling.text_at("error") == "dangling_alias" and dangling.int_at("aliases.size") == 100
    expect dangling.text_at("aliases.0.path") == "n000"
    expect dangling.text_at("message").contains("101 aliases")
  })
}

test "names that differ only in Unicode form don't clash, and ..;x is refused" {
  with_server(() => {
    Studio { lea, ann, .. } = set_up_studio()
    add_pack(ann, "forms", ["caf%C3%A9 = composed", "cafe%CC%81 = combining"])
    expect set_stack(lea, "north", ["forms"]).int_at("files") == 2
    expect is_error(put_entry(ann, "forms", "..;x = odd"), 400, "odd_path")
  })
}
