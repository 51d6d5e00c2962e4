import server/scenarios
import ./helpers { Studio, add_pack, add_realm, first_lead, set_stack, set_up_studio, with_server }

with scenarios

test "an origin names each alias on the way, the pack at the end, and what that overrides" {
  with_server(() => {
    lea = first_lead()
    add_pack(lea, "base", ["town/inn = oak", "camp -> town"])
    add_pack(lea, "fair", ["town/inn = flags", "home -> camp/inn"])
    add_realm(lea, "north", ["base", "fair"])

    origin = lea.get("/realms/north/origin/home")
    expect origin.text_at("file.pack") == "fair" and origin.text_at("file.source") == "town/inn"
    expect origin.int_at("aliases.size") == 2 and origin.int_at("hidden.size") == 1
    expect origin.json_at("aliases.0")
      == `{"pack":"fair","alias":"home","from":"home","to":"camp/inn"}`
    expect origin.json_at("aliases.1")
      == `{"pack":"base","alias":"camp","from":"camp/inn","to":"town/inn"}`
    expect origin.text_at("hidden.0.pack") == "base"
    expect origin.json_at("hidden.0.by") == `{"pack":"fair","path":"town/inn","kind":"file"}`
  })
}

test "a missing file's origin names the marker that hides it, for as long as it does" {
  with_server(() => {
    lea = first_lead()
    add_pack(lea, "base", ["town/inn = oak"])
    add_pack(lea, "ruin", ["remove town"])
    add_realm(lea, "north", ["base", "ruin"])
    origin = lea.get("/realms/north/origin/town/inn")
    expect origin.json_at("hidden.0.by") == `{"pack":"ruin","path":"town","kind":"remove"}`
    expect not origin.contains("sha256")
    expect lea.get("/realms/north/origin/town/well").status() == 404

    expect set_stack(lea, "north", ["ruin", "base"]).status() == 200
    expect lea.get("/realms/north/origin/town/inn").json_at("hidden") == "[]"
  })
}

test "a file that's removed from an alias's target is explained only at its own path" {
  with_server(() => {
    Studio { lea, ann, shard, .. } = set_up_studio()
    add_pack(ann, "link", ["town/inn = oak", "town/well = dry", "camp -> town"])
    add_pack(ann, "cut", ["remove town/well"])
    expect set_stack(lea, "north", ["link", "cut"]).status() == 200
    expect shard.get("/realms/north/files/town/well").status() == 404
    origin = shard.get("/realms/north/origin/town/well")
    expect origin.status() == 200 and origin.int_at("hidden.size") == 1
    expect origin.text_at("hidden.0.pack") == "link" and origin.text_at("hidden.0.kind") == "file"
    expect origin.json_at("hidden.0.by") == `{"pack":"cut","path":"town/well","kind":"remove"}`
    for path in ["camp/well", "camp"] {
      expect shard.get("/realms/north/origin/{path}").status() == 404
    }
  })
}
