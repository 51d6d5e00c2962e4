import server/scenarios { anonymous, kill, start }
import ./helpers {
  Studio, add_member, add_pack, add_realm, first_lead, is_error, member, put_entry, set_stack,
  set_up_studio, with_server,
}

with scenarios

test "a pack's name is used once, even after a crash" {
  with_server(() => {
    (ann, bo) = (member("ann"), member("bo"))
    expect anonymous().post("/packs", `{"name":"base"}`).status() == 401
    expect ann.post("/packs", `{"name":"Base!"}`).status() == 400
    expect ann.post("/packs", `{"name":"base"}`).status() == 201

    kill()
    start([])
    expect bo.post("/packs", `{"name":"base"}`).text_at("error") == "taken"
  })
}

test "a lead hands a dismissed artist's pack to another" {
  with_server(() => {
    (lea, ann, bo) = (first_lead(), member("ann"), member("bo"))
    add_pack(ann, "base", ["sky = blue"])
    expect lea.delete("/members/ann").status() == 204
    expect bo.get("/packs").json_at("packs") == `[{"name":"base","owner":"ann","entries":1}]`

    expect bo.put("/packs/base/owner", `{"owner":"bo"}`).status() == 403
    expect lea.put("/packs/base/owner", `{"owner":"nobody"}`).status() == 400
    expect lea.put("/packs/base/owner", `{"owner":"bo"}`).status() == 200
    expect bo.get("/packs/base").text_at("owner") == "bo"
    expect put_entry(bo, "base", "sky = red").status() == 200
  })
}

test "its owner can delete a pack, unless a realm uses it, and its name waits for its releases" {
  with_server(() => {
    (lea, ann) = (first_lead(), member("ann"))
    for pack in ["base", "base2"] { add_pack(ann, pack, ["sky = blue"]) }
    add_realm(lea, "north", ["base"])
    expect ann.delete("/packs/base").text_at("error") == "pack_in_use"

    version = lea.get("/realms/north").text_at("version")
    expect set_stack(lea, "north", []).status() == 200
    expect lea.delete("/packs/base").status() == 403
    expect ann.delete("/packs/base").status() == 204
    for caller in [ann, lea] {
      expect caller.post("/packs", `{"name":"base"}`).text_at("error") == "taken"
    }

    expect lea.delete("/realms/north/releases/{version}").status() == 204
    expect lea.post("/packs", `{"name":"base"}`).int_at("entries") == 0
    expect ann.get("/packs/base2/files/sky").body == "blue"
  })
}

test "a pack can be handed to a dismissed member, and back again" {
  with_server(() => {
    Studio { lea, ann, .. } = set_up_studio()
    expect add_member(lea, "bob", "artist").status() == 201
    expect lea.delete("/members/bob").status() == 204
    expect lea.put("/packs/base/owner", `{"owner":"bob"}`).status() == 200
    expect is_error(put_entry(ann, "base", "a = new"), 403, "not_owner")
    expect lea.put("/packs/base/owner", `{"owner":"ann"}`).status() == 200
    expect put_entry(ann, "base", "a = new").status() == 200
  })
}

test "deleting a pack ignores If-Match" {
  with_server(() => {
    ann = set_up_studio().ann
    add_pack(ann, "spare")
    expect ann.with_header("if-match", `"other"`).delete("/packs/spare").status() == 204
  })
}
