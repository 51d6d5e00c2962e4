import codec
import sha256
import tasks
import server/scenarios { Reply, anonymous, day, power_loss, start, wait }
import ./helpers {
  Studio, add_pack, add_realm, first_lead, member, put_entry, set_stack, set_up_studio, with_server,
}

with scenarios

fn hash_of(download: Reply) -> Text { codec.hex(sha256.sha256(download.bytes())) }

test "a realm lists and serves the combined tree" {
  with_server(() => {
    lea = first_lead()
    add_pack(lea, "base", ["sky = blue", "town/inn = oak", "town/well = dry", "camp -> town"])
    add_pack(lea, "fair", ["town/inn = flags", "remove town/well"])
    add_realm(lea, "north", ["base", "fair"])

    root = lea.get("/realms/north/tree")
    expect root.json_at("folders") == `["camp","town"]` and root.int_at("files.size") == 1
    expect lea.get("/realms/north/tree/camp/").text_at("files.0.source") == "town/inn"

    all = lea.get("/realms/north/tree?recursive=true")
    expect all.int_at("files.size") == 3
    for i, (path, pack, contents) in [
      ("camp/inn", "fair", "flags"),
      ("sky", "base", "blue"),
      ("town/inn", "fair", "flags"),
    ] {
      sent = lea.get("/realms/north/files/{path}")
      expect sent.body == contents and sent.header("x-pack") == pack
      expect all.text_at("files.{i}.path") == path and all.text_at("files.{i}.pack") == pack
      expect all.text_at("files.{i}.sha256") == hash_of(sent)
    }

    next = lea.get("/realms/north/tree?limit=2").text_at("next")
    expect lea.get("/realms/north/tree?from={next}").json_at("folders") == `["town"]`
    expect lea.get("/realms/north/tree?from=zz").status() == 400
    for missing in ["files/town/well", "files/town", "tree/sky", "tree/tow"] {
      expect lea.get("/realms/north/{missing}").status() == 404
    }

    expect anonymous().get("/realms/north/tree").status() == 401
  })
}

test "a realm keeps serving what was activated, whatever the artist does next" {
  with_server(() => {
    (lea, ann) = (first_lead(), member("ann"))
    add_pack(ann, "base", ["sky = blue", "roof -> sky"])
    for realm in ["north", "south"] { add_realm(lea, realm, ["base"]) }
    expect ann.delete("/packs/base/entries/sky").status() == 204
    wait(day)
    power_loss()
    start([])
    expect lea.get("/realms/north/files/roof").body == "blue"
    expect set_stack(lea, "north", ["base"]).text_at("error") == "dangling_alias"

    expect put_entry(ann, "base", "sky = red").status() == 201
    expect set_stack(lea, "north", ["base"]).status() == 200
    expect lea.get("/realms/north/files/roof").body == "red"
    expect lea.get("/realms/south/files/roof").body == "blue"
  })
}

test "a download that races with an activation agrees with its listing" {
  with_server(() => {
    lea = first_lead()
    add_pack(lea, "base", ["sky = blue"])
    add_pack(lea, "fair", ["sky = gold"])
    add_realm(lea, "north", ["base"])
    listed = lea.get("/realms/north/tree")
    address = "/realms/north/files/sky?version={listed.text_at("version")}"
    expect lea.get(address).header("x-realm-version") == listed.text_at("version")

    replies = simulate(only: [], () => tasks.map_index(3, i => {
      if i == 0 { set_stack(lea, "north", ["base", "fair"]) } else { lea.get(address) }
    }))

    for sent in replies[1..] {
      expect sent.header("x-pack") == "base" and sent.body == "blue"
    }

    expect lea.delete("/realms/north/releases/{listed.text_at("version")}").status() == 204
    expect lea.get(address).text_at("error") == "stale_version"
  })
}

test "a range is sent with a matching If-Range, but not alone or with another tag" {
  with_server(() => {
    lea = first_lead()
    add_pack(lea, "base", ["sky = blue"])
    add_realm(lea, "north", ["base"])
    ranged = lea.with_header("range", "bytes=2-")
    for address in ["/realms/north/files/sky", "/packs/base/files/sky"] {
      expect ranged.get(address).body == "blue"
      expect ranged.with_header("if-range", `"other"`).get(address).body == "blue"
      rest = ranged.with_header("if-range", lea.get(address).header("etag")).get(address)
      expect rest.status() == 206 and rest.body == "ue"
    }
  })
}

test "a download obeys If-Match and If-None-Match, and a matching If-Match allows a range" {
  with_server(() => {
    Studio { ann, shard, .. } = set_up_studio()
    for (client, address) in [(shard, "/realms/north/files/c"), (ann, "/packs/base/files/c")] {
      etag = client.get(address).header("etag")
      rest = client.with_header("range", "bytes=2-").with_header("if-match", etag).get(address)
      expect rest.status() == 206 and rest.body == "ree"
      expect client.with_header("if-none-match", etag).get(address).status() == 304
      expect client.with_header("if-match", `"other"`).get(address).status() == 412
    }
  })
}
