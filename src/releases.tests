import tasks
import server/scenarios { TestClient }
import ./helpers {
  Studio, add_pack, add_realm, add_releases, ask, choose, is_error, makes_release, member,
  put_entry, restore, set_stack, set_up_fair, set_up_studio, summary, versions, waiting_in,
  with_server, with_small_quota,
}

with scenarios

// What ann uploads in `set_up_fair`.
const uploaded_bytes = 15

fn listed(by: TestClient) -> List<ReleaseView> {
  json.decode<ReleaseList>(by.get("/realms/north/releases").body).releases
}

test "members list a realm's releases, newest first" {
  with_server(() => {
    (Studio { lea, ann, shard, v0, v1 }, v2) = set_up_fair()
    expect versions(ann) == [v2, v1, v0] and listed(ann).map(release => release.files) == [3, 3, 0]
    expect listed(ann).map(release => release.packs.join(" ")) == ["base fair", "base", ""]
    expect listed(ann).all(release => release.made_by == "lea")
    expect not ann.get("/realms/north/releases").contains("restored_from")
    expect shard.get("/realms/north/releases").status() == 401
    expect ann.get("/realms/south/releases").status() == 404
    expect ann.delete("/realms/north/releases/{v1}").status() == 403

    scenarios.wait(1h)
    expect set_stack(member("lou", "lead"), "north", []).status() == 200
    expect lea.delete("/members/lou").status() == 204
    expect listed(ann)[0].made_by == "lou"
    times = listed(ann).filter_map(release => release.made_at)
    expect times.size == 4 and 1h <= times[0] - times[1] < 61m
  })
}

test "a game server reads any release that its realm keeps, and no other" {
  with_server(() => {
    (Studio { lea, shard, v1, .. }, _) = set_up_fair()
    expect shard.get("/realms/north/files/town/well").status() == 404
    sent = shard.get("/realms/north/files/town/well?version={v1}")
    expect sent.body == "dry" and sent.header("x-realm-version") == v1
    town = shard.get("/realms/north/tree/town?version={v1}")
    expect town.int_at("files.size") == 2
    for i, path in ["town/inn", "town/well"] {
      expect town.text_at("files.{i}.path") == path and town.text_at("files.{i}.pack") == "base"
    }

    add_realm(lea, "south", ["base"])
    foreign = lea.get("/realms/south").text_at("version")
    for route in ["files/sky", "tree", "origin/sky"] {
      refusal = shard.get("/realms/north/{route}?version={foreign}")
      expect is_error(refusal, 409, "stale_version")
      expect refusal.body == shard.get("/realms/north/{route}?version=made-up").body
    }

    expect lea.delete("/realms/north/releases/{foreign}").status() == 404
  })
}

test "dropping a release frees the files that only it served" {
  with_small_quota(uploaded_bytes, () => {
    (Studio { lea, ann, shard, v0, v1 }, v2) = set_up_fair()
    refusal = lea.delete("/realms/north/releases/{v2}")
    expect is_error(refusal, 409, "release_active")
    expect ann.delete("/packs/base/entries/town/well").status() == 204
    expect put_entry(ann, "base", "sea = 1").text_at("error") == "over_quota"

    expect lea.delete("/realms/north/releases/{v1}").status() == 204
    expect put_entry(ann, "base", "sea = 123").status() == 201
    expect lea.get("/realms/north").text_at("version") == v2 and versions(lea) == [v2, v0]
    expect shard.get("/realms/north/files/sky?version={v1}").text_at("error") == "stale_version"
    expect lea.delete("/realms/north/releases/{v1}").status() == 404
  })
}

test "an eleventh release takes the oldest one's place, and a refusal doesn't" {
  with_small_quota(uploaded_bytes, () => {
    (Studio { lea, ann, v1, .. }, v2) = set_up_fair()
    expect ann.delete("/packs/base/entries/town/well").status() == 204
    add_releases(lea, 8)
    kept = versions(lea)
    expect kept.size == 10 and kept[8..] == [v2, v1]
    expect set_stack(lea, "north", ["typo"]).status() == 422 and versions(lea) == kept
    expect put_entry(ann, "base", "sea = 1").text_at("error") == "over_quota"

    newest = set_stack(lea, "north", []).text_at("version")
    expect versions(lea) == [newest] + kept[..9]
    expect put_entry(ann, "base", "sea = 123").status() == 201
  })
}

test "activations that change nothing don't push out the last good release" {
  with_server(() => {
    Studio { lea, ann, shard, v0, v1 } = set_up_studio()
    expect ann.delete("/packs/base/entries/a").status() == 204
    v2 = set_stack(lea, "north", ["base"]).text_at("version")
    realm = lea.get("/realms/north").body
    for _ in 0..10 {
      repeat = set_stack(lea, "north", ["base"])
      expect repeat.status() == 200 and repeat.body == realm
    }

    expect put_entry(ann, "base", "remove moon").status() == 201
    expect set_stack(lea, "north", ["base"]).body == realm and versions(lea) == [v2, v1, v0]
    stale = choose(lea, :stack(["base"]), "zz")
    expect is_error(stale, 409, "stale_preview")
    expect restore(lea, "north", v1).status() == 200
    expect shard.get("/realms/north/files/a").body == "one"
  })
}

test "a restore makes a release, and so does a change of just an origin or the stack" {
  with_server(() => {
    Studio { lea, ann, .. } = set_up_studio()
    expect put_entry(ann, "base", "a = one").status() == 200 and makes_release(lea, ["base"])
    kept = versions(lea)
    restored = restore(lea, "north", kept[0]).text_at("version")
    expect versions(lea) == [restored] + kept and not makes_release(lea, ["base"])
    add_pack(ann, "veil", ["remove moon"])
    expect makes_release(lea, ["veil", "base"]) and makes_release(lea, ["base", "veil"])

    expect put_entry(ann, "base", "moon = full").status() == 201
    expect summary(ask(lea, :stack(["base", "veil"]))) == ""
    expect makes_release(lea, ["base", "veil"])
    hidden = lea.get("/realms/north/origin/moon")
    expect hidden.text_at("hidden.0.pack") == "base" and hidden.text_at("hidden.0.kind") == "file"

    expect put_entry(ann, "base", "moon = new").status() == 200
    expect not makes_release(lea, ["base", "veil"])
    for path in ["a", "b", "c", "moon"] {
      expect waiting_in(ann.get("/realms/north/files/{path}")) is none
    }
  })
}

test "of two leads who activate one edit at once, just one makes a release" {
  with_server(() => {
    Studio { lea, ann, v0, v1, .. } = set_up_studio()
    leads = [lea, member("lou", "lead")]
    expect put_entry(ann, "base", "a = new").status() == 200
    told = simulate(
      only: [],
      () => tasks.map_index(2, i => set_stack(leads[i], "north", ["base"]).text_at("version")),
    )
    expect told[0] == told[1] and versions(lea) == [told[0], v1, v0]
  })
}

test "a deletion succeeds even if its sweep outlasts the request, and the job finishes that" {
  with_server(() => {
    (Studio { lea, ann, .. }, _) = set_up_fair()
    expect ann.delete("/packs/base/entries/town/well").status() == 204
    add_releases(lea, 7)
    scenarios.set_disk_fault(:slow(8s))
    expect lea.delete("/realms/north").status() == 204
    expect not scenarios.stored_rows("sweeps").is_empty()

    scenarios.set_disk_fault(:ok)
    scenarios.wait(2m)
    expect scenarios.stored_rows("sweeps").is_empty()
      and scenarios.count_files_containing("dry") == 0
  })
}

test "whatever fails, a release is kept whole, or is dropped and has its files freed" {
  set_time_limit(5m)
  with_server(() => {
    (Studio { lea, ann, shard, v0, v1 }, _) = set_up_fair()
    expect ann.delete("/packs/base/entries/town/well").status() == 204
    replies = simulate(() => tasks.map_index(2, i => {
      if i == 0 { lea.delete("/realms/north/releases/{v1}") } else { restore(lea, "north", v0) }
    }))

    scenarios.wait(2m)  // A sweep that failed is tried again within a minute.
    is_dropped = not versions(lea).has(v1)
    if replies[0].end is :status(204) { expect is_dropped }
    expect scenarios.count_files_containing("dry") == if is_dropped { 0 } else { 1 }
    expect (shard.get("/realms/north/files/town/well?version={v1}").body == "dry") != is_dropped

    is_restored = listed(lea)[0].restored_from == v0
    if replies[1].end is :status(200) { expect is_restored }
    expect shard.get("/realms/north/files/sky").status() == if is_restored { 404 } else { 200 }
  })
}
