import sim
import tasks
import server/scenarios { Reply, TestClient }
import ./helpers {
  Studio, accept, add_pack, add_realm, ask, first_lead, is_error, member, put_entry, set_stack,
  set_up_studio, summary, town_entries, with_server,
}

with scenarios

// The JSON of an origin's `file`, with its `uploaded_at` and `aliases` added.
fn side_from_origin(by: TestClient, path: Str) -> Text {
  told = by.get("/realms/north/origin/{path}")
  added = ["uploaded_at", "aliases"].map(name => "\"{name}\":{told.json_at(name)}")
  told.json_at("file").replace("}", ",{added.join(",")}}")
}

// A studio in which ann's pack "fair" is ready, and isn't yet in north's stack.
fn studio_before_fair() -> Studio {
  studio = set_up_studio(["inn = oak", "sea = green", "sky = blue", "well = dry", "roof -> sky"])
  add_pack(studio.ann, "fair", ["flag = red", "sea = green", "sky = gold", "remove well"])
  studio
}

test "a preview shows what adding, reordering or removing a pack would change" {
  with_server(() => {
    lea = studio_before_fair().lea
    overrides = "roof contents_changed, sea origin_changed, sky contents_changed"
    adding = ask(lea, :stack(["base", "fair"]))
    expect summary(adding) == "flag added, {overrides}, well removed"
    expect adding.json_at("changes.1.before") == side_from_origin(lea, "roof")

    expect accept(lea, :stack(["base", "fair"]), adding).status() == 200
    expect adding.json_at("changes.1.after") == side_from_origin(lea, "roof")
    expect summary(ask(lea, :stack(["base", "fair"]))) == ""
    expect summary(ask(lea, :stack(["fair", "base"]))) == "{overrides}, well added"
    expect summary(ask(lea, :stack(["base"]))) == "flag removed, {overrides}, well added"
  })
}

test "a preview comes in pages, and each has the totals" {
  with_server(() => {
    lea = studio_before_fair().lea
    first = ask(lea, :stack(["base", "fair"]), limit: 3)
    expect summary(first) == "flag added, roof contents_changed, sea origin_changed"
    second = ask(lea, :stack(["base", "fair"]), from: first.text_at("next"), limit: 2)
    expect summary(second) == "sky contents_changed, well removed" and not second.contains("next")
    expect second.json_at("totals")
      == `{"added":1,"removed":1,"contents_changed":2,"origin_changed":1}`
  })
}

// Uploads new bytes at b and c, and returns a first page that lists just b.
fn first_of_two_pages(studio: Studio) -> Reply {
  for line in ["b = new", "c = new"] { expect put_entry(studio.ann, "base", line).status() == 200 }
  first = ask(studio.lea, :stack(["base"]), limit: 1)
  expect summary(first) == "b contents_changed"
  first
}

fn is_stale(reply: Reply) -> Bool { is_error(reply, 409, "stale_preview") }

test "a page's next is refused for another choice or realm, or once its preview is out of date" {
  with_server(() => {
    studio = set_up_studio()
    Studio { lea, ann, v0, .. } = studio
    next = first_of_two_pages(studio).text_at("next")
    expect is_stale(ask(lea, :stack([]), from: next))
      and is_stale(ask(lea, :release(v0), from: next))
    add_realm(lea, "south", ["base"])
    expect is_stale(ask(lea, :stack(["base"]), from: next, realm: "south"))

    expect ann.delete("/packs/base/entries/a").status() == 204
    expect is_stale(ask(lea, :stack(["base"]), from: next))
    expect summary(ask(lea, :stack(["base"])))
      == "a removed, b contents_changed, c contents_changed"
  })
}

test "a from that hasn't the form of a next is refused" {
  with_server(() => {
    studio = set_up_studio()
    first = first_of_two_pages(studio)
    next = first.text_at("next")
    for from in ["c", "63", first.text_at("preview"), "{next}x", "x{next}", "{next} ", next[1..]] {
      expect ask(studio.lea, :stack(["base"]), from).status() == 400
    }
  })
}

test "a page's next outlasts a restart, and whatever leaves its preview exact" {
  with_server(() => {
    studio = set_up_studio()
    Studio { lea, ann, v1, .. } = studio
    first = first_of_two_pages(studio)
    add_pack(ann, "draft", ["a = other"])
    scenarios.kill()
    scenarios.start([])
    second = ask(lea, :stack(["base"]), from: first.text_at("next"), limit: 5)
    expect summary(second) == "c contents_changed" and not second.contains("next")
    for field in ["preview", "totals"] { expect second.json_at(field) == first.json_at(field) }
    expect accept(lea, :stack(["base"]), second).status() == 200

    back = ask(lea, :release(v1), limit: 1)
    expect summary(back) == "b contents_changed"
    expect ann.delete("/packs/base/entries/a").status() == 204
    expect summary(ask(lea, :release(v1), from: back.text_at("next"))) == "c contents_changed"
    expect set_stack(lea, "north", ["base"]).status() == 200
    expect is_stale(ask(lea, :release(v1), from: back.text_at("next")))
  })
}

test "a preview is only for leads, and refuses what an activation would" {
  with_server(() => {
    Studio { lea, ann, .. } = studio_before_fair()
    expect ask(ann, :stack(["base"])).status() == 403
    add_pack(lea, "cut", ["remove sky"])
    refusal = ask(lea, :stack(["base", "cut"]))
    expect refusal.status() == 422 and refusal.body == set_stack(lea, "north", ["base", "cut"]).body
  })
}

test "a preview can't be accepted once it's out of date, or for another stack" {
  with_server(() => {
    Studio { lea, ann, .. } = studio_before_fair()
    seen = ask(lea, :stack(["base", "fair"]))
    expect accept(lea, :stack(["fair", "base"]), seen).text_at("error") == "stale_preview"
    meanwhile = match each(0..4) {
      0 => put_entry(ann, "fair", "sky = black")
      1 => put_entry(ann, "fair", "remove inn")
      2 => ann.delete("/packs/base/entries/inn")
      else => set_stack(lea, "north", [])
    }

    expect meanwhile.status() < 300
    expect accept(lea, :stack(["base", "fair"]), seen).text_at("error") == "stale_preview"
  })
}

test "when two leads accept their previews at once, only one succeeds" {
  with_server(() => {
    leads = [studio_before_fair().lea, member("lou", "lead")]
    stacks: List<List<Text>> = [["base", "fair"], ["fair"]]
    seen = [ask(leads[0], :stack(stacks[0])), ask(leads[1], :stack(stacks[1]))]
    statuses = simulate(
      only: [],
      () => tasks.map_index(2, i => accept(leads[i], :stack(stacks[i]), seen[i]).status()),
    )
    expect statuses.sorted() == [200, 409]
  })
}

test "a preview isn't accepted for another realm, or for a new pack of the same name" {
  with_server(() => {
    Studio { lea, ann, .. } = studio_before_fair()
    add_realm(lea, "south", ["base"])
    other = ask(lea, :stack(["fair"]), realm: "south")
    expect accept(lea, :stack(["fair"]), other).text_at("error") == "stale_preview"

    seen = ask(lea, :stack(["fair"]))
    expect ann.delete("/packs/fair").status() == 204
    add_pack(ann, "fair")
    expect accept(lea, :stack(["fair"]), seen).text_at("error") == "stale_preview"
  })
}

test "an upload that races with a preview's acceptance never goes live unseen" {
  with_server(() => {
    (lea, ann) = (first_lead(), member("ann"))
    add_pack(ann, "base", ["sky = blue"])
    add_realm(lea, "north", [])
    seen = ask(lea, :stack(["base"]))
    statuses = simulate(only: [], () => tasks.map_index(2, i => {
      if i == 0 { return put_entry(ann, "base", "sky = red").status() }
      scenarios.wait(Duration.from_ms(Sim.below(40)))
      accept(lea, :stack(["base"]), seen).status()
    }))

    expect statuses[0] == 200
    sent = lea.get("/realms/north/files/sky")
    if statuses[1] == 200 {
      expect sent.body == "blue"
    } else {
      expect statuses[1] == 409 and sent.status() == 404
    }
  })
}

test "a preview shows a file whose origin changes beyond its first alias" {
  with_server(() => {
    lea = first_lead()
    add_pack(lea, "base", ["sky = blue", "dome -> sky", "roof -> sky", "attic -> roof"])
    add_pack(lea, "fair", ["roof -> dome"])
    add_realm(lea, "north", ["base"])
    expect summary(ask(lea, :stack(["base", "fair"])))
      == "attic origin_changed, roof origin_changed"
  })
}

test "a preview shows the aliases that a file comes through, before and after" {
  with_server(() => {
    lea = set_up_studio(town_entries).lea
    add_pack(lea, "re", ["roof -> tiles", "tiles -> sky"])
    seen = ask(lea, :stack(["base", "re"]))
    expect summary(seen) == "attic origin_changed, roof origin_changed, tiles added"
    expect not seen.json_at("changes.2").contains("before")

    attic_to_roof = `{"pack":"base","alias":"attic","from":"attic","to":"roof"}`
    roof_to_sky = `{"pack":"base","alias":"roof","from":"roof","to":"sky"}`
    roof_to_tiles = `{"pack":"re","alias":"roof","from":"roof","to":"tiles"}`
    tiles_to_sky = `{"pack":"re","alias":"tiles","from":"tiles","to":"sky"}`
    expect seen.json_at("changes.0.before.aliases") == "[{attic_to_roof},{roof_to_sky}]"
    expect seen.json_at("changes.0.after.aliases")
      == "[{attic_to_roof},{roof_to_tiles},{tiles_to_sky}]"
    expect seen.text_at("changes.0.before.uploaded_at")
      == seen.text_at("changes.0.after.uploaded_at")
  })
}

test "a preview shows when the same bytes were uploaded again" {
  with_server(() => {
    Studio { lea, ann, .. } = set_up_studio(town_entries)
    scenarios.wait(1s)
    expect put_entry(ann, "base", "town/inn = oak").status() == 200
    seen = ask(lea, :stack(["base"]))
    expect summary(seen) == "town/inn origin_changed"
    for side in ["before", "after"] { expect seen.json_at("changes.0.{side}.aliases") == "[]" }
    expect json.decode<Moment>(seen.json_at("changes.0.before.uploaded_at"))
      < json.decode<Moment>(seen.json_at("changes.0.after.uploaded_at"))
  })
}

test "a stack that hides over a thousand files is accepted, as its preview is" {
  set_time_limit(120s)
  with_server(() => {
    lea = set_up_studio(town_entries).lea
    add_pack(lea, "forest")
    for n in 0..1_001 {
      expect put_entry(lea, "forest", "trees/{n} = oak").status() == 201
    }

    add_pack(lea, "fire", ["remove trees"])
    expect summary(ask(lea, :stack(["base", "forest", "fire"]))) == ""
    expect set_stack(lea, "north", ["base", "forest", "fire"]).status() == 200
  })
}
