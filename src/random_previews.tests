// Checks previews, listings, downloads and origins against each other, and against model.tests.
import json
import server/scenarios { TestClient }
import ./entry { Entry }
import ./helpers { Choice, ask, choose, first_lead, put_entry, set_stack, with_server }
import ./model
import ./overlay { Layer }
import ./random_helpers {
  Change, Loser, Origin, Preview, Side, Step, Tally, Workshop, apply, check_kinds, covers,
  pack_names, served_sides, set_up_workshop, some_paths,
}
import ./tree { Hidden }

with scenarios

// Reads a preview again in pages of `limit`, which have to add up to the `whole` one.
fn check_pages(lead: TestClient, stack: List<Text>, whole: Preview, limit: Int) {
  var changes = List<Change>(), from: Text? = ""
  while from is some(cursor) {
    page = json.decode<Preview>(ask(lead, :stack(stack), cursor, limit).body)
    expect page.totals == whole.totals and page.fingerprint == whole.fingerprint
    expect page.changes.size == min(limit, whole.changes.size - changes.size)
    changes += page.changes
    expect (page.next is none) == (changes.size == whole.changes.size)
    from = page.next
  }

  expect changes == whole.changes and changes.map(change => change.path).is_sorted()
}

// The aliases that the model follows from `path` to a file.
fn steps_from(layers: [Layer], path: Str) -> List<Step> {
  hop = model.first_hop(layers, path) else return []
  [Step { pack: hop.pack, alias: hop.alias, from: path, to: hop.to }] + steps_from(layers, hop.to)
}

// The upload that the model finds at `path`, and the aliases that it's reached through.
fn upload_at(layers: [Layer], path: Str) -> (Entry, List<Step>)? {
  :file(pack, source) = model.look_up(layers, path) else return none
  layer = try layers.first_where(layer => layer.pack == pack)
  (layer.entries[source], steps_from(layers, path))
}

// Checks the origin of `path` against the model's account of the active `layers`.
fn check_origin(client: TestClient, layers: [Layer], path: Str, edit tally: Tally) {
  found = model.look_up(layers, path)
  steps: List<Step> = if found is :nothing { [] } else { steps_from(layers, path) }
  var losers = List<(Text, Text, List<Hidden>)>()
  for at in [Text(path)] + steps.map(step => step.to) {
    for level, layer in reverse layers {
      allowed = model.explanations(layers, level, at)
      if not allowed.is_empty() { losers.push((layer.pack, at, allowed)) }
    }
  }

  reply = client.get("/realms/north/origin/{path}")
  if found is :nothing and losers.is_empty() {
    expect reply.status() == 404
    return
  }

  origin = json.decode<Origin>(reply.body)
  expect (origin.file.map(file => model.Finding.file(file.pack, file.source)) else :nothing)
    == found
  expect origin.aliases == steps and origin.hidden.size == losers.size
  for i, (pack, at, allowed) in losers {
    Loser { kind, by, .. } = origin.hidden[i]
    expect origin.hidden[i].pack == pack and origin.hidden[i].path == at
    expect allowed.has(Hidden { kind, by_pack: by.pack, by_path: by.path, by_kind: by.kind })
    tally.increment("hidden {kind.name}")
    tally.increment("hidden by {by.kind.name}")
    if at != path { tally.increment("hidden behind an alias") }
  }
}

test "each activation changes just what its preview said, and nothing else changes the tree" {
  set_time_limit(120s)
  with_server(() => {
    lea = first_lead()
    var shop = set_up_workshop(lea)

    var expected = Map<Text, Side>(), refusals = 0, tally = Tally(), active = List<Layer>()
    for round in 0..300 {
      for i in 0..2 { shop.edit_a_pack("{round}.{i}") }
      stack = shop.random_stack(0, 4)

      seen = ask(lea, :stack(stack))
      if seen.status() == 422 {
        refusals += 1
      } else {
        preview = json.decode<Preview>(seen.body)
        check_pages(lea, stack, preview, limit: 1 + round % 3)
        check_kinds(preview, edit tally)
        apply(preview, edit expected)

        next = stack.map(pack => Layer { pack, entries: shop.packs[pack] })
        for path in expected.keys() + preview.changes.map(change => change.path) {
          expect preview.changes.any(change => change.path == path)
            == (upload_at(active, path) != upload_at(next, path))
        }

        active = next
      }

      expect set_stack(lea, "north", stack).status() == seen.status()
      expect served_sides(lea) == expected
      for path in some_paths {
        if not expected.has(path) { expect lea.get("/realms/north/files/{path}").status() == 404 }
      }

      for path in Set.of(some_paths + expected.keys()) {
        check_origin(lea, active, path, edit tally)
      }
    }

    // The test would say little if nearly every stack were refused, or nearly none.
    expect 30 <= refusals <= 200

    // There are four kinds of change, two of hidden entry and four of hider, and what's hidden
    // behind an alias.
    expect covers(tally, cases: 11)
  })
}

// Some of the packs, or a kept release.
fn random_choice(edit shop: Workshop) -> Choice {
  if shop.rng.below(3) == 0 { return :release(shop.random_version()) }
  :stack(shop.random_stack(1, 3))
}

// Does one of the things that others may do while a lead reads a preview, or nothing.
fn interfere(edit shop: Workshop, upload_id: Str) {
  match shop.rng.below(8) {
    0 | 1 => shop.edit_a_pack(upload_id)
    2 => {
      choice = random_choice(edit shop)
      _ = choose(shop.lead, choice)
    }
    3 => _ = shop.lead.delete("/realms/north/releases/{shop.random_version()}")
    else => {}
  }
}

test "whatever happens between a preview's pages, accepting any makes just their changes, or none" {
  set_time_limit(120s)
  with_server(() => {
    lea = first_lead()
    var shop = set_up_workshop(lea)

    var tally = Tally()
    for round in 0..400 {
      for i in 0..2 { shop.edit_a_pack("{round}.{i}") }
      choice = random_choice(edit shop)
      var pages = List<Preview>(), from: Text? = ""
      while from is some(cursor) {
        reply = ask(lea, choice, cursor, limit: 1 + shop.rng.below(2))
        if reply.status() != 200 {
          first = pages.first() else break
          refusal = choose(lea, choice, first.fingerprint)
          expect refusal.status() == reply.status() and refusal.body == reply.body
          tally.increment("a later page got {reply.status()}")
          break
        }

        pages.push(json.decode<Preview>(reply.body))
        from = pages[pages.size - 1].next
        interfere(edit shop, "{round}.page{pages.size}")
      }

      if from is not none { continue }
      var expected = served_sides(lea)
      seen = pages[shop.rng.below(pages.size)].fingerprint
      status = choose(lea, choice, seen).status()
      if status == 200 {
        for page in pages { apply(page, edit expected) }
      }

      expect served_sides(lea) == expected
      if pages.size > 1 and status != 422 { tally.increment("an activation got {status}") }
    }

    // A later page may be stale or of a dropped release, and an activation may be stale or not.
    expect covers(tally, cases: 4)
  })
}

// The tests above seldom make a chain. Here each folder is an alias of one with a lower number.
test "a preview lists just the files that will come from elsewhere, or by other aliases" {
  set_time_limit(120s)
  with_server(() => {
    lea = first_lead()
    var shop = set_up_workshop(lea)
    for pack in pack_names {
      expect put_entry(lea, pack, "0/{pack} = {pack}:0/{pack}:").status() == 201
    }

    var before = served_sides(lea)
    for _ in 0..100 {
      folder = 1 + shop.rng.below(6)
      alias = "{folder} -> {max(0, folder - 1 - shop.rng.below(2))}"
      expect put_entry(lea, pack_names[shop.rng.below(3)], alias).status() < 300
      stack = shop.random_stack(2, 5)

      seen = ask(lea, :stack(stack))
      expect set_stack(lea, "north", stack).status() == seen.status()
      if seen.status() == 422 { continue }

      after = served_sides(lea)
      changed = Set.of(before.keys() + after.keys())
        .keys()
        .filter(path => before.get(path) != after.get(path))
      preview = json.decode<Preview>(seen.body)
      expect preview.changes.map(change => change.path) == changed.sorted()
      apply(preview, edit before)
      expect before == after
    }

    // The test would say little if its chains were short.
    expect before.any((_, side) => side.aliases.size >= 3)
  })
}
