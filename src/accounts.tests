import random
import tasks
import server/scenarios { TestClient, anonymous }
import ./helpers {
  Studio, add_pack, first_lead, is_error, member, set_stack, set_up_studio, town_entries, try_login,
  with_server,
}

with scenarios

test "only a lead adds a member" {
  with_server(() => {
    expect helpers.add_member(anonymous(), "eve", "artist").status() == 401
    expect helpers.add_member(member("ann"), "eve", "artist").status() == 403
    expect helpers.add_member(member("lou", "lead"), "eve", "lead").status() == 201
    expect helpers.add_member(first_lead(), "eve", "artist").status() == 409
  })
}

test "a dismissed member is shut out, and only the first lead can dismiss a lead" {
  with_server(() => {
    (ann, lou) = (member("ann"), member("lou", "lead"))
    expect ann.delete("/members/lou").status() == 403
    expect lou.delete("/members/lea").status() == 403
    expect lou.delete("/members/ann").status() == 204
    expect ann.post("/packs", `{"name":"base"}`).status() == 401
    expect try_login("ann", "ann password").status() == 403
    expect first_lead().delete("/members/lou").status() == 204
  })
}

test "a lead sees every member, and who added them" {
  with_server(() => {
    Studio { lea, ann, shard, .. } = set_up_studio()
    expect helpers.add_member(member("max", "lead"), "spare", "lead").status() == 201
    expect lea.delete("/members/max").status() == 204
    if each(false, true) {
      scenarios.power_loss()
      scenarios.start([])
    }

    everyone = [
      `{"name":"ann","role":"artist","dismissed":false,"added_by":"lea"}`,
      `{"name":"lea","role":"lead","dismissed":false}`,
      `{"name":"max","role":"lead","dismissed":true,"added_by":"lea"}`,
      `{"name":"spare","role":"lead","dismissed":false,"added_by":"max"}`,
    ]

    expect lea.get("/members").body == "\{\"members\":[{everyone.join(",")}]}"
    first = lea.get("/members?limit=3")
    expect first.json_at("members") == "[{everyone[..3].join(",")}]"
    second = lea.get("/members?limit=3&from={first.text_at("next")}")
    expect second.json_at("members") == "[{everyone[3]}]" and not second.contains("next")
    expect ann.get("/members").status() == 403 and shard.get("/members").status() == 401
  })
}

data Listed { name: Text, role: Text, dismissed: Bool = false, added_by: Text? }
data ListedPage is Json { members: List<Listed>, next: Text? }

fn all_listed(lead: TestClient, limit: Int) -> List<Listed> {
  var listed = List<Listed>(), from: Text? = ""
  while from is some(cursor) {
    page = json.decode<ListedPage>(lead.get("/members?limit={limit}&from={cursor}").body)
    expect page.next is none or page.members.size == limit
    listed += page.members
    from = page.next
  }

  listed
}

const few_names: [Str] = ["a", "a-b", "a_", "ab", "b", "z", "0", "9", "10", "lee"]

test "whoever adds or dismisses whom, the list has just the accounts, as they were added" {
  set_time_limit(120s)
  seed = each(1, 2, 3)
  with_server(() => {
    lea = set_up_studio().lea
    var rng = random.new(seed)
    var clients: List<(Text, TestClient)> = [("lea", lea), ("lou", member("lou", "lead"))]
    var expected = Map<Text, Listed>()
    expected["lea"] = Listed { name: "lea", role: "lead", added_by: none }
    expected["ann"] = Listed { name: "ann", role: "artist", added_by: "lea" }
    expected["lou"] = Listed { name: "lou", role: "lead", added_by: "lea" }
    for round in 0..40 {
      (by, client) = copy clients[rng.below(clients.size)]
      name = few_names[rng.below(few_names.size)]
      role = ["artist", "lead", "lead"][rng.below(3)]
      if rng.below(4) == 0 {
        if client.delete("/members/{name}").status() == 204 { expected[name].dismissed = true }
      } else if helpers.add_member(client, name, role).status() == 201 {
        expected[name] = Listed { name, role, added_by: by }
        clients.push((name, helpers.log_in(name)))
      }

      if round % 10 == 9 {
        scenarios.power_loss()
        scenarios.start([])
      }

      expect all_listed(lea, limit: 1 + round % 4)
        == expected.values().sorted_by(listed => listed.name[..])
    }

    // The test would say little if only the first lead had added anyone.
    expect expected.any((_, listed) => listed.added_by is some(by) and by != "lea")
  })
}

test "of two leads who add one name at once, the one who succeeded is listed" {
  with_server(() => {
    leads = [first_lead(), member("lou", "lead")]
    statuses = simulate(
      only: [],
      () => tasks.map_index(2, i => helpers.add_member(leads[i], "eve", "artist").status()),
    )
    expect statuses.sorted() == [201, 409]
    expect all_listed(leads[0], 9)[0].added_by == if statuses[0] == 201 { "lea" } else { "lou" }
  })
}

test "a member replaces the password that the lead gave them" {
  with_server(() => {
    change = `{"password":"ann password","new_password":"only ann knows"}`
    expect member("ann").put("/me/password", change).status() == 200
    expect try_login("ann", "ann password").status() == 401
    expect try_login("ann", "only ann knows").status() == 200
  })
}

test "no route shows a member's id without their name" {
  with_server(() => {
    lea = set_up_studio(town_entries).lea
    maxine = member("maxine", "lead")
    add_pack(maxine, "fair", ["sky = gold"])
    expect set_stack(maxine, "north", ["base", "fair"]).status() == 200
    id = maxine.post("/realms/north/keys", `{"label":"shard"}`).text_at("creator")
    if each(false, true) { expect lea.delete("/members/maxine").status() == 204 }

    for (method, pattern) in scenarios.served_routes() {
      if method != "GET" { continue }
      for address in scenarios.fill_in_path(pattern, ["north", "fair", "sky"]) {
        reply = lea.get(address)
        expect reply.contains("maxine") or not reply.contains(id)
      }
    }
  })
}

test "logging out ends just that session, and a key can't log out" {
  with_server(() => {
    Studio { ann, shard, .. } = set_up_studio()
    second = helpers.log_in("ann")
    expect ann.post("/logout", "").status() == 204
    expect ann.get("/packs").status() == 401 and second.get("/packs").status() == 200
    expect shard.post("/logout", "").status() == 401
    expect shard.get("/realms/north/files/a").body == "one"
  })
}

test "a member's 21st session ends the one that they used least recently" {
  with_server(() => {
    first = member("ann")
    later = List.filled_by(19, _ => {
      scenarios.wait(1h)
      helpers.log_in("ann")
    })

    expect first.get("/packs").status() == 200
    newest = helpers.log_in("ann")
    expect later[0].get("/packs").status() == 401
    for session in [first, newest] + later[1..] { expect session.get("/packs").status() == 200 }
  })
}

test "a dismissed member's name stays taken, and the first lead can't be dismissed" {
  with_server(() => {
    lea = set_up_studio().lea
    expect helpers.add_member(lea, "bob", "artist").status() == 201
    expect lea.delete("/members/bob").status() == 204
    expect is_error(helpers.add_member(lea, "bob", "artist"), 409, "taken")
    expect lea.delete("/members/lea").status() == 403
    expect lea.delete("/members/nobody").status() == 404
  })
}
