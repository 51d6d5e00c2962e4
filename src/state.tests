// These tests break each rule in `State.rules` on purpose. The routes never do, so nothing else
// would notice if a rule were weakened.
import server/attachments
import ./accounts { Role }
import ./entry { Asset }
import ./tree { Hidden }

fn asset() -> Asset {
  Asset { file: attachments.fake_file(), uploaded_at: Moment.epoch() }
}

fn served_file(pack: Str = "live") -> Served { Served { pack, source: "sky", asset: asset() } }

fn hidden_file() -> Hidden {
  Hidden { kind: :file, by_pack: "fair", by_path: "sky", by_kind: :remove }
}

fn release_of(version: Str) -> Release {
  Release { version, packs: ["live"], tree: sheets.TreeId { base: version, patch: version } }
}

// Ann owns the packs "base" and "live", and the realm "north" serves the second.
fn world() -> State {
  var state = State {}
  for pack in ["base", "live"] { state.packs.put(pack, Pack { owner: "ann", version: "1" }) }
  state.entries.put(("live", "sky"), :file(asset()))
  state.realms.put("north", Realm { releases: [release_of("1")] })
  state.served.put(("1", "sky"), served_file())
  state.hidden.put(("1", "sea", "live"), hidden_file())
  state
}

// The name of the first rule that the edit breaks, or "" if it's allowed.
fn broken_by(
  user_id: Str,
  make_edit: fn(edit State),
  role: Role = :artist,
  before: State = world(),
) -> Text {
  var after = copy before, tx = saved_state.fake_tx(user_id, Moment.epoch(), role.rank)
  make_edit(edit after)
  saved_state.run_rules(before, after, edit tx)
  tx.broken_rule.map(rule => "{rule.text()}") else ""
}

fn is_allowed(user_id: Str, make_edit: fn(edit State), role: Role = :artist) -> Bool {
  broken_by(user_id, make_edit, role) == ""
}

test "only its owner changes a pack" {
  expect is_allowed("ann", state => state.packs.remove("base"))
  expect not is_allowed("bo", state => state.packs.remove("base"))
  expect not is_allowed("bo", state => state.packs.put("base", Pack { owner: "bo", version: "1" }))
  expect not is_allowed("bo", state => state.packs.put("new", Pack { owner: "ann", version: "1" }))
}

fn add_marker(edit state: State, pack: Str) {
  state.entries.put((pack, "sky"), :remove)
  _ = state.packs.update(pack, row => { row.version = "2" })
}

test "only its owner changes what's in a pack" {
  expect is_allowed("ann", state => add_marker(edit state, "base"))
  expect not is_allowed("bo", state => add_marker(edit state, "base"), each(Role.all))
  expect not is_allowed("ann", state => add_marker(edit state, "nowhere"))
}

test "an edited pack gets a later version" {
  version = each("0", "1")
  expect broken_by("ann", state => {
    add_marker(edit state, "base")
    _ = state.packs.update("base", row => { row.version = version })
  }) == "an edited pack gets a later version"
}

test "only a marker is put where Windows can't save a file" {
  entry: Entry = each(:file(asset()), :alias("sky"), :remove, :replace)
  expect is_allowed("ann", state => {
    add_marker(edit state, "base")
    state.entries.put(("base", "nul.png"), entry)
  }) == (entry is :remove | :replace)
}

type RealmEdit = add_file | swap_file | drop_file | add_note | drop_note | patch_over | restack

// Edits "north", and leaves it with `version`.
fn edit_north(edit state: State, how: RealmEdit, version: Str) {
  _ = state.realms.update("north", row => { row.releases[0].version = version })
  match how {
    :add_file => state.served.put(("1", "sun"), served_file())
    :swap_file => state.served.put(("1", "sky"), served_file("base"))
    :drop_file => state.served.remove(("1", "sky"))
    :add_note => state.hidden.put(("1", "sky", "live"), hidden_file())
    :drop_note => state.hidden.remove(("1", "sea", "live"))
    :patch_over => state.patched.put(("1", "sky"), ())
    :restack => _ = state.realms.update("north", row => row.releases[0].packs.push("base"))
  }
}

fn release_north(edit state: State) {
  state.served.put(("2", "sun"), served_file())
  history.add(edit state, "north", release_of("2"))
}

test "only a lead changes a realm" {
  (role, how) = (each(Role.all), each(RealmEdit.all))
  expected = if role == :lead { "" } else { "only a lead changes a realm" }
  expect broken_by("ann", state => edit_north(edit state, how, "2"))
    == "only a lead changes a realm"
  expect broken_by("ann", release_north, role) == expected
  expect broken_by(
    "ann",
    state => state.realms.put("south", Realm { releases: [release_of("1")] }),
    role,
  ) == expected
}

test "a new release gets a later version" {
  version = each("0", "1")
  expect broken_by("lea", state => edit_north(edit state, :restack, version), :lead)
    == "a new release gets a later version"
}

test "an earlier release can't be edited" {
  expect broken_by("lea", state => {
    release_north(edit state)
    _ = state.realms.update("north", row => row.releases[1].packs.push("base"))
  }, :lead) == "only the active release can be new"
}

const fixed_rows = "a release's rows are written with it, and stay while it's kept"

test "a kept release's rows don't change, whatever the realm's version" {
  (how, version) = (each(RealmEdit.all.filter(kind => kind != :restack)), each("0", "1", "2"))
  expect broken_by("lea", state => edit_north(edit state, how, version), :lead) == fixed_rows
  expect not is_allowed("ann", state => state.served.remove(("1", "sky")))
  expect not is_allowed("ann", state => state.hidden.remove(("1", "sea", "live")))
}

test "one realm's new version doesn't excuse a change under another name" {
  expect broken_by("lea", state => {
    release_north(edit state)
    state.served.put(("south", "sky"), served_file())
  }, :lead) == fixed_rows
}

test "a lead's edit of their own pack can't change a realm" {
  how = each(RealmEdit.all)
  expect broken_by("ann", state => {
    add_marker(edit state, "base")
    edit_north(edit state, how, "2")
  }, :lead) == "a change to a pack leaves every realm alone"
}

test "a deleted realm leaves nothing behind" {
  expect broken_by("lea", state => state.realms.remove("north"), :lead)
    == "a dropped release's rows are swept up"
  expect is_allowed("lea", state => history.delete_realm(edit state, "north"), :lead)

  var deleted = world()
  history.delete_realm(edit deleted, "north")
  (drops_file, drops_note) = (each(true, false), each(true, false))
  broken = broken_by("", state => {
    state.sweeps.remove(("north", "1"))
    if drops_file { state.served.remove(("1", "sky")) }
    if drops_note { state.hidden.remove(("1", "sea", "live")) }
  }, before: deleted)

  expect (broken == "") == (drops_file and drops_note)
}

test "a deleted pack leaves nothing behind" {
  expect broken_by("ann", state => {
    state.entries.put(("base", "sky"), :remove)
    state.packs.remove("base")
  }) == "a deleted pack leaves nothing behind"
}

test "a lead may hand a pack over, but not delete it" {
  expect is_allowed(
    "lea",
    state => state.packs.put("base", Pack { owner: "bo", version: "1" }),
    :lead,
  )
  expect not is_allowed("lea", state => state.packs.remove("base"), :lead)
}

test "a pack in an active stack isn't deleted" {
  expect broken_by("ann", state => {
    state.entries.remove(("live", "sky"))
    state.packs.remove("live")
  }) == "a pack in an active stack isn't deleted"
}

test "no new pack has a name that a kept release lists" {
  var before = world()
  before.packs.remove("live")
  expect broken_by(
    "bo",
    state => state.packs.put("live", Pack { owner: "bo", version: "2" }),
    before: before,
  ) == "no new pack has a name that a kept release lists"
}

test "who added a member is noted by that lead, and never changes" {
  var before = world()
  before.added_by.put("spare", "max")
  rule = "who added a member is noted by that lead, and never changes"
  expect is_allowed("max", state => state.added_by.put("bo", "max"), :lead)
  expect broken_by("max", state => state.added_by.put("bo", "lea"), :lead) == rule
  expect broken_by("ann", state => state.added_by.put("bo", "ann")) == rule
  expect broken_by("lea", state => state.added_by.put("spare", "lea"), :lead, before) == rule
  expect broken_by("max", state => state.added_by.remove("spare"), :lead, before) == rule
}
