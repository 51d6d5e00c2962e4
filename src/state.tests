// These tests break each rule in `State.rules` on purpose. The routes never do, so nothing else
// would notice if a rule were weakened.
import server/attachments
import ./accounts { Role }
import ./entry { Asset }

fn asset() -> Asset {
  Asset { file: attachments.fake_file(), uploaded_at: Moment.epoch() }
}

// Ann owns the pack "base".
fn world() -> State {
  var state = State {}
  state.packs.put("base", Pack { owner: "ann", version: "1" })
  state
}

fn is_allowed(user_id: Str, make_edit: fn(edit State), role: Role = :artist) -> Bool {
  before = world()
  var after = copy before, tx = saved_state.fake_tx(user_id, Moment.epoch(), role.rank)
  make_edit(edit after)
  saved_state.run_rules(before, after, edit tx)
  tx.broken_rule is none
}

test "only its owner changes a pack" {
  expect is_allowed("ann", state => state.packs.remove("base"))
  expect not is_allowed("bo", state => state.packs.remove("base"))
  expect not is_allowed("bo", state => state.packs.put("base", Pack { owner: "bo", version: "1" }))
  expect not is_allowed("bo", state => state.packs.put("new", Pack { owner: "ann", version: "1" }))
}

fn add_marker(edit state: State, pack: Str) {
  state.entries.put((pack, "sky"), :remove)
  _ = state.packs.update(pack, row => { row.version = "2" })
}

test "only its owner changes what's in a pack" {
  expect is_allowed("ann", state => add_marker(edit state, "base"))
  expect not is_allowed("bo", state => add_marker(edit state, "base"), each(Role.all))
  expect not is_allowed("ann", state => add_marker(edit state, "nowhere"))
}

test "an edited pack gets a new version" {
  expect not is_allowed("ann", state => state.entries.put(("base", "sky"), :remove))
}

test "only a lead changes a realm" {
  role = each(Role.all)
  file = Served { pack: "base", source: "sky", asset: asset() }
  realm = Realm { packs: [], version: "1" }
  hidden = Hidden { kind: :file, by_pack: "fair", by_path: "sky", by_kind: :remove }
  expect is_allowed("ann", state => state.hidden.put(("north", "sky", "base"), hidden), role)
    == (role == :lead)
  expect is_allowed("ann", state => state.realms.put("north", realm), role) == (role == :lead)
  expect is_allowed("ann", state => state.served.put(("north", "sky"), file), role)
    == (role == :lead)
}

test "a lead may hand a pack over, but not delete it" {
  expect is_allowed(
    "lea",
    state => state.packs.put("base", Pack { owner: "bo", version: "1" }),
    :lead,
  )
  expect not is_allowed("lea", state => state.packs.remove("base"), :lead)
}

test "a pack in an active stack isn't deleted" {
  expect not is_allowed("ann", state => {
    state.realms.put("north", Realm { packs: ["base"], version: "1" })
    state.packs.remove("base")
  }, :lead)
}
