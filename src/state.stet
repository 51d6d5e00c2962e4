// The stored data. The rules that every change to it has to follow are in a module for each
// subject.
import server/saved_state { Tx }
import server/store
import ./accounts { lead_rank }
import ./entry { Entry }
import ./history { Realm, RealmIndexes, Release }
import ./member_rules
import ./pack_rules
import ./realm_rules
import ./sheets
import ./sweep
import ./tree { Served }

// `owner` is a member's id. Each edit of its entries gives a pack a new `version`.
pub data Pack { owner: Text, version: Text }

pub type State {
  pub packs: store.Table<Text, Pack> = store.Table(),  // by name
  pub entries: store.Table<(Text, Text), Entry> = store.Table(),  // by pack and path
  pub realms: store.Table<Text, Realm, store.InMemory, RealmIndexes> = store.Table(),  // by name
  pub served: sheets.Rows<Served> = store.Table(),
  pub hidden: sheets.HiddenRows = store.Table(),
  pub patched: sheets.Rows<()> = store.Table(),  // the paths where a patch replaces its base
  pub sweeps: sweep.Sweeps = store.Table(),
  pub added_by: store.Table<Text, Text> = store.Table(),  // a lead's id, by the member's
}

pub State is store.Tables

pub const database = saved_state.Database<State>.new()

pub fn State.is_owner(self, member_id: Str, pack: Str) -> Bool {
  // The rules and the routes both call this, so only this claim would notice a mistake in it.
  claim result == (@packs.row(pack) is some(row) and row.owner == member_id)

  @packs.get(pack)?.owner == member_id
}

pub fn State.is_in_use(self, pack: Str) -> Bool {
  // The same goes for this one.
  claim result == any name: Text {
    @realms.row(name) is some(realm) and realm.releases[0].packs.has(pack)
  }

  @realms.all().values().any(realm => realm.active().packs.has(pack))
}

// Whether any kept release has this name in its stack, even if the pack has been deleted.
pub fn State.is_released(self, pack: Str) -> Bool {
  claim result == any name: Text {
    @realms.row(name) is some(realm) and any release in realm.releases { release.packs.has(pack) }
  }

  @realms.all().values().any(realm => realm.releases.any(release => release.packs.has(pack)))
}

pub State is saved_state.Stored {
  keeps_members = true
  keeps_files = true

  // This runs after every change, and a change that breaks a rule saves nothing. A rule that has a
  // `proved require` is also proved of every route and job, and a `guard_rule` is only checked.
  fn rules(before: State, after: State, edit tx: Tx) {
    member_rules.enforce(before, after, edit tx)
    pack_rules.enforce(before, after, edit tx)
    realm_rules.enforce(before, after, edit tx)

    // These three rules on realms are proved, and never run. They have to stay here, since only a
    // function with a `proved require` of its own passes on those of the functions that it calls.
    if not tx.skips_proof {
      proved require sheets.spares_releases(before, after)
      proved require realm_rules.releases_are_activated_or_restored(before, after)
      proved require realm_rules.activations_change_something(before, after)
    }
  }
}

pub fn is_lead(tx: Tx) -> Bool { tx.role >= lead_rank }

pub spec fn State.keeps(self, name: Str, release: Release) -> Bool {
  @realms.row(name) is some(realm) and realm.releases.has(release)
}

// Whether a pack or a realm was made, deleted or given a later version. Each id from `tx.new_id()`
// sorts after all the earlier ones, so this also rules out going back to a version.
pub fn is_later(old_version: Text?, new_version: Text?) -> Bool {
  match (old_version, new_version) {
    (some(earlier), some(later)) => earlier < later
    (none, none) => false
    else => true
  }
}
